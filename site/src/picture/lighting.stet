// The light of one moment. Everything is colored by it, which makes the parts look like one place.
import shading { Rgb, Vec2, gray, noise, rgb, smoothstep, vec2 }
import ../sky { Sky }

pub const lamp_color: Rgb = rgb(1.0, 0.56, 0.18)

// `ambient` falls on everything, and `glow` is the sky as water reflects it. `toward_light` points
// at the sun or the moon. `night` runs from 0.0 to 1.0, and `pixel` is a pixel's size in cells.
pub data Lighting { time: F32, pixel: F32, ambient: Rgb, glow: Rgb, toward_light: Vec2, night: F32 }

pub fn Lighting.new(now: Sky, time: F64, pixel: F32) -> Lighting {
  (day, night) = (smoothstep(0.35, 0.75, now.sun.cos()), smoothstep(0.35, -0.2, now.sun.cos()))
  Lighting {
    // An F32 would get too coarse for smooth ripples after some hours.
    time: F32(time.floor_mod(3600.0)),
    pixel,
    ambient: rgb(0.95, 0.6, 0.5).mix(rgb(1.1, 1.04, 0.9), day).mix(rgb(0.11, 0.24, 0.5), night),
    glow: rgb(1.1, 0.52, 0.42).mix(rgb(0.6, 0.8, 0.95), day).mix(rgb(0.14, 0.25, 0.5), night),
    toward_light: vec2(-now.sun.sin() * 0.9, -0.7).normalize_or_zero(),
    night,
  }
}

// The light that reaches a place, under the shadows of drifting clouds.
pub fn Lighting.on(self, at: Vec2) -> Rgb {
  clouds = noise(at * 0.028 - vec2(0.022, 0.008) * @time)
  @ambient * (0.72 + smoothstep(0.25, 0.7, clouds) * 0.36)
}

// Water takes the red out of the light, so it keeps its own color even at sunset.
pub fn Lighting.under_water(self, at: Vec2) -> Rgb {
  above = @on(at)
  above.max(rgb(0, 0.8, 1.05) * above.r)
}

// How a surface of this color looks at a place, with this much lamplight on it.
pub fn Lighting.shade(self, color: Rgb, at: Vec2, lamplight: F32) -> Rgb {
  @dim(color) * @on(at) + color * lamp_color * (lamplight * (0.35 + @night * 0.75))
}

// By moonlight, the eye sees less of a thing's own color.
fn Lighting.dim(self, color: Rgb) -> Rgb {
  color.mix(gray(color.r * 0.3 + color.g * 0.6 + color.b * 0.1), @night * 0.45)
}

// How much of a pixel is inside a shape, from its distance outside the shape's edge.
pub fn Lighting.coverage(self, distance: F32) -> F32 {
  smoothstep(@pixel * 0.7, @pixel * -0.7, distance)
}

// This fades from 1.0 to 0.0 as a pattern gets too fine for the screen to show.
pub fn Lighting.detail(self, bumps_per_cell: F32) -> F32 {
  smoothstep(0.9, 0.3, bumps_per_cell * @pixel)
}
