// The colors of the ground, before it's lit: rippled mud, salt marsh, fields farther inland, and
// the fresh earth of a bank.
import shading {
  Rgb, Vec2, abs, direction, floor, fract, mix, noise, random, rgb, sin, smoothstep, vec2,
}
import ../chart
import ./lighting { Lighting }
import ./survey { Spot }

// Noise at three scales. Rotating by a long vector also scales, and hides the noise's grid.
pub fn lumps(at: Vec2) -> F32 {
  noise(at) * 0.55
    + noise(at.rotate(vec2(1.9, 1.1))) * 0.3
    + noise(at.rotate(vec2(2.3, 4.4))) * 0.15
}

pub fn color(at: Vec2, spot: Spot, light: Lighting) -> Rgb {
  wild = wild_color(at, spot, light)
  if spot.earth < 0.1 { return wild }
  wild.mix(
    earth(at, spot, light),
    smoothstep(0.25, 0.4, spot.earth + (noise(at * 2.0) - 0.5) * 0.25),
  )
}

// Red clods, which are paler along the crest and lit on their sunward sides.
fn earth(at: Vec2, spot: Spot, light: Lighting) -> Rgb {
  clods = lumps(at * 1.6)
  relief = clods - lumps((at + light.toward_light * 0.15) * 1.6)
  rgb(0.13, 0.06, 0.03).mix(rgb(0.36, 0.19, 0.09), smoothstep(0.35, 1.0, spot.earth))
    * (0.65 + clods * 0.6 + relief * 1.6 - spot.slope.dot(light.toward_light) * 0.2)
}

fn wild_color(at: Vec2, spot: Spot, light: Lighting) -> Rgb {
  tufts = lumps(at * 1.1)
  facing = 1.0 - spot.slope.dot(light.toward_light) * 0.45
  growth = light.coverage((0.66 - spot.bed + (0.5 - tufts) * 0.45) * 1.5)
  if growth == 0.0 { return mud(at, spot, light) * facing }

  var plants = marsh(at, tufts, spot, light)
  if spot.bed > 0.95 and field(at, light) is some(crop) {
    plants = plants.mix(crop, smoothstep(0.95, 1.02, spot.bed + (tufts - 0.5) * 0.1))
  }

  (mud(at, spot, light) * 0.7).mix(plants, growth) * facing
}

fn mud(at: Vec2, spot: Spot, light: Lighting) -> Rgb {
  patches = noise(at * 0.35)
  ripples = sin(at.x * 6.0 + at.y * 2.0 + noise(at * 0.7) * 9.0) * light.detail(1.6)
  sandy = smoothstep(30.0, 0.0, chart.inland(at))
  base = rgb(0.2, 0.145, 0.09).mix(rgb(0.42, 0.33, 0.21), sandy * 0.7 + patches * 0.3)
  base * (0.92 + spot.bed * 0.28 + ripples * 0.06)
}

fn marsh(at: Vec2, tufts: F32, spot: Spot, light: Lighting) -> Rgb {
  patches = lumps(at * 0.13 + vec2(4, 1)) + (tufts - 0.5) * 0.25
  grass = rgb(0.05, 0.13, 0.055)
    .mix(rgb(0.16, 0.22, 0.06), smoothstep(0.3, 0.52, patches))
    .mix(rgb(0.33, 0.28, 0.1), smoothstep(0.56, 0.7, patches))
  lavender = smoothstep(0.62, 0.8, noise(at * 0.17 + vec2(9, 9)) + (tufts - 0.5) * 0.6)
  reeds = smoothstep(1.0, 0.7, spot.bed)
  blades = (noise(at.rotate(vec2(3, 1)) * vec2(2.2, 0.7)) - 0.5) * light.detail(4.0)
  gust = noise(at * vec2(0.16, 0.07) - vec2(0.35, 0.1) * light.time)
  sward = grass.mix(rgb(0.17, 0.12, 0.17), lavender * 0.45).mix(rgb(0.05, 0.14, 0.04), reeds * 0.7)
    * (0.6 + tufts * 0.6 + blades * 0.45 + gust * 0.2)
  sward.mix(rgb(0.03, 0.06, 0.06), gully(at, light) * 0.8)
}

// Little creeks wind toward the sea, and thin out to nothing here and there.
fn gully(at: Vec2, light: Lighting) -> F32 {
  half_width = smoothstep(0.3, 0.9, noise(at * 0.09 + vec2(2, 6))) * 0.32
  winding = at.y + at.x * 0.35 + lumps(at * 0.17 + vec2(31, 17)) * 11.0
  light.coverage(abs(fract(winding / 9.0) - 0.5) * 9.0 - half_width)
    * smoothstep(0.0, 0.12, half_width)
}

const field_size: Vec2 = vec2(10.0, 5.5)
const field_angle: F32 = 0.42

// The fields lie in rows like bricks, with ditches between them. Some are left to the marsh.
fn field(at: Vec2, light: Lighting) -> Rgb? {
  turned = (at + vec2(0, sin(at.x * 0.06) * 2.5)).rotate(direction(field_angle)) / field_size
  row = floor(turned.y)
  along = turned.x + noise(vec2(turned.x * 0.7, row * 7.3)) * 0.8 + row * 0.37
  seed = (row * 57.0 + floor(along) + 900.0).to_int_clamped(0, 9999)
  place_in_row = floor(along) - row * 0.37
  middle = (vec2(place_in_row, row + 0.5) * field_size).rotate(direction(-field_angle))
  if chart.inland(middle) < 32.0 + random(seed) * 45.0 { return none }

  inside = (vec2(0.5, 0.5) - vec2(fract(along) - 0.5, fract(turned.y) - 0.5).abs()) * field_size
  margin = min(inside.x, inside.y) + (noise(at * 1.5) - 0.5) * 0.15
  furrows =
    sin((if random(seed + 7) < 0.6 { inside.y } else { inside.x }) * 11.0) * light.detail(2.4)
  crop = crop_color(random(seed + 300)) * (0.82 + furrows * 0.08 + noise(at * 0.5) * 0.3)
  rgb(0.045, 0.1, 0.045)
    .mix(crop * mix(0.75, 1.0, smoothstep(0.1, 0.9, margin)), light.coverage(0.16 - margin))
}

fn crop_color(kind: F32) -> Rgb {
  rgb(0.07, 0.16, 0.06)
    .mix(rgb(0.17, 0.25, 0.07), smoothstep(0.0, 0.6, kind))
    .mix(rgb(0.27, 0.25, 0.1), smoothstep(0.65, 0.9, kind))
}
