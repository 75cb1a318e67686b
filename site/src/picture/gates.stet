// A sluice: two timber leaves, which swing from stone piers and meet in a point.
import gpu
import graphics { RenderPass }
import shading {
  Quad, Rgb, Rgba, Vec2, abs, black, direction, fract, mix, noise, rgb, smoothstep, vec2,
}
import ../grid
import ../sluices { Gate }
import ./lighting { Lighting }

data Figure { middle: Vec2, across: Vec2, half_wall: F32, half_span: F32, swing: F32 }

pub fn draw(edit pass: RenderPass, all: [Gate], light: Lighting) {
  figures = all.map(gate => Figure {
    middle: gate.sluice.middle(),
    across: gate.sluice.half_wall().normalize_or_zero(),
    half_wall: gate.sluice.half_wall().length(),
    half_span: gate.sluice.half_span,
    swing: smoothstep(0.0, 1.0, gate.swing),
  })

  pass.draw_quads(
    gpu.Buffer.of(figures),
    :premultiplied,
    gate => Quad.square(gate.middle, gate.half_wall + 2.0),
    (pixel, gate) => gate.color_at(pixel.position_2d(), light),
  )
}

fn Figure.color_at(self, at: Vec2, light: Lighting) -> Rgba {
  (here, upsun) = (@local(at), @local(at + light.toward_light * 0.45))
  shadow = smoothstep(0.3, -0.2, min(@to_pier(upsun), @to_leaf(upsun))) * 0.6
  lit = light.on(at) + rgb(0.2, 0.2, 0.2) * light.night
  black.with_alpha(shadow)
    .mix((timber(@to_leaf(here), here) * lit).opaque(), light.coverage(@to_leaf(here)))
    .mix((masonry(@to_pier(here), here) * lit).opaque(), light.coverage(@to_pier(here)))
}

// The two sides are mirror images. x is the distance from the middle, and y runs down the channel.
fn Figure.local(self, at: Vec2) -> Vec2 {
  vec2(abs((at - @middle).dot(@across)), @across.cross(at - @middle))
}

fn Figure.to_pier(self, at: Vec2) -> F32 {
  wall = grid.distance_to_line(at, vec2(@half_span + 1.0, 0), vec2(@half_wall, 0)) - 0.6
  corner = (at - vec2(@half_span + 0.6, 0.3)).abs() - vec2(0.45, 1.3)
  min(wall, corner.max(Vec2.zero()).length() + min(max(corner.x, corner.y), 0.0) - 0.3)
}

fn Figure.to_leaf(self, at: Vec2) -> F32 {
  hinge = vec2(@half_span, -0.3)
  tip = hinge + direction(mix(2.93, 1.78, @swing)) * (@half_span * 1.02)
  grid.distance_to_line(at, hinge, tip) - 0.4
}

fn timber(outside: F32, at: Vec2) -> Rgb {
  planks = 0.75 + noise(at * vec2(2, 9)) * 0.5
  rgb(0.5, 0.13, 0.06).mix(rgb(0.8, 0.72, 0.6), smoothstep(-0.3, -0.34, outside))
    * (planks * (0.55 + smoothstep(0.0, -0.15, outside) * 0.45))
}

fn masonry(outside: F32, at: Vec2) -> Rgb {
  course = at.y * 2.2
  joint =
    min(abs(fract(course) - 0.5), abs(fract(at.x * 1.3 + (course + 0.5).floor() * 0.5) - 0.5) * 1.7)
  rgb(0.46, 0.44, 0.4) * (
    (0.7 + noise(at * 3.0) * 0.5) * (0.6 + smoothstep(0.0, 0.15, joint) * 0.4)
      * (0.6 + smoothstep(0.0, -0.2, outside) * 0.4)
  )
}
