// The stakes round waiting ground, as the heads of pale posts with a red band.
import gpu
import graphics { RenderPass }
import shading { Quad, Rgba, Vec2, black, rgb, vec2 }
import ../grid { width }
import ../water { Water }
import ./lighting { Lighting }

const sides: List<(Int, Vec2)> = [
  (-1, vec2(-0.5, 0)),
  (1, vec2(0.5, 0)),
  (-width, vec2(0, -0.5)),
  (width, vec2(0, 0.5)),
]

// There's one on each side that a staked cell shares with one that isn't.
pub fn places(water: Water) -> List<Vec2> {
  var all = List<Vec2>()
  for cell in water.stakes {
    for (stride, offset) in sides {
      if not water.is_staked[cell + stride] { all.push(grid.center(cell) + offset * 1.15) }
    }
  }

  all
}

pub fn draw(edit pass: RenderPass, water: Water, light: Lighting) {
  if water.stakes.is_empty() { return }

  // However far away the lens is, a stake is a few pixels across.
  radius = max(0.17, light.pixel * 1.1)
  pass.draw_quads(
    gpu.Buffer.of(places(water)),
    :premultiplied,
    post => Quad.square(post, radius * 3.0),
    (pixel, post) => color(pixel.position_2d() - post, radius, light),
  )
}

fn color(offset: Vec2, radius: F32, light: Lighting) -> Rgba {
  shadow = grid.distance_to_line(offset, Vec2.zero(), light.toward_light * (radius * -1.6))
  lit = light.ambient * 0.5 + rgb(0.5, 0.4, 0.25)
  black.with_alpha(light.coverage(shadow - radius * 1.1) * 0.6)
    .mix((rgb(0.8, 0.12, 0.04) * lit).opaque(), light.coverage(offset.length() - radius))
    .mix((rgb(1.2, 1.05, 0.8) * lit).opaque(), light.coverage(offset.length() - radius * 0.65))
}
