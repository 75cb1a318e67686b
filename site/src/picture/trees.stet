// Willows and alders, in copses and along the upper banks. One goes when the ground under it is
// dug.
import gpu
import graphics { RenderPass }
import shading { Quad, Rgba, Vec2, black, noise, random, rgb, saturate, smoothstep, vec2 }
import ../chart
import ../grid
import ../places { Headwater }
import ../sluices { Sluice }
import ./ground { lumps }
import ./lighting { Lighting }
import ./survey { Survey }

data Tree { at: Vec2, radius: F32, hue: F32 }

const all: List<Tree> = List.filled_by(2600, k => k).filter_map(plant)

fn plant(k: Int) -> Tree? {
  at = vec2(random(k * 4), random(k * 4 + 1)) * grid.size
  is_by_pool = Headwater.all.any(home => (at - chart.pool(home)).length() < 12.0)
  is_by_sluice = Sluice.all.any(sluice => (at - sluice.middle()).length() < 8.0)
  woods = noise(at * 0.085 + vec2(11, 4)) * smoothstep(8.0, 45.0, chart.inland(at))
  chance = if is_by_pool { 0.6 } else { smoothstep(0.58, 0.75, woods) + woods * 0.05 }
  if is_by_sluice or random(k * 4 + 2) > chance { return none }
  Tree { at, radius: 0.9 + random(k * 4 + 3) * 1.1, hue: random(k + 20_000) }
}

pub fn draw(edit pass: RenderPass, cells: Survey, light: Lighting) {
  trees = gpu.Buffer.of(all)
  pass.draw_quads(
    trees,
    :alpha,
    tree => tree.quad(tree.at - light.toward_light * (tree.radius * 0.7), cells),
    (pixel, _) => black.with_alpha(
      smoothstep(0.48, 0.22, (pixel.uv - vec2(0.5, 0.5)).length()) * 0.5
    ),
  )
  pass.draw_quads(
    trees,
    :alpha,
    tree => tree.quad(tree.at, cells),
    (pixel, tree) => tree.color_at(pixel.position_2d(), cells, light),
  )
}

fn Tree.quad(self, middle: Vec2, cells: Survey) -> Quad {
  Quad.square(middle, if cells.at(@at).bed > 0.9 { @radius * 1.25 } else { 0.0 })
}

// The crown is a lumpy dome, which is brighter wherever it rises toward the light.
fn Tree.color_at(self, at: Vec2, cells: Survey, light: Lighting) -> Rgba {
  sway = vec2(noise(vec2(light.time * 0.6, @at.x)) * 0.15, 0)
  leaves = lumps((at + sway) * 1.5)
  offset = (at - @at) / @radius
  outside = (offset.length() - 0.65 - leaves * 0.6) * @radius
  relief = leaves - lumps((at + sway + light.toward_light * 0.18) * 1.5)
  brightness = saturate(0.45 + offset.dot(light.toward_light) * 0.38 + relief * 1.5)
  foliage = rgb(0.06, 0.17, 0.07).mix(rgb(0.2, 0.28, 0.1), @hue) * (0.2 + brightness * 1.35)
  light.shade(foliage, at, cells.at(at).lamplight).with_alpha(light.coverage(outside))
}
