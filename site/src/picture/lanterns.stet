// A lamp's post, its arm, its flame and the moths around it. Its pool of light is in surface.stet.
import gpu
import graphics { RenderPass }
import shading { Quad, Rgba, Vec2, direction, exp, noise, rgb, sin, transparent, vec2 }
import ../grid
import ../lamps { Lamp }
import ./lighting { Lighting, lamp_color }

pub fn draw(edit pass: RenderPass, all: [Lamp], light: Lighting) {
  pass.draw_quads(
    gpu.Buffer.of(all),
    :premultiplied,
    lamp => Quad.square(lamp.lantern, 3.2),
    (pixel, lamp) => color(lamp, pixel.position_2d(), light),
  )
}

fn color(lamp: Lamp, at: Vec2, light: Lighting) -> Rgba {
  offset = at - lamp.lantern
  arm = grid.distance_to_line(at, lamp.post, lamp.lantern) - 0.11
  cage = (offset.length() - 0.5).abs() - 0.06
  iron = light.coverage(min(min(arm, cage), (at - lamp.post).length() - 0.34))

  flicker = 0.85 + noise(vec2(light.time * 5.0, lamp.post.x)) * 0.3
  flame = light.coverage(offset.length() - 0.36) * 5.0 * flicker
  halo = exp(offset.length() * -2.2) * (0.4 + light.night * 0.8)
  glow = lamp_color * (flame + halo + moths(offset, light.time + lamp.post.y, light) * light.night)
  transparent.mix(rgb(0.03, 0.02, 0.015).opaque(), iron) + glow.with_alpha(0.0)
}

fn moths(offset: Vec2, time: F32, light: Lighting) -> F32 {
  var sum: F32 = 0
  for k in 0..4 {
    pace = 1.7 + F32(k) * 0.6
    moth = direction(time * pace + F32(k) * 2.0) * (1.4 + sin(time * pace * 1.7) * 0.6)
    sum += light.coverage((offset - moth).length() - 0.05)
  }

  sum
}
