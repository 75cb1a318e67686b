// The ladder's rungs, as thin bars of gold on the bed. One flares whenever an eel settles on it.
import gpu
import graphics { RenderPass }
import shading { Quad, Rgb, Vec2, exp, noise, rgb, smoothstep }
import ../grid
import ../ladder { Rung }
import ./lighting { Lighting }
import ./survey { Survey }

const gold: Rgb = rgb(1.0, 0.64, 0.2)

// A rung that's laid beside a bank may overhang it, and that part doesn't show.
pub fn draw(edit pass: RenderPass, all: [Rung], cells: Survey, light: Lighting) {
  pass.draw_quads(
    gpu.Buffer.of(all),
    :add,
    rung => Quad.stroke(rung.from, rung.to, 0.7),
    (pixel, rung) => {
      at = pixel.position_2d()
      (gold * (brightness(rung, at, light) * smoothstep(0.8, 0.5, cells.at(at).bed))).opaque()
    },
  )
}

fn brightness(rung: Rung, at: Vec2, light: Lighting) -> F32 {
  distance = grid.distance_to_line(at, rung.from, rung.to)
  worn = 1.0 - exp(rung.wear * -0.06)
  grain = 0.7 + noise(at * 5.0) * 0.6
  taper = smoothstep(-0.5, 1.4, min((at - rung.from).length(), (at - rung.to).length()))
  bar = light.coverage(distance - (0.045 + worn * 0.09) * taper) * grain * taper
  halo = smoothstep(0.7, 0.0, distance).powi(3) * 0.1
  strength = smoothstep(0.08, 0.6, rung.wear) * 0.045 + worn * 0.27
  (bar + halo) * strength * (1.0 + exp(rung.age * -1.2) * 0.9)
}
