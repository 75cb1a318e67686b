// The followed eel's own thread, with a bead at each rest and a ring around the eel itself.
import gpu
import graphics { RenderPass }
import shading { Quad, Rgb, Vec2, abs, rgb }
import ../grid
import ../journey { Journey }
import ./lighting { Lighting }

const coral: Rgb = rgb(1.6, 0.42, 0.5)

// A line from one place to another if `radius` is 0.0, and otherwise a ring.
data Mark { from: Vec2, to: Vec2, radius: F32 = 0.0 }

pub fn draw(edit pass: RenderPass, followed: Journey, ahead: F32, light: Lighting) {
  head = followed.swimmer.at + followed.swimmer.velocity * ahead
  var marks: List<Mark> = [Mark { from: head, to: head, radius: 1.1 }]
  for k, step in followed.trail {
    marks.push(Mark { from: step.at, to: followed.trail.get(k + 1)?.at else step.at })
    if step.is_rest { marks.push(Mark { from: step.at, to: step.at, radius: 0.3 }) }
  }

  pass.draw_quads(
    gpu.Buffer.of(marks),
    :alpha,
    mark => Quad.square(mark.from.mix(mark.to, 0.5), (mark.to - mark.from).length() + 1.6),
    (pixel, mark) => {
      distance = abs(grid.distance_to_line(pixel.position_2d(), mark.from, mark.to) - mark.radius)
      strength: F32 = if mark.radius > 0.0 { 0.9 } else { 0.25 }
      coral.with_alpha(light.coverage(distance - light.pixel * 0.7) * strength)
    },
  )
}
