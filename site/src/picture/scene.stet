// Draws one frame.
import browser
import graphics { Frame, RenderPass }
import shading { Rgb, Vec2, black, exp, transparent, vec2 }
import ../delta { Delta }
import ../lens { Lens }
import ./lighting { Lighting }
import ./surface
import ./survey { Survey }

pub fn draw(canvas: HTMLCanvasElement, world: Delta, view: Lens) {
  var frame = Frame.new(canvas)
  (camera, is_turned) = (view.camera(), view.is_turned())
  (width, height) = if is_turned {
    (frame.height, frame.width)
  } else {
    (frame.width, frame.height)
  }

  light = Lighting(world.sky(), world.time, camera.size.x / F32(width))
  cells = Survey(edit frame, world)
  scene = frame.render_to_texture(width, height, transparent, (edit pass) => {
    pass.camera = camera
    pass.fill(pixel => surface.color(pixel.position_2d(), cells, light))
  })

  frame.render_to_screen(black, (edit pass) => pass.fill(pixel => {
    uv = if is_turned { vec2(1.0 - pixel.uv.y, pixel.uv.x) } else { pixel.uv }
    develop(pixel.sample(scene, uv).rgb(), uv)
  }))
}

// Darkens the corners, and lets bright colors fade gently to white.
fn develop(color: Rgb, uv: Vec2) -> Rgb {
  exposure = 1.55 - (uv - vec2(0.5, 0.5)).length_squared() * 1.1
  color.map(amount => (1.0 - exp(max(amount, 0.0) * -exposure)).pow(1.12))
}
