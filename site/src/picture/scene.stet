// Draws one frame, from the bottom up, and then adds a glow to whatever is bright.
import browser
import gpu
import graphics { Frame, RenderPass, Texture }
import shading { Camera2d, Rgb, Vec2, black, direction, exp, rgb, smoothstep, transparent, vec2 }
import ../delta { Delta }
import ../grid
import ../journey { Journey }
import ../lens { Lens }
import ./eels { Figure }
import ./egrets
import ./gates
import ./lanterns
import ./lighting { Lighting }
import ./posts
import ./rungs
import ./surface
import ./survey { Survey }
import ./trail
import ./trees

// `ahead` is how far the clock is past the world's last tick, and `passed` is how far it has moved
// since the last frame. If `is_new_world`, that frame showed some other world.
pub data Shot { lens: Lens, followed: Journey?, ahead: F64, passed: F64, is_new_world: Bool }

pub fn draw(canvas: HTMLCanvasElement, world: Delta, shot: Shot) {
  var frame = Frame.new(canvas)
  (camera, is_turned) = (shot.lens.camera(), shot.lens.is_turned())
  (width, height) = if is_turned {
    (frame.height, frame.width)
  } else {
    (frame.width, frame.height)
  }

  light = Lighting(world.sky(), world.time + shot.ahead, camera.size.x / F32(width))
  cells = Survey(edit frame, world)
  figures = gpu.Buffer.of(
    eels.figures(world.shoal.eels, F32(shot.ahead)) + eels.elvers(world.shoal, light.time)
  )
  wakes = draw_wakes(edit frame, figures, shot)
  scene = frame.render_to_texture(width, height, transparent, (edit pass) => {
    pass.camera = camera
    draw_land_and_water(edit pass, cells, wakes, light)
    rungs.draw(edit pass, world.ladder.rungs, cells, light)
    eels.draw(edit pass, figures, light)
    posts.draw(edit pass, world.water, light)
    gates.draw(edit pass, world.gates.all, light)
    trees.draw(edit pass, cells, light)
    lanterns.draw(edit pass, world.lamps.all, light)
    if shot.followed is some(journey) { trail.draw(edit pass, journey, F32(shot.ahead), light) }
    egrets.draw(edit pass, light)
  })

  glow = blur_highlights(edit frame, scene, camera)
  frame.render_to_screen(black, (edit pass) => pass.fill(pixel => {
    uv = if is_turned { vec2(1.0 - pixel.uv.y, pixel.uv.x) } else { pixel.uv }
    develop(scene.sample(uv).rgb() + glow.sample(uv).rgb() * (0.1 + light.night * 0.5), uv)
  }))
}

fn draw_land_and_water(edit pass: RenderPass, cells: Survey, wakes: Texture, light: Lighting) {
  // Wakes are too coarse to bear a close look, so they fade as the lens goes in.
  wake_tint = rgb(0.05, 0.1, 0.15) * (pass.camera.size.x / grid.size.x)
  pass.fill(pixel => {
    at = pixel.position_2d()
    surface.color(at, cells, wakes.sample(at / grid.size).rgb() * wake_tint, light)
  })
}

// Wakes are kept on a picture of the whole map, so that they stay put when the view moves.
fn draw_wakes(edit frame: Frame, figures: gpu.Buffer<Figure>, shot: Shot) -> Texture {
  kept: F32 = if shot.is_new_world { 0.0 } else { exp(F32(shot.passed) * -0.9) }
  frame.render_to_persistent_texture(0, grid.width * 8, grid.height * 8, (edit pass, before) => {
    pass.camera = Camera2d { top_left: Vec2.zero(), size: grid.size }
    pass.fill(pixel => before.load(pixel.column(), pixel.row()).rgb() * kept)
    eels.draw_wakes(edit pass, figures)
  })
}

fn blur_highlights(edit frame: Frame, scene: Texture, camera: Camera2d) -> Texture {
  reach = vec2(camera.size.y / camera.size.x, 1.0)
  highlights = frame.render_to_texture(480, 300, transparent, (edit pass) => pass.fill(pixel => {
    average_around(pixel.uv, reach * 0.004, 8, uv => {
      color = scene.sample(uv).rgb()
      color * smoothstep(0.25, 1.2, color.r + color.g + color.b)
    })
  }))

  frame.render_to_texture(320, 200, transparent, (edit pass) => pass.fill(pixel => {
    average_around(pixel.uv, reach * 0.02, 24, uv => highlights.sample(uv).rgb())
  }))
}

// The samples lie on a spiral, as a sunflower's seeds do, but closer together near the middle.
inline fn average_around(middle: Vec2, reach: Vec2, count: Int, color_at: fn(Vec2) -> Rgb) -> Rgb {
  var sum = black
  for k in 0..count {
    sum += color_at(middle + direction(F32(k) * 2.4) * reach * ((F32(k) + 0.5) / F32(count)))
  }

  sum / F32(count)
}

// Darkens the corners, and lets bright colors fade gently to white.
fn develop(color: Rgb, uv: Vec2) -> Rgb {
  exposure = 1.65 - (uv - vec2(0.5, 0.5)).length_squared() * 1.1
  color.map(amount => (1.0 - exp(max(amount, 0.0) * -exposure)).pow(1.12))
}
