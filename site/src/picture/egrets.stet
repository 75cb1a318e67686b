// Egrets, which cross the delta by day while the eels lie low. The time alone says where each is.
import gpu
import graphics { RenderPass }
import shading { Quad, Vec2, abs, black, direction, random, sin, smoothstep, vec2 }
import ../grid
import ./lighting { Lighting }

const flock_size = 7

// `beat` runs from -1.0 to 1.0 as the wings go up and down.
pub data Egret { at: Vec2, heading: Vec2, beat: F32 }

// Two flocks fly in a V, each round its own wide loop.
pub fn flocks(time: F32) -> List<Egret> {
  List.filled_by(flock_size * 2, k => {
    (flock, rank) = (F32(k / flock_size), F32(k % flock_size - flock_size / 2))
    lag = time - abs(rank) * 0.55 - random(k) * 0.2
    heading = (route(lag + 0.1, flock) - route(lag, flock)).normalize_or_zero()
    at = route(lag, flock) + heading.perpendicular() * (rank * 2.1)
    Egret { at, heading, beat: sin(time * (6.0 + random(k)) + F32(k)) }
  })
}

fn route(time: F32, flock: F32) -> Vec2 {
  angle = time * (0.075 - flock * 0.135) + flock * 2.0
  vec2(82, 52) + direction(angle) * vec2(62, 30) + direction(angle * 2.3) * 7.0
}

pub fn draw(edit pass: RenderPass, light: Lighting) {
  presence = smoothstep(0.75, 0.3, light.night)
  if presence == 0.0 { return }

  birds = gpu.Buffer.of(flocks(light.time))
  drop = light.toward_light * -3.0
  pass.draw_quads(
    birds,
    :alpha,
    bird => Quad.square(bird.at + drop, 1.8),
    (pixel, bird) => {
      black.with_alpha(
        smoothstep(0.25, -0.1, bird.outside(pixel.position_2d() - drop)) * 0.3 * presence
      )
    },
  )
  pass.draw_quads(
    birds,
    :alpha,
    bird => Quad.square(bird.at, 1.8),
    (pixel, bird) => {
      (light.ambient * (1.0 + bird.beat * 0.15)).with_alpha(
        light.coverage(bird.outside(pixel.position_2d())) * presence
      )
    },
  )
}

// The distance from its outline. The two wings are mirror images.
fn Egret.outside(self, at: Vec2) -> F32 {
  local = vec2((at - @at).dot(@heading), abs((at - @at).cross(@heading)))
  (wrist, tip) = (vec2(0.25, 0.6), vec2(-0.15 + @beat * 0.15, 1.2 + @beat * 0.25))
  body = grid.distance_to_line(local, vec2(-0.8, 0), vec2(0.7, 0)) - 0.15 + abs(local.x) * 0.14
  wing =
    min(grid.distance_to_line(local, Vec2.zero(), wrist), grid.distance_to_line(local, wrist, tip))
  min(body, wing - 0.24 + local.y * 0.14)
}
