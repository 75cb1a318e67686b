// Glass eels: a clear ribbon with a bright spine, a pink gill and two black eyes. In the mud, only
// the head shows.
import gpu
import graphics { Fragment, RenderPass }
import shading {
  Quad, Rgb, Rgba, Vec2, abs, black, direction, exp, mix, random, rgb, saturate, sin, smoothstep,
  sqrt, vec2,
}
import ../chart
import ../eel { Eel }
import ../places { Headwater }
import ../shoal { Shoal }
import ./lighting { Lighting }

const most_elvers = 70
const length: F32 = 2.3
const half_width: F32 = 0.1

// A quad leaves this much room on each side of the spine, for the wriggle and the glow.
const margin: F32 = 0.6

const silver: Rgb = rgb(0.56, 0.8, 1.0)

// `shown` is the share of its length that's out of the mud, and `fade` is 0.0 as it comes and goes.
pub data Figure { head: Vec2, heading: Vec2, shown: F32, fade: F32, phase: F32, tint: Rgb }

// `ahead` is the time since the last tick, which keeps motion smooth at any frame rate.
pub fn figures(eels: [Eel], ahead: F32) -> List<Figure> {
  eels.filter_map(one => figure(one, ahead))
}

fn figure(one: Eel, ahead: F32) -> Figure? {
  since = one.seconds_in_stage
  if not one.is_in_delta() and since > 1.0 { return none }

  is_buried = one.stage == :resting
  Figure {
    head: one.at + one.velocity * ahead,
    heading: (one.course + one.velocity + direction(F32(one.number)) * 0.4).normalize_or_zero(),
    shown: if is_buried {
      mix(1.0, 0.16, smoothstep(0.0, 1.2, since))
    } else {
      mix(0.16, 1.0, smoothstep(0.0, 0.6, since))
    },
    fade: if one.is_in_delta() { saturate(one.age) } else { 1.0 - since },
    phase: random(one.number) * 60.0,
    tint: if one.is_spent() { rgb(0.45, 0.36, 0.6) } else { silver },
  }
}

// Eels that have arrived darken into elvers, and mill about in their pool. There's one for each
// arrival, until the pool is crowded.
pub fn elvers(all: Shoal, time: F32) -> List<Figure> {
  Headwater.all.flat_map(home => {
    List.filled_by(all.arrived_at(home).clamp(0, most_elvers), k => elver(home, k, time))
  })
}

fn elver(home: Headwater, k: Int, time: F32) -> Figure {
  seed = k * 3 + Int(home) * 1000
  radius = 1.3 + sqrt(random(seed)) * 3.5
  angle = random(seed + 1) * 60.0 + time * (0.7 + random(seed + 2) * 0.5) / radius
  Figure {
    head: chart.pool(home) + direction(angle) * (radius + sin(angle * 3.0 + F32(k)) * 0.25),
    heading: direction(angle - 0.9 / radius).perpendicular(),
    shown: 1.0,
    fade: 0.8,
    phase: F32(k),
    tint: rgb(0.4, 1.0, 0.5),
  }
}

pub fn draw(edit pass: RenderPass, all: gpu.Buffer<Figure>, light: Lighting) {
  pass.draw_quads(
    all,
    :premultiplied,
    one => one.quad(),
    (pixel, one) => one.color_at(pixel, light),
  )
}

fn Figure.quad(self) -> Quad {
  Quad.stroke(@head, @head - @heading * (length * @shown), margin)
}

fn Figure.color_at(self, pixel: Fragment, light: Lighting) -> Rgba {
  // `back` is measured from the snout, and `side` from the spine, which waves pass down.
  offset = pixel.position_2d() - @head
  back = -offset.dot(@heading)
  wave = sin(back * 4.6 - light.time * 11.0 + @phase) * (0.03 + back * 0.085)
  side = offset.cross(@heading) - wave
  along = saturate(back / length)
  girth = half_width * sqrt(saturate(back * 7.0)) * (1.0 - along.powi(3))
  ends = smoothstep(-light.pixel, light.pixel, back) * smoothstep(@shown, @shown - 0.12, along)
  body = light.coverage(abs(side) - girth) * ends

  spine = exp(-(side / max(0.02, light.pixel * 0.5)).powi(2)) * ends * (1.0 - along * 0.7)
  rim = body * smoothstep(girth * 0.3, girth + 0.001, abs(side))
  flash = saturate(sin(light.time * 2.3 + @phase - back)).powi(8)
  halo = exp(-vec2(side * 3.2, (back - 0.5 * @shown) * 1.3 / sqrt(@shown)).length_squared() * 2.0)
  gill = exp(-vec2(side, back - 0.36).length_squared() * 160.0) * ends
  eyes = light.coverage(vec2(abs(side) - 0.048, back - 0.13).length() - 0.03) * light.detail(9.0)

  brightness = mix(0.45, 1.0, @shown) * (1.5 - light.night * 0.65 + flash * 1.6)
  glint =
    @tint * ((body * 0.06 + rim * 0.16 + spine * 0.3 + halo * 0.03 * light.night) * brightness)
  (glint + rgb(0.5, 0.06, 0.08) * gill).with_alpha(body * 0.2).mix(black.opaque(), eyes) * @fade
}

// Each swimming eel leaves a thin line of light, which the scene keeps and fades.
pub fn draw_wakes(edit pass: RenderPass, all: gpu.Buffer<Figure>) {
  pass.draw_quads(
    all,
    :max,
    one => Quad.stroke(one.head - one.heading * 2.2, one.head - one.heading * 1.4, 0.16),
    (pixel, one) => {
      nearness = smoothstep(0.5, 0.1, abs(pixel.uv.y - 0.5))
      (one.tint * (nearness * one.fade * smoothstep(0.7, 1.0, one.shown))).opaque()
    },
  )
}
