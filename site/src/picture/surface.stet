// The land with the water over it. Salt water is blue and fresh is green, and both are combed into
// streaks by the current.
import shading {
  Rgb, Vec2, abs, exp, fract, ln, mix, noise, rgb, saturate, sin, smoothstep, sqrt, vec2,
}
import ./ground
import ./lighting { Lighting, lamp_color }
import ./survey { Spot, Survey }

const sea_color: Rgb = rgb(0.006, 0.045, 0.12)
const fresh_color: Rgb = rgb(0.016, 0.115, 0.085)

pub fn color(at: Vec2, cells: Survey, wake: Rgb, light: Lighting) -> Rgb {
  // A little noise makes the banks and the waterline ragged.
  ragged = vec2(noise(at * 0.8), noise(at * 0.8 + vec2(5, 8))) - vec2(0.5, 0.5)
  spot = cells.at(at + ragged * 0.55)
  depth = spot.depth - 0.05 + sin(light.time * 1.7 + ragged.x * 9.0) * 0.008
  shore = light.shade(ground.color(at, spot, light), at, spot.lamplight)
    + wet_sheen(spot, ragged.y, light)

  // A wake outlasts the water that has been filled from under it.
  glimmer = wake * smoothstep(0.8, 0.5, spot.bed)
  if depth <= 0.0 { return shore + glimmer }

  shore.mix(water(at, spot, shore, light), smoothstep(0.0, 0.02 + light.pixel * 0.5, depth))
    + glimmer
}

// Mud that the tide has just left shines with the sky.
fn wet_sheen(spot: Spot, grain: F32, light: Lighting) -> Rgb {
  light.glow
    * (smoothstep(0.55, 0.0, spot.bed) * smoothstep(-1.3, -0.4, spot.bed) * (0.12 + grain * 0.07))
}

fn water(at: Vec2, spot: Spot, bottom: Rgb, light: Lighting) -> Rgb {
  streaks = drifting_streaks(at, spot.current, light.time)
  fresh = sqrt(saturate(1.0 - spot.salt))
  body = sea_color.mix(fresh_color, smoothstep(0.1, 1.0, fresh + (streaks - 0.5) * fresh * 0.6))
  shallows = exp(spot.depth * -1.1)
  tinted = (body * (0.75 + shallows * 1.6) + rgb(0.0, 0.05, 0.06) * shallows)
    * light.under_water(at) * (1.0 - light.night * 0.35)
  through = tinted.mix(bottom * rgb(0.55, 0.9, 0.85), exp(spot.depth * -3.2))

  running = smoothstep(0.2, 3.0, spot.current.length())
  foam = smoothstep(0.16, 0.05, spot.depth) * (0.3 + streaks)
  shine = smoothstep(0.5, 0.85, streaks) * running * 0.09
    + foam * 0.13
    + ripples(at, streaks, light) * (0.03 + shallows * 0.1)
    + swell(at, spot, light)
  lamp = lamp_color * (spot.lamplight * (0.035 + streaks * 0.07 + shine * 0.8))
  through + lamp + light.glow * shine + rgb(0.004, 0.03, 0.026) * plume(at, spot, light.time)
}

// Noise that's carried along by the current, and smeared the same way. It would soon be stretched
// to nothing, so two copies take turns, and each starts afresh while it's faded out.
fn drifting_streaks(at: Vec2, current: Vec2, time: F32) -> F32 {
  (first, second) = (fract(time * 0.5) - 0.5, fract(time * 0.5 + 0.5) - 0.5)
  smear = current * (0.7 / (1.0 + current.length()))
  mix(
    smeared_noise(at - current * (first * 1.6), smear),
    smeared_noise(at - current * (second * 1.6) + vec2(17, 5), smear),
    abs(first) * 2.0,
  )
}

fn smeared_noise(at: Vec2, smear: Vec2) -> F32 {
  var sum: F32 = 0
  for k in -1..=1 { sum += noise((at + smear * F32(k)).rotate(vec2(1.3, 0.7))) }
  (sum / 3.0 - 0.5) * 1.5 + 0.5
}

// A net of fine bright lines, which only shows from close by. The streaks bend it as they pass.
fn ripples(at: Vec2, streaks: F32, light: Lighting) -> F32 {
  (bent, drift) = (at * 1.7 + vec2(streaks, streaks) * 0.8, vec2(0.3, 0.2) * light.time)
  crossing = noise(bent + drift) - noise(bent.rotate(vec2(0.7, 1.1)) - drift)
  (1.0 - abs(crossing)).powi(14) * light.detail(7.0)
}

// Waves roll in from the sea, and wavelets glint wherever the wind reaches.
fn swell(at: Vec2, spot: Spot, light: Lighting) -> F32 {
  gusts = noise(at * 0.07 + vec2(light.time * -0.03, 0))
  crests = sin(spot.bed * 5.0 + at.x * 0.55 - at.y * 0.2 - light.time * 1.2 + noise(at * 0.2) * 5.0)
  wavelets = noise(at.rotate(vec2(1, 0.3)) * vec2(2.6, 0.9) - vec2(light.time * 0.9, 0))
    * noise(at.rotate(vec2(1, -0.2)) * vec2(2.1, 1.1) + vec2(light.time * 0.5, 3))
  exposed = smoothstep(0.7, 1.0, spot.salt)
  0.012
    + exposed * (crests * 0.5 + 0.5).powi(3) * 0.03 * gusts
    + smoothstep(0.4, 0.8, wavelets + crests * 0.08) * gusts * (0.03 + exposed * 0.08)
}

// At sea, the faintest traces of the river show as threads, where the salt is the same all along.
fn plume(at: Vec2, spot: Spot, time: F32) -> F32 {
  trace = saturate(1.0 - spot.salt)
  curl = ground.lumps(at * 0.16 + vec2(time * 0.04, 0))
  threads = sin(ln(trace + 0.0005) * 6.0 + curl * 22.0) * 0.5 + 0.5
  threads.powi(4) * smoothstep(0.002, 0.03, trace) * smoothstep(0.25, 0.05, trace)
    * smoothstep(0.1, 0.8, spot.depth)
}
