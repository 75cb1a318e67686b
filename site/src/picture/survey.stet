// The simulation's cells as three small textures, which a shader can read smoothly at any place.
import gpu
import graphics { Frame, Texture }
import shading { Rgb, Rgba, Vec2, gray, rgb, rgba, transparent, vec2 }
import ../delta { Delta }
import ../grid { height, width }
import ../land

pub type Survey { levels: Texture, motion: Texture, banks: Texture }

// `depth` is negative above the waterline, so that the shore is where it passes through zero.
// `earth` is 1.0 on a bank that the viewer has raised, and 0.0 away from one.
pub data Spot {
  bed: F32,
  depth: F32,
  salt: F32,
  lamplight: F32,
  current: Vec2,
  slope: Vec2,
  earth: F32,
}

pub fn Survey.new(edit frame: Frame, world: Delta) -> Survey {
  bed = gpu.Buffer.of(world.land.bed)
  (depth, salt) = (gpu.Buffer.of(world.water.depth), gpu.Buffer.of(world.water.salt))
  (east, south) = (gpu.Buffer.of(world.water.east.speed), gpu.Buffer.of(world.water.south.speed))
  lamplight = gpu.Buffer.of(world.lamps.light)
  levels = frame.render_to_texture(width, height, transparent, (edit pass) => {
    pass.fill_with_alpha(:replace, pixel => {
      (x, y) = (pixel.column(), pixel.row())
      levels_in(bed.items(), depth.items(), salt.items(), x, y)
        .with_alpha(lamplight.items()[cell(x, y)])
    })
  })

  motion = frame.render_to_texture(width, height, transparent, (edit pass) => {
    pass.fill_with_alpha(:replace, pixel => {
      motion_in(bed.items(), east.items(), south.items(), pixel.column(), pixel.row())
    })
  })

  banks = frame.render_to_texture(width, height, transparent, (edit pass) => {
    pass.fill(pixel => gray(earth_in(bed.items(), pixel.column(), pixel.row())))
  })

  Survey { levels, motion, banks }
}

fn cell(x: Int, y: Int) -> Int { y.clamp(1, height - 2) * width + x.clamp(1, width - 2) }

// A dry cell takes its surface and its salt from the wet ones around it.
fn levels_in(bed: [F32], depth: [F32], salt: [F32], x: Size, y: Size) -> Rgb {
  here = cell(x, y)
  var weights: F32 = 0.0001, surface: F32 = -0.0002, saltiness: F32 = 0.0
  for k in 0..9 {
    near = cell(x + k % 3 - 1, y + k / 3 - 1)
    weight = (depth[near] - 0.05).clamp(0.0, 0.2)
    weights += weight
    surface += (bed[near] + depth[near]) * weight
    saltiness += salt[near] * weight
  }

  above_shore = (surface / weights - bed[here]).clamp(-1.0, depth[here])
  signed_depth = if depth[here] > 0.05 { depth[here] } else { above_shore }

  // A texture keeps small numbers best, so it's given the freshness, whose traces matter.
  rgb(bed[here], signed_depth, 1.0 - saltiness / weights)
}

fn motion_in(bed: [F32], east: [F32], south: [F32], x: Size, y: Size) -> Rgba {
  here = cell(x, y)
  current = vec2(east[here - 1] + east[here], south[here - width] + south[here]) * 0.5
  across = bed[cell(x + 1, y)] - bed[cell(x - 1, y)]
  down = bed[cell(x, y + 1)] - bed[cell(x, y - 1)]
  rgba(current.x, current.y, across * 0.5, down * 0.5)
}

// It's blurred, so that a bank's edge doesn't show the corners of the cells.
fn earth_in(bed: [F32], x: Size, y: Size) -> F32 {
  var sum: F32 = 0.0
  for k in 0..9 {
    weight: F32 = if k == 4 { 0.36 } else if k % 2 == 1 { 0.12 } else { 0.04 }
    if land.is_bank(bed[cell(x + k % 3 - 1, y + k / 3 - 1)]) { sum += weight }
  }

  sum
}

pub fn Survey.at(self, at: Vec2) -> Spot {
  (levels, motion) = (sample_smoothly(@levels, at), @motion.sample(at / grid.size))
  Spot {
    bed: levels.r,
    depth: levels.g,
    salt: 1.0 - levels.b,
    lamplight: levels.a,
    current: motion.rg(),
    slope: motion.ba(),
    earth: @banks.sample(at / grid.size).r,
  }
}

// Four blended samples make a rounded curve, where one would show the corners of the cells.
fn sample_smoothly(texture: Texture, at: Vec2) -> Rgba {
  (left, right) = (vec2(0.38, 0.2), vec2(-0.2, 0.38))
  (
    texture.sample((at + left) / grid.size) + texture.sample((at - left) / grid.size)
      + texture.sample((at + right) / grid.size) + texture.sample((at - right) / grid.size)
  ) * 0.25
}
