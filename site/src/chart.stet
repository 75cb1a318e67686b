// Where things are. The river comes in at the top right, and fans out to the sea on the left.
import shading { Vec2, vec2 }
import ./places { Headwater, Region }

pub const pool_radius: F32 = 5.0

// A channel winds through its `bends`, and its half width changes evenly from one end to the other.
pub data Channel { bends: List<(F32, F32)>, upper_width: F32, lower_width: F32 }

fn channel(upper_width: F32, lower_width: F32, bends: List<(F32, F32)>) -> Channel {
  Channel { bends, upper_width, lower_width }
}

// Those that end in the sea.
pub const outlets: List<Channel> = [
  channel(2.1, 3.2, [(78, 28), (69, 20), (57, 16), (45, 20), (33, 16), (14, 15)]),
  channel(2.1, 3.2, [(78, 28), (68, 35), (57, 33), (47, 40), (35, 38), (14, 42)]),
  channel(2.0, 3.0, [(66, 58), (56, 53), (45, 57), (36, 58), (22, 65)]),
  channel(2.0, 3.0, [(66, 58), (62, 67), (53, 71), (40, 82)]),
  channel(2.1, 3.2, [(96, 54), (95, 65), (86, 71), (80, 82), (63, 96)]),
]

// The trunk, its north and south arms, and the middle reach.
pub const arms: List<Channel> = [
  channel(3.4, 3.8, [(168, 14), (158, 20), (149, 23), (140, 23), (132, 30), (121, 33)]),
  channel(2.9, 3.0, [(121, 33), (111, 28), (100, 21), (88, 22), (78, 28)]),
  channel(3.0, 3.2, [(121, 33), (115, 42), (104, 46), (96, 54)]),
  channel(2.6, 2.8, [(96, 54), (86, 53), (76, 57), (66, 58)]),
]

// The cross cut, and the leat from Alder Mere. Heron Pool has no way out.
const cuts: List<Channel> = [
  channel(1.7, 1.8, [(92, 21), (92, 32), (83, 41), (82, 48), (79, 56)]),
  channel(2.0, 2.1, [(138, 69), (128, 71), (118, 66), (107, 70), (95, 65)]),
]

pub const channels: List<Channel> = arms + cuts + outlets

// Where each outlet meets the sea.
pub const mouths: List<Vec2> =
  outlets.filter_map(outlet => outlet.course().first_where(at => inland(at) < -1.0))

pub fn pool(home: Headwater) -> Vec2 {
  match home {
    :river => vec2(149, 23)
    :alder_mere => vec2(138, 69)
    :heron_pool => vec2(141, 47)
  }
}

// About how many cells a place is behind the coast. It's negative at sea.
pub fn inland(at: Vec2) -> F32 {
  (1.0 - ((at - vec2(152, 26)) / vec2(126, 80)).length()) * 100.0
}

pub fn region(at: Vec2) -> Region {
  if inland(at) < -11.0 { return :open_sea }
  for home in Headwater.all {
    if (at - pool(home)).length() < pool_radius { return :headwater(home) }
  }

  :delta
}

// Places along a smooth curve through the bends, from the upper end down.
pub fn Channel.course(self) -> List<Vec2> {
  var course = List<Vec2>()
  for k in 0..@bends.size - 1 {
    for part in 0..8 { course.push(@between_bends(k, F32(part) / 8.0)) }
  }

  course.push(@bend(@bends.size - 1))
  course
}

fn Channel.bend(self, k: Int) -> Vec2 {
  (x, y) = @bends[k.clamp(0, @bends.size - 1)]
  vec2(x, y)
}

// This is a Catmull-Rom spline.
fn Channel.between_bends(self, k: Int, t: F32) -> Vec2 {
  (a, b, c, d) = (@bend(k - 1), @bend(k), @bend(k + 1), @bend(k + 2))
  b + ((c - a) + (a * 2.0 - b * 5.0 + c * 4.0 - d + ((b - c) * 3.0 + d - a) * t) * t) * (t * 0.5)
}
