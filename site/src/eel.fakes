// For any module's tests: water to swim in, a smell to follow, and eels that are spent already.

pub data OpenWater {}

pub OpenWater is Waterway {
  fn room(self, _from: Vec2, _to: Vec2) -> F32 { 1.5 }
}

pub const from_west = Whiff { faintness: 500, seaward: vec2(-1, 0) }

// This spares a test six minutes.
pub fn spent_at(number: Int, at: Vec2, senses: Senses) -> Eel {
  Eel { ..Eel(number, at, senses), stage: :resting, age: endurance + 1.0 }
}
