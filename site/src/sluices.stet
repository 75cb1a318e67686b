// The gates that the viewer can open and shut.
import json { Json }
import shading { Vec2, vec2 }
import ./grid

// A gate stands in the middle of its channel, at (x, y), and its wall goes (dx, dy) to each side,
// well into the banks.
pub table Sluice | title: Str     | x: F32 | y: F32 | dx: F32 | dy: F32 | half_span: F32 {
  north          | "North sluice" | 107.0  | 25.2   | -3.4    | 5.2     | 3.2
  south          | "South sluice" | 110.0  | 44.2   | 2.1     | 6.0     | 3.3
  cross          | "Cross sluice" | 88.0   | 36.4   | 3.5     | 3.5     | 2.0
  mere           | "Mere sluice"  | 112.5  | 67.6   | 2.2     | 5.2     | 2.3
}

pub Sluice is Json

pub fn Sluice.middle(self) -> Vec2 { vec2(@x, @y) }

pub fn Sluice.half_wall(self) -> Vec2 { vec2(@dx, @dy) }

pub fn near(at: Vec2) -> Sluice? {
  Sluice.all.first_where(sluice => {
    (middle, half) = (sluice.middle(), sluice.half_wall())
    grid.distance_to_line(at, middle - half, middle + half) < 1.5
  })
}

// The cells that piers stand in, which no water or eel ever enters.
pub const piers: List<Int> = Sluice.all.flat_map(sluice => sluice.wall(true))

// The cells between the piers, which gates block while they're shut.
pub const gateways: List<Int> =
  Sluice.all.flat_map(sluice => sluice.wall(false)).filter(cell => not piers.has(cell))

// `swing` follows `is_open` from 0.0 to 1.0, for the picture. The water only goes by `is_open`.
pub data Gate { sluice: Sluice, is_open: Bool, swing: F32 }

pub const open_at_first: List<Sluice> = [:north, :south]

pub type Gates { pub readonly all: List<Gate> }

pub fn Gates.new(open: [Sluice] = open_at_first) -> Gates {
  Gates {
    all: Sluice.all.map(sluice => {
      is_open = open.has(sluice)
      Gate { sluice, is_open, swing: if is_open { 1.0 } else { 0.0 } }
    }),
  }
}

pub fn Gates.toggle(edit self, sluice: Sluice) {
  edit gate = @all[Int(sluice)]
  gate.is_open = not gate.is_open
}

pub fn Gates.open_sluices(self) -> List<Sluice> {
  @all.filter(gate => gate.is_open).map(gate => gate.sluice)
}

pub fn Gates.open_only(edit self, open: [Sluice]) {
  for edit gate in @all { gate.is_open = open.has(gate.sluice) }
}

pub fn Gates.swing(edit self, seconds: F32) {
  claim @all.size == old @all.size
  claim every k, gate in old @all { identical(@all[k], Gate { ..gate, swing: @all[k].swing }) }

  for edit gate in @all {
    gate.swing = (gate.swing + seconds * if gate.is_open { 2.0 } else { -2.0 }).clamp(0.0, 1.0)
  }
}

// The cells that piers and shut gates block. A wall is thick enough that no eel can slip between
// two corners.
pub fn Gates.walls(self) -> List<Int> {
  claim every cell: Int { result.has(cell) == @block(cell) }

  var cells = List<Int>()
  for gate in @all { cells.extend(gate.sluice.wall(gate.is_open)) }
  cells
}

pub spec fn Gates.block(self, cell: Int) -> Bool {
  any gate in @all { gate.sluice.wall(gate.is_open).has(cell) }
}

fn Sluice.wall(self, is_open: Bool) -> List<Int> {
  (middle, half) = (@middle(), @half_wall())
  gap = if is_open { @half_span + 0.5 } else { 0.0 }
  grid.cells_near(middle - half, middle + half, 0.8)
    .filter(cell => (grid.center(cell) - middle).length() >= gap)
}
