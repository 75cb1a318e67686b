// Lamps, which hang out over the water from posts on the bank.
import shading { Vec2, saturate }
import ./grid
import ./land { Land }

pub const most_lamps = 24
pub const reach: F32 = 9.0

// Right under a lamp, the light is well past what any eel will rise into.
const strength: F32 = 3.0

const arm_length: F32 = 2.2
const firm_ground: F32 = 0.45
const low_water: F32 = -0.5

pub data Lamp { post: Vec2, lantern: Vec2 }

pub fn Lamp.could_stand(self) -> Bool {
  is_on_map = 0.0 <= @post.x <= grid.size.x and 0.0 <= @post.y <= grid.size.y
  is_on_map and (@lantern - @post).length() <= arm_length * 1.01
}

pub type Outcome = hung | taken_down | no_bank | none_left

// `light` is what all of the lamps together shed on each cell.
pub type Lamps { pub readonly all: List<Lamp> = [], pub readonly light: List<F32> }
  claim @light.size == grid.cell_count

pub fn Lamps.new(all: [Lamp] = []) -> Lamps {
  claim identical(result.all, all)

  var lamps = Lamps { all, light: List.filled(grid.cell_count, F32(0)) }
  lamps.shed_light()
  lamps
}

// Takes down the lamp at a place, or else hangs one from the nearest bank.
pub fn Lamps.toggle(edit self, at: Vec2, ground: Land) -> Outcome {
  if @take_down_near(at, 2.5) { return :taken_down }
  lamp = lamp_on_bank(at, ground) else return :no_bank

  // A second tap in mid-channel finds the same bank as the first did.
  if @take_down_near(lamp.post, 1.0) { return :taken_down }
  if @all.size >= most_lamps { return :none_left }
  @all.push(lamp)
  @shed_light()
  :hung
}

// Arms can cross, so of the lamps that are near, it picks by their flames and posts.
fn Lamps.take_down_near(edit self, at: Vec2, distance: F32) -> Bool {
  near = @all.filter(lamp => grid.distance_to_line(at, lamp.post, lamp.lantern) < distance)
  chosen = near.min_by(lamp => min((lamp.lantern - at).length(), (lamp.post - at).length()))
    else return false
  @all.retain(lamp => lamp != chosen)
  @shed_light()
  true
}

fn Lamps.shed_light(edit self) {
  @light.fill(0.0)
  for lamp in @all {
    for cell in grid.cells_near(lamp.lantern, lamp.lantern, reach) {
      distance = (grid.center(cell) - lamp.lantern).length()
      @light[cell] += strength * saturate(1.0 - (distance / reach).powi(2)).powi(3)
    }
  }
}

// The post stands on the firm ground that's nearest to the nearest water.
fn lamp_on_bank(at: Vec2, ground: Land) -> Lamp? {
  water = try nearest(at, ground, height => height < low_water)
  post = try nearest(water, ground, height => height > firm_ground)
  Lamp { post, lantern: post + (water - post).normalize_or_zero() * arm_length }
}

fn nearest(at: Vec2, ground: Land, suits: fn(F32) -> Bool) -> Vec2? {
  cells = grid.cells_near(at, at, 9.0).filter(cell => suits(ground.bed[cell]))
  cells.map(grid.center).min_by(place => (place - at).length())
}
