// The count that the page is showing.
import ../places { Headwater }
import ../session
import ../tally { Tally }

var counts = Tally(session.world.time)
pub live census = @counts.census(session.world.shoal)
pub live counted_for = @counts.age(session.world.time)

// It's none for a headwater that no eel has ever reached.
pub fn count_at(home: Headwater) -> Int? {
  if session.world.shoal.arrived_at(home) == 0 { return none }
  @counts.arrived_at(session.world.shoal, home)
}

// This doesn't end a step that's under way, since that can change the ground.
pub fn count_afresh() {
  @counts = Tally.afresh(session.world.shoal, session.world.time)
}

// A new world's count leaves out none of its eels.
pub fn count_new_world() { @counts = Tally(session.world.time) }
