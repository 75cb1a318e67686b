// The viewer's work on the delta, and its Undo. A step is as much work as one Undo takes back.
import shading { Vec2 }
import extra/undo
import widgets/toasts
import ../delta { Delta, Works }
import ../lamps { Outcome }
import ../land
import ../session
import ../sluices { Sluice }
import ./storing

var history = undo.History<Works>.new()
pub live can_undo = @history.can_undo()
pub live can_redo = @history.can_redo()

// The works as they were before the step that's under way. It's none until that changes something.
var step_start: Works? = none

// ## Steps

// Makes a change, as part of the step that's under way.
fn work(change: fn(edit Delta)) {
  if @step_start is not none { return session.change(change) }
  before = session.world.works()
  session.change(change)
  if session.world.works() == before { return }
  @history.record(before)
  @step_start = before
}

// Call this when a drag or a run of arrows ends, and before any other work is done.
pub fn end_step() {
  before = @step_start.take() else return
  session.change((edit delta) => delta.finish_stroke(before.ground))
  storing.keep(session.world.works())
}

fn take_step(change: fn(edit Delta)) {
  end_step()
  work(change)
  end_step()
}

// The page may be closed in the middle of a stroke.
task keep_last_stroke {
  loop {
    await Window.wait_for(["pagehide"])
    end_step()
  }
}

// ## Work

pub fn toggle(sluice: Sluice) { take_step((edit delta) => delta.toggle(sluice)) }

pub fn toggle_lamp(at: Vec2) {
  var outcome = Outcome.hung
  take_step((edit delta) => outcome = delta.toggle_lamp(at))
  match outcome {
    :no_bank => toasts.show("A lamp needs a bank to stand on. Try nearer to a channel.")
    :none_left => toasts.show("Every lamp is in use. Tap one to take it down.")
    :hung | :taken_down => {}
  }
}

pub fn dig(from: Vec2, to: Vec2) { work((edit delta) => delta.dig(from, to)) }

pub fn fill(from: Vec2, to: Vec2) { work((edit delta) => delta.fill(from, to)) }

pub fn dig_at(at: Vec2) { take_step((edit delta) => delta.dig(at, at)) }

pub fn fill_at(at: Vec2) {
  spared = land.spared_at(at) else return take_step((edit delta) => delta.fill(at, at))
  toasts.show(match spared {
    :open_sea => "The open sea can't be filled."
    :pool(home) => "{home.title} is a headwater, and its pool can't be filled."
    :sluice(sluice) => "{sluice.title} stands here, and its piers and gates can't be filled."
  })
}

// ## Going back

pub fn undo_step() {
  end_step()
  var works = session.world.works()
  if @history.undo(edit works) { restore(works) }
}

pub fn redo_step() {
  end_step()
  var works = session.world.works()
  if @history.redo(edit works) { restore(works) }
}

fn restore(works: Works) {
  session.change((edit delta) => delta.restore(works))
  storing.keep(session.world.works())
}

// Empties Undo and Redo, and clears what's kept.
pub fn forget_work() {
  @step_start = none
  @history.clear()
  storing.clear()
}
