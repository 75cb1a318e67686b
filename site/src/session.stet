// What the page remembers: the delta, and how it's being watched.
import shading { Vec2 }
import extra/gestures { Motion }
import extra/undo
import widgets/toasts
import ./delta { Delta, Works }
import ./journey { Journey }
import ./keeping
import ./lamps { Outcome }
import ./land
import ./lens { Lens }
import ./places { Headwater }
import ./sluices { Sluice }
import ./tally { Tally }
import ./ticks { tick_seconds }

pub table Pace | speed: F64 {
  paused       | 0.0
  natural      | 1.0
  hurried      | 4.0
}

// A slow machine falls behind the clock, and doesn't try to make up more than this in one frame.
const most_ticks_at_once = 8.0

pub var pace = Pace.natural
pub var world = Delta.at_dusk(1, kept_works())
pub var fresh_starts = 0
pub var lens = Lens()
pub var followed: Journey? = none
pub live gates = @world.gates.all
pub live has_stakes = not @world.water.stakes.is_empty()

// The world's time, in tenths of a second, which spares the page a redraw on most frames.
pub live clock = (@world.time * 10.0).floor() / 10.0

// The lens eases to this scale when it begins to follow an eel.
const close_up = 3.5
var is_closing_in = false

// Time that has passed, but that's less than a tick.
pub var unspent = 0.0

// Takes the seconds that have passed for the viewer, and returns those that have for the world.
pub fn pass_time(seconds: F64) -> F64 {
  passed = min(seconds * @pace.speed, most_ticks_at_once * tick_seconds)
  @unspent += passed
  unreached = Headwater.all.filter(home => @world.shoal.arrived_at(home) == 0)
  while @unspent >= tick_seconds {
    @world.advance()
    if edit @followed is some(journey) { journey.keep_up(@world.shoal) }
    @unspent -= tick_seconds
  }

  announce_arrivals(unreached)
  @world.swing_gates(F32(seconds))
  track_eel(seconds)
  passed
}

fn announce_arrivals(unreached: [Headwater]) {
  for home in unreached {
    if @world.shoal.arrived_at(home) > 0 {
      toasts.show("The first eel has reached {home.title}.", kind: :success)
    }
  }
}

pub fn toggle_pace(other: Pace) {
  @pace = if @pace == other { :natural } else { other }
}

pub fn start_over() {
  let_go()
  @world = Delta.at_dusk(Random.below(1_000_000))
  @counts = Tally(@world.time)
  @fresh_starts += 1
  @step_start = none
  @history.clear()
  store(none)
}

// ## Counting

var counts = Tally(@world.time)
pub live census = @counts.census(@world.shoal)
pub live counted_for = @counts.age(@world.time)

// It's none for a headwater that no eel has ever reached.
pub fn count_at(home: Headwater) -> Int? {
  if @world.shoal.arrived_at(home) == 0 { return none }
  @counts.arrived_at(@world.shoal, home)
}

// This doesn't end a step that's under way, since that can change the ground.
pub fn count_afresh() { @counts = Tally.afresh(@world.shoal, @world.time) }

// ## Looking around

// Panning lets the followed eel go, and zooming doesn't.
pub fn pan_lens(motion: Motion) {
  let_go()
  move_lens(motion)
}

// A pinch or a scroll keeps the eel, even in a moment when the scale doesn't change.
pub fn move_lens(motion: Motion) {
  claim never uses let_go

  @is_closing_in = false
  @lens.follow(motion)
}

// One that's only sideways leaves the view as it is, even while it's closing in on an eel.
pub fn scroll(event: PointerEvent) {
  claim never uses let_go

  if event.dy != 0.0 { move_lens(gestures.wheel(event, always_zooms: true)) }
}

pub fn zoom_by(scale: F64) {
  claim never uses let_go

  @is_closing_in = false
  @lens.zoom_by(scale)
}

pub fn follow_eel_near(at: Vec2, reach: F32) {
  @followed = Journey.nearest(@world.shoal, at, reach)
  @is_closing_in = true
}

pub fn toggle_following() {
  if @followed is not none { return let_go() }
  follow_eel_near(@lens.place_at(@lens.width / 2.0, @lens.height / 2.0), F32.infinity())
}

pub fn let_go() { @followed = none }

fn track_eel(seconds: F64) {
  swimmer = @followed?.swimmer else return
  share = 1.0 - (seconds * -2.5).exp()
  if @is_closing_in and @lens.scale() < close_up {
    @lens.zoom_by((close_up / @lens.scale()).pow(share))
  }

  @lens.approach(swimmer.at + swimmer.velocity * F32(@unspent), share)
}

// The arrows pan, and +, - and 0 zoom.
pub fn steer(event: KeyEvent) {
  motion = gestures.key(event, @lens.width, @lens.height) else return
  if motion.scale == 1.0 { pan_lens(motion) } else { move_lens(motion) }
}

pub fn fit_window(width: Int, height: Int) {
  if (F64(width), F64(height)) != (@lens.width, @lens.height) {
    @lens.resize(F64(width), F64(height))
  }
}

// ## Changing the delta

var history = undo.History<Works>.new()
pub live can_undo = @history.can_undo()
pub live can_redo = @history.can_redo()

// The works as they were before the step that's under way. It's none until that changes something.
var step_start: Works? = none

// Makes a change, as part of the step that's under way.
fn work(change: fn(edit Delta)) {
  if @step_start is not none { return change(edit @world) }
  before = @world.works()
  change(edit @world)
  if @world.works() == before { return }
  @history.record(before)
  @step_start = before
}

// Call this when a drag or a run of arrows ends, and before any other work is done.
pub fn end_step() {
  before = @step_start.take() else return
  @world.finish_stroke(before.ground)
  keep_works()
}

fn take_step(change: fn(edit Delta)) {
  end_step()
  work(change)
  end_step()
}

pub fn toggle(sluice: Sluice) { take_step((edit delta) => delta.toggle(sluice)) }

pub fn toggle_lamp(at: Vec2) {
  var outcome = Outcome.hung
  take_step((edit delta) => outcome = delta.toggle_lamp(at))
  match outcome {
    :no_bank => toasts.show("A lamp needs a bank to stand on. Try nearer to a channel.")
    :none_left => toasts.show("Every lamp is in use. Tap one to take it down.")
    :hung | :taken_down => {}
  }
}

pub fn dig(from: Vec2, to: Vec2) { work((edit delta) => delta.dig(from, to)) }

pub fn fill(from: Vec2, to: Vec2) { work((edit delta) => delta.fill(from, to)) }

pub fn dig_at(at: Vec2) { take_step((edit delta) => delta.dig(at, at)) }

pub fn fill_at(at: Vec2) {
  spared = land.spared_at(at) else return take_step((edit delta) => delta.fill(at, at))
  toasts.show(match spared {
    :open_sea => "The open sea can't be filled."
    :pool(home) => "{home.title} is a headwater, and its pool can't be filled."
    :sluice(sluice) => "{sluice.title} stands here, and its piers and gates can't be filled."
  })
}

pub fn undo_step() {
  end_step()
  var works = @world.works()
  if @history.undo(edit works) { restore(works) }
}

pub fn redo_step() {
  end_step()
  var works = @world.works()
  if @history.redo(edit works) { restore(works) }
}

fn restore(works: Works) {
  @world.restore(works)
  keep_works()
}

// ## Keeping the works

// A tab only reads this as it opens, so it keeps its own delta whatever other tabs do.
const works_key = "flood-tide.works"

var has_failed_to_keep = false

fn kept_works() -> Works? { keeping.from_text(try Storage.get(:local, works_key)) }

fn keep_works() { store(keeping.to_text(@world.works())) }

fn store(text: Str?) {
  if Storage.set(:local, works_key, text) or @has_failed_to_keep { return }
  @has_failed_to_keep = true
  toasts.show(
    "This browser can't save your work, so a reload will lose it.",
    kind: :warning,
    duration: 10s,
  )
}

// The page may be closed in the middle of a stroke.
task keep_last_stroke {
  loop {
    await Window.wait_for(["pagehide"])
    end_step()
  }
}
