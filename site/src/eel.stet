// One glass eel. All that it knows of the world is its `Senses`, which have no clock and no tide
// table in them. Places are measured in cells of the map, depths in meters and times in seconds.
import shading { Vec2, direction, ln, mix, noise, random, saturate, vec2 }
import ./places { Headwater, Region }

// The tide runs several times faster than this, so swimming is only good for steering.
pub const swimming_speed: F32 = 0.6

// Until it's spent, no eel will rise into more light than this. Noon is about 0.7.
pub const glare: F32 = 1.0

pub const least_depth: F32 = 0.12
pub const least_current: F32 = 0.25

// Ground that has no more water than this on it counts as dry.
pub const dry_depth: F32 = 0.05

// Where one tide is this deep, even the lowest brings `least_depth`.
const least_draft: F32 = 0.25

// An eel that has been in the delta for this long gives up, and rides the ebb back out.
pub const endurance: F32 = 360.0

// A spent eel that has got no nearer the sea for this long swims with the current for as long
// again, since the smell may lead up a stream that's too fast for it.
const patience: F32 = 60.0

// Where the water is deeper than this, the mud is out of reach.
const deepest_dive: F32 = 2.5

// Water that's no deeper than this can drain away before the flood has stopped running.
const shallows: F32 = 0.6

const memory_seconds: F32 = 0.8
const faintest_trend: F32 = 0.004
const faintest_swell: F32 = 0.004

pub type Change = rising | steady | falling

// The smell of the open sea, and the way that it gets stronger.
pub data Whiff { faintness: Int, seaward: Vec2 }

// The water and the light where an eel is. `salt` runs from 0.0 in a spring to 1.0 at sea.
// `salt_change` is which way that's going, and `swell` is how fast the water is getting
// deeper. Each `toward` is a direction, which is at most 1.0 long.
pub data Senses {
  salt: F32,
  salt_change: Change = :steady,
  current: Vec2,
  depth: F32,
  swell: F32 = 0.0,
  light: F32,
  toward_fresh: Vec2 = Vec2.zero(),
  toward_dark: Vec2 = Vec2.zero(),
  toward_deep: Vec2 = Vec2.zero(),
  sea_smell: Whiff? = none,
  region: Region = :delta,
}

pub type Stage = traveling | resting | arrived(Headwater) | carried_out

// The banks and walls that an eel bumps into. They limit where it can swim, and not what it
// chooses.
pub trait Waterway {
  // The depth that there is to swim in at the end of a short move, or 0.0 if the way is blocked.
  room(self, from: Vec2, to: Vec2) -> F32
}

// What keeps a buried eel in the mud.
pub type Doubt = too_shallow | slack_water | wrong_salt | faint_salt | too_bright | no_ebb

// `course` is the way that the current has lately carried it, and `usual_tang` is how the water has
// lately tasted. `restlessness` builds up in the mud, and makes it less shy of light. `headway` is
// near 1.0 while it's being carried toward fresh water, and near -1.0 while it isn't. Once it's
// spent, `seconds_thwarted` is how long it has smelled nothing stronger than `least_faintness`.
pub type Eel {
  pub readonly number: Int,
  pub readonly at: Vec2,
  pub readonly stage: Stage = :traveling,
  pub readonly seconds_in_stage: F32 = 0.0,
  pub readonly velocity: Vec2 = Vec2.zero(),
  pub readonly course: Vec2,
  pub readonly age: F32 = 0.0,
  boldness: F32,
  restlessness: F32 = 0.0,
  headway: F32 = 0.0,
  usual_tang: F32,
  least_faintness: Int? = none,
  seconds_thwarted: F32 = 0.0,
}
  // Between ticks the picture moves an eel on at its velocity, so a buried one must have none.
  claim @stage != :resting or identical(@velocity, Vec2.zero())
  claim 0.0 <= @boldness <= 1.0 and 0.0 <= @restlessness <= 1.0

pub fn Eel.new(number: Int, at: Vec2, senses: Senses) -> Eel {
  claim result.stage == :traveling and identical(result.at, at)

  course = senses.current.normalize_or_zero()
  Eel { number, at, course, boldness: random(number), usual_tang: tang(senses.salt) }
}

pub fn Eel.is_in_delta(self) -> Bool { @stage is :traveling | :resting }

pub fn Eel.is_spent(self) -> Bool { @age > endurance }

pub fn Eel.step<W: Waterway>(edit self, senses: Senses, seconds: F32, way: W) {
  spec was = old @stage

  // Buried eels never drift, not even in the tick in which they dig in or come out.
  claim if was == :resting or @stage == :resting { identical(@at, old @at) }

  // An eel rises when nothing that it senses holds it back, and only then.
  claim if was == :resting {
    @stage == (if (old self).doubt(senses) is none { Stage.traveling } else { :resting })
  }

  // It never rises where there's too little water to swim in, or, until it's spent, into a glare.
  claim if was == :resting and @stage != :resting {
    senses.depth >= 0.12 and ((old self).is_spent() or senses.light <= 1.0)
  }

  // It never moves except by open water.
  claim identical(@at, old @at) or way.room(old @at, @at) > 0.0

  // Until it's spent, it doesn't go up into the shallows, where the tide could leave it for good.
  claim identical(@at, old @at)
    or (old self).is_spent()
    or way.room(old @at, @at) >= 0.25
    or way.room(old @at, @at) >= way.room(old @at, old @at)

  // A journey only ends where it should, and it stays ended.
  claim every home: Headwater {
    (@stage == :arrived(home))
      == (was == :arrived(home) or (was == :traveling and senses.region == :headwater(home)))
  }

  claim (@stage == :carried_out)
    == (was == :carried_out or (was == :traveling and senses.region == :open_sea))

  next = @next_stage(senses)
  if next != @stage {
    @begin(next, senses)
  } else if @stage == :traveling {
    @drift(senses, seconds, way)
  }

  @remember(senses, seconds)
}

// The eel after a tick, for claims to compare with.
pub fn Eel.stepped<W: Waterway>(self, senses: Senses, seconds: F32, way: W) -> Eel {
  var next = copy self
  next.step(senses, seconds, way)
  next
}

// Light makes no difference to when a spent eel rises or dives, or to where it steers.
pub proof fn spent_eel_ignores_light(one: Eel, senses: Senses, light: F32, toward_dark: Vec2) {
  spec relit = Senses { ..senses, light, toward_dark }

  claim if one.is_spent() { one.next_stage(senses) == one.next_stage(relit) }
  claim if one.is_spent() { identical(one.stroke(senses), one.stroke(relit)) }
}

// The smell of the sea makes no difference to an eel until it's spent, and none ever to its rising.
pub proof fn only_spent_eel_heeds_smell<W: Waterway>(
  one: Eel,
  senses: Senses,
  sea_smell: Whiff?,
  seconds: F32,
  way: W,
) {
  spec scented = Senses { ..senses, sea_smell }

  claim one.doubt(senses) == one.doubt(scented)
  claim if not one.is_spent() and one.stepped(senses, seconds, way) returns plain {
    if one.stepped(scented, seconds, way) returns other { identical(plain, other) }
  }

  prove if not one.is_spent() { one.next_stage(senses) == one.next_stage(scented) }

  unfold Eel.stepped
  unfold Eel.step
  unfold Eel.drift
  unfold Eel.begin
  unfold Eel.squeeze_seaward
  unfold Eel.remember
  unfold Eel.stroke
  unfold Eel.lure
}

// Eels all enter at the same stage of a tide, so an eel's age would serve as a tide table. But
// whether it's spent is all that its age has to say in when it rises. Its place has no say at all.
pub proof fn rising_keeps_no_time(one: Eel, senses: Senses, age: F32, waited: F32, at: Vec2) {
  spec other = Eel { ..one, age, seconds_in_stage: waited, at }

  claim if (one.age > endurance) == (age > endurance) { one.doubt(senses) == other.doubt(senses) }
}

// ## Choosing

fn Eel.next_stage(self, senses: Senses) -> Stage {
  match @stage {
    :resting => if @doubt(senses) is none { :traveling } else { :resting }
    :traveling => match senses.region {
      :open_sea => :carried_out
      :headwater(home) => :arrived(home)
      :delta => if @wants_to_settle(senses) { :resting } else { :traveling }
    }
    else => @stage
  }
}

// Water that's running, and getting saltier, can only have come from the sea. That's how an eel
// tells the flood from the ebb.
pub fn Eel.doubt(self, senses: Senses) -> Doubt? {
  // Until it's spent, only running water that's getting saltier can bring an eel out.
  claim if result is none and not @is_spent() {
    senses.current.length() >= 0.25
      and senses.salt_change == :rising
      and @salt_trend(senses.salt) > 0.0
  }

  // A dark flood that it can taste always does.
  claim if not @is_spent() and senses.depth >= 0.12 and senses.current.length() >= 0.35 {
    if senses.salt_change == :rising and @salt_trend(senses.salt) >= 0.004 and senses.light <= 0.2 {
      result is none
    }
  }

  // Once it's spent, rising water never brings it out.
  claim if @is_spent() and senses.swell >= 0.004 { result is not none }

  // Once it's spent, falling water that's slack or shallow brings it out, however it tastes.
  claim if @is_spent() and senses.swell <= -0.004 and senses.depth >= 0.12 {
    result is none or (senses.current.length() >= 0.25 and senses.depth > 0.6)
  }

  is_deep_enough = senses.depth >= least_depth
  if not is_deep_enough { return :too_shallow }
  is_running = senses.current.length() >= least_current * 1.4
  tastes_saltier = @salt_trend(senses.salt) >= faintest_trend
  if @is_spent() {
    // The water starts to fall while the last of the flood is still running in. It lets that go by,
    // if it can afford to wait.
    if is_running and tastes_saltier and senses.depth > shallows { return :wrong_salt }
    return if @feels_ebb(senses) { none } else { :no_ebb }
  }

  is_dark_enough = senses.light <= glare and senses.light <= @light_tolerance()
  if not is_running { return :slack_water }

  // Its taste lags. Just after the salt has peaked, or after it has come from fresher water, an ebb
  // still tastes saltier than it's used to.
  if senses.salt_change != :rising { return :wrong_salt }
  if not tastes_saltier { return :faint_salt }
  if not is_dark_enough { return :too_bright }
  none
}

// A climbing eel dives when the current slackens or takes it the wrong way, or when it's caught in
// a light. A spent one swims for as long as the ebb lasts, however weakly that runs, and after that
// for as long as it can follow the smell of the sea, or is out of patience with that.
fn Eel.wants_to_settle(self, senses: Senses) -> Bool {
  if senses.depth > deepest_dive or @seconds_in_stage < 0.5 { return false }
  if @can_follow_smell(senses) { return false }
  if senses.depth < least_depth { return true }
  if @is_spent() { return not @feels_ebb(senses) and not @is_out_of_patience() }

  is_slack = senses.current.dot(@course) < least_current * 0.6
  is_slack or @headway < -0.55 or senses.light > @light_tolerance() + 0.1
}

// The way that the smell of the sea draws it. Only a spent eel heeds that.
fn Eel.lure(self, senses: Senses) -> Vec2? {
  if @is_spent() and not @is_out_of_patience() { senses.sea_smell?.seaward } else { none }
}

pub fn Eel.is_out_of_patience(self) -> Bool { @seconds_thwarted >= patience }

// In dug water the current can run seaward while the level rises, and inland while it falls. So
// only a flood that's too strong to swim against puts an eel off the smell. That has to be getting
// saltier too: where it's the ebb that brings the salt, an eel that dived might never rise again.
fn Eel.can_follow_smell(self, senses: Senses) -> Bool {
  seaward = @lure(senses) else return false
  is_swept_back = senses.current.dot(seaward) <= -swimming_speed and senses.salt_change == :rising
  senses.depth > dry_depth and not is_swept_back
}

// Salt is a poor guide to the ebb. A dead end can be saltier than the channel outside it, and below
// a shut sluice there's no fresh water to taste. So a spent eel only goes by taste where the level
// is steady.
fn Eel.feels_ebb(self, senses: Senses) -> Bool {
  if senses.is_steady() { @salt_trend(senses.salt) <= -faintest_trend } else { senses.swell < 0.0 }
}

// With no smell to go by, it takes the sea to be downstream while the water falls, and upstream
// while it rises.
fn Senses.toward_sea(self) -> Vec2 {
  if @is_steady() { -@toward_fresh } else { (@current * -@swell).normalize_or_zero() }
}

fn Senses.is_steady(self) -> Bool { @swell.abs() < faintest_swell }

// This is above zero while the water is saltier than the eel is used to.
pub fn Eel.salt_trend(self, salt: F32) -> F32 { (tang(salt) - @usual_tang) / memory_seconds }

// Taste goes by ratios, so a faint trace of fresh water at sea is as plain as one of salt upriver.
fn tang(salt: F32) -> F32 { ln((salt + 0.00001) / (1.001 - salt)) }

fn Eel.light_tolerance(self) -> F32 {
  claim result >= 0.2

  0.2 + @boldness * @boldness * 0.5 + @restlessness * 0.25
}

// ## Moving

fn Eel.begin(edit self, stage: Stage, senses: Senses) {
  (@stage, @seconds_in_stage, @velocity, @headway) = (stage, 0.0, Vec2.zero(), 0.0)
  if stage == :traveling { @course = senses.current.normalize_or_zero() }
}

fn Eel.drift<W: Waterway>(edit self, senses: Senses, seconds: F32, way: W) {
  proved require @stage == :traveling

  @course = @course.mix(senses.current.normalize_or_zero(), seconds * 1.5).normalize_or_zero()
  @headway = mix(@headway, senses.current.dot(senses.toward_fresh).clamp(-1.0, 1.0), seconds * 0.6)
  @velocity = @velocity.mix(senses.current + @stroke(senses), saturate(seconds * 4.0))
  if @squeeze_seaward(senses, seconds, way) is some(ahead) {
    @at = ahead
  } else {
    @glide(seconds, way)
  }
}

// If a bank is in the way, it slides along it. If it's already in the shallows, it may go deeper.
fn Eel.glide<W: Waterway>(edit self, seconds: F32, way: W) {
  proved require @stage == :traveling

  for free in [vec2(1, 1), vec2(1, 0), vec2(0, 1)] {
    ahead = @at + @velocity * free * seconds
    depth = way.room(@at, ahead)
    if depth > 0.0 and (depth >= @draft() or depth >= way.room(@at, @at)) {
      @at = ahead
      return
    }
  }

  @velocity = Vec2.zero()
}

// A way out may have next to no water in it while the tide runs out. So where it would run aground,
// a spent eel goes on straight along the smell, through any water at all.
fn Eel.squeeze_seaward<W: Waterway>(self, senses: Senses, seconds: F32, way: W) -> Vec2? {
  seaward = try @lure(senses)
  speed = @velocity.dot(seaward)
  if speed <= 0.0 or way.room(@at, @at + @velocity * seconds) >= least_depth { return none }
  ahead = @at + seaward * (speed * seconds)
  if way.room(@at, ahead) > 0.0 { ahead } else { none }
}

// The depth that it likes to keep under it. A spent eel needs less, so that it can always go back
// the way that it came.
fn Eel.draft(self) -> F32 {
  claim @is_spent() or result >= least_draft

  if @is_spent() { least_depth } else { least_draft + random(@number + 1) * 0.5 }
}

// It follows the fresh water and shies from light, or makes for the sea if it's spent, and it
// wanders a little. Each eel keeps to its own depth, which spreads a pulse across the channel.
fn Eel.stroke(self, senses: Senses) -> Vec2 {
  whim = direction(noise(vec2(@boldness * 900.0, @age * 0.3)) * 14.0)
  aim = if not @is_spent() {
    senses.toward_fresh + senses.toward_dark * 3.0
  } else if @is_out_of_patience() {
    senses.current.normalize_or_zero()
  } else {
    @lure(senses) else senses.toward_sea()
  }

  // The sea has to count for more with a spent eel than depth does, or any hollow could hold it.
  love_of_depth: F32 = if @is_spent() { 0.7 } else { 2.5 }
  wish = aim
    + senses.toward_deep * (saturate(1.2 + random(@number + 1) - senses.depth) * love_of_depth)
    + whim * 0.8
  wish.normalize_or_zero() * swimming_speed
}

fn Eel.remember(edit self, senses: Senses, seconds: F32) {
  if @is_spent() { @remember_smell(senses.sea_smell?.faintness, seconds) }
  @age += seconds
  @seconds_in_stage += seconds
  @usual_tang += @salt_trend(senses.salt) * seconds
  @restlessness = saturate(@restlessness + seconds / if @stage == :resting { 70.0 } else { -12.0 })
}

fn Eel.remember_smell(edit self, faintness: Int?, seconds: F32) {
  @seconds_thwarted += seconds
  is_thwarted = faintness is some(now) and @least_faintness is some(least) and now >= least
  if not is_thwarted or @seconds_thwarted >= patience * 2.0 {
    (@least_faintness, @seconds_thwarted) = (faintness, 0.0)
  }
}
