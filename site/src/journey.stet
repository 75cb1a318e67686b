// The one eel that the viewer is following, and the way that it has come since.
import shading { Vec2 }
import ./eel { Doubt, Eel, Senses }
import ./shoal { Shoal }

const longest_trail = 600

// A place on the trail, and whether the eel rested there.
pub data Step { at: Vec2, is_rest: Bool }

// `swimmer` is the eel as it was last seen, which outlasts its place in the shoal.
pub type Journey { slot: Int, pub readonly swimmer: Eel, pub readonly trail: List<Step> }

pub fn Journey.nearest(all: Shoal, at: Vec2, reach: F32) -> Journey? {
  near = all.eels.filter(one => one.is_in_delta() and (one.at - at).length() <= reach)
  swimmer = try near.min_by(one => (one.at - at).length())
  slot = try all.eels.find_where(one => one.number == swimmer.number)
  Journey { slot, swimmer, trail: [Step { at: swimmer.at, is_rest: swimmer.stage == :resting }] }
}

// Call this after every step of the shoal.
pub fn Journey.keep_up(edit self, all: Shoal) {
  if not @swimmer.is_in_delta() { return }

  now = all.eels[@slot]
  has_settled = now.stage == :resting and @swimmer.stage != :resting
  if has_settled or (now.at - @trail[@trail.size - 1].at).length() > 0.8 {
    @trail.push(Step { at: now.at, is_rest: has_settled })
    if @trail.size > longest_trail { @trail.remove(0) }
  }

  @swimmer = now
}

// What the eel is doing, and why.
pub fn Journey.story(self, senses: Senses) -> Text {
  claim result.starts_with("Spent") == @swimmer.is_spent()

  if @swimmer.is_spent() {
    return match @swimmer.stage {
      :arrived(home) => "Spent, but it has reached {home.title}."
      :carried_out => "Spent, and carried back to sea."
      :traveling => "Spent, and heading back to sea."
      :resting => "Spent, and buried. {reason(@swimmer.doubt(senses), true)}"
    }
  }

  match @swimmer.stage {
    :arrived(home) => "It has reached {home.title}."
    :carried_out => "Carried back to sea."
    :traveling => "Up, and riding the current."
    :resting => "Buried. {reason(@swimmer.doubt(senses), false)}"
  }
}

fn reason(doubt: Doubt?, is_spent: Bool) -> Str {
  known = doubt else return "It's about to rise."
  match known {
    :too_shallow => "There's too little water over it."
    :slack_water => "The water is too still."
    :wrong_salt if is_spent => "The current still tastes of the flood."
    :wrong_salt => "The water isn't getting saltier."
    :faint_salt => "The water is getting saltier, but it can't taste that yet."
    :too_bright => "The tide is right, but it's too bright."
    :no_ebb => "It's waiting for the water to fall."
  }
}
