// The one eel that the viewer is following, and the way that it has come since.
import shading { Vec2 }
import ./eel { Doubt, Eel, Senses, Waterway }
import ./shoal { Shoal }

const longest_trail = 600

// A place on the trail, and whether the eel rested there.
pub data Step { at: Vec2, is_rest: Bool }

// `swimmer` is the eel as it was last seen, which outlasts its place in the shoal.
pub type Journey { slot: Int, pub readonly swimmer: Eel, pub readonly trail: List<Step> }

pub fn Journey.nearest(all: Shoal, at: Vec2, reach: F32) -> Journey? {
  near = all.eels.filter(one => one.is_in_delta() and (one.at - at).length() <= reach)
  swimmer = try near.min_by(one => (one.at - at).length())
  slot = try all.eels.find_where(one => one.number == swimmer.number)
  Journey { slot, swimmer, trail: [Step { at: swimmer.at, is_rest: swimmer.stage == :resting }] }
}

// Call this after every tick.
pub fn Journey.keep_up(edit self, all: Shoal) {
  claim @slot == old @slot
  claim identical(
    @swimmer,
    if (old @swimmer).is_in_delta() { all.eels[@slot] } else { old @swimmer },
  )

  if not @swimmer.is_in_delta() { return }

  now = all.eels[@slot]
  has_settled = now.stage == :resting and @swimmer.stage != :resting
  if has_settled or (now.at - @trail[@trail.size - 1].at).length() > 0.8 {
    @trail.push(Step { at: now.at, is_rest: has_settled })
    if @trail.size > longest_trail { @trail.remove(0) }
  }

  @swimmer = now
}

// What the eel is doing, and why.
pub fn Journey.story(self, senses: Senses) -> Text {
  claim result.starts_with("Spent") == @swimmer.is_spent()

  // A spent eel's card says whether it can smell the sea, and only then that it's heading there.
  claim if @swimmer.is_spent() and @swimmer.is_in_delta() {
    tells_of_smell(result, senses.sea_smell is not none)
  }

  // A buried eel's card gives a reason, which is true, and it's about to rise if none holds.
  claim if @swimmer.stage == :resting { is_fair_reason(result, @swimmer, senses) }

  if @swimmer.is_spent() {
    smells_sea = senses.sea_smell is not none
    return match @swimmer.stage {
      :arrived(home) => "Spent, but it has reached {home.title}."
      :carried_out => "Spent, and carried back to sea."
      :traveling if not smells_sea => "Spent, and swimming. It can't smell the sea."
      :traveling if @swimmer.is_out_of_patience() => "Spent, and swimming. It can smell the sea."
      :traveling => "Spent, and heading back to sea. It can smell the sea."
      :resting if smells_sea =>
        "Spent, and buried. It can smell the sea. {reason(@swimmer.doubt(senses), true)}"
      :resting =>
        "Spent, and buried. It can't smell the sea. {reason(@swimmer.doubt(senses), true)}"
    }
  }

  match @swimmer.stage {
    :arrived(home) => "It has reached {home.title}."
    :carried_out => "Carried back to sea."
    :traveling => "Up, and riding the current."
    :resting => "Buried. {reason(@swimmer.doubt(senses), false)}"
  }
}

fn reason(doubt: Doubt?, is_spent: Bool) -> Str {
  known = doubt else return "It's about to rise."
  match known {
    :too_shallow => "There's too little water over it."
    :slack_water => "The water is too still."
    :wrong_salt if is_spent => "The current still tastes of the flood."
    :wrong_salt => "The water isn't getting saltier."
    :faint_salt => "The water is getting saltier, but it can't taste that yet."
    :too_bright => "The tide is right, but it's too bright."
    :no_ebb => "It's waiting for the water to fall."
  }
}

// ## What the reasons mean

data NoWay {}

NoWay is Waterway {
  fn room(self, _from: Vec2, _to: Vec2) -> F32 { 0.0 }
}

spec fn tells_of_smell(story: Str, smells_sea: Bool) -> Bool {
  if smells_sea {
    story == "Spent, and heading back to sea. It can smell the sea."
      or story == "Spent, and swimming. It can smell the sea."
      or story.starts_with("Spent, and buried. It can smell the sea. ")
  } else {
    story == "Spent, and swimming. It can't smell the sea."
      or story.starts_with("Spent, and buried. It can't smell the sea. ")
  }
}

// This goes by what the eel does in a tick, and not by the doubt that the card is made from.
spec fn rises(one: Eel, senses: Senses) -> Bool {
  one.stepped(senses, 0.0, NoWay {}).stage == :traveling
}

spec fn is_fair_reason(story: Str, one: Eel, senses: Senses) -> Bool {
  if story.ends_with("It's about to rise.") { return rises(one, senses) }
  if rises(one, senses) { return false }

  (is_spent, speed) = (one.age > eel.endurance, senses.current.length())
  if story.ends_with("There's too little water over it.") {
    not (senses.depth >= 0.12)
  } else if story.ends_with("The water is too still.") {
    not is_spent and not (speed >= 0.35)
  } else if story.ends_with("The water isn't getting saltier.") {
    not is_spent and senses.salt_change != :rising
  } else if story.ends_with("The water is getting saltier, but it can't taste that yet.") {
    not is_spent and senses.salt_change == :rising and not (one.salt_trend(senses.salt) >= 0.004)
  } else if story.ends_with("The tide is right, but it's too bright.") {
    not is_spent and rises(one, Senses { ..senses, light: 0.2 })
  } else if story.ends_with("The current still tastes of the flood.") {
    is_spent and speed >= 0.35 and senses.depth > 0.6 and one.salt_trend(senses.salt) >= 0.004
  } else if story.ends_with("It's waiting for the water to fall.") {
    is_spent and rises(one, Senses { ..senses, swell: -0.004 })
  } else {
    false
  }
}

// The thing that the card names is enough to keep the eel down, whatever else it may come to sense.
pub proof fn reason_is_enough(followed: Journey, senses: Senses, other: Senses) {
  require followed.swimmer.stage == :resting

  spec story = followed.story(senses)
  spec one = followed.swimmer

  claim if story.ends_with("too little water over it.") {
    not rises(one, Senses { ..other, depth: senses.depth })
  }

  claim if story.ends_with("too still.") {
    not rises(one, Senses { ..other, current: senses.current })
  }

  claim if story.ends_with("isn't getting saltier.") and other.salt_change != :rising {
    not rises(one, other)
  }

  claim if story.ends_with("can't taste that yet.") {
    not rises(one, Senses { ..other, salt: senses.salt })
  }

  claim if story.ends_with("too bright.") {
    not rises(one, Senses { ..other, light: senses.light })
  }

  claim if story.ends_with("tastes of the flood.") {
    not rises(one, Senses {
      ..other,
      salt: senses.salt,
      current: senses.current,
      depth: senses.depth,
    })
  }

  claim if story.ends_with("the water to fall.") {
    not rises(one, Senses { ..other, salt: senses.salt, swell: senses.swell })
  }

  prove every felt: Senses { rises(one, felt) == (one.doubt(felt) is none) }
  ending_tells_doubt(story, one.doubt(senses), one.is_spent())
  unfold Eel.doubt
}

proof fn ending_tells_doubt(story: Str, doubt: Doubt?, is_spent: Bool) {
  require story.ends_with(reason(doubt, is_spent))

  claim if story.ends_with("too little water over it.") { doubt == :too_shallow }
  claim if story.ends_with("too still.") { doubt == :slack_water }
  claim if story.ends_with("isn't getting saltier.") { doubt == :wrong_salt and not is_spent }
  claim if story.ends_with("can't taste that yet.") { doubt == :faint_salt }
  claim if story.ends_with("too bright.") { doubt == :too_bright }
  claim if story.ends_with("tastes of the flood.") { doubt == :wrong_salt and is_spent }
  claim if story.ends_with("the water to fall.") { doubt == :no_ebb }

  // Two endings of one story have the same letters, counting back from its end.
  said = reason(doubt, is_spent)
  prove story[story.size - 3] == said[said.size - 3]
    and story[story.size - 5] == said[said.size - 5]
}
