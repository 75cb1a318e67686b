// What the followed eel is doing, and what it senses.
import icons { Icon }
import ./eel { Senses }
import ./session
import ./session/looking

// Sea water has this many grams of salt in a liter.
const sea_salt: F32 = 35.0

pub view EelCard() {
  followed = looking.followed else return
  swimmer = followed.swimmer
  senses = session.world.senses_at(swimmer.at)

  <aside class="panel eel-card" aria-label="The eel that you're following">
    <header>
      <h2>"Eel {swimmer.number.with_commas()}"</h2>
      <button class="ghost icon small" aria-label="Stop following" on.click={looking.let_go()}>
        <Icon name={icons.x}/>
      </button>
    </header>
    <p class="story" class.spent={swimmer.is_spent()}>{followed.story(senses)}</p>
    if swimmer.is_in_delta() {
      <dl>
        <Sense label="Salt" share={senses.salt} reading={salt_reading(senses)}/>
        <Sense
          label="Current"
          share={senses.current.length() / 4.0}
          reading={current_reading(senses)}
        />
        <Sense
          label="Light"
          share={senses.light / eel.glare}
          reading={light_reading(senses.light)}
        />
      </dl>
    }
  </aside>
}

view Sense(label: Str, share: F32, reading: Str) {
  <div style.background-size="{(share * 100.0).to_int_clamped(0, 100)}% 2px">
    <dt>{label}</dt>
    <dd>{reading}</dd>
  </div>
}

fn salt_reading(senses: Senses) -> Text {
  "{(senses.salt * sea_salt).to_fixed(1)} g/L, {senses.salt_change.name}"
}

fn current_reading(senses: Senses) -> Str {
  if senses.current.length() < eel.least_current { return "slack" }
  if senses.current.dot(senses.toward_fresh) > 0.0 { "toward fresh water" } else { "toward salt" }
}

fn light_reading(light: F32) -> Str {
  if light < 0.2 { "dark" } else if light < 0.55 { "dim" } else { "bright" }
}
