// The corner of the page that tells the state of the tide, and what has become of the eels.
import ./session
import ./session/counting
import ./sky

pub view Readouts() {
  <header class="panel readouts">
    <h1>"Riding the Flood Tide"</h1>
    <TideTable/>
    <p class="staked" role="status">
      if session.has_stakes { "Stakes ring ground that will rise once its eels have left." }
    </p>
    <Ledger/>
    <Counting/>
  </header>
}

// The chart shows this many seconds, of which the first few have already passed.
const charted_seconds = 100
const past_seconds = 14

view TideTable() {
  live start = session.clock - F64(past_seconds)
  live skies = List.filled_by(charted_seconds + 1, second => sky.at(@start + F64(second)))

  now = @skies[past_seconds]

  <p class="conditions">{now.description()}</p>
  <svg class="tide" viewBox="0 0 {charted_seconds} 20" role="img" aria-label="The tides to come">
    for second, then in @skies key second {
      if second % 2 == 0 and then.daylight > 0.0 {
        <rect
          x={second - 1}
          width="2"
          height="20"
          opacity={(F64(then.daylight) * 0.42).round_to(2)}
        />
      }
    }
    <polyline points={tide_curve(@skies)}/>
    <circle cx={past_seconds} cy={chart_y(now.sea_level)} r="1.6"/>
  </svg>
}

fn chart_y(sea_level: F32) -> F64 { (10.0 - F64(sea_level) * 14.0).round_to(2) }

fn tide_curve(skies: [sky.Sky]) -> Text {
  List.filled_by(skies.size, second => "{second},{chart_y(skies[second].sea_level)}").join(" ")
}

view Ledger() {
  live census = counting.census

  <p class="full" role="status">
    if @census.is_full() {
      "The delta is full. No more eels can enter until some leave."
    }
  </p>
  <dl class="ledger">
    <Line kind="traveling" label="Traveling" count={@census.traveling} of={@census.entered}/>
    <Line kind="resting" label="Resting" count={@census.resting} of={@census.entered}/>
    <Line kind="arrived" label="Arrived upstream" count={@census.arrived} of={@census.entered}/>
    <Line kind="carried" label="Carried to sea" count={@census.carried_out} of={@census.entered}/>
    <div class="total"><dt>"Entered"</dt><dd>{@census.entered.with_commas()}</dd></div>
  </dl>
}

view Counting() {
  <div class="counting">
    <p>"Counted for {counting.counted_for}"</p>
    // A press leaves the focus where it is, since the map ends a stroke when it loses that.
    <button
      data-tip="Count afresh"
      data-tip-keys="C"
      on.mousedown={event.prevent_default()}
      on.click={counting.count_afresh()}
    >
      "Count afresh"
    </button>
  </div>
}

view Line(kind: Literal, label: Str, count: Int, of: Int) {
  <div class={kind} style.background-size="{count * 100 / max(of, 1)}% 2px">
    <dt>{label}</dt>
    <dd>{count.with_commas()}</dd>
  </div>
}
