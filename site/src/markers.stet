// The buttons and labels that stand on the map, and move with it.
import icons { Icon }
import shading { vec2 }
import ./chart
import ./places { Headwater }
import ./session
import ./session/counting
import ./session/looking
import ./session/working
import ./sluices { Gate }

pub view Markers() {
  <div class="markers">
    for home in Headwater.all { <PoolLabel home={home}/> }
    for gate in session.gates key gate.sluice { <SluiceButton gate={gate}/> }
  </div>
}

// It stands at the end of the wall, so that it doesn't hide the eels at the gate.
view SluiceButton(gate: Gate) {
  (x, y) = looking.lens.pixel_of(gate.sluice.middle() + gate.sluice.half_wall() * 1.3)

  <button
    class="sluice"
    aria-label={gate.sluice.title}
    aria-pressed={gate.is_open}
    style.translate="{x.round_to(1)}px {y.round_to(1)}px"
    on.click={working.toggle(gate.sluice)}
  >
    <Icon name={if gate.is_open { icons.lock_open } else { icons.lock }}/>
    <span>
      if gate.is_open { "Open" } else { "Shut" }
    </span>
  </button>
}

view PoolLabel(home: Headwater) {
  live count = counting.count_at(home)

  // It goes under the pool, or over it when the map is turned and the channels come from below.
  away = if looking.lens.is_turned() { vec2(0.8, 0) } else { vec2(0, 1) }
  (x, y) = looking.lens.pixel_of(chart.pool(home) + away * (chart.pool_radius + 3.5))

  <p class="pool" style.translate="{x.round_to(1)}px {y.round_to(1)}px">
    <strong>{home.title}</strong>
    <span>{@count?.with_noun("eel", "eels") else "No eels yet"}</span>
  </p>
}
