// The buttons and labels that stand on the map, and move with it.
import icons { Icon }
import ./session
import ./sluices { Gate }

pub view Markers() {
  <div class="markers">
    for gate in session.gates key gate.sluice { <SluiceButton gate={gate}/> }
  </div>
}

// It stands at the end of the wall, so that it doesn't hide the eels at the gate.
view SluiceButton(gate: Gate) {
  (x, y) = session.lens.pixel_of(gate.sluice.middle() + gate.sluice.half_wall() * 1.3)

  <button
    class="sluice"
    aria-label={gate.sluice.title}
    aria-pressed={gate.is_open}
    style.translate="{x.round_to(1)}px {y.round_to(1)}px"
    on.click={session.toggle(gate.sluice)}
  >
    <Icon name={if gate.is_open { icons.lock_open } else { icons.lock }}/>
    <span>
      if gate.is_open { "Open" } else { "Shut" }
    </span>
  </button>
}
