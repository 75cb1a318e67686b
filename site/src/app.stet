// The page. It moves the world on and draws it, once for each frame.
import browser
import gpu
import graphics
import ./controls { Controls }
import ./eel_card { EelCard }
import ./markers { Markers }
import ./picture/scene
import ./readouts { Readouts }
import ./session
import ./session/looking
import ./session/pacing
import ./session/working
import ./touch

// A hidden tab gets no frames, so no more than this is made up at once.
const longest_gap_seconds = 0.25

var screen: HTMLCanvasElement? = none
var has_gpu: Bool? = none

// A browser may take its GPU away, as after a long sleep, and then have none for a while. Nothing
// is kept there, so the world goes on from where it was.
task find_gpu {
  loop {
    @has_gpu = await gpu.start()
    if @has_gpu == true {
      await gpu.lost()
      @has_gpu = none
    }

    await sleep(2s)
  }
}

task play {
  run while @has_gpu == true and @screen is some(canvas)

  var last_frame = await Window.next_frame(), starts_drawn = session.fresh_starts
  loop {
    now = await Window.next_frame()
    seconds = min((now - last_frame) / 1000.0, longest_gap_seconds)
    last_frame = now

    (width, height) = Window.size()
    looking.fit_window(width, height)
    passed = pacing.pass_time(seconds)
    graphics.resize_to_display(canvas, most_pixels: 3_000_000)
    scene.draw(canvas, session.world, scene.Shot {
      lens: looking.lens,
      followed: looking.followed,
      ahead: pacing.unspent,
      passed,
      is_new_world: session.fresh_starts != starts_drawn,
    })

    starts_drawn = session.fresh_starts
  }
}

view Page() {
  <main class="dark" on.keydown={controls.press(event)}>
    <canvas
      id="map"
      class="with-{touch.tool.name}"
      role="img"
      aria-label="A river delta from above, where glass eels ride the flood tide upstream. The arrow keys move the map, or with Dig, Lamp or Fill a ring, and Enter uses the tool there."
      tabindex="0"
      autofocus
      on.keydown={touch.press_key(event)}
      on.keyup={touch.lift_key(event)}
      on.blur={working.end_step()}
      on.mount={@screen = element}
      on.pointerdown={touch.press(event)}
      on.pointermove={touch.move(event)}
      on.pointerup={touch.lift(event)}
      on.pointercancel={touch.cancel(event)}
      on.wheel={touch.turn_wheel(event)}
    ></canvas>
    if @has_gpu == true {
      <Markers/>
      <Readouts/>
      <EelCard/>
      <Controls/>
      if touch.ring is some((x, y)) {
        <div class="ring" style.left="{x * 100.0}%" style.top="{y * 100.0}%"></div>
      }
    }
    if @has_gpu == false { <p class="no-gpu">"This page needs WebGPU."</p> }
  </main>
}
