// A plaid blanket on the grass, whose threads can be pulled out one at a time.
import icons { Icon }
import site
import widgets/tooltips
import ./blanket { Blanket }
import ./darn_panel { DarnPanel }
import ./gauge { Gauge }
import ./keyboard
import ./needle { Needle }
import ./pointer
import ./session
import ./shelf { Shelf }
import ./sound
import ./speaker { BrowserSpeaker, Speaker }
import ./toolbar { Toolbar }
import ./weave { Weave }

const config = site.Config { base: "./", wasm: ["site/src/raster"] }

with Speaker = BrowserSpeaker {}

// Every note goes through `play`, which claims that Sound is on.
claim never uses Speaker.play except [sound.play]

// Nothing on the page offers the weave a pull of its own. `slide` passes on the fingers' force, and
// `tease_out_loop` only works on a blanket that nobody has touched.
claim never uses Weave.pull except [Blanket.slide, Blanket.tease_out_loop]

// Yarn goes back in only from a needle.
claim never uses Weave.darn except [Needle.sew]
claim never uses Weave.trade_places except [Needle.sew]

task follow_window {
  loop {
    await Window.wait_for(["resize"])
    session.send(:resize)
  }
}

// A button that's released in another window is never reported.
task let_go_on_leaving {
  loop {
    await Window.wait_for(["blur"])
    pointer.let_go()
  }
}

view Page() {
  <main class="light" on.mount={await session.run()} on.keydown={keyboard.run_shortcut(event)}>
    <canvas id="meadow" aria-hidden="true"></canvas>
    <canvas id="cloth" role="img" aria-label="A plaid blanket on the grass"></canvas>
    <canvas
      id="hand"
      tabindex="0"
      role="application"
      aria-label="Your hand"
      aria-describedby="keys"
      on.keydown={keyboard.steer(event)}
      on.blur={pointer.let_go()}
      on.pointerdown={pointer.down(event)}
      on.pointermove={pointer.move(event)}
      on.pointerup={pointer.up(event)}
      on.pointercancel={pointer.leave(event)}
      on.pointerleave={pointer.leave(event)}
    ></canvas>
    if session.tool == :pinch and session.invitation is some(tip) {
      <p class="invitation" style.left="{tip.x}px" style.top="{tip.y}px">"Go on, pull it"</p>
    }
    <header>
      <div class="label title">
        <h1>"Pull a Blanket Thread"</h1>
        <small id="keys">{keyboard.instructions}</small>
        <p role="status">"{session.free_count} of {session.thread_count} threads pulled out"</p>
      </div>
      <div class="label options">
        <Shelf/>
        <SoundSwitch/>
      </div>
    </header>
    if session.is_unraveled {
      <section class="label ending">
        <h2>"That was a blanket."</h2>
        <p>"Now it's a ball of yarn, and nobody minds."</p>
      </section>
    }
    <footer class="label dock">
      <Toolbar/>
      <div class="panel">
        if session.readout is some(readout) {
          <Gauge readout={readout}/>
        } else if session.tool == :darn {
          <DarnPanel/>
        } else {
          <p id="hint">{session.tool.hint}</p>
        }
      </div>
    </footer>
    <tooltips.Tooltips/>
  </main>
}

view SoundSwitch() {
  <button
    class="plain sound"
    aria-label="Sound"
    data-tip="Sound"
    aria-pressed={sound.is_on}
    on.click={sound.toggle()}
  >
    <Icon name={if sound.is_on { icons.volume_2 } else { icons.volume_x }}/>
  </button>
}
