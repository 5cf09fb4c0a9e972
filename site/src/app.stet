// A plaid blanket on the grass, whose threads can be pulled out one at a time.
import site
import ./blanket { Blanket }
import ./stage { Stage }

const config = site.Config { base: "./", wasm: ["site/src/raster"] }

fn show() {
  screen = stage.measure_screen()
  (columns, rows) = screen.thread_counts()
  blanket = Blanket(:hamper, columns, rows)
  Stage(screen, blanket).paint(blanket)
}

view Page() {
  <main on.mount={show()}>
    <canvas id="meadow" aria-hidden="true"></canvas>
    <canvas id="cloth" role="img" aria-label="A plaid blanket"></canvas>
  </main>
}
