// What the page tests do to the page. A row or a column is the laptop blanket's, unless a grid is
// given.
import test_tabs { BrowserTab, becomes_true, css, open_blank_tab, wait }
import ./grid { Grid, laptop }
import ./readings { grams, text_of }
import ./vector { Vector }

pub fn open_window(grid: Grid) -> BrowserTab {
  tab = open_blank_tab()
  tab.resize(grid.width, grid.height)
  tab.set_frame_rate(10)
  tab.visit("/")
  wait(200ms)
  tab
}

// Changes the window to this grid's.
pub fn resize_to(tab: BrowserTab, grid: Grid) {
  tab.resize(grid.width, grid.height)
  wait(200ms)
}

pub fn point(tab: BrowserTab, pixel: Vector, time: Duration = 200ms) {
  tab.point_at(css("#hand"), pixel.x, pixel.y)
  wait(time)
}

pub fn take_hold(tab: BrowserTab, pixel: Vector) {
  point(tab, pixel)
  tab.pointer_down()
  wait(200ms)
}

pub fn hold(tab: BrowserTab, pixel: Vector, time: Duration = 3s) {
  point(tab, pixel)
  tab.pointer_down()
  wait(time)
  tab.pointer_up()
  wait(200ms)
}

pub fn choose(tab: BrowserTab, control: Str) {
  tab.click(control)
  wait(200ms)
}

pub fn pick(tab: BrowserTab, dye: Str) {
  tab.click(css(".skeins button[aria-label^={dye}]"))
  wait(200ms)
}

pub fn press_key(tab: BrowserTab, key: Str) {
  tab.press(key)
  wait(200ms)
}

pub fn tab_to(tab: BrowserTab, control: Str, key: Str) {
  for _ in 0..20 {
    if not tab.is_focused(control) { tab.press(key) }
  }

  expect tab.is_focused(control)
}

// Chooses Pinch, and gives the name and the grip of the thread at a crossing.
pub fn gauge_at(tab: BrowserTab, column: Int, row: Int) -> Text {
  choose(tab, "Pinch")
  point(tab, laptop.at(column, row))
  text_of(tab, "#thread, #grip")
}

// Creases shift the crossings, and a free thread may still be lying about, so this feels for a
// pixel at which a pinch takes the thread, as a person would.
pub fn find_thread(tab: BrowserTab, pixels: [Vector], name: Str) -> Vector {
  tab.press("1")
  for pixel in pixels {
    point(tab, pixel, time: 100ms)
    if text_of(tab, "#thread, #strain").ends_with("{name}|Pinch and pull") { return pixel }
  }

  panic("there's no {name} there")
}

// Takes a thread at one pixel, holds it at another until it's free, and lets go.
pub fn pull_out(tab: BrowserTab, from: Vector, to: Vector, within: Duration = 10s) {
  point(tab, from, time: 0s)
  tab.pointer_down()
  wait(100ms)
  point(tab, to)
  expect becomes_true(within, () => text_of(tab, "#strain") == "Free")
  tab.pointer_up()
  wait(200ms)
}

// Pulls a row out by its left fringe.
pub fn pull_out_row(tab: BrowserTab, row: Int, grid: Grid = laptop) {
  pull_out(tab, grid.at(0, row), Vector { ..grid.at(0, row), x: 5.0 })
}

// Pulls a column out by its top fringe.
pub fn pull_out_column(tab: BrowserTab, column: Int) {
  pull_out(tab, laptop.at(column, 0), Vector { ..laptop.at(column, 0), y: 5.0 })
}

// Feels for a row's weft, and pulls it out toward the farther of the top and bottom edges.
pub fn pull_out_weft(tab: BrowserTab, grid: Grid, row: Int, within: Duration = 10s) {
  from = find_thread(tab, grid.along_row(row, min(grid.columns - 1, 21))[1..], "weft")
  far_edge = if row <= grid.rows / 2 { F64(grid.height) - 5.0 } else { 5.0 }
  pull_out(tab, from, Vector { ..from, y: far_edge }, within: within)
  wait(200ms)
}

// Draws a thread toward the window's edge, and lets go once its grip has fallen this low.
pub fn draw_until(tab: BrowserTab, from: Vector, to: Vector, grip: Int) {
  take_hold(tab, from)
  point(tab, to, time: 0s)
  expect becomes_true(10s, () => grams(tab, "#grip") <= grip)
  expect grams(tab, "#grip") > 0
  tab.pointer_up()
  wait(500ms)
}

// Pulls the fresh loop up by ten widths, which leaves row 21 too short.
pub fn tug_loop(tab: BrowserTab) {
  tip = laptop.between(28.5, 16.5)
  take_hold(tab, tip)
  point(tab, laptop.between(28.5, 6.5), time: 1s)
  expect text_of(tab, "#thread") == "Cream weft" and 0 < grams(tab, "#grip") < 216
  tab.pointer_up()
  wait(500ms)
}

pub fn smooth_row(tab: BrowserTab, row: Int) {
  choose(tab, "Smooth")
  take_hold(tab, laptop.at(1, row))
  for column in 1..=73 by 6 { point(tab, laptop.at(column, row), time: 300ms) }
  tab.pointer_up()
  wait(500ms)
}

pub fn smooth_all(tab: BrowserTab) {
  for row in 1..=41 by 10 { smooth_row(tab, row) }
}
