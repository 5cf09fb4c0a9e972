// What the page tests share. Their window is small, so that its blanket is quick to paint.
import test_tabs { BoundingBox, BrowserTab, css, open_blank_tab, wait }
import ./blanket { Blanket }
import ./camera { Camera, Screen }
import ./picnic { Picnic }
import ./plaid { Dye }
import ./vector { Vector }

const usual_screen = Screen { width: 800.0, height: 520.0 }

// This opens a blanket of 72 warps and 28 wefts.
pub fn open_blanket() -> BrowserTab { open_window(800, 520) }

pub fn open_window(width: Int, height: Int) -> BrowserTab {
  tab = open_blank_tab()
  tab.resize(width, height)
  tab.set_frame_rate(10)
  tab.visit("/")
  wait(200ms)
  tab
}

// The blanket that a window starts with, and how it's shown there.
pub fn fresh_blanket(width: Int, height: Int) -> (Blanket, Camera) {
  screen = Screen { width: F64(width), height: F64(height) }
  (columns, rows) = screen.thread_counts()
  (Picnic(:hamper, columns, rows, :pinch).blanket, Camera(screen, columns, rows))
}

pub fn point(tab: BrowserTab, pixel: Vector, time: Duration = 200ms) {
  tab.point_at(css("#hand"), pixel.x, pixel.y)
  wait(time)
}

pub fn take_hold(tab: BrowserTab, pixel: Vector) {
  point(tab, pixel)
  tab.pointer_down()
  wait(200ms)
}

pub fn pulled_count(tab: BrowserTab) -> Int {
  text_of(tab, "header p").words().list()[0].to_int() else panic("the count comes first")
}

// The pixel at which a point of the flat cloth is drawn. Pass `screen` once the window has changed.
pub fn pixel_at(x: F64, y: F64, screen: Screen = usual_screen) -> Vector {
  (columns, rows) = usual_screen.thread_counts()
  Camera(screen, columns, rows).to_screen(Vector { x, y })
}

// Names the dye that's painted at a crossing, going by its hue and not by how it's lit.
pub fn dye_seen(tab: BrowserTab, column: Int, row: Int, screen: Screen = usual_screen) -> Text {
  dye_at(tab, pixel_at(F64(column), F64(row), screen: screen))
}

pub fn dye_at(tab: BrowserTab, pixel: Vector) -> Text {
  color = tab.color_at(css("#cloth"), pixel.x, pixel.y)
  if color.a < 100 { return "grass" }
  total = F64(color.r + color.g + color.b)
  nearest = Dye.all.min_by(dye => {
    dye_total = F64(dye.red + dye.green + dye.blue)
    (F64(color.r) / total - F64(dye.red) / dye_total).abs()
      + (F64(color.g) / total - F64(dye.green) / dye_total).abs()
      + (total / dye_total).ln().abs() * 0.1
  })

  nearest?.name else panic("there are dyes")
}

// Moves the pointer to a point of the flat cloth, and lets the page catch up.
pub fn move_to(tab: BrowserTab, x: F64, y: F64, time: Duration = 200ms) {
  point(tab, pixel_at(x, y), time: time)
}

pub fn press_at(tab: BrowserTab, x: F64, y: F64) { take_hold(tab, pixel_at(x, y)) }

pub fn text_of(tab: BrowserTab, selector: Str) -> Text { tab.texts(css(selector)).join("|") }

// Reads the 84 from "Grip 84 g".
pub fn grams(tab: BrowserTab, selector: Str) -> Int {
  text_of(tab, selector).words().list()[1].to_int() else panic("the second word is a number")
}

pub fn is_inside(inner: BoundingBox, outer: BoundingBox) -> Bool {
  outer.x <= inner.x
    and inner.x + inner.width <= outer.x + outer.width
    and outer.y <= inner.y
    and inner.y + inner.height <= outer.y + outer.height
}

// How much of the gauge one of its bars fills.
pub fn bar_percent(tab: BrowserTab, selector: Str) -> Int {
  style = tab.attribute(css(selector), "style") else panic("a bar has a width")
  style.replace("width: ", "").replace("%;", "").to_int() else panic("the width is a percentage")
}

// Pulls out the scarlet weft in row 16, by a loop from its middle.
pub fn pull_out_weft(tab: BrowserTab) {
  press_at(tab, 39.0, 16.0)
  move_to(tab, 39.0, -4.0, time: 3s)
  tab.pointer_up()
  wait(200ms)
}

// How washed out the palest yarn is within half a thread of a point, from 0 to 255.
pub fn palest_near(tab: BrowserTab, x: F64, y: F64, screen: Screen = usual_screen) -> Int {
  var palest = 0
  for dx in [-0.5, 0.0, 0.5] {
    for dy in [-0.5, 0.0, 0.5] {
      pixel = pixel_at(x + dx, y + dy, screen: screen)
      color = tab.color_at(css("#cloth"), pixel.x, pixel.y)
      if color.a > 200 { palest = max(palest, min(color.r, min(color.g, color.b))) }
    }
  }

  palest
}
