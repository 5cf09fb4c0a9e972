// What the page tests share.
import test_tabs { BoundingBox, BrowserTab, css, open_blank_tab, wait }
import ./grid { Grid }
import ./plaid { Dye }
import ./vector { Vector }

pub fn open_window(grid: Grid) -> BrowserTab {
  tab = open_blank_tab()
  tab.resize(grid.width, grid.height)
  tab.set_frame_rate(10)
  tab.visit("/")
  wait(200ms)
  tab
}

// Changes the window to this grid's.
pub fn resize_to(tab: BrowserTab, grid: Grid) {
  tab.resize(grid.width, grid.height)
  wait(200ms)
}

pub fn point(tab: BrowserTab, pixel: Vector, time: Duration = 200ms) {
  tab.point_at(css("#hand"), pixel.x, pixel.y)
  wait(time)
}

pub fn take_hold(tab: BrowserTab, pixel: Vector) {
  point(tab, pixel)
  tab.pointer_down()
  wait(200ms)
}

pub fn pulled_count(tab: BrowserTab) -> Int {
  text_of(tab, "header p").words().list()[0].to_int() else panic("the count comes first")
}

// Names the dye that's painted at a pixel, going by its hue and not by how it's lit.
pub fn dye_at(tab: BrowserTab, pixel: Vector) -> Text {
  color = tab.color_at(css("#cloth"), pixel.x, pixel.y)
  if color.a < 100 { return "grass" }
  total = F64(color.r + color.g + color.b)
  nearest = Dye.all.min_by(dye => {
    dye_total = F64(dye.red + dye.green + dye.blue)
    (F64(color.r) / total - F64(dye.red) / dye_total).abs()
      + (F64(color.g) / total - F64(dye.green) / dye_total).abs()
      + (total / dye_total).ln().abs() * 0.1
  })

  nearest?.name else panic("there are dyes")
}

pub fn text_of(tab: BrowserTab, selector: Str) -> Text { tab.texts(css(selector)).join("|") }

// Reads the 84 from "Grip 84 g".
pub fn grams(tab: BrowserTab, selector: Str) -> Int {
  text_of(tab, selector).words().list()[1].to_int() else panic("the second word is a number")
}

pub fn is_inside(inner: BoundingBox, outer: BoundingBox) -> Bool {
  outer.x <= inner.x
    and inner.x + inner.width <= outer.x + outer.width
    and outer.y <= inner.y
    and inner.y + inner.height <= outer.y + outer.height
}

// How much of the gauge one of its bars fills.
pub fn bar_percent(tab: BrowserTab, selector: Str) -> Int {
  style = tab.attribute(css(selector), "style") else panic("a bar has a width")
  style.replace("width: ", "").replace("%;", "").to_int() else panic("the width is a percentage")
}

// How washed out the palest yarn is within half a thread of a place, from 0 to 255.
pub fn palest_near(tab: BrowserTab, grid: Grid, column: F64, row: F64) -> Int {
  var palest = 0
  for across in [-0.5, 0.0, 0.5] {
    for down in [-0.5, 0.0, 0.5] {
      pixel = grid.between(column + across, row + down)
      color = tab.color_at(css("#cloth"), pixel.x, pixel.y)
      if color.a > 200 { palest = max(palest, min(color.r, min(color.g, color.b))) }
    }
  }

  palest
}
