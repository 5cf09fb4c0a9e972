// What the page tests read back from the page. A row or a column is the laptop blanket's, unless a
// grid is given.
import test_tabs { BoundingBox, BrowserTab, css, wait }
import ./grid { Grid, laptop }
import ./plaid { Dye }
import ./vector { Vector }

pub fn text_of(tab: BrowserTab, selector: Str) -> Text { tab.texts(css(selector)).join("|") }

pub fn pulled_count(tab: BrowserTab) -> Int {
  text_of(tab, "header p").words().list()[0].to_int() else panic("the count comes first")
}

// Reads the 84 from "Grip 84 g".
pub fn grams(tab: BrowserTab, selector: Str) -> Int {
  text_of(tab, selector).words().list()[1].to_int() else panic("the second word is a number")
}

// How much of the gauge one of its bars fills.
pub fn bar_percent(tab: BrowserTab, selector: Str) -> Int {
  style = tab.attribute(css(selector), "style") else panic("a bar has a width")
  style.replace("width: ", "").replace("%;", "").to_int() else panic("the width is a percentage")
}

// Each dye's name, and the numbers of wefts and warps that its button shows.
pub fn offered(tab: BrowserTab) -> List<Text> {
  List.filled_by(tab.count(css(".skeins button")), i => {
    button = ".skeins button:nth-of-type({i + 1})"
    label = tab.attribute(css(button), "aria-label") else panic("a dye has a name")
    "{label.cut(',').0} {tab.texts(css("{button} .counts span")).join(" ")}"
  })
}

pub fn is_inside(inner: BoundingBox, outer: BoundingBox) -> Bool {
  outer.x <= inner.x
    and inner.x + inner.width <= outer.x + outer.width
    and outer.y <= inner.y
    and inner.y + inner.height <= outer.y + outer.height
}

// Names the dye that's painted at a pixel, going by its hue and not by how it's lit.
pub fn dye_at(tab: BrowserTab, pixel: Vector) -> Text {
  color = tab.color_at(css("#cloth"), pixel.x, pixel.y)
  if color.a < 100 { return "grass" }
  total = F64(color.r + color.g + color.b)
  nearest = Dye.all.min_by(dye => {
    dye_total = F64(dye.red + dye.green + dye.blue)
    (F64(color.r) / total - F64(dye.red) / dye_total).abs()
      + (F64(color.g) / total - F64(dye.green) / dye_total).abs()
      + (total / dye_total).ln().abs() * 0.1
  })

  nearest?.name else panic("there are dyes")
}

// How washed out the palest yarn is within half a thread of a place, from 0 to 255.
pub fn palest_near(tab: BrowserTab, grid: Grid, column: F64, row: F64) -> Int {
  var palest = 0
  for across in [-0.5, 0.0, 0.5] {
    for down in [-0.5, 0.0, 0.5] {
      pixel = grid.between(column + across, row + down)
      color = tab.color_at(css("#cloth"), pixel.x, pixel.y)
      if color.a > 200 { palest = max(palest, min(color.r, min(color.g, color.b))) }
    }
  }

  palest
}

// A run's threads are washed out, so that even their dullest channel is bright.
pub fn is_pale(tab: BrowserTab, column: Int, row: Int) -> Bool {
  color = tab.color_at(css("#cloth"), laptop.at(column, row).x, laptop.at(column, row).y)
  min(color.r, min(color.g, color.b)) > 110
}

// The dyes that are seen within a width of the ball's middle.
pub fn ball_dyes(tab: BrowserTab) -> List<Text> {
  middle = laptop.between(75.4, 45.4)
  seen = List.filled_by(
    9,
    i => dye_at(tab, middle + Vector { x: F64(i % 3 - 1), y: F64(i / 3 - 1) } * 7.0),
  )
  Set.of(seen).keys()
}

// A pucker can carry the loop some way to the left. The nearest cream warp is in column 36.
pub fn loop_points_up(tab: BrowserTab) -> Bool {
  [18, 25].map(
    row => List
      .filled_by(18, i => {
        dye_at(tab, laptop.at(21, row).toward(laptop.at(30, row), F64(i) / 18.0))
      })
      .has("cream")
  ) == [true, false]
}

// The columns at which a highlight or the needle is painted over a row, out of every tenth.
pub fn overlaid_columns(tab: BrowserTab, row: Int) -> List<Int> {
  List.filled_by(7, i => 10 * i + 3).filter(column => {
    tab.color_at(css("#hand"), laptop.at(column, row).x, laptop.at(column, row).y).a > 100
  })
}

// The stretches of a line in which something is painted over the cloth, as the numbers of the
// places at their middles. The line goes through `count` places, from the first to the last.
pub fn marks_across(tab: BrowserTab, first: Vector, last: Vector, count: Int) -> List<Int> {
  var marks = List<List<Int>>()
  for quarter in -4..=4 * count {
    pixel = first.toward(last, F64(quarter) / F64(4 * (count - 1)))
    if tab.color_at(css("#hand"), pixel.x, pixel.y).a < 100 { continue }
    if not (marks.last() is some(mark) and quarter - mark[0] <= 9) { marks.push([]) }
    marks[marks.size - 1].push(quarter)
  }

  marks.map(mark => (mark[0] + mark[mark.size - 1] + 4) / 8 + 1)
}

// The rows that are marked where they cross `column`, and the columns where they cross `row`. The
// pointer leaves the blanket first, since its ring would look like a mark.
pub fn marks_on(tab: BrowserTab, column: Int = 60, row: Int = 38) -> (List<Int>, List<Int>) {
  tab.hover("Sound")
  wait(200ms)
  (
    marks_across(tab, laptop.at(column, 1), laptop.at(column, 42), 42),
    marks_across(tab, laptop.at(1, row), laptop.at(72, row), 72),
  )
}
