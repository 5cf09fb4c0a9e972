// How the labels and a fresh blanket share the window.
import random
import test_tabs { BoundingBox, BrowserTab, css, wait }
import ./grid { Grid }
import ./helpers { open_window, point }
import ./readings { is_inside, text_of }
import ./vector { Vector }

with test_tabs

fn bead_box(pixel: Vector, size: F64) -> BoundingBox {
  BoundingBox { x: pixel.x - size / 2.0, y: pixel.y - size / 2.0, width: size, height: size }
}

fn faults_in(tab: BrowserTab, grid: Grid, is_inviting: Bool = true) -> List<Text> {
  var faults = List<Text>()
  (camera, yarn) = (grid.camera(), grid.fresh_yarn())
  view = BoundingBox { x: 0.0, y: 0.0, width: camera.screen.width, height: camera.screen.height }
  labels = tab.bounding_boxes(css(".label"))
  invitations = if is_inviting { tab.bounding_boxes(css(".invitation")) } else { [] }
  for label in labels {
    if not is_inside(label, view) { faults.push("a label is out of view") }
    if labels.count(other => other.overlaps(label)) > 1 { faults.push("two labels overlap") }
    if invitations.any(box => label.overlaps(box)) { faults.push("a label covers the invitation") }
    if yarn.any(beads => beads.any(pixel => label.overlaps(bead_box(pixel, camera.scale)))) {
      faults.push("a label covers some yarn")
    }
  }

  for part in tab.bounding_boxes(css("button, .label p, #keys")) {
    if not labels.any(label => is_inside(part, label)) { faults.push("a label spills over") }
  }

  if tab.overflows_horizontally(css(".label, .panel")) { faults.push("some text is cut off") }
  if camera.scale < 7.0 { faults.push("the threads are too fine") }
  faults
}

// Looks at the page as it opens, with the gauge, with the keyboard's instructions and with Mend.
fn check_window(width: Int, height: Int) {
  grid = Grid(width, height)
  tab = open_window(grid)
  expect text_of(tab, "[role=status]") == "0 of {grid.columns + grid.rows} threads pulled out"
  expect faults_in(tab, grid) == []
  buttons = tab.bounding_boxes(css("button"))
  expect buttons.size == 10 and not tab.overflows_horizontally(css("h1"))
  point(tab, grid.at(3, 1))
  expect tab.is_visible(css(".gauge")) and faults_in(tab, grid) == []
  tab.press("tab")
  expect tab.bounding_boxes(css("button")) == buttons
  expect tab.is_visible(css("#keys")) and tab.is_visible(css("[role=status]"))
  expect faults_in(tab, grid) == []
  tab.press("5")
  wait(200ms)
  expect tab.is_visible("Mend") and faults_in(tab, grid, is_inviting: false) == []
}

test "in a small window, the labels leave a fresh blanket clear" {
  set_time_limit(120s)
  (width, height) = each((568, 320), (320, 568), (600, 360))
  check_window(width, height)
}

test "the labels leave a fresh blanket clear on both sides of each size at which they change" {
  set_time_limit(240s)
  (width, height) = each(
    (568, 442),
    (568, 443),
    (599, 442),
    (599, 443),
    (600, 499),
    (600, 500),
    (639, 320),
    (640, 320),
    (779, 320),
    (780, 320),
    (779, 500),
    (780, 500),
    (1039, 500),
    (1040, 320),
    (1040, 500),
    (359, 568),
    (360, 568),
    (320, 1400),
  )
  check_window(width, height)
}

test "the labels leave a fresh blanket clear in windows that are drawn at random" {
  set_time_limit(240s)
  var rng = random.new(each(0..12))
  (width, height) = each((320, 568), (568, 320))
  check_window(width + rng.below(768), height + rng.below(512))
}

test "in a small window, every control can be pressed" {
  set_time_limit(120s)
  (width, height) = each((568, 320), (320, 568), (600, 360))
  tab = open_window(Grid(width, height))
  for plaid in ["Hamper", "Gingham", "Heather", "Shortbread"] { tab.click("Fresh {plaid} blanket") }
  for control in ["Sound", "Fray", "Part", "Smooth", "Darn", "Pinch"] {
    tab.click(control)
    expect tab.attribute(control, "aria-pressed") == "true"
  }
}
