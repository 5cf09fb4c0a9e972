// A blanket that was woven for a phone, once the phone has been turned.
import test_tabs { BrowserTab, becomes_true, css, wait }
import ./grid { phone }
import ./helpers { open_window, point, resize_to, take_hold }
import ./readings { dye_at, pulled_count, text_of }
import ./vector { Vector }

with test_tabs

const turned = phone.resized(800, 390)

// The cloth is 52 threads long, so it has to reach 25 of them each way from the middle.
test "turning a phone leaves the threads at least 6 pixels wide" {
  set_time_limit(120s)
  tab = open_window(phone)
  resize_to(tab, turned)
  for x in [400.0 - 25.0 * 6.0, 400.0 + 25.0 * 6.0] {
    expect tab.color_at(css("#cloth"), x, 184.0).a > 100
  }
}

fn open_and_turn() -> BrowserTab {
  tab = open_window(phone)
  resize_to(tab, turned)
  tab
}

fn names_at(tab: BrowserTab, pixels: [Vector]) -> List<Text> {
  pixels.map(pixel => {
    point(tab, pixel)
    text_of(tab, "#thread")
  })
}

test "a run and the ball turn clockwise with the blanket, and turning back leaves it as it was" {
  set_time_limit(120s)
  tab = open_window(phone)
  take_hold(tab, phone.at(0, 6))
  point(tab, Vector { ..phone.at(0, 6), x: 10.0 })
  expect becomes_true(10s, () => pulled_count(tab) == 1)
  tab.pointer_up()
  wait(8s)
  names = names_at(tab, List.filled_by(8, i => phone.at(21 + i, 41)))
  picture = List.filled_by(60, i => tab.color_at(css("#cloth"), F64(20 + 6 * i), F64(110 + 9 * i)))

  resize_to(tab, turned)
  expect pulled_count(tab) == 1
  expect names_at(tab, List.filled_by(8, i => turned.at(21 + i, 41))) == names
  expect Set.of(names).size > 2

  // Only warps are left in the run, and the ball has gone to the bottom left corner.
  run = List.filled_by(11, i => turned.at(3 * i + 1, 6))
  expect run.all(pixel => 520.0 < pixel.x < 540.0) and run[0].y < 90.0 and run[10].y > 270.0
  expect names_at(tab, run).all(name => name.ends_with("warp"))
  ball = turned.between(35.4, 55.4)
  expect ball.x < 230.0 and ball.y > 290.0 and dye_at(tab, ball) == "navy"

  resize_to(tab, phone)
  for i, color in picture {
    expect tab.color_at(css("#cloth"), F64(20 + 6 * i), F64(110 + 9 * i)) == color
  }
}

test "on a turned blanket, a fringe can be pulled out" {
  set_time_limit(120s)
  tab = open_and_turn()
  take_hold(tab, turned.at(0, 6))
  expect text_of(tab, "#thread") == "Navy weft"
  point(tab, Vector { ..turned.at(0, 6), y: 10.0 })
  expect becomes_true(10s, () => pulled_count(tab) == 1)
}

test "on a turned blanket, parting finds the coin where it was, and smoothing covers it" {
  set_time_limit(120s)
  (tab, coin) = (open_and_turn(), turned.between(7.4, 16.4))
  tab.click("Part")
  take_hold(tab, coin)
  tab.pointer_up()
  under = tab.color_at(css("#meadow"), coin.x, coin.y)
  expect dye_at(tab, turned.at(7, 16)) == "grass" and under.r > 200 and under.r > under.g > under.b
  tab.click("Smooth")
  take_hold(tab, coin)
  wait(1s)
  expect dye_at(tab, turned.at(7, 16)) != "grass"
}

test "on a turned blanket, fraying works the weave loose where the fringe is rubbed" {
  set_time_limit(120s)
  tab = open_and_turn()
  expect dye_at(tab, turned.at(27, 0)) == "gold"
  tab.click("Fray")
  take_hold(tab, turned.at(27, -2))
  for i in 0..16 { point(tab, turned.at(25 + i % 2 * 2, -2)) }
  expect dye_at(tab, turned.at(27, 0)) == "scarlet" and dye_at(tab, turned.at(6, 0)) == "gold"
}

test "on a turned blanket, each arrow moves the hand its own way on the screen" {
  set_time_limit(120s)
  tab = open_and_turn()
  var hand = Vector { x: 100.0, y: 150.0 }
  point(tab, hand)
  tab.press("tab")
  for (arrow, x, y) in [("right", 1, 0), ("down", 0, 1), ("left", -1, 0), ("up", 0, -1)] {
    hand += Vector { x: F64(x), y: F64(y) } * (4.0 * 6.4)
    expect tab.color_at(css("#hand"), hand.x, hand.y).a == 0
    tab.press("shift+{arrow}")
    wait(200ms)
    expect tab.color_at(css("#hand"), hand.x, hand.y).a > 0
  }
}
