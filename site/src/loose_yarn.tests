import ./fraying { Nail }
import ./picking { pinch_at }
import ./picnic { Picnic }
import ./plaid { Dye, Plaid }
import ./raster { Raster, render }
import ./scenes { Scene, could_be, darn, distance_to_link, pull_out, scene_of, stroke }

fn sample() -> Blanket { Blanket(:hamper, 20, 8) }

fn is_yarn(piece: Piece) -> Bool { not [shadow, pale_rim, dark_rim].has(piece.color) }

fn yarn_near(pieces: [Piece], at: Vector) -> List<Piece> {
  pieces.filter(piece => is_yarn(piece) and piece.from.toward(piece.to, 0.5).distance_to(at) < 1.0)
}

test "a fresh fringe has a piece for each of its beads" {
  expect loose_yarn(sample(), none).size == (20 + 8) * 2 * 5
}

test "a pinched thread is drawn from the cloth to the fingers, whether or not it has slid" {
  (reach, has_slid) = each((2.0, false), (8.0, true))
  var blanket = Blanket(:hamper, 40, 16)
  var pinch = pinch_at(blanket, Vector { x: 19.0, y: 3.0 }) else panic("there's a thread there")
  on_the_way = Vector { x: 19.5, y: 3.0 + reach * 0.6 }
  expect yarn_near(loose_yarn(blanket, none), on_the_way).is_empty()
  pinch.at = Vector { x: 19.5, y: 3.0 + reach }
  expect (blanket.tug(edit pinch) > 0) == has_slid
  pieces = yarn_near(loose_yarn(blanket, pinch), on_the_way)

  // Row 3 is scarlet.
  expect pieces.size >= 2 and pieces.all(piece => piece.color.red > 190 and piece.color.green < 70)
}

test "a rubbed end is drawn as thin fibers, and the far end stays whole" {
  var blanket = sample()
  for _ in 0..30 {
    blanket.fray(Nail { at: Vector { x: -3.0, y: 3.0 }, stroke: Vector { x: -1.0 }, radius: 3.0 })
    _ = blanket.settle()
  }

  widths = [-4.0, 23.0].map(x => {
    yarn_near(loose_yarn(blanket, none), Vector { x, y: 3.0 }).map(piece => piece.width)
  })

  expect widths[0].size > 5 and widths[0].all(width => width < 0.35)
  expect widths[1].size > 0 and widths[1].all(width => width == 0.72)
}

fn middle_of(piece: Piece) -> Vector { piece.from.toward(piece.to, 0.5) }

// Each loose link that isn't on the ball, as a piece of no width, with its thread's id.
fn loose_links(blanket: Blanket) -> List<(Int, Piece)> {
  var links = List<(Int, Piece)>()
  for id, thread in blanket.weave.threads {
    beads = blanket.strands[id].beads
    for bead in blanket.ball.wound(id)..thread.length - 1 {
      if thread.is_woven(bead) and thread.is_woven(bead + 1) { continue }
      links.push((id, Piece { from: beads[bead], to: beads[bead + 1], width: 0.0, color: shadow }))
    }
  }

  links
}

// The fibers of a frayed end can stand this far from where it was.
const fiber_spread = 2.2

// The links that aren't drawn in their thread's dye, and the pieces that aren't of any link.
fn missing_and_stray(picnic: Picnic) -> (List<(Int, Piece)>, List<Piece>) {
  (threads, links) = (picnic.blanket.weave.threads, loose_links(picnic.blanket))
  pieces = loose_yarn(picnic.blanket, picnic.pinch()).filter(is_yarn)
  missing = links.filter(((id, link)) => {
    not pieces.any(piece => {
      middle_of(piece).distance_to(middle_of(link)) < 0.8
        and could_be(piece.color, threads[id].dye, washes: (0, 25))
    })
  })

  stray = pieces.filter(piece => {
    reach = if piece.width < 0.35 { fiber_spread } else { 0.5 }
    not links.any(((id, link)) => {
      distance_to_link(link.from, link.to, middle_of(piece)) < reach
        and could_be(piece.color, threads[id].dye, washes: (0, 25))
    })
  })

  (missing, stray)
}

test "all of the loose yarn is drawn in its thread's dye, and no other yarn is" {
  expect missing_and_stray(scene_of(each(Plaid.all), each(Scene.all))) == ([], [])
}

test "a thread that's half on the ball is drawn only from there on" {
  var picnic = Picnic(:hamper, 24, 12, :pinch)
  tip = copy picnic.blanket.strands[4].beads[0]
  stroke(edit picnic, :pinch, tip, tip - Vector { y: 50.0 })
  picnic.lift()
  for _ in 0..400 {
    if picnic.blanket.ball.wound(4) < 10 { _ = picnic.tick() }
  }

  expect picnic.blanket.ball.wound(4) == 10 and missing_and_stray(picnic) == ([], [])
  at_ball = yarn_near(loose_yarn(picnic.blanket, none), picnic.blanket.ball.center)
  expect at_ball.size <= 2
}

test "a stitch that's lifted, but hasn't slid, is drawn in its own dye" {
  // A warp is on top at each of these.
  (x, y, dye) = each((18.0, 2.0, Dye.scarlet), (19.0, 2.0, Dye.navy), (22.0, 2.0, Dye.gold))
  blanket = Blanket(:hamper, 24, 12)
  var pinch = pinch_at(blanket, Vector { x, y }) else panic("there's a thread there")
  pinch.at.x += 1.0
  pieces = lifted_stitch(blanket, pinch).filter(is_yarn)
  expect pieces.size >= 2 and pieces.all(piece => could_be(piece.color, dye, washes: (0, 12)))
}

// As WCAG measures it, with 0.05 added so that a ratio of two of these is their contrast.
fn luminance(pixel: [u8]) -> F64 {
  linear = pixel.map(level => (F64(level) / 255.0).pow(2.2))
  0.2126 * linear[0] + 0.7152 * linear[1] + 0.0722 * linear[2] + 0.05
}

test "loose yarn has a clear edge on both sides against cloth of its own dye, in the smallest window" {
  dye = each(Dye.all)
  yarn = Piece {
    from: Vector { x: -0.5 },
    to: Vector { x: 0.5 },
    width: 0.72,
    color: color_of(dye, 1.1),
  }

  cloth = Piece { ..yarn, width: 12.0, color: color_of(dye, 1.0) }
  raster = Raster {
    width: 1,
    height: 21,
    origin: Vector { x: 0.5, y: 10.5 },
    step: Vector { x: 7.0 },
  }

  pixels = render(raster, [cloth] + set_off([yarn], dye))
  levels = pixels.chunks(4).map(luminance)
  for side in [levels[6..10], levels[11..15]] {
    expect side.any(level => max(level / levels[0], levels[0] / level) >= 2.0)
  }

  expect could_be(
    Color { red: pixels[40], green: pixels[41], blue: pixels[42] },
    dye,
    washes: (0, 12),
  )
}

fn has_rim_near(picnic: Picnic, at: Vector) -> Bool {
  loose_yarn(picnic.blanket, picnic.pinch()).any(piece => {
    [pale_rim, dark_rim].has(piece.color) and middle_of(piece).distance_to(at) < 0.8
  })
}

test "loops, and ends that lie on the cloth, have a rim, and the fringe doesn't" {
  var picnic = Picnic(:hamper, 24, 12, :pinch)
  expect has_rim_near(picnic, picnic.invitation else panic("a fresh blanket has a loop"))
  expect not has_rim_near(picnic, picnic.blanket.strands[24 + 9].beads[1])
  stroke(edit picnic, :pinch, copy picnic.blanket.strands[24 + 9].beads[0], Vector {
    x: 4.0,
    y: 9.0,
  })

  picnic.lift()
  expect has_rim_near(picnic, picnic.blanket.strands[24 + 9].beads[1])

  // A lost edge leaves a longer fringe, and a darn that's stopped leaves an end.
  for id in [24, 24 + 1] { pull_out(edit picnic, id) }
  darn(edit picnic, 2.0, 1.0, ticks: 10)
  expect not has_rim_near(picnic, picnic.blanket.strands[20].beads[1])
  expect has_rim_near(picnic, picnic.blanket.strands[24 + 1].beads[20])
}
