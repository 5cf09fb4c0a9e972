import ./picking { pinch_at }

// What's stamped last at each crossing: "|" for a warp, "-" for a weft, and "." for nothing. A
// piece of a run, which is thin, is ":" or "~".
fn picture(blanket: Blanket) -> Text {
  pieces = stitches(blanket)
  var rows = List<Text>()
  for spots in blanket.surface.spots.chunks(blanket.weave.columns) {
    rows.push(spots.map(spot => mark_at(pieces, spot.at)).join(""))
  }

  rows.join(" ")
}

fn mark_at(pieces: [Piece], at: Vector) -> Text {
  top = pieces.last_where(piece => piece.from.toward(piece.to, 0.5).distance_to(at) < 0.25)
    else return "."
  span = top.to - top.from
  match (span.y.abs() > span.x.abs(), top.width < 0.7) {
    (true, false) => "|"
    (false, false) => "-"
    (true, true) => ":"
    (false, true) => "~"
  }
}

fn pull_out(edit blanket: Blanket, id: Size) {
  var pinch = pinch_at(blanket, blanket.strands[id].beads[0]) else panic("the fringe is there")
  expect pinch.id == id
  pinch.at = pinch.at * 20.0
  for _ in 0..20 { _ = blanket.tug(edit pinch) }
}

test "the stitches show the twill, and then just the threads that are left" {
  var blanket = Blanket(:hamper, 6, 4)
  expect picture(blanket) == "||--|| |--||- --||-- -||--|"
  pull_out(edit blanket, 7)
  expect picture(blanket) == "||--|| :::::: --||-- -||--|"
  pull_out(edit blanket, 2)
  expect picture(blanket) == "||~-|| ::.::: --~|-- -|~--|"
}
