// Cuts the ball of yarn into pieces to draw.
import ./ball { Ball }
import ./plaid { Dye }
import ./vector { Vector }
import ./yarn { Piece, color_of }

// The layers under this many are hidden.
const visible_layers = 9

const turn_width = 0.56
const pieces_per_turn = 8

pub fn ball_yarn(ball: Ball) -> List<Piece> {
  var pieces = List<Piece>()
  lowest = max(ball.layers.size - visible_layers, 0)
  for layer in lowest..ball.layers.size {
    // The lowest layer covers the whole ball, and each later one is a band across it.
    turns = if layer == lowest {
      (2.0 * ball.radius() / turn_width).to_int_clamped(1, 99)
    } else {
      2
    }

    shade = max(1.0 - 0.05 * F64(ball.layers.size - 1 - layer), 0.6)
    heading = Vector.from_angle(F64(layer) * 1.94)
    aside = if layer == lowest { 0.0 } else { 0.4 * (F64(layer) * 2.3).sin() }
    for turn in 0..turns {
      latitude = aside + (F64(turn) - F64(turns - 1) / 2.0) * turn_width / ball.radius()
      pieces.append(turn_of(ball, ball.layers[layer], heading, latitude, shade))
    }
  }

  pieces
}

// The near half of one turn round the ball. `latitude` goes from -1 to 1.
fn turn_of(ball: Ball, dye: Dye, heading: Vector, latitude: F64, shade: F64) -> List<Piece> {
  girth = max(1.0 - latitude * latitude, 0.0).sqrt()
  points = List.filled_by(pieces_per_turn + 1, i => {
    around = Vector.from_angle(F64(i) / F64(pieces_per_turn) * 2.7 + 0.22) * girth
    Vector { x: around.x, y: latitude * 0.96 + around.y * 0.2 }.turned(heading)
  })

  List.filled_by(pieces_per_turn, i => {
    middle = points[i].toward(points[i + 1], 0.5)
    light = 1.15 - 0.3 * (middle.x + middle.y) - 0.3 * middle.length().powi(2)
    Piece {
      from: ball.center + points[i] * ball.radius(),
      to: ball.center + points[i + 1] * ball.radius(),
      width: turn_width * 1.1,
      color: color_of(dye, light * shade),
    }
  })
}
