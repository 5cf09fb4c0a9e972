// What a short piece of yarn looks like. The whole blanket is stamped from these.
import math { tau }
import ./noise { drift, ease }
import ./plaid { Dye }
import ./vector { Vector }

// How a piece begins and ends. Where it dives under another thread, it's rounded off and shadowed.
pub table Shape | dives_before: Bool | dives_after: Bool {
  level         | false              | false
  rising        | true               | false
  sinking       | false              | true
  arched        | true               | true
}

pub data Color { red: u8, green: u8, blue: u8, opacity: u8 = 255 }

// A straight piece of yarn, measured on the ground.
pub data Piece { from: Vector, to: Vector, width: F64, color: Color, shape: Shape = :level }

// A picture is made for one bead's length, so a piece that may be longer is cut up.
pub fn Piece.subdivided(self) -> List<Piece> {
  count = @from.distance_to(@to).round().to_int_clamped(1, 200)
  List.filled_by(count, i => Piece {
    ..self,
    from: @from.toward(@to, F64(i) / F64(count)),
    to: @from.toward(@to, F64(i + 1) / F64(count)),
  })
}

// A `light` of 1 gives the dye's own color, and `wash` bleaches it toward the color of sunlight.
pub fn color_of(dye: Dye, light: F64, wash: F64 = 0.0) -> Color {
  // Wool has a pale sheen, which keeps the dark dyes from looking flat.
  pale = wash + max(light - 1.0, 0.0) * 0.3

  // A pale dye in full light would lose its color and its twist.
  exposure = min(light, 246.0 / F64(max(dye.red, dye.blue)))
  Color {
    red: lit_level(dye.red, 255.0, pale, exposure),
    green: lit_level(dye.green, 248.0, pale, exposure),
    blue: lit_level(dye.blue, 230.0, pale, exposure),
  }
}

fn lit_level(dyed: Int, sunlit: F64, pale: F64, light: F64) -> u8 {
  u8(((F64(dyed) + (sunlit - F64(dyed)) * pale) * light).to_int_clamped(0, 255))
}

// A picture is longer than its piece, so that it overlaps the next, and wider, for stray hairs.
pub const picture_length = 1.36
pub const picture_width = 1.2

// Each picture is a square of this many texels on a side.
pub const texels_across = 64

// Both are in 128ths. `depth` is how far inside the yarn's outline this is, as a share of its
// width.
pub data Texel { brightness: u8, depth: i8 }

// The texels of every shape's picture, a row at a time.
pub fn pictures() -> List<Texel> {
  Shape.all.flat_map(shape => List.filled_by(texels_across * texels_across, i => {
    along = from_middle(i % texels_across) * picture_length
    texel_at(shape, along, from_middle(i / texels_across) * picture_width * 2.0)
  }))
}

fn from_middle(texel: Int) -> F64 { (F64(texel) + 0.5) / F64(texels_across) - 0.5 }

// `along` is in beads from the middle of the piece, and `across` is -1 and 1 at the yarn's edges.
fn texel_at(shape: Shape, along: F64, across: F64) -> Texel {
  dives = if along < 0.0 { shape.dives_before } else { shape.dives_after }
  dip = if dives { ease((along.abs() - 0.05) / 0.75) } else { 0.0 }
  twist = along + across * 0.3
  plies = (twist * 2.0 * tau).cos()
  hairs = drift(twist * 8.0 + 20.0, across * 1.5 + 20.0)
  radius = (1.0 - dip * dip * 0.7).sqrt() + plies * 0.04 + hairs * 0.06
  roundness = max(1.0 - (across / radius).powi(2), 0.0).sqrt()
  brightness = (0.64 + 0.42 * roundness) * (1.0 - 0.34 * dip) * (1.0 + 0.06 * plies + 0.08 * hairs)
  depth = min((radius - across.abs()) / 2.0, 0.62 - along.abs())
  Texel {
    brightness: u8((brightness * 128.0).to_int_clamped(0, 255)),
    depth: i8((depth * 128.0).to_int_clamped(-128, 127)),
  }
}
