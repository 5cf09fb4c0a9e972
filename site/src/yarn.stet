// Pictures of short pieces of yarn, in every dye and shade, laid out on one sheet. The whole
// blanket is stamped from these.
import math { tau }
import ./noise { drift, ease }
import ./plaid { Dye }

// How a piece begins and ends. Where it dives under another thread, it's rounded off and shadowed.
pub table Shape | dives_before: Bool | dives_after: Bool {
  level         | false              | false
  rising        | true               | false
  sinking       | false              | true
  arched        | true               | true
}

// A picture is this many beads long, so that it overlaps the next.
pub const piece_length = 1.5

// The yarn fills this share of a picture's height, and the rest is left for stray hairs.
pub const body_share = 0.8

const shade_count = 20
const darkest = 0.35
const brightest = 1.4

// The size of each picture, in pixels.
pub data Sheet { piece_width: Int, piece_height: Int }

pub fn Sheet.new(pixels_per_thread: F64) -> Sheet {
  piece_height = (pixels_per_thread / 3.0).to_int_clamped(4, 8) * 4
  Sheet { piece_width: piece_height * 5 / 4, piece_height }
}

pub fn Sheet.width(self) -> Int { @piece_width * shade_count * Shape.all.size }
pub fn Sheet.height(self) -> Int { @piece_height * Dye.all.size * 2 }

// Where a picture is on the sheet. A `light` of 1 gives the dye's own color.
pub fn Sheet.left_of(self, shape: Shape, light: F64) -> Int {
  steps = (light - darkest) / (brightest - darkest) * F64(shade_count - 1)
  ((steps + 0.5).to_int_clamped(0, shade_count - 1) * Shape.all.size + Int(shape)) * @piece_width
}

pub fn Sheet.top_of(self, dye: Dye, is_pale: Bool) -> Int {
  (Int(dye) * 2 + (if is_pale { 1 } else { 0 })) * @piece_height
}

// Red, green, blue and opacity for each pixel of the sheet.
pub fn Sheet.pixels(self) -> List<u8> {
  var pixels = List.filled(@width() * @height() * 4, u8(0))
  for shape in Shape.all {
    texture = @texture(shape)
    for shade in 0..shade_count {
      light = darkest + (brightest - darkest) * F64(shade) / F64(shade_count - 1)
      for dye in Dye.all {
        for is_pale in [false, true] {
          corner = @top_of(dye, is_pale) * @width() + @left_of(shape, light)
          @tint(edit pixels, corner, texture, color_of(dye, is_pale), light)
        }
      }
    }
  }

  pixels
}

data Color { red: F64, green: F64, blue: F64 }

// The yarn in a run is thin and has the sun through it, so it looks washed out.
fn color_of(dye: Dye, is_pale: Bool) -> Color {
  wash = if is_pale { 0.58 } else { 0.0 }
  Color {
    red: F64(dye.red) + F64(255 - dye.red) * wash,
    green: F64(dye.green) + F64(248 - dye.green) * wash,
    blue: F64(dye.blue) + F64(230 - dye.blue) * wash,
  }
}

fn Sheet.tint(self, edit pixels: [u8], corner: Int, texture: [Texel], color: Color, light: F64) {
  width = @width()
  for y in 0..@piece_height {
    for x in 0..@piece_width {
      texel = texture[y * @piece_width + x]
      lit = texel.light * light

      // Wool has a pale sheen, which keeps the dark dyes from looking flat.
      sheen = max(lit - 0.9, 0.0) * 60.0
      at = (corner + y * width + x) * 4
      pixels[at] = to_byte(color.red * lit + sheen)
      pixels[at + 1] = to_byte(color.green * lit + sheen)
      pixels[at + 2] = to_byte(color.blue * lit + sheen)
      pixels[at + 3] = to_byte(texel.opacity * 255.0)
    }
  }
}

fn to_byte(level: F64) -> u8 { u8(level.to_int_clamped(0, 255)) }

data Texel { light: F64, opacity: F64 }

fn Sheet.texture(self, shape: Shape) -> List<Texel> {
  List.filled_by(@piece_width * @piece_height, i => {
    along = ((F64(i % @piece_width) + 0.5) / F64(@piece_width) - 0.5) * piece_length
    across = ((F64(i / @piece_width) + 0.5) / F64(@piece_height) - 0.5) * 2.0 / body_share
    texel_at(shape, along, across)
  })
}

// `along` is in beads from the middle of the piece, and `across` is -1 and 1 at the yarn's edges.
fn texel_at(shape: Shape, along: F64, across: F64) -> Texel {
  dives = if along < 0.0 { shape.dives_before } else { shape.dives_after }
  dip = if dives { ease((along.abs() - 0.05) / 0.75) } else { 0.0 }
  twist = along + across * 0.3
  plies = (twist * 2.0 * tau).cos()
  hairs = drift(twist * 11.0 + 20.0, across * 1.5 + 20.0)
  radius = (1.0 - dip * dip * 0.8).sqrt() + plies * 0.04 + hairs * 0.08
  roundness = max(1.0 - (across / radius).powi(2), 0.0).sqrt()
  Texel {
    light: (0.66 + 0.42 * roundness) * (1.0 - 0.36 * dip) * (1.0 + 0.06 * plies + 0.08 * hairs),
    opacity: ease((radius + 0.1 - across.abs()) / 0.22) * ease((0.7 - along.abs()) / 0.14),
  }
}
