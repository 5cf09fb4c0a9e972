// Stamps pieces of yarn into a grid of pixels. The canvas could do this with `draw_image`, but
// without a GPU, thousands of small turned pictures take it several times as long. This module runs
// as Wasm, and its inner loop keeps to whole numbers.
import ./vector { Vector }
import ./yarn { Color, Piece, picture_length, picture_width, texels_across }

// `origin` is the pixel at the ground's origin, and `step` is one thread's width along its x axis.
pub data Raster { width: u16, height: u16, origin: Vector, step: Vector }

const pictures = yarn.pictures()

// A place in a picture is counted in these parts of a texel.
const fine = 65536
const picture_side = texels_across * fine

// Returns the red, green, blue and opacity of each pixel, a row at a time. Later pieces lie on top.
export fn render(raster: Raster, pieces: [Piece]) -> List<u8> {
  var pixels = List.filled(Int(raster.width) * raster.height * 4, u8(0))
  for piece in pieces { raster.stamp(edit pixels, piece) }
  pixels
}

// The pixels that a piece may touch, and how a step of one pixel moves `u` along its picture and
// `v` across it. `u` and `v` are given for the top left pixel.
data Footprint { left: u16, right: u16, top: u16, bottom: u16, u: Slope, v: Slope }
data Slope { start: i32, per_column: i32, per_row: i32 }

fn Raster.footprint(self, piece: Piece) -> Footprint {
  middle = @origin + piece.from.toward(piece.to, 0.5).turned(@step)
  span = (piece.to - piece.from).turned(@step)
  heading = span.unit()
  length = max(span.length(), 1.0) * picture_length
  width = max(piece.width * @step.length(), 1.0) * picture_width
  reach_x = (heading.x.abs() * length + heading.y.abs() * width) / 2.0
  reach_y = (heading.y.abs() * length + heading.x.abs() * width) / 2.0
  left = nearest_edge(middle.x - reach_x, @width)
  top = nearest_edge(middle.y - reach_y, @height)
  corner = Vector { x: F64(left) + 0.5, y: F64(top) + 0.5 } - middle
  Footprint {
    left,
    right: nearest_edge(middle.x + reach_x, @width),
    top,
    bottom: nearest_edge(middle.y + reach_y, @height),
    u: slope(heading / length, corner),
    v: slope(heading.sideways() / width, corner),
  }
}

fn nearest_edge(at: F64, limit: u16) -> u16 { u16((at + 0.5).to_int_clamped(0, limit)) }

fn slope(per_pixel: Vector, corner: Vector) -> Slope {
  Slope {
    start: scaled(0.5 + corner.x * per_pixel.x + corner.y * per_pixel.y, picture_side),
    per_column: scaled(per_pixel.x, picture_side),
    per_row: scaled(per_pixel.y, picture_side),
  }
}

fn scaled(x: F64, by: Int) -> i32 {
  i32((x * F64(by)).to_int_clamped(i32.min_value(), i32.max_value()))
}

fn Raster.stamp(self, edit pixels: [u8], piece: Piece) {
  area = @footprint(piece)
  picture = Int(piece.shape) * texels_across * texels_across
  thickness = Int(scaled(piece.width * @step.length(), 2))
  color = piece.color
  for y in Int(area.top)..area.bottom {
    var u = area.u.start + (y - area.top) * area.u.per_row
    var v = area.v.start + (y - area.top) * area.v.per_row
    for x in Int(area.left)..area.right {
      if 0 <= u < picture_side and 0 <= v < picture_side {
        texel = pictures[picture + v / fine * texels_across + u / fine]
        cover = min(texel.depth * thickness + 128, 255)
        if cover > 0 {
          at = (y * @width + x) * 4
          blend(
            edit pixels[at..at + 4],
            color,
            texel.brightness,
            u8((cover * color.opacity + 255) >> 8),
          )
        }
      }

      u += area.u.per_column
      v += area.v.per_column
    }
  }
}

fn blend(edit pixel: [u8], color: Color, brightness: u8, cover: u8) {
  (red, green, blue) =
    (lit(color.red, brightness), lit(color.green, brightness), lit(color.blue, brightness))
  if cover == 255 or pixel[3] == 0 {
    pixel.copy_from([red, green, blue, cover])
    return
  }

  opacity = 255 - (255 - u32(cover)) * (255 - u32(pixel[3])) / 255
  share = if opacity == 255 { cover } else { u8(u32(cover) * 255 / opacity) }
  pixel.copy_from([
    mix(pixel[0], red, share),
    mix(pixel[1], green, share),
    mix(pixel[2], blue, share),
    u8(opacity),
  ])
}

fn lit(level: u8, brightness: u8) -> u8 { u8(min((u32(level) * brightness) >> 7, 255)) }

// `share` is how many 256ths of the mixture are the new level.
fn mix(behind: u8, level: u8, share: u8) -> u8 {
  u8((u32(level) * share + u32(behind) * (256 - u32(share))) >> 8)
}
