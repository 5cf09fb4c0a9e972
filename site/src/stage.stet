// The canvases, which are stacked so that each is painted only when its own part has changed.
import browser
import ./ball_yarn { ball_yarn }
import ./blanket { Blanket }
import ./brush { Brush }
import ./camera { Camera, Screen }
import ./loose_yarn { loose_yarn }
import ./paint_finds { paint_finds }
import ./paint_hand { paint_hand }
import ./paint_meadow { paint_meadow }
import ./picnic { Picnic }
import ./raster { Raster, render }
import ./stitches { stitches }

// Every pixel of the cloth is worked out in each frame, so a dense screen gets no more than this
// many across a thread.
const finest_pitch = 17.0

pub type Stage {
  pub readonly camera: Camera,
  cloth: Brush,
  raster: Raster,
  image: ImageData,
  overlay: Brush,
}

pub fn measure_screen() -> Screen {
  (width, height) = Window.size()
  Screen {
    width: F64(width),
    height: F64(height),
    pixel_ratio: min(window.device_pixel_ratio, 2.0),
  }
}

pub fn Stage.new(screen: Screen, blanket: Blanket) -> Stage {
  camera = Camera(screen, blanket.weave.columns, blanket.weave.rows)
  ground = Brush(document.element("canvas#meadow"), camera, screen.pixel_ratio)
  paint_meadow(ground, camera)
  paint_finds(ground, blanket.weave.columns, blanket.weave.rows)
  cloth_ratio = min(screen.pixel_ratio, finest_pitch / camera.scale)
  cloth = Brush(document.element("canvas#cloth"), camera, cloth_ratio)
  (width, height) = (u16(cloth.pen.canvas.width), u16(cloth.pen.canvas.height))
  raster = Raster { width, height, origin: cloth.origin, step: cloth.step }
  overlay = Brush(document.element("canvas#hand"), camera, screen.pixel_ratio)
  Stage { camera, cloth, raster, image: ImageData(width, height), overlay }
}

pub fn Stage.paint_cloth(self, picnic: Picnic) {
  (blanket, pinch) = (picnic.blanket, picnic.pinch())
  pieces = stitches(blanket, pinch) + loose_yarn(blanket, pinch) + ball_yarn(blanket.ball)
  pixels = render(@raster, pieces)
  @image.data.update((edit bytes) => bytes.copy_from(pixels))
  @cloth.pen.put_image_data(@image, 0, 0)
}

pub fn Stage.paint_hand(self, picnic: Picnic, chosen: Size?) {
  paint_hand(@overlay, picnic, chosen)
}
