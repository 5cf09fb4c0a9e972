// The canvases, which are stacked so that each is painted only when its own part has changed.
import browser
import ./blanket { Blanket }
import ./brush { Brush, Stamps }
import ./camera { Camera, Screen }
import ./paint_cloth { paint_cloth }
import ./paint_meadow { paint_meadow }
import ./yarn { Sheet }

pub type Stage { pub readonly camera: Camera, cloth: Brush }

pub fn measure_screen() -> Screen {
  (width, height) = Window.size()
  Screen {
    width: F64(width),
    height: F64(height),
    pixel_ratio: min(window.device_pixel_ratio, 2.0),
  }
}

pub fn Stage.new(screen: Screen, blanket: Blanket) -> Stage {
  camera = Camera(screen, blanket.weave.columns, blanket.weave.rows)
  stamps = Stamps(Sheet(camera.scale * screen.pixel_ratio))
  paint_meadow(Brush(document.element("canvas#meadow"), camera, stamps), camera)
  Stage { camera, cloth: Brush(document.element("canvas#cloth"), camera, stamps) }
}

pub fn Stage.paint(self, blanket: Blanket) { paint_cloth(@cloth, blanket) }
