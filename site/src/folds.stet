// Cloth that's squeezed has to go somewhere, so it rises in folds.
import math { tau }
import ./noise { drift }

// The distance from one fold to the next, in threads.
const wavelength = 6.5

// This share of a fold stays as a crease after the squeeze has gone.
const crease_share = 0.42

// The folds that one direction of squeezing makes. `wave` is their shape, from -1 to 1, and
// `crease` is how deep they are when nothing squeezes them. The lists go a row at a time.
pub type Folds { wave: List<F64>, crease: List<F64> }

// `place` gives a crossing's distance along the squeeze and across it.
pub fn Folds.new(size: Size, place: fn(Int) -> (Int, Int)) -> Folds {
  wave = List.filled_by(size, at => {
    (along, across) = (F64(place(at).0), F64(place(at).1))
    wander = 0.55 * drift(along / 11.0, across / 9.0 + 50.0)
    ((along / wavelength + wander) * tau).sin() * (0.85 + 0.25 * drift(along / 5.0, across / 7.0))
  })

  Folds { wave, crease: List.filled(size, 0.0) }
}

// The height of the cloth at a crossing, where `squeeze` is the share of its length that it has
// lost.
pub fn Folds.rise(edit self, at: Int, squeeze: F64, is_creasing: Bool) -> F64 {
  depth = 1.8 * squeeze / (squeeze + 0.18)
  if is_creasing { @crease[at] = max(@crease[at], depth * crease_share) }
  max(depth, @crease[at]) * @wave[at]
}

pub fn Folds.flatten(edit self, at: Int, share: F64) { @crease[at] *= 1.0 - share }
