// A position or a direction on the ground, with y pointing down the screen.
pub data Vector { x: F64 = 0.0, y: F64 = 0.0 }
pub Vector is vector

pub fn Vector.from_angle(angle: F64) -> Vector { Vector { x: angle.cos(), y: angle.sin() } }

pub fn Vector.length(self) -> F64 { (@x * @x + @y * @y).sqrt() }

pub fn Vector.distance_to(self, other: Vector) -> F64 {
  (dx, dy) = (other.x - @x, other.y - @y)
  (dx * dx + dy * dy).sqrt()
}

// A vector of zero has no direction, so it's given one.
pub fn Vector.unit(self) -> Vector {
  length = @length()
  if length < 1e-9 { Vector { x: 1.0 } } else { Vector { x: @x / length, y: @y / length } }
}

// A quarter turn clockwise.
pub fn Vector.sideways(self) -> Vector { Vector { x: -@y, y: @x } }

// Turns by the angle of `heading`, which has a length of one.
pub fn Vector.turned(self, heading: Vector) -> Vector {
  Vector { x: @x * heading.x - @y * heading.y, y: @x * heading.y + @y * heading.x }
}

pub fn Vector.toward(self, other: Vector, share: F64) -> Vector {
  Vector { x: @x + (other.x - @x) * share, y: @y + (other.y - @y) * share }
}

// The nearest point on the line between two others, leaving out `margin` at each end. It's none if
// that leaves no line.
pub fn Vector.nearest_between(self, from: Vector, to: Vector, margin: F64 = 0.0) -> Vector? {
  length = from.distance_to(to)
  if length <= 2.0 * margin { return none }
  along = ((@x - from.x) * (to.x - from.x) + (@y - from.y) * (to.y - from.y)) / length
  from.toward(to, along.clamp(margin, length - margin) / length)
}
