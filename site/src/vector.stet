import ./rules/ground { Point }

// A position or a step in the plane, with y pointing down.
pub data Vector { x: F64 = 0.0, y: F64 = 0.0 }
pub Vector is vector

pub fn xy(x: F64, y: F64) -> Vector { Vector { x, y } }
pub fn polar(radius: F64, angle: F64) -> Vector { xy(angle.cos(), angle.sin()) * radius }
pub fn from_point(point: Point) -> Vector { xy(F64(point.x), F64(point.y)) }

pub fn Vector.length(self) -> F64 { (@x * @x + @y * @y).sqrt() }
pub fn Vector.angle(self) -> F64 { @y.atan2(@x) }
pub fn Vector.toward(self, other: Vector, share: F64) -> Vector { self + (other - self) * share }

pub fn Vector.to_point(self) -> Point {
  Point { x: @x.round().to_int_clamped(), y: @y.round().to_int_clamped() }
}
