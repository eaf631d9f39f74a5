// How the ground is fitted onto the canvas. On a wide one the rock is to the right of the flock. On
// a tall one the plan is turned so that the rock is above, and is drawn nearer than it is.
import ../rules/ground { Point }
import ../vector { Vector, from_point, xy }
import ./pen { Pen }

// `origin` is the middle of the flock, in CSS pixels.
pub data Sheet { is_tall: Bool, scale: F64, origin: Vector, is_close_up: Bool = false }

pub fn Sheet.new(size: Vector) -> Sheet {
  wide = fit(size, xy(-335.0, -324.0), xy(1000.0, 325.0), false)
  tall = fit(size, xy(-325.0, -800.0), xy(340.0, 325.0), true)
  if tall.scale > wide.scale { tall } else { wide }
}

// A recount leaves out the capitol and brings the rock nearer, so that the flock is drawn larger.
pub fn Sheet.close_up(size: Vector) -> Sheet {
  wide = fit(size, xy(-315.0, -324.0), xy(795.0, 310.0), false)
  tall = fit(size, xy(-325.0, -660.0), xy(340.0, 330.0), true)
  Sheet { ..if tall.scale > wide.scale { tall } else { wide }, is_close_up: true }
}

fn fit(size: Vector, top_left: Vector, bottom_right: Vector, is_tall: Bool) -> Sheet {
  extent = bottom_right - top_left
  scale = max(0.01, min(size.x / extent.x, size.y / extent.y))
  Sheet { is_tall, scale, origin: size / 2.0 - top_left.toward(bottom_right, 0.5) * scale }
}

pub fn Sheet.turned(self, plan: Vector) -> Vector {
  if @is_tall { xy(plan.y, -plan.x) } else { plan }
}

pub fn Sheet.place(self, point: Point) -> Vector { @turned(from_point(point)) }

pub fn Sheet.has_room_for_detail(self) -> Bool {
  not @is_tall and not @is_close_up and @scale > 0.6
}

// The top of the rock, and the scale of all that's drawn around it.
pub fn Sheet.rock(self) -> Vector {
  if @is_tall {
    xy(0.0, -550.0)
  } else if @is_close_up {
    xy(565.0, -50.0)
  } else {
    from_point(ground.rock)
  }
}

pub fn Sheet.rock_scale(self) -> F64 {
  if @is_tall or @is_close_up { 0.82 } else { 1.0 }
}

// Draws with the origin at the top of the rock, and at the rock's scale.
pub fn Sheet.at_rock(self, pen: Pen, draw: fn()) { pen.at(@rock(), draw, scale: @rock_scale()) }

expect not Sheet(xy(1280.0, 560.0)).is_tall and Sheet(xy(390.0, 560.0)).is_tall
