// Places on the ground, and how long sound takes between them. The rules count in whole units of
// length and in milliseconds, so that a bleat has the same result on every device.

pub const ms_per_unit = 4

pub data Point { x: Int, y: Int }

// The flock stands within this radius of the middle, and the rock is well outside it.
pub const middle = Point { x: 0, y: 0 }
pub const flock_radius = 270
pub const rock = Point { x: 700, y: 0 }

pub fn squared_distance(a: Point, b: Point) -> Int {
  claim result >= 0

  (a.x - b.x) * (a.x - b.x) + (a.y - b.y) * (a.y - b.y)
}

pub fn is_within(a: Point, b: Point, distance: Int) -> Bool {
  squared_distance(a, b) <= distance * distance
}

// Sound always takes some time, so a cry can never be its own cause.
pub fn travel_time(from: Point, to: Point) -> Int {
  claim result > 0

  max(1, squared_distance(from, to).isqrt() * ms_per_unit)
}

// Sound takes 4 ms for each whole unit. This spells out its own sums and figures, so that a slip in
// the code above can't change it too.
pub proof fn sound_goes_straight_at_one_speed(from: Point, to: Point, units: Size) {
  spec across = from.x - to.x
  spec down = from.y - to.y

  require units * units <= across * across + down * down < (units + 1) * (units + 1)

  claim travel_time(from, to) == max(1, 4 * units)
}

expect travel_time(Point { x: -10, y: 5 }, Point { x: 20, y: 45 }) == 200
expect travel_time(middle, rock) == 2800
expect is_within(middle, Point { x: 30, y: -40 }, 50)
expect not is_within(middle, Point { x: 30, y: -41 }, 50)
