// Places on the Earth, and the distances between them.

const earth_radius_meters = 6_371_000.0

pub type Latitude = F64 where -90.0 <= it <= 90.0, "must be from -90 to 90"
pub type Longitude = F64 where -180.0 <= it <= 180.0, "must be from -180 to 180"

// No two places are further apart than the Earth is wide.
pub type Meters = Int where 0 <= it <= 13_000_000

// Meters from the Earth's center. A distance then takes no trigonometry, and the date line and the
// poles need no special care.
pub type Point { x: F64, y: F64, z: F64 }

pub fn Point.new(latitude: Latitude, longitude: Longitude) -> Point {
  north = latitude.to_radians()
  east = longitude.to_radians()
  Point {
    x: earth_radius_meters * north.cos() * east.cos(),
    y: earth_radius_meters * north.cos() * east.sin(),
    z: earth_radius_meters * north.sin(),
  }
}

// The straight line, rounded up. Over 100 km, it's about a meter shorter than the way over the
// ground.
pub fn Point.meters_to(self, other: Point) -> Meters {
  (x, y, z) = (@x - other.x, @y - other.y, @z - other.z)
  (x * x + y * y + z * z).sqrt().ceil().to_int() else panic("a distance on the Earth is finite")
}

test "distances match known ones" {
  expect Point(51.5, -0.1).meters_to(Point(51.5, -0.1)) == 0
  expect Point(0.0, 0.0).meters_to(Point(0.01, 0.0)) == 1112
  expect Point(60.0, 10.0).meters_to(Point(60.0, 10.01)) == 556
}

test "the date line and the poles are like anywhere else" {
  expect Point(0.0, 179.995).meters_to(Point(0.0, -179.995)) == 1112
  expect Point(89.995, 0.0).meters_to(Point(89.995, 180.0)) == 1112
}

test "a distance is the same both ways" (a: (Latitude, Longitude), b: (Latitude, Longitude)) {
  expect Point(a.0, a.1).meters_to(Point(b.0, b.1)) == Point(b.0, b.1).meters_to(Point(a.0, a.1))
}
