// Axes that are fixed to a bond. A group is attached by reading its atoms in its own bond's frame,
// and writing them in the site's. Every frame is right-handed, so that never mirrors a group.
import vectors
import ./atoms { Point }

// A point this near to a bond's line counts as being on it.
pub const axis_tolerance = 0.01

// Rounded coordinates can put a point this far from a bond's line, on any side.
const near_axis = 0.3

pub type Frame { origin: Point, x: Point, y: Point, z: Point }

// z points from `origin` to `toward`, and x to the side of the first landmark that's well off that
// line. If none is, the first that's off it at all will do.
pub fn Frame.new(origin: Point, toward: Point, landmarks: [Point]) -> Frame {
  z = (toward - origin).normalize() else panic("a bond's ends are apart")
  offsets = landmarks.map(point => point - origin - z * (point - origin).dot(z))
  side = offsets.first_where(offset => offset.length() > near_axis + atoms.rounding)
    else offsets.first_where(offset => offset.length() > axis_tolerance)
  x = side?.normalize() else z.unit_perpendicular() else panic("z has a length of 1")
  Frame { origin, x, y: z.cross(x), z }
}

pub fn Frame.to_local(self, point: Point) -> Point {
  offset = point - @origin
  vectors.vec3(offset.dot(@x), offset.dot(@y), offset.dot(@z))
}

pub fn Frame.to_world(self, point: Point) -> Point {
  @origin + @x * point.x + @y * point.y + @z * point.z
}

// The same frame, turned about its bond.
pub fn Frame.turned(self, degrees: F64) -> Frame {
  angle = degrees.to_radians()
  x = @x * angle.cos() + @y * angle.sin()
  Frame { ..self, x, y: @z.cross(x) }
}
