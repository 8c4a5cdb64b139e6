// Patterns and outlines. An outline is a distance, which is negative inside the shape.
import shading { Quad, Vec2, Vec3, floor, fract, saturate, vec2, vec3 }

// Two numbers from 0.0 to 1.0 that look random, and are always the same for the same cell.
pub fn scatter(cell: Vec2) -> Vec2 {
  first = (vec3(cell.x, cell.y, cell.x) * vec3(0.1031, 0.103, 0.0973)).map(fract)
  mixed: Vec3 = first + first.dot(vec3(first.y, first.z, first.x) + 33.33)
  vec2(fract((mixed.x + mixed.y) * mixed.z), fract((mixed.x + mixed.z) * mixed.y))
}

// One of the plates that the plane is broken into. `inset` is about how far a point is from its
// edge, and `luck` is from 0.0 to 1.0, and is the same all over it.
pub data Plate { middle: Vec2, inset: F32, luck: F32 }

pub fn plate_at(at: Vec2) -> Plate {
  var nearest: F32 = 9, second: F32 = 9, middle = at
  for k in 0..9 {
    cell = at.map(floor) + vec2(F32(k % 3) - 1, F32(k / 3) - 1)
    point = cell + scatter(cell)
    distance = (point - at).length()
    second = min(second, max(distance, nearest))
    if distance < nearest { (nearest, middle) = (distance, point) }
  }

  Plate { middle, inset: (second - nearest) / 2, luck: fract(fract(middle.x) * 37) }
}

pub fn distance_to_segment(at: Vec2, from: Vec2, to: Vec2) -> F32 {
  along = saturate((at - from).dot(to - from) / max((to - from).length_squared(), 0.001))
  (at - from.mix(to, along)).length()
}

// The outline of a box that reaches `half` each way from the origin.
pub fn box(at: Vec2, half: Vec2) -> F32 {
  beyond = at.abs() - half
  max(beyond.x, beyond.y)
}

// Where the shadow of an upright thing lies. Its uv.y is 0.0 at the tip, and 1.0 at the foot.
pub fn cast_shadow(foot: Vec2, size: Vec2, shadow: Vec2) -> Quad {
  reach = shadow * (size.y / 2)
  Quad {
    center: foot + reach,
    across: reach.normalize_or_zero().perpendicular() * (size.x / 2),
    down: reach * -1,
  }
}
