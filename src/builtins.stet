// The three properties that the server itself reads: bounds, scale and lens.
import ./cameras { Bounds, Lens }
import ./names { Name }
import ./poses
import ./properties { Properties }
import ./refusal { Refusal }

// Each of these fails if its property is set to something that it can't use.

pub fn bounds(properties: Properties) -> Bounds? {
  if not properties.has("bounds") { return none }
  if numbers(properties, "bounds") is some([a, b, c, d, e, f])
      and Bounds.of([a, b, c, d, e, f]) is some(found) {
    return found
  }

  fail Refusal(
    :invalid,
    "bounds must be the lowest x, y and z and then the highest, each within 1000000 of 0",
  )
}

pub fn scale(properties: Properties) -> [F64; 3] {
  if not properties.has("scale") { return [1.0, 1.0, 1.0] }
  if numbers(properties, "scale") is some([x, y, z]) and poses.is_in_range([x, y, z]) {
    return [x, y, z]
  }

  fail Refusal(:invalid, "scale must be three numbers, each within 1000000 of 0")
}

pub fn lens(properties: Properties) -> Lens? {
  if not properties.has("lens") { return none }
  if numbers(properties, "lens") is some([a, b, c, d]) and Lens.of([a, b, c, d]) is some(found) {
    return found
  }

  fail Refusal(
    :invalid,
    "lens must be [fov, aspect, near, far], with 0 < fov < 180, aspect > 0 and 0 < near < far",
  )
}

// This runs on each node that's written, so that a later read can't fail.
pub fn check(properties: Properties) {
  _ = bounds(properties)
  _ = scale(properties)
  _ = lens(properties)
}

fn numbers(properties: Properties, key: Name) -> List<F64>? {
  :numbers(given) = try properties.get(key) else return none
  var floats = List<F64>()
  for number in given { floats.push(try number.float()) }
  floats
}
