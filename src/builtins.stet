// The four properties that the server itself reads: bounds, scale, lens and hidden.
import ./cameras { Bounds, Lens }
import ./poses
import ./properties { Changes, Properties, Value }
import ./refusal { Refusal }

// Each of the next three fails if its property is set to something that it can't use.

pub fn bounds(properties: Properties) -> Bounds? {
  value = properties.get("bounds") else return none
  if value is :numbers([a, b, c, d, e, f]) and Bounds.of([a, b, c, d, e, f]) is some(found) {
    return found
  }

  fail Refusal(
    :invalid,
    "bounds must be the lowest x, y and z and then the highest, each within 1000000 of 0",
  )
}

pub fn scale(properties: Properties) -> [F64; 3] {
  value = properties.get("scale") else return [1.0, 1.0, 1.0]
  if value is :numbers([x, y, z]) and poses.is_in_range([x, y, z]) { return [x, y, z] }

  fail Refusal(:invalid, "scale must be three numbers, each within 1000000 of 0")
}

pub fn lens(properties: Properties) -> Lens? {
  value = properties.get("lens") else return none
  if value is :numbers([a, b, c, d]) and Lens.of([a, b, c, d]) is some(found) { return found }

  fail Refusal(
    :invalid,
    "lens must be [fov, aspect, near, far], each above 0 and at most 1000000, with fov < 180 and near < far",
  )
}

// This runs on each node that's written, so that a later read can't fail.
pub fn check(properties: Properties) {
  _ = bounds(properties)
  _ = scale(properties)
  _ = lens(properties)
}

// Returns none if it isn't set. Earlier builds saved any value as `hidden`, and only true hides.
pub fn hidden(properties: Properties) -> Bool? { (try properties.get("hidden")) is :flag(true) }

// A node with another value has to stay usable, so these two run only on what a request gives.

pub fn check_given(properties: Properties) { check_hidden(properties.get("hidden")) }

pub fn check_changes(changes: Changes) {
  if changes.get("hidden") is some(change) { check_hidden(change) }
}

fn check_hidden(given: Value?) {
  if given is some(value) and value is not :flag(_) {
    fail Refusal(:invalid, "hidden must be true or false")
  }
}
