fn at(x: F64, y: F64, z: F64) -> Pose { Pose { position: [x, y, z], rotation: unturned } }

// A quarter turn about y, which takes x to -z.
const quarter_turn: Rotation = [0.0, 1.0, 0.0, 1.0]

test "a child is turned by its parent, and then shifted" {
  parent = Pose([10.0, 0.0, 0.0], quarter_turn)
  child = parent.carry(at(2.0, 3.0, 0.0))
  expect child.is_within_tolerance(Pose([10.0, 3.0, -2.0], quarter_turn))
}

test "the tolerance is a micrometer and a billionth of a radian" {
  expect at(0.0, 0.0, 0.9e-6).is_within_tolerance(identity)
  expect not at(0.0, 0.8e-6, 0.8e-6).is_within_tolerance(identity)
  expect Pose(origin, [0.45e-9, 0.0, 0.0, 1.0]).is_within_tolerance(identity)
  expect not Pose(origin, [0.55e-9, 0.0, 0.0, 1.0]).is_within_tolerance(identity)
  expect Pose(origin, [0.0, 0.0, 0.0, -1.0]).is_within_tolerance(identity)
}

test "an object can't be kept in place too far from its parent" {
  expect keep_in_place(at(1e6, 0.0, 0.0), identity) is not none
  expect keep_in_place(at(1e6, 0.0, 0.0), at(-1.0, 0.0, 0.0)) is none
}

test "any object within 250 km of the origin can be kept in place under any other" (
  positions: [[i32; 3]; 2],
  rotations: [[i16; 4]; 2],
) {
  var both = List<Pose>()
  for i in 0..2 {
    p = positions[i].map(n => F64(n) / F64(i32.min_value()) * 250e3)
    r = rotations[i].map(n => F64(n))
    both.push(Pose([p[0], p[1], p[2]], Rotation.of([r[0], r[1], r[2], r[3]]) else unturned))
  }

  local = keep_in_place(both[0], both[1]) else panic("the move was refused")
  shift = vector(both[1].carry(local).position) - vector(both[0].position)
  expect shift.length() <= 1e-8
}
