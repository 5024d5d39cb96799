import random
import ./renderer

const unit_cube: Bounds = [-0.5, -0.5, -0.5, 0.5, 0.5, 0.5]
const unscaled = [1.0, 1.0, 1.0]

// At a distance of d, this view is 4d wide and 2d high.
fn wide_camera() -> Camera { Camera(poses.identity, [90.0, 2.0, 1.0, 100.0]) }

fn sees_cube_at(x: F64, y: F64, z: F64) -> Bool {
  wide_camera().sees(Pose([x, y, z], poses.unturned), unit_cube, unscaled)
}

expect sees_cube_at(0.0, 0.0, -10.0) and not sees_cube_at(0.0, 0.0, 10.0)
expect sees_cube_at(0.0, 0.0, -0.5) and not sees_cube_at(0.0, 0.0, -0.49)
expect sees_cube_at(0.0, 0.0, -100.5) and not sees_cube_at(0.0, 0.0, -100.51)
expect sees_cube_at(21.49, 0.0, -10.0) and not sees_cube_at(21.51, 0.0, -10.0)
expect sees_cube_at(0.0, -10.99, -10.0) and not sees_cube_at(0.0, -11.01, -10.0)

// A sky that surrounds the whole view, and a flat floor.
expect wide_camera().sees(poses.identity, unit_cube, [1e6, 1e6, 1e6])
expect wide_camera().sees(poses.identity, [-9.0, -1.0, -9.0, 9.0, -1.0, 9.0], unscaled)

// ## Against a plain version

fn around(edit rng: random.Rng, reach: F64) -> F64 { (rng.float() * 2.0 - 1.0) * reach }

fn any_pose(edit rng: random.Rng) -> Pose {
  position = [around(edit rng, 5.0), around(edit rng, 5.0), around(edit rng, 5.0)]
  if rng.below(4) == 0 { return Pose(position, poses.unturned) }
  Pose(position, [around(edit rng, 1.0), around(edit rng, 1.0), around(edit rng, 1.0), 0.5])
}

test "a camera sees exactly the boxes that a renderer would draw part of" {
  var rng = random.new(1), seen = 0
  for _ in 0..5_000 {
    (eye, world) = (any_pose(edit rng), any_pose(edit rng))
    lens: Lens = [
      10.0 + 140.0 * rng.float(),
      0.5 + 2.0 * rng.float(),
      0.1 + rng.float(),
      2.0 + 8.0 * rng.float(),
    ]
    bounds: Bounds = [-rng.float(), 0.0, rng.float(), rng.float(), rng.float(), 1.0]
    scale = [around(edit rng, 20.0), around(edit rng, 10.0), around(edit rng, 5.0)]

    is_seen = Camera(eye, lens).sees(world, bounds, scale)
    expect is_seen == renderer.sees(eye, lens, world, bounds, poses.vector(scale))
    if is_seen { seen += 1 }
  }

  expect 500 < seen < 4_500
}
