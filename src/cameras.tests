import math { pi }
import random
import extra/space
import ./poses { Position, Rotation }
import ./renderer

const unit_cube: Bounds = [-0.5, -0.5, -0.5, 0.5, 0.5, 0.5]
const unscaled = [1.0, 1.0, 1.0]

// At a distance of d, this view is 4d wide and 2d high.
fn wide_camera() -> Camera { Camera(poses.identity, [90.0, 2.0, 1.0, 100.0]) }

fn sees_cube_at(x: F64, y: F64, z: F64) -> Bool {
  wide_camera().sees(Pose([x, y, z], poses.unturned), unit_cube, unscaled)
}

expect sees_cube_at(0.0, 0.0, -10.0) and not sees_cube_at(0.0, 0.0, 10.0)
expect sees_cube_at(0.0, 0.0, -0.5) and not sees_cube_at(0.0, 0.0, -0.49)
expect sees_cube_at(0.0, 0.0, -100.5) and not sees_cube_at(0.0, 0.0, -100.51)
expect sees_cube_at(21.49, 0.0, -10.0) and not sees_cube_at(21.51, 0.0, -10.0)
expect sees_cube_at(0.0, -10.99, -10.0) and not sees_cube_at(0.0, -11.01, -10.0)

// A sky that surrounds the whole view, and a flat floor.
expect wide_camera().sees(poses.identity, unit_cube, [1e6, 1e6, 1e6])
expect wide_camera().sees(poses.identity, [-9.0, -1.0, -9.0, 9.0, -1.0, 9.0], unscaled)

// This is over 10 m inside the view, and turned by the least amount that a number can hold.
expect Camera(poses.identity, [20.0, 1.0, 1.0, 100.0])
  .sees(Pose([5.0, 0.0, -90.0], [5e-324, 0.0, 0.0, 1.0]), unit_cube, unscaled)

// ## Against a plain version

fn around(edit rng: random.Rng, reach: F64) -> F64 { (rng.float() * 2.0 - 1.0) * reach }

fn any_pose(edit rng: random.Rng) -> Pose {
  position = [around(edit rng, 5.0), around(edit rng, 5.0), around(edit rng, 5.0)]
  if rng.below(4) == 0 { return Pose(position, poses.unturned) }
  Pose(position, [around(edit rng, 1.0), around(edit rng, 1.0), around(edit rng, 1.0), 0.5])
}

test "a camera sees exactly the boxes that a renderer would draw part of" {
  var rng = random.new(1), seen = 0
  for _ in 0..5_000 {
    (eye, world) = (any_pose(edit rng), any_pose(edit rng))
    lens: Lens = [
      10.0 + 140.0 * rng.float(),
      0.5 + 2.0 * rng.float(),
      0.1 + rng.float(),
      2.0 + 8.0 * rng.float(),
    ]
    bounds: Bounds = [-rng.float(), 0.0, rng.float(), rng.float(), rng.float(), 1.0]
    scale = [around(edit rng, 20.0), around(edit rng, 10.0), around(edit rng, 5.0)]

    is_seen = Camera(eye, lens).sees(world, bounds, scale)
    expect is_seen == renderer.sees(eye, lens, world, bounds, poses.vector(scale))
    if is_seen { seen += 1 }
  }

  expect 500 < seen < 4_500
}

// ## Near the edge

fn any_size(edit rng: random.Rng, least: F64, most: F64) -> F64 {
  least * (most / least).pow(rng.float())
}

fn unit(direction: Vector) -> Vector { direction / direction.length() }

fn turn_by(axis: Vector, angle: F64) -> space.Quat<F64> {
  space.Quat.from_axis_angle(axis, angle) else panic("an axis isn't zero")
}

// A point on the surface of a view, in the camera's space. The whole view is behind the plane
// through it that faces `outward`, and `along` is an edge or a line of the view in that plane.
data Touch { point: Vector, outward: Vector, along: Vector }

fn any_touch(edit rng: random.Rng, lens: Lens) -> Touch {
  [fov, aspect, near, far] = lens
  h = (fov * pi / 360.0).tan()
  (x, y) = ([-1.0, 1.0][rng.below(2)], [-1.0, 1.0][rng.below(2)])
  corner = vec3(x * h * aspect, y * h, -1.0)
  (side, top) = (unit(vec3(x, 0.0, h * aspect)), unit(vec3(0.0, y, h)))
  (depth, share) = (any_size(edit rng, near, far), rng.float())
  between = unit(side * share + top * (1.0 - share))
  match rng.below(6) {
    0 => Touch {
      point: vec3(corner.x, corner.y * share, -1.0) * depth,
      outward: side,
      along: y_axis,
    }
    1 => Touch {
      point: vec3(corner.x * share, corner.y, -1.0) * depth,
      outward: top,
      along: x_axis,
    }
    2 => Touch { point: corner * near, outward: unit(top * share + z_axis), along: x_axis }
    3 => Touch { point: corner * far, outward: unit(side * share - z_axis), along: y_axis }
    else => Touch { point: corner * depth, outward: between, along: unit(corner) }
  }
}

// Rounding does most harm when an edge of the box is almost parallel to one of the view's.
fn any_turn(edit rng: random.Rng, touch: Touch) -> space.Quat<F64> {
  if rng.below(4) == 0 { return space.Quat { parts: any_pose(edit rng).rotation } }
  aligned =
    space.Quat.rotation_between(vec3(0.6, 0.8, 0.0), touch.along) else panic("it's a direction")
  turn_by(touch.outward, any_size(edit rng, 1e-17, 0.1))
    .times(turn_by(touch.along, rng.float() * 7.0))
    .times(aligned)
    .times(turn_by(z_axis, 0.8.atan2(0.6)))
}

// Whether a camera sees a box that's `gap` outside its view. If that's negative, the box holds
// everything within that distance of a point of the view. `gap` is a share of the distance from
// the camera to the furthest corner of either.
fn sees_across_gap(seed: u64, gap: F64) -> Bool {
  var rng = random.new(seed)
  far = any_size(edit rng, 0.01, 1e5)
  fov = if rng.below(4) == 0 {
    180.0 - any_size(edit rng, 0.001, 90.0)
  } else {
    any_size(edit rng, 0.001, 170.0)
  }

  lens: Lens = [fov, any_size(edit rng, 0.001, 1e3), far * any_size(edit rng, 1e-6, 0.9), far]
  touch = any_touch(edit rng, lens)
  turn = any_turn(edit rng, touch)
  h = (fov * pi / 360.0).tan()
  extent = vec3(h * lens[1], h, 1.0).length() * far
  sizes = List.filled_by(3, _ => min(extent, 1e5) * any_size(edit rng, 1e-4, 1.0))
  distance =
    gap * max(extent, touch.point.length() + poses.vector([sizes[0], sizes[1], sizes[2]]).length())

  // The box's origin is its nearest point to the plane.
  var bounds = [0.0; 6]
  for i, axis in [x_axis, y_axis, z_axis] {
    slope = turn.rotate(axis).dot(touch.outward)
    behind = if slope.abs() < 1e-14 { rng.float() } else if slope < 0.0 { 1.0 } else { 0.0 }
    bounds[i] = min(-behind * sizes[i], distance)
    bounds[i + 3] = max((1.0 - behind) * sizes[i], -distance)
  }

  at = touch.point + touch.outward * max(distance, 0.0)
  eye = any_pose(edit rng).rotation
  camera = Pose { position: poses.origin, rotation: eye }
  world = camera.carry(Pose { position: [at.x, at.y, at.z], rotation: turn.parts })
  Camera(camera, lens).sees(world, Bounds(bounds), unscaled)
}

test "rounding decides only for a box within a billionth of the view's reach of its edge" {
  for seed in 0..20_000 {
    expect sees_across_gap(u64(seed), -1e-9) and not sees_across_gap(u64(seed), 1e-9)
  }
}

fn sees_box_from(x: F64) -> Bool {
  Camera(poses.identity, [90.0, 1.0, 1.0, 100.0])
    .sees(poses.identity, [x, 0.0, -10.0, 11.0, 1.0, -9.0], unscaled)
}

expect sees_box_from(9.999999) and not sees_box_from(10.000001)

// There's no margin. This box exactly touches the view, and recorded takes have left it out.
expect not sees_box_from(10.0)

test "a turn or a field of view that's next to nothing doesn't hide a box that's well in view" {
  var rng = random.new(1)
  for _ in 0..20_000 {
    // The products of two of these can be as small as a number gets, too.
    tiny = List.filled_by(4, _ => 0.5.powi([530, 1_060][rng.below(2)] + rng.below(15)))
    parts = tiny.map(part => part * F64(rng.below(3) - 1))
    (slight, is_camera_turned) = (Rotation([parts[0], parts[1], parts[2], 1.0]), rng.below(2) == 0)
    fov = if rng.below(4) == 0 { tiny[3] * 100.0 } else { any_size(edit rng, 1.0, 170.0) }
    depth = any_size(edit rng, 2.0, 99.0)
    reach = (fov * pi / 360.0).tan() * depth + 0.4
    at = [around(edit rng, reach), around(edit rng, reach), -depth]
    eye = Pose(poses.origin, if is_camera_turned { slight } else { poses.unturned })
    world = Pose(Position(at), if is_camera_turned { poses.unturned } else { slight })
    expect Camera(eye, [fov, 1.0, 1.0, 100.0]).sees(world, unit_cube, unscaled)
  }
}
