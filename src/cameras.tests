import random
import extra/space

const unit_cube: Bounds = [-0.5, -0.5, -0.5, 0.5, 0.5, 0.5]
const unscaled = [1.0, 1.0, 1.0]

// At a distance of d, this view is 4d wide and 2d high.
fn wide_camera() -> Camera { Camera(poses.identity, [90.0, 2.0, 1.0, 100.0]) }

fn sees_cube_at(x: F64, y: F64, z: F64) -> Bool {
  wide_camera().sees(Pose([x, y, z], poses.unturned), unit_cube, unscaled)
}

expect sees_cube_at(0.0, 0.0, -10.0) and not sees_cube_at(0.0, 0.0, 10.0)
expect sees_cube_at(0.0, 0.0, -0.5) and not sees_cube_at(0.0, 0.0, -0.49)
expect sees_cube_at(0.0, 0.0, -100.5) and not sees_cube_at(0.0, 0.0, -100.51)
expect sees_cube_at(21.49, 0.0, -10.0) and not sees_cube_at(21.51, 0.0, -10.0)
expect sees_cube_at(0.0, -10.99, -10.0) and not sees_cube_at(0.0, -11.01, -10.0)

// A sky that surrounds the whole view, and a flat floor.
expect wide_camera().sees(poses.identity, unit_cube, [1e6, 1e6, 1e6])
expect wide_camera().sees(poses.identity, [-9.0, -1.0, -9.0, 9.0, -1.0, 9.0], unscaled)

// ## A plain version, which uses a projection matrix and clips each face, as a renderer does

type Clip = vectors.Vec4<F64>

fn to_matrix(pose: Pose, scale: Vector) -> space.Mat4<F64> {
  turn = space.Quat { parts: pose.rotation }
  space.Mat4.from_scale_rotation_translation(scale, turn, poses.vector(pose.position))
}

fn clip(polygon: [Clip], plane: Clip) -> List<Clip> {
  var kept = List<Clip>()
  for i, from in polygon {
    to = polygon[(i + 1) % polygon.size]
    (a, b) = (from.dot(plane), to.dot(plane))
    if a >= 0.0 { kept.push(from) }
    if (a >= 0.0) != (b >= 0.0) { kept.push(from.mix(to, a / (a - b))) }
  }

  kept
}

fn renderer_sees(eye: Pose, lens: Lens, world: Pose, bounds: Bounds, scale: Vector) -> Bool {
  view = to_matrix(eye, vec3(1.0, 1.0, 1.0)).inverse() else panic("a pose has an inverse")
  to_view = view.times(to_matrix(world, scale))
  to_clip = space.Mat4.perspective(lens[0].to_radians(), lens[1], lens[2], lens[3]).times(to_view)
  corners = List.filled_by(8, i => {
    to_clip.apply(
      vectors.vec4(bounds[i % 2 * 3], bounds[1 + i / 2 % 2 * 3], bounds[2 + i / 4 * 3], 1.0)
    )
  })

  planes = [[1, 0, 0, 1], [-1, 0, 0, 1], [0, 1, 0, 1], [0, -1, 0, 1], [0, 0, 1, 0], [0, 0, -1, 1]]
  for face in [[0, 1, 3, 2], [4, 5, 7, 6], [0, 1, 5, 4], [2, 3, 7, 6], [0, 2, 6, 4], [1, 3, 7, 5]] {
    var polygon = face.map(i => corners[i])
    for [x, y, z, w] in planes {
      polygon = clip(polygon, vectors.vec4(F64(x), F64(y), F64(z), F64(w)))
    }

    if not polygon.is_empty() { return true }
  }

  // No face is in view, so the view is either wholly outside the box or wholly inside it.
  from_view = to_view.inverse() else panic("the scale isn't zero")
  p = from_view.transform_point(vec3(0.0, 0.0, -lens[2]))
  bounds[0] <= p.x <= bounds[3] and bounds[1] <= p.y <= bounds[4] and bounds[2] <= p.z <= bounds[5]
}

fn around(edit rng: random.Rng, reach: F64) -> F64 { (rng.float() * 2.0 - 1.0) * reach }

fn any_pose(edit rng: random.Rng) -> Pose {
  position = [around(edit rng, 5.0), around(edit rng, 5.0), around(edit rng, 5.0)]
  if rng.below(4) == 0 { return Pose(position, poses.unturned) }
  Pose(position, [around(edit rng, 1.0), around(edit rng, 1.0), around(edit rng, 1.0), 0.5])
}

test "a camera sees exactly the boxes that a renderer would draw part of" {
  var rng = random.new(1), seen = 0
  for _ in 0..5_000 {
    (eye, world) = (any_pose(edit rng), any_pose(edit rng))
    lens: Lens = [
      10.0 + 140.0 * rng.float(),
      0.5 + 2.0 * rng.float(),
      0.1 + rng.float(),
      2.0 + 8.0 * rng.float(),
    ]
    bounds: Bounds = [-rng.float(), 0.0, rng.float(), rng.float(), rng.float(), 1.0]
    scale = [around(edit rng, 20.0), around(edit rng, 10.0), around(edit rng, 5.0)]

    is_seen = Camera(eye, lens).sees(world, bounds, scale)
    expect is_seen == renderer_sees(eye, lens, world, bounds, poses.vector(scale))
    if is_seen { seen += 1 }
  }

  expect 500 < seen < 4_500
}
