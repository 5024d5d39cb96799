// A plain version of what a camera sees. It uses a projection matrix and clips each face, as a
// renderer does.
import vectors { vec3 }
import extra/space
import ./cameras { Bounds, Lens }
import ./poses { Pose, Vector }

type Clip = vectors.Vec4<F64>

fn to_matrix(pose: Pose, scale: Vector) -> space.Mat4<F64> {
  turn = space.Quat { parts: pose.rotation }
  space.Mat4.from_scale_rotation_translation(scale, turn, poses.vector(pose.position))
}

fn clip(polygon: [Clip], plane: Clip) -> List<Clip> {
  var kept = List<Clip>()
  for i, from in polygon {
    to = polygon[(i + 1) % polygon.size]
    (a, b) = (from.dot(plane), to.dot(plane))
    if a >= 0.0 { kept.push(from) }
    if (a >= 0.0) != (b >= 0.0) { kept.push(from.mix(to, a / (a - b))) }
  }

  kept
}

pub fn sees(eye: Pose, lens: Lens, world: Pose, bounds: Bounds, scale: Vector) -> Bool {
  view = to_matrix(eye, vec3(1.0, 1.0, 1.0)).inverse() else panic("a pose has an inverse")
  to_view = view.times(to_matrix(world, scale))
  to_clip = space.Mat4.perspective(lens[0].to_radians(), lens[1], lens[2], lens[3]).times(to_view)
  corners = List.filled_by(8, i => {
    to_clip.apply(
      vectors.vec4(bounds[i % 2 * 3], bounds[1 + i / 2 % 2 * 3], bounds[2 + i / 4 * 3], 1.0)
    )
  })

  planes = [[1, 0, 0, 1], [-1, 0, 0, 1], [0, 1, 0, 1], [0, -1, 0, 1], [0, 0, 1, 0], [0, 0, -1, 1]]
  for face in [[0, 1, 3, 2], [4, 5, 7, 6], [0, 1, 5, 4], [2, 3, 7, 6], [0, 2, 6, 4], [1, 3, 7, 5]] {
    var polygon = face.map(i => corners[i])
    for [x, y, z, w] in planes {
      polygon = clip(polygon, vectors.vec4(F64(x), F64(y), F64(z), F64(w)))
    }

    if not polygon.is_empty() { return true }
  }

  // No face is in view, so the view is either wholly outside the box or wholly inside it.
  from_view = to_view.inverse() else panic("the scale isn't zero")
  p = from_view.transform_point(vec3(0.0, 0.0, -lens[2]))
  bounds[0] <= p.x <= bounds[3] and bounds[1] <= p.y <= bounds[4] and bounds[2] <= p.z <= bounds[5]
}
