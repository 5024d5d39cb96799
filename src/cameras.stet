// Decides whether a camera can see any part of a box.
import vectors { vec3 }
import ./poses { Pose, Vector }

// The vertical field of view in degrees, the width over the height, and the near and far distances.
pub type Lens = [F64; 4]
  where is_lens(it),
    "must be [fov, aspect, near, far], each above 0 and at most 1000000, with fov < 180 and near < far"

// The lowest x, y and z, and then the highest, in the object's own space.
pub type Bounds = [F64; 6] where is_bounds(it)

fn is_lens(lens: [F64; 4]) -> Bool {
  [fov, aspect, near, far] = lens
  poses.is_in_range(lens) and 0.0 < fov < 180.0 and aspect > 0.0 and 0.0 < near < far
}

fn is_bounds(bounds: [F64; 6]) -> Bool {
  poses.is_in_range(bounds)
    and bounds[0] <= bounds[3]
    and bounds[1] <= bounds[4]
    and bounds[2] <= bounds[5]
}

// A camera looks down its own -z, with y up. Its view is a pyramid with the tip cut off, whose half
// width and half height are given at a distance of 1.
pub type Camera {
  pose: Pose,
  half_width: F64,
  half_height: F64,
  near: F64,
  far: F64,
  culling: Culling,
}

// A take's views never change, so it keeps the way of culling that it was recorded with.
pub type Culling =
  | along_any_line  // This can lose a box by underflow.
  | along_sound_lines
  | with_hiding  // The same, and it leaves out hidden objects.

pub const current_culling = Culling.with_hiding

// The shadows on a shorter line could underflow. Its two edges are as good as parallel, so it isn't
// needed.
const shortest_sound_line = 1e-200

pub fn Camera.new(pose: Pose, lens: Lens, culling: Culling = current_culling) -> Camera {
  [fov, aspect, near, far] = lens
  half_height = (fov / 2.0).to_radians().tan()
  Camera { pose, half_width: half_height * aspect, half_height, near, far, culling }
}

// A box in the camera's space. Its axes have a length of 1.
data Cuboid { center: Vector, axes: [Vector; 3], half_size: Vector }

const x_axis: Vector = vec3(1.0, 0.0, 0.0)
const y_axis: Vector = vec3(0.0, 1.0, 0.0)
const z_axis: Vector = vec3(0.0, 0.0, 1.0)

// Two convex solids are apart exactly when their shadows on some line are, and only the normals of
// their faces and of pairs of their edges need to be tried. The view's faces alone would let
// through large boxes that are near its edges.
pub fn Camera.sees(self, world: Pose, bounds: Bounds, scale: [F64; 3]) -> Bool {
  cuboid = to_cuboid(world.relative_to(@pose), bounds, poses.vector(scale))
  (w, h) = (@half_width, @half_height)
  faces = [z_axis, vec3(1.0, 0.0, w), vec3(-1.0, 0.0, w), vec3(0.0, 1.0, h), vec3(0.0, -1.0, h)]
  if faces.any(normal => @is_apart_along(normal, cuboid)) { return false }

  edges = [x_axis, y_axis, vec3(w, h, 1.0), vec3(-w, h, 1.0), vec3(w, -h, 1.0), vec3(-w, -h, 1.0)]
  for axis in cuboid.axes {
    if @is_apart_along(axis, cuboid) { return false }
    if edges.any(edge => @is_apart_along(axis.cross(edge), cuboid)) { return false }
  }

  true
}

fn to_cuboid(pose: Pose, bounds: Bounds, scale: Vector) -> Cuboid {
  low = vec3(bounds[0], bounds[1], bounds[2]) * scale
  high = vec3(bounds[3], bounds[4], bounds[5]) * scale
  Cuboid {
    center: poses.vector(pose.position) + pose.turn((low + high) / 2.0),
    axes: [pose.turn(x_axis), pose.turn(y_axis), pose.turn(z_axis)],
    half_size: (high - low).abs() / 2.0,
  }
}

fn Camera.is_apart_along(self, line: Vector, cuboid: Cuboid) -> Bool {
  length = line.x.abs() + line.y.abs() + line.z.abs()
  if @culling is not :along_any_line and length < shortest_sound_line { return false }

  // The shadow of the view's cross section, at a distance of 1.
  spread = @half_width * line.x.abs() + @half_height * line.y.abs()
  (low, high) = (-line.z - spread, -line.z + spread)

  [a, b, c] = cuboid.axes
  reach = vec3(a.dot(line), b.dot(line), c.dot(line)).abs().dot(cuboid.half_size)
  middle = cuboid.center.dot(line)
  middle + reach < min(low * @near, low * @far) or middle - reach > max(high * @near, high * @far)
}
