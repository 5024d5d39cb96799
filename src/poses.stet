// Where something is and which way it faces. Lengths are in meters, and space is right-handed.
//
// A take's world poses are worked out here each time that it's read. So a change to this
// arithmetic, even to the order of its steps, would change takes that are already recorded.
import json { Json }
import vectors { vec3 }
import extra/space

// How far a move to a new parent may shift an object, in meters, and turn it, in radians.
pub const position_tolerance = 1e-6
pub const rotation_tolerance = 1e-9

// The furthest that anything can be from its parent, along each axis.
pub const max_coordinate = 1e6

pub type Vector = vectors.Vec3<F64>
pub type Position = [F64; 3] where is_in_range(it), "must be within 1000000 of 0 on each axis"

// A quaternion, as x, y, z and w. One that comes from a client can have any usable length.
pub type Rotation = [F64; 4]
  where is_rotation(it),
    "must be a quaternion whose largest part is from 0.000001 to 1000000 in size"

pub const origin: Position = [0.0, 0.0, 0.0]
pub const unturned: Rotation = [0.0, 0.0, 0.0, 1.0]

pub fn is_in_range(numbers: [F64]) -> Bool { numbers.all(n => n.abs() <= max_coordinate) }

fn is_rotation(parts: [F64]) -> Bool {
  is_in_range(parts) and parts.any(part => part.abs() >= 1e-6)
}

// The rotation has a length of 1.
pub data Pose is Json { position: [F64; 3], rotation: [F64; 4] }

pub const identity = Pose { position: origin, rotation: unturned }

pub fn Pose.new(position: Position, rotation: Rotation) -> Pose {
  from_space(space.Pose { at: vector(position), turn: space.Quat { parts: rotation } })
}

pub fn vector(parts: [F64; 3]) -> Vector { vec3(parts[0], parts[1], parts[2]) }

fn Pose.to_space(self) -> space.Pose<F64> {
  space.Pose { at: vector(@position), turn: space.Quat { parts: @rotation } }
}

// Normalizing keeps rounding errors from growing into a scale, down a long chain of parents.
fn from_space(pose: space.Pose<F64>) -> Pose {
  turn = pose.turn.normalize() else panic("a rotation is never zero")
  Pose { position: [pose.at.x, pose.at.y, pose.at.z], rotation: turn.parts }
}

pub fn Pose.turn(self, direction: Vector) -> Vector { @to_space().turn.rotate(direction) }

// Returns the world pose of a child, given this world pose of its parent.
pub fn Pose.carry(self, child: Pose) -> Pose { from_space(@to_space().times(child.to_space())) }

// Returns this world pose as `parent` sees it, which undoes `parent.carry`.
pub fn Pose.relative_to(self, parent: Pose) -> Pose {
  // Subtracting first loses less to rounding, when both are far from the origin.
  unturn = parent.to_space().turn.inverse()
  from_space(space.Pose {
    at: unturn.rotate(vector(@position) - vector(parent.position)),
    turn: unturn.times(@to_space().turn),
  })
}

pub fn Pose.is_within_tolerance(self, other: Pose) -> Bool {
  // A micrometer, with room for the rounding of this check itself.
  claim if result and is_in_range(@position) and is_in_range(other.position) {
    every axis in 0..3 { (@position[axis] - other.position[axis]).abs() <= 1.001e-6 }
  }

  shift = vector(@position) - vector(other.position)
  turn = @to_space().turn.inverse().times(other.to_space().turn)
  shift.length() <= position_tolerance and turn.to_rotation_vector().length() <= rotation_tolerance
}

// Returns the pose under `parent` that leaves an object at `world`. Returns none if that's out of
// range, or if rounding would shift it by more than the tolerance.
pub fn keep_in_place(world: Pose, parent: Pose) -> Pose? {
  claim if result is some(local) { parent.carry(local).is_within_tolerance(world) }

  local = world.relative_to(parent)
  if is_in_range(local.position) and parent.carry(local).is_within_tolerance(world) {
    local
  } else {
    none
  }
}
