// An object or a prop, and what one layer can say about it.
import json { Json }
import ./floats
import ./names { Name }
import ./poses { Pose }
import ./properties { Changes, Properties }

// A pose only means something under its parent, so a layer always sets the two together.
pub data Placement is Json { parent: Name?, pose: Pose }

// A node is an object if it has a placement, and otherwise a prop.
pub data Node is Json {
  placement: Placement?,
  prop: Name?,  // The prop that this object is an instance of.
  properties: Properties,
}

pub data Patch is Json { placement: Placement? = none, properties: Changes = Map() }

pub type Override =
  | added(Node)     // Hides any node of this name beneath it.
  | changed(Patch)  // Lets through whatever it doesn't set.
  | removed

pub Override is Json

pub fn Node.is_object(self) -> Bool { @placement is not none }

pub fn Node.parent(self) -> Name? { @placement?.parent }

pub fn Override.placement(self) -> Placement? {
  match self {
    :added(node) => node.placement
    :changed(patch) => patch.placement
    :removed => none
  }
}

// Returns the node as it's seen through a layer, which may have an override for it.
pub fn seen_through(override: Override?, take beneath: Node?) -> Node? {
  match override {
    none => beneath
    some(:added(node)) => node
    some(:changed(patch)) => patched(try beneath, patch)
    some(:removed) => none
  }
}

fn patched(node: Node, patch: Patch) -> Node {
  Node {
    placement: patch.placement else node.placement,
    prop: node.prop,
    properties: properties.apply(patch.properties, node.properties),
  }
}

// Returns the smallest override through which `beneath` is seen as `wanted`.
pub fn override_between(beneath: Node?, take wanted: Node?) -> Override? {
  node = wanted else return if beneath is none { none } else { :removed }
  was = beneath else return :added(node)
  if not have_same_kind_and_prop(was, node) { return :added(node) }

  patch = Patch {
    placement: if is_same_placement(was.placement, node.placement) { none } else { node.placement },
    properties: properties.changes_between(was.properties, node.properties),
  }

  if patch == Patch {} { none } else { :changed(patch) }
}

// Returns one override that has the effect of `earlier` and then `patch`.
pub fn amend(earlier: Override?, patch: Patch) -> Override {
  claim if patch.placement is none and earlier is not some(:removed) {
    differs_only_by(result, earlier, patch.properties)
  }

  match earlier {
    none => :changed(patch)
    some(:added(node)) => :added(patched(node, patch))
    some(:changed(first)) => {
      var both = copy first.properties
      for key, change in patch.properties {
        invariant every other: Name {
          is_done = patch.properties.has(other) and not _rest.has(other)
          identical(
            both.get(other),
            if is_done { patch.properties.get(other) } else { first.properties.get(other) },
          )
        }

        both[key] = change
      }

      :changed(Patch { placement: patch.placement else first.placement, properties: both })
    }
    some(:removed) => :removed
  }
}

// ## Comparing
//
// Each `is_same` function tells 1 from 1.0, and 0 from -0, as a client can. The one that's
// `in_order` also needs the properties to have been set in the same order, which only a `layer`
// request shows.

pub fn is_same_node_in_any_order(a: Node?, b: Node?) -> Bool {
  (some(first), some(second)) = (a, b) else return a is none and b is none
  first.prop == second.prop
    and is_same_placement(first.placement, second.placement)
    and properties.are_same_in_any_order(first.properties, second.properties)
}

pub fn is_same_override_in_order(a: Override, b: Override) -> Bool {
  claim if result { is_identical_override_in_order(a, b) }

  match (a, b) {
    (:added(first), :added(second)) => first.prop == second.prop
      and is_same_placement(first.placement, second.placement)
      and properties.are_same_in_order(first.properties, second.properties)
    (:changed(first), :changed(second)) => is_same_placement(first.placement, second.placement)
      and properties.are_same_changes_in_order(first.properties, second.properties)
    (:removed, :removed) => true
    else => false
  }
}

pub fn is_same_override_in_any_order(a: Override?, b: Override?) -> Bool {
  match (a, b) {
    (some(:added(first)), some(:added(second))) => is_same_node_in_any_order(first, second)
    (some(:changed(first)), some(:changed(second))) => is_same_placement(
      first.placement, second.placement,
    ) and properties.are_same_changes_in_any_order(first.properties, second.properties)
    (some(:removed), some(:removed)) | (none, none) => true
    else => false
  }
}

fn is_same_placement(a: Placement?, b: Placement?) -> Bool {
  claim result == identical(a, b)

  (some(first), some(second)) = (a, b) else return a is none and b is none
  first.parent == second.parent
    and floats.are_identical(first.pose.position, second.pose.position)
    and floats.are_identical(first.pose.rotation, second.pose.rotation)
}

// Returns whether a patch could turn one into the other.
pub fn have_same_kind_and_prop(was: Node?, now: Node?) -> Bool {
  was?.is_object() == now?.is_object() and was?.prop == now?.prop
}

// Which parts of a node differ. It's neither of them if only its prop does.
pub data Difference { placement: Bool, properties: List<Name> }

// Returns none if a client couldn't tell them apart.
pub fn difference(a: Node?, b: Node?) -> Difference? {
  claim (result is none) == is_identical_node_in_any_order(a, b)
  claim if result is some(it) {
    it.placement != identical(a?.placement, b?.placement) and every key: Name {
      it.properties.has(key) != identical(a?.properties.get(key), b?.properties.get(key))
    }
  }

  if is_same_node_in_any_order(a, b) { return none }
  Difference {
    placement: not is_same_placement(a?.placement, b?.placement),
    properties: properties.changes_between(a?.properties else Map(), b?.properties else Map())
      .keys(),
  }
}

// ## Terms for claims

// What `is_same_node_in_any_order` finds.
pub spec fn is_identical_node_in_any_order(a: Node?, b: Node?) -> Bool {
  (a is none) == (b is none)
    and a?.prop == b?.prop
    and identical(a?.placement, b?.placement)
    and every key: Name { identical(a?.properties.get(key), b?.properties.get(key)) }
}

// What `is_same_override_in_order` finds. They're identical, apart from the hash tables inside
// their Maps, which no code can see.
pub spec fn is_identical_override_in_order(a: Override?, b: Override?) -> Bool {
  match (a, b) {
    (some(:added(first)), some(:added(second))) => first.prop == second.prop
      and identical(first.placement, second.placement)
      and identical(first.properties.entry_list(), second.properties.entry_list())
    (some(:changed(first)), some(:changed(second))) => identical(first.placement, second.placement)
      and identical(first.properties.entry_list(), second.properties.entry_list())
    (some(:removed), some(:removed)) | (none, none) => true
    else => false
  }
}

// Whether `override` says what `earlier` does, apart from where the object is.
pub spec fn differs_only_in_placement(override: Override, earlier: Override?) -> Bool {
  match (override, earlier) {
    (:changed(patch), none) => every key: Name { not patch.properties.has(key) }
    (:changed(patch), some(:changed(first))) => every key: Name {
      identical(patch.properties.get(key), first.properties.get(key))
    }
    (:added(node), some(:added(first))) => node.prop == first.prop and every key: Name {
      identical(node.properties.get(key), first.properties.get(key))
    }
    else => false
  }
}

// Whether `override` says what `earlier` does, with these changes on top.
pub spec fn differs_only_by(override: Override, earlier: Override?, changes: Changes) -> Bool {
  match (override, earlier) {
    (:changed(patch), none) => patch.placement is none and identical(patch.properties, changes)
    (:changed(patch), some(:changed(first))) => identical(patch.placement, first.placement)
      and every key: Name {
        identical(
          patch.properties.get(key),
          if changes.has(key) { changes.get(key) } else { first.properties.get(key) },
        )
      }
    (:added(node), some(:added(first))) => node.prop == first.prop
      and identical(node.placement, first.placement)
      and every key: Name {
        identical(
          node.properties.get(key),
          if changes.has(key) { changes[key] } else { first.properties.get(key) },
        )
      }
    else => false
  }
}
