// Which objects are hidden, said without the cache that `Worlds` keeps. Nothing here runs.
part of scene

// Whether this node's `hidden` is true, be it its own or its prop's.
pub spec fn Scene.is_marked_hidden(self, name: Name) -> Bool {
  @strongest_value(name, "hidden") is some(:flag(true))
}

spec fn Scene.is_hidden_within(self, object: Name?, depth: Int) -> Bool {
  name = object else return false
  if depth <= 0 { return false }
  @is_marked_hidden(name) or @is_hidden_within(@parent_of(name), depth - 1)
}

// Whether this object or any of its ancestors is marked. None is the world itself.
pub spec fn Scene.is_hidden(self, object: Name?) -> Bool {
  opaque
  any depth: Depth { @is_hidden_within(object, depth.steps) }
}

proof fn is_hidden_at_some_depth(scene: Scene, object: Name?, depth: Depth) {
  claim if scene.is_hidden_within(object, depth.steps) { scene.is_hidden(object) }
}

pub proof fn world_is_shown(scene: Scene) { claim not scene.is_hidden(none) }

pub proof fn hiding_passes_down(scene: Scene, name: Name) {
  claim scene.is_hidden(name)
    == (scene.is_marked_hidden(name) or scene.is_hidden(scene.parent_of(name)))

  parent = scene.parent_of(name)
  is_hidden_at_some_depth(scene, name, Depth { steps: 1 })
  prove every depth: Depth {
    if scene.is_hidden_within(parent, depth.steps) { scene.is_hidden(name) }
  } by {
    is_hidden_at_some_depth(scene, name, Depth { steps: depth.steps + 1 })
  }

  prove every depth: Depth {
    if scene.is_hidden_within(name, depth.steps) {
      scene.is_marked_hidden(name) or scene.is_hidden(parent)
    }
  } by {
    is_hidden_at_some_depth(scene, parent, Depth { steps: depth.steps - 1 })
  }
}
