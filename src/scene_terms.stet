// What a scene holds, said without the code that reads it. Nothing here runs.
part of scene

pub spec fn Scene.override_of(self, name: Name) -> Override? {
  layer = @layer else return none
  catalog = @catalog else return @layers.row(layer, name)
  holder = catalog.catalogs.holder_of(catalog.id, name, layer) else return none
  @layers.row(holder, name)
}

// The node that the layer's patch, if it has one, applies to.
spec fn Scene.unpatched(self, name: Name) -> Node? {
  match @override_of(name) {
    none | some(:changed(_)) => @stage.as_of(name, @revision)
    some(:added(node)) => node
    some(:removed) => none
  }
}

pub spec fn Scene.has(self, name: Name) -> Bool { @unpatched(name) is not none }

pub spec fn Scene.prop_of(self, name: Name) -> Name? { @unpatched(name)?.prop }

pub spec fn Scene.placement_of(self, name: Name) -> Placement? {
  node = @unpatched(name) else return none
  if @override_of(name) is some(:changed(patch)) {
    patch.placement else node.placement
  } else {
    node.placement
  }
}

// The value that a node has of its own. The layer is stronger than the stage.
pub spec fn Scene.own_value(self, name: Name, key: Name) -> Value? {
  node = @unpatched(name) else return none
  if @override_of(name) is some(:changed(patch)) and patch.properties.has(key) {
    patch.properties[key]
  } else {
    node.properties.get(key)
  }
}

pub spec fn Scene.parent_of(self, name: Name) -> Name? { @placement_of(name)?.parent }

pub spec fn Scene.has_object(self, name: Name) -> Bool { @placement_of(name) is not none }

pub spec fn Scene.has_prop(self, name: Name) -> Bool { @has(name) and not @has_object(name) }

// Whether this index lists, under its parent, each object that the scene's catalog overrides.
spec fn Scene.has_cataloged_children(self, index: Map<Name, List<Name>>) -> Bool {
  every name: Name {
    if @catalog is not none
        and @override_of(name) is not none
        and @parent_of(name) is some(parent) {
      index.get(parent) is some(names) and names.has(name)
    }
  }
}

// Whether these names include the roots, and each child of any of them.
spec fn Scene.encloses(self, roots: [Name], names: Set<Name>) -> Bool {
  (every root in roots { names.has(root) }) and every name: Name {
    if @parent_of(name) is some(parent) and names.has(parent) { names.has(name) }
  }
}

// Whether this name is one of the roots, or is anywhere under one.
pub spec fn Scene.is_within(self, roots: [Name], name: Name) -> Bool {
  every names: Set<Name> {
    if @encloses(roots, names) { names.has(name) }
  }
}

pub proof fn nothing_is_within(scene: Scene, roots: [Name]) {
  require roots.is_empty()

  claim every name: Name { not scene.is_within(roots, name) }

  prove scene.encloses(roots, Set<Name>())
}

// Whether this node's parent is an object in the scene, and its prop is a prop there.
pub spec fn Scene.has_links_of(self, name: Name) -> Bool {
  (if @parent_of(name) is some(parent) { @has_object(parent) })
    and if @prop_of(name) is some(prop) { @has_prop(prop) }
}

pub spec fn Scene.has_all_links(self) -> Bool {
  every name: Name { @has_links_of(name) }
}

// Whether this is the scene's node of that name.
pub spec fn Scene.shows(self, name: Name, node: Node?) -> Bool {
  @has(name) == (node is not none)
    and @prop_of(name) == node?.prop
    and identical(@placement_of(name), node?.placement)
    and every key: Name { identical(@own_value(name, key), node?.properties.get(key)) }
}

// Whether a patch could turn one scene's node into the other's.
pub spec fn Scene.has_kind_and_prop_like(self, other: Scene, name: Name) -> Bool {
  @has(name) == other.has(name)
    and @has_object(name) == other.has_object(name)
    and @prop_of(name) == other.prop_of(name)
}

pub spec fn Scene.has_node_like(self, other: Scene, name: Name) -> Bool {
  @has(name) == other.has(name)
    and @prop_of(name) == other.prop_of(name)
    and identical(@placement_of(name), other.placement_of(name))
    and every key: Name { identical(@own_value(name, key), other.own_value(name, key)) }
}

// Whether both have the same nodes, whichever of them come from a layer.
pub spec fn Scene.looks_like(self, other: Scene) -> Bool {
  every name: Name { @has_node_like(other, name) }
}

pub spec fn Scene.without_layer(self) -> Scene { Scene { ..self, layer: none } }

pub spec fn Scene.stage_at(self, revision: Revision) -> Scene {
  Scene { ..self, revision, layer: none }
}

// Whether both have the same overrides, over the same nodes of the stage.
pub spec fn Scene.is_same_as(self, other: Scene) -> Bool {
  every name: Name {
    identical(@override_of(name), other.override_of(name))
      and identical(@stage.as_of(name, @revision), other.stage.as_of(name, other.revision))
  }
}

// Like `is_same_as`, for a scene whose overrides may have been stored at another time.
pub spec fn Scene.is_copy_of(self, other: Scene) -> Bool {
  every name: Name {
    nodes.is_identical_override_in_order(@override_of(name), other.override_of(name))
      and identical(@stage.as_of(name, @revision), other.stage.as_of(name, other.revision))
  }
}

// So a take begins with the nodes that its source had, and is resolved to the same bits.
pub proof fn copies_look_alike(a: Scene, b: Scene) {
  require a.is_copy_of(b)

  claim a.looks_like(b)
}

// **Layers.** Each value comes from the strongest place that sets it.
pub spec fn Scene.strongest_value(self, name: Name, key: Name) -> Value? {
  from_prop = if @prop_of(name) is some(prop) { @own_value(prop, key) } else { none }
  @own_value(name, key) else from_prop
}

// Everything that a reply says about a scene is worked out from its nodes.
pub proof fn same_scenes_have_the_same_nodes(a: Scene, b: Scene, name: Name) {
  require a.is_same_as(b)

  claim identical(a.node(name), b.node(name))
}
