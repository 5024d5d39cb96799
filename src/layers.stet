// A table of layers. Each layer has at most one override for each name.
import server/store
import ./names { Name }
import ./nodes { Override }

// In one table, an id is never used for a second layer.
pub type LayerId = distinct Int

data Links {
  parent: store.Index<(LayerId, Name)>,
  prop: store.Index<(LayerId, Name)>,
  removal: store.Index<LayerId>,
}

Links is store.Indexes<(LayerId, Name), Override> {
  fn add_keys(edit self, key: (LayerId, Name), override: Override) {
    if override.placement()?.parent is some(parent) { @parent.add((key.0, parent)) }
    if override is :added(node) and node.prop is some(prop) { @prop.add((key.0, prop)) }
    if override is :removed { @removal.add(key.0) }
  }
}

pub type Layers {
  overrides: store.Table<(LayerId, Name), Override, store.InMemory, Links> = store.Table(),
}

pub Layers is store.Tables

pub fn Layers.new() -> Layers { Layers {} }

pub fn Layers.get(self, layer: LayerId, name: Name) -> Override? { @overrides.get((layer, name)) }

pub spec fn Layers.row(self, layer: LayerId, name: Name) -> Override? {
  @overrides.row((layer, name))
}

// A none takes the override away.
pub fn Layers.put(edit self, layer: LayerId, name: Name, take override: Override?) {
  if override is some(given) {
    @overrides.put((layer, name), given)
  } else {
    @overrides.remove((layer, name))
  }
}

pub fn Layers.put_all(edit self, layer: LayerId, overrides: [(Name, Override)]) {
  claim @differs_only_in(old self, layer)
  claim if (old self).is_empty(layer) {
    every name: Name {
      if @row(layer, name) is some(found) {
        any item in overrides { item.0 == name and identical(item.1, found) }
      } else {
        every item in overrides { item.0 != name }
      }
    }
  }

  for (name, override) in overrides { @overrides.put((layer, name), override) }
}

pub fn Layers.clear(edit self, layer: LayerId) {
  claim @differs_only_in(old self, layer) and @is_empty(layer)

  _ = @overrides.remove_range(:under(layer))
}

// Takes away at most `count` of a layer's overrides.
pub fn Layers.shrink(edit self, layer: LayerId, count: Int) {
  claim @differs_only_in(old self, layer)
  claim if (old self).is_empty(layer) { @is_empty(layer) }

  _ = @overrides.remove_range(:under(layer), count)
}

// Steps through the layers that aren't empty. With none, it returns the first.
pub fn Layers.layer_after(self, last: LayerId?) -> LayerId? {
  var later = @overrides.all()
  if last is some(layer) { later = later.after(layer) }
  (try later.next()).key().0
}

pub fn Layers.names(self, layer: LayerId) -> List<Name> {
  claim every name: Name { @row(layer, name) is none or result.has(name) }

  @overrides.all().under(layer).keys().map(((_, name)) => name)
}

// Steps through a layer's names. With none, it returns the first.
pub fn Layers.name_after(self, layer: LayerId, last: Name?) -> Name? {
  var later = @overrides.all().under(layer)
  if last is some(name) { later = later.after((layer, name)) }
  (try later.next()).key().1
}

pub fn Layers.size(self, layer: LayerId) -> Int { @overrides.count_under(layer) }

pub fn Layers.size_without_removals(self, layer: LayerId) -> Int {
  @size(layer) - @overrides.count_by(it => it.removal, layer)
}

// Returns the names that this layer places under a parent.
pub fn Layers.children(self, layer: LayerId, parent: Name) -> List<Name> {
  claim every name: Name {
    if @row(layer, name) is some(found) and found.placement()?.parent == parent { result.has(name) }
  }

  @overrides.all_with_key(it => it.parent, (layer, parent)).keys().map(((_, name)) => name)
}

// Returns the names that this layer adds as instances of a prop.
pub fn Layers.instances(self, layer: LayerId, prop: Name) -> List<Name> {
  claim every name: Name {
    if @row(layer, name) is some(:added(node)) and node.prop == prop { result.has(name) }
  }

  @overrides.all_with_key(it => it.prop, (layer, prop)).keys().map(((_, name)) => name)
}

// Returns whether the layers with ids below `first` are all as they were in `before`.
pub fn Layers.differs_only_from(self, before: Layers, first: LayerId) -> Bool {
  @overrides.all_changes(before.overrides, ((layer, _), _, _) => layer >= first)
}

pub spec fn Layers.differs_only_in(self, before: Layers, layer: LayerId) -> Bool {
  every key: (LayerId, Name) {
    key.0 == layer or identical(@overrides.row(key), before.overrides.row(key))
  }
}

pub spec fn Layers.is_empty(self, layer: LayerId) -> Bool {
  every name: Name { @row(layer, name) is none }
}
