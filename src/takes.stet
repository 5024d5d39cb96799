// The recorded takes. A take is a revision, which never changes, and a layer as it once was.
import server/store
import ./cameras { Culling, current_culling }
import ./catalogs { CatalogId, Catalogs, Series }
import ./layers { LayerId, Layers }
import ./names { Name }
import ./nodes { Override }
import ./refusal { Refusal }
import ./scene { Catalog, Scene }
import ./stage { Revision, Stage }

pub data Take {
  revision: Revision,
  layer: LayerId,
  artist: Text,
  recorded_at: Moment,
  catalog: CatalogId? = none,          // Without one, `layer` holds all of the take's overrides.
  culling: Culling = :along_any_line,  // The default is for takes that were saved without one.
}

// A take's layer is numbered by how many takes came before it. A take of a take has none of its
// own.
pub type Takes {
  by_name: store.Table<Name, Take> = store.Table(),
  layers: Layers = Layers(),
  catalogs: Catalogs = Catalogs(),
}

pub Takes is store.Tables

pub fn Takes.new() -> Takes { Takes {} }

// Records a revision with no overrides.
pub fn Takes.record_revision(edit self, name: Name, revision: Revision, artist: Str, now: Moment) {
  @add(name, Take {
    revision,
    layer: @next_layer(),
    artist,
    recorded_at: now,
    culling: current_culling,
  })
}

// Records another take's scene, and shares all of it.
pub fn Takes.record_take(edit self, name: Name, source: Name, artist: Str, now: Moment) {
  @add(name, Take { ..@find(source), artist, recorded_at: now })
}

// Records a session's layer, and shares the overrides that the last of its `earlier` takes has too.
pub fn Takes.record_layer(
  edit self,
  name: Name,
  revision: Revision,
  overrides: [(Name, Override)],
  earlier: Series?,
  artist: Str,
  now: Moment,
) -> Series {
  claim if succeeds {
    @has_added(old self, name) and @row(name)?.revision == revision
  }

  claim if succeeds and (old self).has_tidy_layers() {
    @has_tidy_layers()
      and @keeps_overrides_of(old self)
      and @row(name) is some(added)
      and every other: Name { is_listed(overrides, other, @override_in(added, other)) }
  }

  layer = @next_layer()
  holders = @keep(overrides, earlier)
  series = @catalogs.add_take(earlier, layer, holders)
  @add(name, Take {
    revision,
    layer,
    artist,
    recorded_at: now,
    catalog: series.catalog,
    culling: current_culling,
  })

  proof if (old self).has_tidy_layers() {
    catalogs.holders_are_recorded((old self).catalogs, Int(layer))
  }

  series
}

// Puts the overrides that have changed in the next take's layer. Returns where they all are.
fn Takes.keep(edit self, overrides: [(Name, Override)], earlier: Series?) -> Map<Name, LayerId> {
  claim identical(@by_name, old @by_name) and identical(@catalogs, old @catalogs)
  claim @layers.differs_only_in((old self).layers, @next_layer())
  claim if (old self).has_tidy_layers() { @holds(result, overrides) }

  layer = @next_layer()
  var holders = Map<Name, LayerId>()
  proof if @has_tidy_layers() { catalogs.holders_are_recorded(@catalogs, Int(layer)) }
  for done, (name, override) in overrides {
    invariant if (old self).has_tidy_layers() { @holds(holders, overrides[..done]) }

    if earlier is some(series)
        and @catalogs.holder(series.catalog, name, layer) is some(holder)
        and @layers.get(holder, name) is some(held)
        and nodes.is_same_override_in_order(held, override) {
      holders[name] = holder
    } else {
      @layers.put(layer, name, override)
      holders[name] = layer
    }
  }

  holders
}

fn Takes.next_layer(self) -> LayerId { LayerId(@by_name.size()) }

fn Takes.add(edit self, name: Name, take recorded: Take) {
  if @by_name.has(name) { fail Refusal(:exists, "there's already a take {name}") }
  @by_name.insert(name, recorded)
}

pub fn Takes.find(self, name: Name) -> Take {
  @by_name.get(name) else fail Refusal(:missing, "there's no take {name}")
}

pub fn Takes.scene(self, name: Name, stage: Stage) -> Scene {
  from self, stage

  @scene_for(@find(name), stage)
}

pub fn Takes.scene_for(self, recorded: Take, stage: Stage) -> Scene {
  from self, stage

  catalog: Catalog? = if recorded.catalog is some(id) {
    Catalog { catalogs: @catalogs, id }
  } else {
    none
  }

  Scene { stage, revision: recorded.revision, layers: @layers, layer: recorded.layer, catalog }
}

// Steps through the takes' names. With none, it returns the first.
pub fn Takes.name_after(self, last: Name?) -> Name? {
  var later = @by_name.all()
  if last is some(name) { later = later.after(name) }
  (try later.next()).key()
}

// Returns whether every take that `before` had is as it was.
pub fn Takes.keeps_all_of(self, before: Takes) -> Bool {
  @by_name.all_old_rows(before.by_name, _ => false)
    and @layers.differs_only_from(before.layers, before.next_layer())
    and @catalogs.differs_only_from(before.catalogs, before.next_layer())
}

// ## Terms for claims

pub spec fn Takes.row(self, name: Name) -> Take? { @by_name.row(name) }

pub spec fn Takes.is_tidy(self, latest: Revision) -> Bool {
  @has_tidy_layers() and every name: Name {
    if @row(name) is some(found) { found.revision <= latest }
  }
}

// Nothing is in the layer of a take that's yet to be recorded, or leads to it.
spec fn Takes.has_tidy_layers(self) -> Bool {
  (every layer: LayerId { Int(layer) < @by_name.size() or @layers.is_empty(layer) })
    and @catalogs.is_tidy(@by_name.size())
    and every name: Name {
      if @row(name) is some(found) { Int(found.layer) < @by_name.size() }
    }
}

spec fn Takes.override_in(self, recorded: Take, name: Name) -> Override? {
  id = recorded.catalog else return @layers.row(recorded.layer, name)
  holder = @catalogs.holder_of(id, name, recorded.layer) else return none
  @layers.row(holder, name)
}

spec fn Takes.keeps_overrides_of(self, before: Takes) -> Bool {
  every key: (Name, Name) {
    if before.row(key.0) is some(found) {
      identical(@override_in(found, key.1), before.override_in(found, key.1))
    }
  }
}

// Whether this take is new, and nothing was written but what's its own.
spec fn Takes.has_added(self, before: Takes, name: Name) -> Bool {
  before.row(name) is none
    and @row(name) is not none
    and @by_name.differs_only_at(before.by_name, name)
    and @layers.differs_only_in(before.layers, before.next_layer())
    and @catalogs.only_adds_to(before.catalogs, before.next_layer())
}

// Whether `holders` leads to just these overrides.
spec fn Takes.holds(self, holders: Map<Name, LayerId>, overrides: [(Name, Override)]) -> Bool {
  every name: Name {
    if holders.get(name) is some(holder) {
      holder <= @next_layer()
        and @layers.row(holder, name) is not none
        and is_listed(overrides, name, @layers.row(holder, name))
    } else {
      is_listed(overrides, name, none)
    }
  }
}

spec fn is_listed(overrides: [(Name, Override)], name: Name, override: Override?) -> Bool {
  if override is some(found) {
    any item in overrides {
      item.0 == name and nodes.is_identical_override_in_order(found, item.1)
    }
  } else {
    every item in overrides { item.0 != name }
  }
}
