// The recorded takes. A take is a revision, which never changes, and its own copy of a layer.
import server/store
import ./layers { LayerId, Layers }
import ./names { Name }
import ./nodes { Override }
import ./refusal { Refusal }
import ./scene { Scene }
import ./stage { Revision, Stage }

pub data Take { revision: Revision, layer: LayerId, artist: Text, recorded_at: Moment }

// A take's layer is numbered by how many takes came before it.
pub type Takes {
  by_name: store.Table<Name, Take> = store.Table(),
  pub readonly layers: Layers = Layers(),
}

pub Takes is store.Tables

pub fn Takes.new() -> Takes { Takes {} }

pub fn Takes.record(
  edit self,
  name: Name,
  revision: Revision,
  overrides: [(Name, Override)],
  artist: Str,
  now: Moment,
) {
  if @by_name.has(name) { fail Refusal(:exists, "there's already a take {name}") }
  layer = LayerId(@by_name.size())
  @layers.put_all(layer, overrides)
  @by_name.insert(name, Take { revision, layer, artist, recorded_at: now })
}

pub fn Takes.find(self, name: Name) -> Take {
  @by_name.get(name) else fail Refusal(:missing, "there's no take {name}")
}

pub fn Takes.scene(self, name: Name, stage: Stage) -> Scene {
  from self, stage

  recorded = @find(name)
  Scene { stage, revision: recorded.revision, layers: @layers, layer: recorded.layer }
}

// Steps through the takes' names. With none, it returns the first.
pub fn Takes.name_after(self, last: Name?) -> Name? {
  var later = @by_name.all()
  if last is some(name) { later = later.after(name) }
  (try later.next()).key()
}

// Returns whether every take that `before` had is as it was.
pub fn Takes.keeps_all_of(self, before: Takes) -> Bool {
  @by_name.all_old_rows(before.by_name, _ => false)
    and @layers.differs_only_from(before.layers, LayerId(before.by_name.size()))
}

// ## Terms for claims

pub spec fn Takes.row(self, name: Name) -> Take? { @by_name.row(name) }

pub spec fn Takes.is_tidy(self, latest: Revision) -> Bool {
  (every layer: LayerId { Int(layer) < @by_name.size() or @layers.is_empty(layer) })
    and every name: Name {
      if @row(name) is some(found) {
        found.revision <= latest and Int(found.layer) < @by_name.size()
      }
    }
}
