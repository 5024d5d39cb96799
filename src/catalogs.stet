// Lets a session's takes share the overrides that didn't change between them. Each take's own layer
// holds just those that did, and a catalog says whose layer holds each of the take's overrides.
//
// Takes' layers are numbered in order, so a take's layer also marks its moment in a catalog. A
// later take only adds entries, for its own moment.
import server/store
import ./layers { LayerId }
import ./names { Name }

// A catalog is numbered like the layer of its first take.
pub type CatalogId = distinct Int

// The takes that have used a catalog so far. `fewest` is how many overrides the smallest has.
pub data Series { catalog: CatalogId, fewest: Int }

// Where a name's override is from some take on. It's none if the override was taken away.
data Entry { holder: LayerId? }

pub type Catalogs { entries: store.Table<(CatalogId, Name, LayerId), Entry> = store.Table() }

pub Catalogs is store.Tables

pub fn Catalogs.new() -> Catalogs { Catalogs {} }

// Returns the layer that holds a name's override, for the take whose own layer is `at`.
pub fn Catalogs.holder(self, id: CatalogId, name: Name, at: LayerId) -> LayerId? {
  claim result == @as_of(id, name, Int(at))

  for row in @entries.all().under((id, name)).through((id, name, at)).reversed() {
    return row.value().holder
  }

  none
}

// Steps through the names of all of a catalog's takes. With none, it returns the first.
fn Catalogs.name_after(self, id: CatalogId, last: Name?) -> Name? {
  var later = @entries.all().under(id)
  if last is some(name) { later = later.after((id, name)) }
  (try later.next()).key().1
}

pub fn Catalogs.names(self, id: CatalogId) -> List<Name> {
  var names = List<Name>()
  while @name_after(id, names.last()) is some(name) { names.push(name) }
  names
}

// Returns the first name after `last` that one take has. It gives up at `limit`, if there is one.
pub fn Catalogs.held_after(self, id: CatalogId, at: LayerId, last: Name?, limit: Name?) -> Name? {
  var name = try @name_after(id, last)
  while limit is not some(end) or name < end {
    if @holder(id, name, at) is not none { return name }
    name = try @name_after(id, name)
  }

  none
}

// Enters the take whose own layer is `at`, after the `earlier` takes of its session.
//
// A reader has to step over the names that only a catalog's other takes have. So if those would
// outnumber any take's own, this begins a new catalog. That copies no overrides, and takes fewer
// than two entries for each name that came or went in the old one.
pub fn Catalogs.add_take(
  edit self,
  earlier: Series?,
  at: LayerId,
  holders: Map<Name, LayerId>,
) -> Series {
  if earlier is some(series) {
    names = Set.of(@names(series.catalog) + holders.keys())
    fewest = min(series.fewest, holders.size)
    if names.size <= 2 * fewest {
      @enter(series.catalog, at, names.keys(), holders)
      return Series { ..series, fewest }
    }
  }

  catalog = CatalogId(Int(at))
  @enter(catalog, at, holders.keys(), holders)
  Series { catalog, fewest: holders.size }
}

fn Catalogs.enter(
  edit self,
  id: CatalogId,
  at: LayerId,
  names: [Name],
  holders: Map<Name, LayerId>,
) {
  for name in names {
    holder = holders.get(name)
    if @holder(id, name, at) != holder { @entries.put((id, name, at), Entry { holder }) }
  }
}

// Returns whether the entries of the takes before `first` are all as they were in `before`.
pub fn Catalogs.differs_only_from(self, before: Catalogs, first: LayerId) -> Bool {
  @entries.all_changes(before.entries, ((_, _, at), _, _) => at >= first)
}

// ## Terms for claims

// A name's last entry up to some take.
pub spec fn Catalogs.as_of(self, id: CatalogId, name: Name, at: Int) -> LayerId? {
  if at < 0 { return none }
  if @entries.row((id, name, LayerId(at))) is some(entry) {
    entry.holder
  } else {
    @as_of(id, name, at - 1)
  }
}
