// Lets a session's takes share the overrides that didn't change between them. Each take's own layer
// holds just those that did, and a catalog says whose layer holds each of the take's overrides.
//
// A catalog has a track for each name, with an entry for each take that changed that name's
// override. Takes' layers are numbered in order, so a take's layer marks its place on every track.
import server/store
import ./layers { LayerId }
import ./names { Name }

// A catalog is numbered like the layer of its first take.
pub type CatalogId = distinct Int

// The takes that have used a catalog so far. `fewest` is how many overrides the smallest has.
pub data Series { catalog: CatalogId, fewest: Int }

type TrackId = Int

// Where a name's override is from some take on. It's none if the override was taken away.
data Entry { holder: LayerId? }

// One table could be keyed by all three parts, but the prover only knows the order of pairs.
pub type Catalogs {
  tracks: store.Table<(CatalogId, Name), TrackId> = store.Table(),
  entries: store.Table<(TrackId, Int), Entry> = store.Table(),  // By the number of a take's layer.
  tracks_made: Int = 0,
}

pub Catalogs is store.Tables

pub fn Catalogs.new() -> Catalogs { Catalogs {} }

// Returns the layer that holds a name's override, for the take whose own layer is `at`.
pub fn Catalogs.holder(self, id: CatalogId, name: Name, at: LayerId) -> LayerId? {
  claim result == @holder_of(id, name, at)

  @holder_on(try @tracks.get((id, name)), Int(at))
}

fn Catalogs.holder_on(self, track: TrackId, at: Int) -> LayerId? {
  claim result == @as_of(track, at)

  if at < 0 { return none }
  for row in @entries.all().from((track, 0)).through((track, at)).reversed() {
    invariant every earlier: Int {
      if 0 <= earlier <= at and @entries.row((track, earlier)) is not none {
        _rest.rows_left().get((track, earlier)) is not none
      }
    }

    prove row.key().0 == track and 0 <= row.key().1 <= at
    prove every later in row.key().1 + 1..at + 1 { @entries.row((track, later)) is none }
    proof same_across_gap(self, track, row.key().1, at)
    return row.value().holder
  }

  prove every later in 0..at + 1 { @entries.row((track, later)) is none }
  proof same_across_gap(self, track, -1, at)
  none
}

// Returns the names of all of a catalog's takes.
pub fn Catalogs.names(self, id: CatalogId) -> List<Name> {
  claim every name: Name { @tracks.row((id, name)) is none or result.has(name) }

  @tracks.all().under(id).keys().map(((_, name)) => name)
}

// Returns the first name after `last` that one take has. It gives up at `limit`, if there is one.
pub fn Catalogs.held_after(self, id: CatalogId, at: LayerId, last: Name?, limit: Name?) -> Name? {
  var later = @tracks.all().under(id)
  if last is some(name) { later = later.after((id, name)) }
  if limit is some(name) { later = later.before((id, name)) }
  for row in take later {
    if @holder_on(row.value(), Int(at)) is not none { return row.key().1 }
  }

  none
}

// Enters the take whose own layer is `at`, after the `earlier` takes of its session.
//
// A reader has to step over the names that only a catalog's other takes have. So if those would
// outnumber any take's own, this begins a new catalog. That copies no overrides, and makes fewer
// than two tracks for each name that came or went in the old one.
pub fn Catalogs.add_take(
  edit self,
  earlier: Series?,
  at: LayerId,
  holders: Map<Name, LayerId>,
) -> Series {
  claim @only_adds_to(old self, at)
  claim if (old self).is_tidy(Int(at))
      and Int(at) >= 0
      and every _, holder in holders { holder <= at } {
    @is_tidy(Int(at) + 1)
      and @keeps_takes_before(old self, at)
      and every name: Name { @holder_of(result.catalog, name, at) == holders.get(name) }
  }

  series = @series_for(earlier, at, holders)
  @add_tracks(series.catalog, holders.keys())
  @add_entries(series.catalog, Int(at), holders)
  proof if (old self).is_tidy(Int(at)) { keeps_earlier_takes(old self, self, at) }
  series
}

fn Catalogs.series_for(self, earlier: Series?, at: LayerId, holders: Map<Name, LayerId>) -> Series {
  if earlier is some(Series { catalog, fewest: before }) {
    fewest = min(before, holders.size)
    new_names = holders.count((name, _) => not @tracks.has((catalog, name)))
    if @tracks.count_under(catalog) + new_names <= 2 * fewest { return Series { catalog, fewest } }
  }

  Series { catalog: CatalogId(Int(at)), fewest: holders.size }
}

fn Catalogs.add_tracks(edit self, id: CatalogId, names: [Name]) {
  claim identical(@entries, old @entries) and @only_adds_tracks_to(old self)
  claim if (old self).has_own_tracks() { @has_own_tracks() }
  claim every name in names { @tracks.row((id, name)) is not none }

  for name in names {
    if @tracks.has((id, name)) { continue }
    @tracks.insert((id, name), @tracks_made)
    @tracks_made += 1
  }
}

fn Catalogs.add_entries(edit self, id: CatalogId, at: Int, holders: Map<Name, LayerId>) {
  claim identical(@tracks, old @tracks) and @tracks_made == old @tracks_made
  claim every key: (TrackId, Int) {
    key.1 == at or identical(@entries.row(key), (old self).entries.row(key))
  }

  claim if (old self).is_tidy(at) and at >= 0 and every _, holder in holders { Int(holder) <= at } {
    @is_tidy(at + 1) and every name: Name {
      if @tracks.row((id, name)) is some(track) { @as_of(track, at) == holders.get(name) }
    }
  }

  names = @names(id)
  for done, name in names {
    invariant if (old self).is_tidy(at)
        and at >= 0
        and every _, holder in holders { Int(holder) <= at } {
      @is_tidy(at + 1) and every other in names[..done] {
        if @tracks.row((id, other)) is some(track) { @as_of(track, at) == holders.get(other) }
      }
    }

    track = @tracks.get((id, name)) else panic("the catalog has this name")
    holder = holders.get(name)
    if @holder_on(track, at) != holder {
      spec before = self
      @entries.put((track, at), Entry { holder })
      proof keeps_other_tracks(before, self, track)
    }
  }
}

// Returns whether the takes before `first` have the same entries as in `before`.
pub fn Catalogs.differs_only_from(self, before: Catalogs, first: LayerId) -> Bool {
  @entries.all_changes(before.entries, ((_, at), _, _) => at >= Int(first))
    and @tracks.all_changes(
      before.tracks,
      (_, was, now) => was is none and now is some(track) and track >= before.tracks_made,
    )
}

// ## Terms for claims

// A track's last entry up to some take.
spec fn Catalogs.as_of(self, track: TrackId, at: Int) -> LayerId? {
  if at < 0 { return none }
  if @entries.row((track, at)) is some(entry) { entry.holder } else { @as_of(track, at - 1) }
}

pub spec fn Catalogs.holder_of(self, id: CatalogId, name: Name, at: LayerId) -> LayerId? {
  if @tracks.row((id, name)) is some(track) { @as_of(track, Int(at)) } else { none }
}

// No two names share a track.
spec fn Catalogs.has_own_tracks(self) -> Bool {
  every key: (CatalogId, Name) {
    if @tracks.row(key) is some(track) {
      track < @tracks_made
        and every other: (CatalogId, Name) { other == key or @tracks.row(other) != track }
    }
  }
}

// Every entry is on a track that has been made, and leads to the layer of one of these takes.
pub spec fn Catalogs.is_tidy(self, take_count: Int) -> Bool {
  @has_own_tracks() and every key: (TrackId, Int) {
    if @entries.row(key) is some(entry) {
      key.0 < @tracks_made and if entry.holder is some(holder) { Int(holder) < take_count }
    }
  }
}

spec fn Catalogs.only_adds_tracks_to(self, before: Catalogs) -> Bool {
  @tracks_made >= before.tracks_made and every key: (CatalogId, Name) {
    @tracks.row(key) == before.tracks.row(key)
      or (before.tracks.row(key) is none
        and @tracks.row(key) is some(track)
        and track >= before.tracks_made)
  }
}

pub spec fn Catalogs.only_adds_to(self, before: Catalogs, at: LayerId) -> Bool {
  @only_adds_tracks_to(before) and every key: (TrackId, Int) {
    key.1 == Int(at) or identical(@entries.row(key), before.entries.row(key))
  }
}

pub spec fn Catalogs.keeps_takes_before(self, before: Catalogs, first: LayerId) -> Bool {
  every key: (CatalogId, Name, LayerId) {
    key.2 >= first or @holder_of(key.0, key.1, key.2) == before.holder_of(key.0, key.1, key.2)
  }
}

proof fn same_across_gap(catalogs: Catalogs, track: TrackId, first: Int, last: Int) {
  require -1 <= first <= last <= Int.max_value()
  require every at in first + 1..last + 1 { catalogs.entries.row((track, at)) is none }

  claim catalogs.as_of(track, last) == catalogs.as_of(track, first)

  if first < last { same_across_gap(catalogs, track, first, last - 1) }
}

proof fn keeps_other_tracks(before: Catalogs, after: Catalogs, changed: TrackId) {
  require every key: (TrackId, Int) {
    key.0 == changed or identical(after.entries.row(key), before.entries.row(key))
  }

  claim every key: (TrackId, Int) {
    key.0 == changed or after.as_of(key.0, key.1) == before.as_of(key.0, key.1)
  }
}

proof fn keeps_earlier_takes(before: Catalogs, after: Catalogs, at: LayerId) {
  require before.is_tidy(Int(at)), after.only_adds_to(before, at)

  claim after.keeps_takes_before(before, at)
}

pub proof fn holders_are_recorded(catalogs: Catalogs, take_count: Int) {
  require catalogs.is_tidy(take_count)

  claim every key: (CatalogId, Name, LayerId) {
    if catalogs.holder_of(key.0, key.1, key.2) is some(holder) { Int(holder) < take_count }
  }
}
