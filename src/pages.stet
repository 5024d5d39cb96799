// Sends a long list in pages, in the order of its names.
import json { Json }
import ./names { Name }
import ./refusal { Refusal }
import ./room { Room }

pub type Limit = Int where 1 <= it <= 1_000

pub data Paging is Json { limit: Limit = 100, cursor: Text? = none }

// The items are JSON. `next` is the cursor of the following page, and is none after the last.
pub data Page { items: List<Text>, next: Text? }

// A cursor is "stamp/name". The stamp identifies the exact list that the earlier pages came from,
// and the name is the last one that they covered.
pub fn Paging.stamp(self) -> Str? { (try @cursor).cut('/').0 }

// Fails if the cursor isn't from the list with this stamp.
pub fn Paging.check(self, stamp: Str) { _ = @last_name(stamp) }

fn Paging.last_name(self, stamp: Str) -> Name? {
  cursor = @cursor else return none
  (given, rest) = cursor.cut('/')
  name = Name.of(rest else "") else fail Refusal(:invalid, "that isn't a cursor")
  if given != stamp {
    fail Refusal(:stale, "the scene has changed since the first page")
  }

  name
}

// `name_after` steps through the names that might be listed, and gives the first for none.
// `item_for` returns none for a name that's left out.
pub fn collect(
  paging: Paging,
  stamp: Str,
  room: Room,
  name_after: fn(Name?) -> Name?,
  item_for: fn(Name) -> Text? fails Refusal,
) -> Page {
  var items = List<Text>(), bytes = 0, examined = 0
  var next = name_after(paging.last_name(stamp))
  while next.take() is some(name) {
    if item_for(name) is some(item) {
      bytes += item.size
      items.push(item)
    }

    examined += 1
    next = name_after(name)
    is_full = items.size == paging.limit
      or bytes >= room.max_page_bytes
      or examined == room.max_names_examined
    if is_full and next is not none { return Page { items, next: "{stamp}/{name}" } }
  }

  Page { items, next: none }
}
