// The named values on an object or a prop, and how a stronger set of them covers a weaker one.
import json { Json }
import ./floats
import ./names { Name }
import ./refusal { Refusal }

// These are for one object or prop, and keep a full layer small enough to commit in one change.
const max_count = 64
const max_bytes = 4_096  // As JSON.

// A number by itself keeps the digits that it was sent with, so an id or a timecode isn't rounded.
pub type Value = flag(Bool) | number(json.Number) | text(Text) | numbers(List<F64>)
pub Value is Json { tag = :untagged }

pub type Properties = Map<Name, Value>

// A layer's changes to some properties. A none clears one.
pub type Changes = Map<Name, Value?>

pub fn apply(changes: Changes, beneath: Properties) -> Properties {
  claim every key: Name {
    identical(result.get(key), if changes.has(key) { changes[key] } else { beneath.get(key) })
  }

  var merged = copy beneath
  for key, change in changes {
    if change is some(value) { merged[key] = value } else { _ = merged.swap_remove(key) }
  }

  merged
}

// Returns an instance's own properties, along with those of its prop that it doesn't set.
pub fn inherit(own: Properties, from_prop: Properties) -> Properties {
  claim every key: Name {
    identical(result.get(key), own.get(key) else from_prop.get(key))
  }

  var merged = copy from_prop
  for key, value in own { merged[key] = value }
  merged
}

// Puts them in order of their names.
pub fn sorted(all: Properties) -> Properties {
  claim every key: Name { identical(result.get(key), all.get(key)) }

  Map.of(all.keys().sorted(), key => (key, all[key]))
}

// Returns just the changes that turn `before` into `after`, in order of their names.
pub fn changes_between(before: Properties, after: Properties) -> Changes {
  claim every key: Name {
    result.has(key) != identical(before.get(key), after.get(key))
      and if result.has(key) { identical(result[key], after.get(key)) }
  }

  keys = (before.keys() + after.keys()).sorted()
  var changes = Changes()
  for at, key in keys {
    invariant every other: Name {
      changes.has(other)
          == (keys[..at].has(other) and not identical(before.get(other), after.get(other)))
        and if changes.has(other) { identical(changes[other], after.get(other)) }
    }

    if not is_same_change(before.get(key), after.get(key)) { changes[key] = after.get(key) }
  }

  changes
}

pub fn check_quota(owner: Name, properties: Properties) {
  if properties.size > max_count or json.encode(properties).size > max_bytes {
    fail over_quota(owner)
  }
}

// Changes have the same quota, or they could clear any number of properties that aren't there. A
// restore can leave them over it, and then they may stay as large as they were.
pub fn check_growth(owner: Name, before: Changes, after: Changes) {
  if after.size > max(max_count, before.size)
      or json.encode(after).size > max(max_bytes, json.encode(before).size) {
    fail over_quota(owner)
  }
}

fn over_quota(owner: Name) -> Refusal {
  Refusal(:full, "{owner} would have over {max_count} properties or {max_bytes} bytes")
}

// ## Comparing
//
// These all tell 1 from 1.0, and 0 from -0, as a client can. Those that are `in_order` also need
// the keys to have been set in the same order, which only a `layer` request shows.

pub fn are_same_in_order(a: Properties, b: Properties) -> Bool {
  claim if result { identical(a.entry_list(), b.entry_list()) }

  match_in_order(a, b, is_same_value)
}

pub fn are_same_changes_in_order(a: Changes, b: Changes) -> Bool {
  claim if result { identical(a.entry_list(), b.entry_list()) }

  match_in_order(a, b, is_same_change)
}

pub fn are_same_in_any_order(a: Properties, b: Properties) -> Bool {
  claim result == every key: Name { identical(a.get(key), b.get(key)) }

  match_in_any_order(a, b, is_same_value)
}

pub fn are_same_changes_in_any_order(a: Changes, b: Changes) -> Bool {
  claim if result {
    every key: Name { identical(a.get(key), b.get(key)) }
  }

  match_in_any_order(a, b, is_same_change)
}

fn match_in_order<T: Copy>(a: Map<Name, T>, b: Map<Name, T>, is_same: fn(T, T) -> Bool) -> Bool {
  (first, second) = (a.entry_list(), b.entry_list())
  first.size == second.size and every i in 0..first.size {
    first[i].key == second[i].key and is_same(first[i].value, second[i].value)
  }
}

fn match_in_any_order<T>(a: Map<Name, T>, b: Map<Name, T>, is_same: fn(T, T) -> Bool) -> Bool {
  b.all((key, _) => a.has(key))
    and every key, value in a { b.get(key) is some(other) and is_same(value, other) }
}

fn is_same_change(a: Value?, b: Value?) -> Bool {
  claim result == identical(a, b)

  (some(first), some(second)) = (a, b) else return a is none and b is none
  is_same_value(first, second)
}

fn is_same_value(a: Value, b: Value) -> Bool {
  claim result == identical(a, b)

  if a is :numbers(first) and b is :numbers(second) {
    floats.are_identical(first, second)
  } else {
    a == b
  }
}
