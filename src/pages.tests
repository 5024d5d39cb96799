// Pages through the names 10000, 10001 and so on, and returns each page's size.
fn page_sizes(count: Int, limit: Limit, item_for: fn(Name) -> Text?) -> List<Int> {
  var sizes = List<Int>(), paging = Paging { limit }
  loop {
    page = collect(paging, "1", :ample, last => number_after(last, count), item_for)
    sizes.push(page.items.size)
    paging.cursor = page.next else return sizes
  }
}

fn number_after(last: Name?, count: Int) -> Name? {
  next = if last is some(name) { (try name.to_int()) + 1 } else { 10_000 }
  if next < 10_000 + count { Name.of("{next}") } else { none }
}

expect page_sizes(0, 2, name => name) == [0]
expect page_sizes(4, 2, name => name) == [2, 2]
expect page_sizes(5, 2, name => name) == [2, 2, 1]

// A page ends early when it's large, or has been slow to fill.
expect page_sizes(5, 100, _ => "x".repeat(400_000)) == [3, 2]
expect page_sizes(20_001, 100, name => if name == "20000" { name } else { none }) == [0, 1, 0]
