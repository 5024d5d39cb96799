// How much memory a read may use. With scant room it gives the same items, but in shorter pages,
// and takes longer over a deep chain of parents.

// A page ends at either of these, so it can be short, or even empty, and still not be the last.
pub table Room | max_page_bytes: Int | max_names_examined: Int {
  ample        | 1 << 20             | 10_000
  scant        | 64 << 10            | 500
}
