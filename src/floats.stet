// Compares floats as a client would see them. `==` takes 0 and -0 for the same, but a reply
// doesn't.

pub fn are_identical(a: [F64], b: [F64]) -> Bool {
  claim result == identical(a, b)

  a.size == b.size and every i in 0..a.size { a[i].bits() == b[i].bits() }
}
