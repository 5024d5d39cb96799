test "an instance's own value covers its prop's" {
  own: Properties = json.decode<Properties>(`{"color":"red","lit":true}`)
  from_prop: Properties = json.decode<Properties>(`{"color":"oak","mass":4.5,"size":[1,2]}`)
  expect json.encode(inherit(own, from_prop))
    == `{"color":"red","mass":4.5,"size":[1,2],"lit":true}`
}

test "a node has room for 64 properties, or 4,096 bytes" {
  var many = Properties()
  for i in 0..64 { many["p{i}"] = :flag(true) }
  check_quota("a", many)
  many["last"] = :flag(true)
  expect check_quota("a", many) fails Refusal { reason: :full, .. }

  var long = Properties()
  long["note"] = :text("x".repeat(4_085))
  check_quota("a", long)
  long["note"] = :text("x".repeat(4_086))
  expect check_quota("a", long) fails Refusal { reason: :full, .. }
}
