test "three lookups make seven batches" {
  names = batches_of(Lookup.all).map(batch => batch.map(it => "{Char(it.name[0])}").join(""))
  expect names.sorted() == ["b", "bc", "c", "f", "fb", "fbc", "fc"]
}
