import ./results { TestId }

test "what an earlier version confirmed still is, just if neither name is shared" {
  shared = each("a", "b", "c")
  given = Map.of_pairs([(Rename { from: TestId { name: "a" }, to: TestId { name: "b" } }, true)])
  setting = Setting { fingerprint: "", shared_names: Set.of([Text(shared)]) }
  expect Occasions().standing(given, setting).size == Int(shared == "c")
}
