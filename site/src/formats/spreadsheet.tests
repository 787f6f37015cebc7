fn read_table(text: Str) -> Reading { read(text, layout_of(text) else panic("it's a table")) }

test "columns are found by their titles, and a message can have several lines" {
  text = """
    Result,Suite,Test name,Time,Error message
    passed,cart,adds,0.1
    Failed,cart,pays,0.2,"no, ""really""
      at pay"
    flaky,cart,ships
    """
  found = read_table(text)
  expect found.results
    == [Result("cart > adds", :passed), Result("cart > pays", :failed, "no, \"really\"\n  at pay")]
  expect found.unread == [Unread { line: 5, text: "flaky,cart,ships" }]
}

test "a table needs no header" {
  text = each("a,fail,got 1, not 2", "FAIL\ta\tgot 1, not 2", "a | failed | got 1, not 2")
  expect read_table(text).results == [Result("a", :failed, "got 1, not 2")]
}

expect layout_of("FAIL a | got 1, not 2") is none
expect read_table("a,fail,\"never closed\nb,fail") fails csv.ParseError { line: 1, .. }
expect read_table("name,status,error\na,fail,got 1, not 2").results[0].message == "got 1, not 2"
