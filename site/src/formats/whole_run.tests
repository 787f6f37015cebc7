import ./reading { Column }

fn named(name: Str, text: Str) -> RunFile { RunFile { name, text } }

test "each file has its own format, and a name in two of them is shared" {
  found = read([
    [
      named("a.xml", "<testcase name='a'/>"),
      named("b.csv", "status,name,time\nfail,a,1"),
      named("c.csv", "name,status,time\nc,skip,1"),
    ],
  ])
  expect found.results.map(one => "{one.id.label()} {one.status.name}")
    == ["a passed", "a (#2) failed", "c skipped"]
  expect found.unread.is_empty() and found.ignored_columns == [Column { number: 3, title: "time" }]
}

test "each attempt says which file it's from, and a rerun's files count together" {
  found = read([
    [named("a.txt", "FAIL a\nFAIL b")],
    [named("", "FAIL a"), named("", "PASS b"), named("b.txt", "PASS b")],
    [named("", "PASS a")],
  ])
  expect found.results.map(one => one.id.label()) == ["a", "b", "b (#2)", "b (#3)"]
  expect found.results[0].attempts.map(attempt => attempt.file)
    == ["a.txt", "Pasted text 1 (rerun 1)", "Pasted text (rerun 2)"]
}

test "a file that's damaged, isn't UTF-8 or gives no result is unread, under its name" {
  found = read([
    [
      named("cut.xml", "<testsuite>"),
      RunFile.not_utf8("wide.txt", [0xff]),
      named("a.txt", "PASS a\nhm"),
    ],
    [named("bare.xml", "<testsuite/>"), named("titles.csv", "name,status"), named("", " ")],
  ])
  expect found.unread.map(one => "{one.file}: {one.text}") == [
    "cut.xml: the report ends before </testsuite>",
    "wide.txt: it couldn't be read as UTF-8 text",
    "a.txt: hm",
    "bare.xml (rerun 1): it has no results",
    "titles.csv (rerun 1): it has no results",
    "Pasted text 3 (rerun 1): it has no results",
  ]
}

test "a run is left blank without a word only if nothing has been given" {
  expect read([[named("", "\n")]]) == Reading {}
  expect read([[named("a.txt", "")]]).unread.size == 1
  expect read([[named("", "")], [named("", "PASS a")]]).unread.size == 1
}
