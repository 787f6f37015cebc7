import ./formats/formats
import ./rules/groups { Grouping, Vocabulary }
import ./rules/helpers { rows_of }
import ./rules/masks { Mask }

// The groups of a run that has a failure for each of these blocks.
fn groups_of(blocks: [Text], enabled: [Mask] = masks.usual) -> List<Group> {
  run = blocks.map(block => "not ok 1 - a\n  ---\n  {block.replace("\n", "\n  ")}\n  ...")
  Grouping().groups(rows_of([], formats.read(run.join("\n")).results, enabled))
}

// The ways to write an entry's text, for which a % stands.
table Style | text: Str {
  bare      | "%"
  single    | "'%'"
  double    | "\"%\""
  backticks | "`%`"
  literal   | "|-\n  %\n\n    at load (shop.js:4:7)"
  folded    | ">\n  %"
}

// The entries that never lead, and what a title shows of each.
table Other | text: Str                           | shown: Str {
  kind      | "failureType: 'testCodeFailure'"    | " failureType: 'testCodeFailure'"
  plural    | "errors: 2"                         | " errors: 2"
  nested    | "actual:\n  error: x\n  message: y" | " actual: error: x message: y"
  listed    | "causes:\n- error: z"               | " causes: - error: z"
  timed     | "waited: 51 ms"                     | " waited: ‹duration›"
  stack     | "stack: |-\n  error: w"             | ""
}

test "a block's error alone leads its title, and suggests a join" (
  above: [Other],
  below: [Other],
  style: Style,
) {
  // Each has the entries that may lead, and what's shown of the one that doesn't.
  (entries, loser) = each(
    ("error: %", ""),
    ("message: %", ""),
    ("message: failed\nerror: %", " message: failed"),
    ("error: %\nmessage: failed", " message: failed"),
  )
  lines = above.map(one => one.text) + [entries] + below.map(one => one.text)
  block = lines.join("\n").replace("%", style.text)
  found = groups_of([
    block.replace("%", "sync stalled") + "\ncode: 1",
    block.replace("%", "no printer") + "\ncode: 1",
    "error: no printer",
  ])

  shown = above.map(one => one.shown) + [loser] + below.map(one => one.shown) + [" code: 1"]
  rest = shortened(shown.join("").trim())
  expect found.map(title) == ["sync stalled · {rest}", "no printer · {rest}", "no printer"]
  expect found.map(group => group.lookalike(found, Vocabulary(found))?.id)
    == [none, some(found[2].id), some(found[1].id)]
}

test "a title hides just what its kind of error does" {
  expect groups_of(["error: 'sync stalled'", "error: 'no printer'"], [:quotes]).map(title)
    == ["‹text›"]
  expect groups_of(["error: '#1045'", "error: '#2013'"]).map(title) == ["#1045", "#2013"]
}

test "quotes that are part of the text stay" {
  text = each("'a' isn't set", "'")
  expect groups_of(["error: {text}", "error: |-\n  'a' !== 'b'"]).map(title)
    == [text, "'a' !== 'b'"]
}

test "an entry with no text doesn't lead" {
  expect groups_of(["error: ''\nmessage: boom", "error:\ncode: 5", "code: 5"]).map(title)
    == ["boom · error: ''", "error: code: 5", "code: 5"]
}

test "a long error leaves room for the entries that tell its groups apart" {
  expect groups_of(["error: {"x".repeat(500)}\ncode: 5"]).map(title)
    == ["{"x".repeat(240)}… · code: 5"]
}

test "what's outside the block, or in another, follows the error too" {
  run = formats.read("FAIL a | boom\n  ---\n  message: b\n  ...\n  ---\n  error: c\n  ...").results
  expect Grouping().groups(rows_of([], run)).map(title) == ["c · boom message: b"]
}
