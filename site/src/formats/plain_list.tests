test "a message can be indented below its test" {
  text = """
    # Nightly
    PASS cart: adds item
    FAIL cart: pays - by card
      ERROR declined

        at pay (pay.js:1:2)
    SKIP cart: ships | no carrier
    """
  expect read(text) == Reading {
    results: [
      Result("cart: adds item", :passed),
      Result("cart: pays - by card", :failed, "ERROR declined\n\n  at pay (pay.js:1:2)"),
      Result("cart: ships", :skipped, "no carrier"),
    ],
  }
}

test "a failure can be written on one line in many ways" {
  line = each(
    "FAIL a::b: E: boom",
    "FAILED a::b - E: boom",
    "[fail] a::b | E: boom",
    "a::b FAILED - E: boom",
    "a::b: ERROR: E: boom",
    "✕ a::b (12 ms)\tE: boom",
  )
  expect read(line).results == [Result("a::b", :failed, "E: boom")]
}

test "so can a pass" {
  line = each(
    "pass a b",
    "a b PASSED [ 40%]",
    "a b ... ok",
    "--- PASS: a b (0.01s)",
    "ok 7 - a b",
    "✓ a b",
  )
  expect read(line).results == [Result("a b", :passed)]
}

expect read("FAIL a: boom\n  at f (a.js:1)").results
  == [Result("a", :failed, "boom\nat f (a.js:1)")]

expect read("FAIL a: got 5 - not 4").results == [Result("a", :failed, "got 5 - not 4")]

expect read("not ok 1 - a\nok 2 - b # SKIP slow").results
  == [Result("a", :failed), Result("b", :skipped, "slow")]

test "a word in a name never turns a failure into a pass" {
  line = each(
    "returns 200 OK ... FAILED",
    "pass through FAIL",
    "shows PENDING badge FAILED",
    "shows PENDING badge ... failed",
    "pass through: failed",
  )
  expect read(line).results.map(one => one.status) == [:failed]
}

test "a line that could be a pass or a failure is left unread" {
  line = each(
    "ok button works FAILED",
    "OK button works FAIL",
    "fail returns 200 OK",
    "PENDING orders load FAILED: boom",
    "PENDING orders load ... failed",
    "ok button works ... ERROR",
    "[fail] returns 200 OK",
    "pays ... failed: expected OK",
  )
  expect read(line) == Reading { unread: [Unread { line: 1, text: line }] }
}

test "a nested test isn't taken for a message" {
  expect read("FAIL a\n  ✓ b\n    ✕ c").results.map(one => one.status)
    == [:failed, :passed, :failed]
}

test "a block that's never closed swallows no test" {
  found = read("ok 1 - a\n  ---\n  duration_ms: 1\nnot ok 2 - b\n  ---\n  error: boom\n  ...")
  expect found.results.map(one => one.message().gist()) == ["", "error: boom"]
  expect found.unread.map(unread => unread.line) == [2, 3]
}

test "the block under a line that wasn't understood is no other test's error" {
  found = read("not ok 1 - a\nFLAKY b\n  ---\n  code: 5\n  ...")
  expect found.results == [Result("a", :failed)]
  expect found.unread.map(unread => unread.line) == [2, 3, 4, 5]
}

test "a line that isn't understood is reported with its number" {
  expect read("PASS a\n\nFLAKY b\nFailed to connect\nFAIL").unread == [
    Unread { line: 3, text: "FLAKY b" },
    Unread { line: 4, text: "Failed to connect" },
    Unread { line: 5, text: "FAIL" },
  ]
}

test "every line that isn't indented is a result, a comment or unread" (texts: List<Text>) {
  lead = each("", "FAIL ", "ok ", "a PASS ")
  lines = texts.map(text => "{lead}{text.words().list().join(" ")}")
  found = read(lines.join("\n"))
  expect found.results.size + found.unread.size == lines.count(line => not is_comment(line.trim()))
}

// A % stands for the test's own name.
table Form | text: Str              | nests: Bool {
  passed   | "ok 1 - %"             | true
  timed    | "ok 2 - % # time=5ms"  | true
  skipped  | "ok 3 - % # SKIP slow" | true
  failed   | "not ok 4 - %\n  boom" | true
  block    | "# Subtest: %\nnot ok %\n  ---\n  output: |-\n    ok 1 - inner\n  ...\n1..4" | true
  loud     | "OK %"                 | false
  crossed  | "✕ % | boom"           | false
}

type Depth = Int where 0 <= it <= 4

test "an ok line is inside the next one that's indented less" (drawn: List<(Depth, Form)>) {
  step = each(" ", "    ", "\t")
  var lines = List<Text>(), wanted = List<Text>(), failure_depth: Int? = none
  for at, (depth, form) in drawn {
    var name = "t{at / 2}", least = depth
    for line in form.text.replace("%", name).lines() { lines.push(step.repeat(depth) + line) }
    if form == :loud and failure_depth is some(outer) and outer < depth { continue }
    failure_depth = if form is :failed | :crossed { depth } else { none }
    for later in at + 1..drawn.size {
      if form.nests and drawn[later].1.nests and drawn[later].0 < least {
        name = "t{later / 2} > {name}"
        least = drawn[later].0
      }
    }

    wanted.push(name)
  }

  found = read(lines.join("\n"))
  expect found.results.map(one => one.id.name) == wanted
  expect found.unread.is_empty()
}

// The lines above a failure, and then its indent.
const surroundings: List<Text> = [
  "",
  "PASS a\n  ",
  "SKIP a\n",
  "SKIP a\n  ",
  "SKIP a\n  no device\n\n\t",
  "a ... ignored\n    ",
  "ok 1 - a # SKIP\n  ---\n  duration_ms: 1\n  ...\n  ",
  "not ok 1 - a # TODO\n  # a comment\n  ",
  "SKIP a\n  ---\n  ",
  "FLAKY a\n  ",
  "FAIL a | boom\n  ",
  "FAIL a\n  E   boom\n  ",
  "FAIL a | boom\n  Traceback (most recent call last):\n    ",
]

const failures: List<Text> = [
  "FAIL b",
  "fail b",
  "✕ b",
  "ERROR b",
  "not ok 2 - b",
  "not ok 2",
  "not ok",
  "--- FAIL: b (0.01s)",
  "b ... FAILED",
  "b ... ERROR",
  "b ... failed: boom",
  "b: failed",
  "b FAILED [ 40%]",
  "b FAILED - boom",
  "fail returns 200 OK",
  "1..5 is a range ... FAILED",
]

test "wherever a failure is added, there's one more, or an unread line, or another error" {
  (above, failure) = (each(surroundings), each(failures))
  (without, added) = (read("{above}\nPASS c"), read("{above}{failure}\nPASS c"))
  expect errors_in(added) != errors_in(without) or added.unread.any(line => line.text == failure)
}

fn errors_in(found: Reading) -> List<Text> {
  found.results.filter(one => one.status == :failed).map(one => one.message().gist())
}

test "a skipped test keeps its reason, and a failure under it has its own message" {
  expect read("SKIP a\n  broken since it failed twice\n  b ... FAILED\n    boom") == Reading {
    results: [Result("a", :skipped, "broken since it failed twice"), Result("b", :failed, "boom")],
  }
}

test "a line of a message is unread only if it may be a failure, and isn't compared" {
  found = read("FAIL a\n  def test_a():\n  E   sync   FAILED\n  b ... FAILED")
  expect errors_in(found) == ["sync FAILED"]
  expect found.unread == [Unread { line: 4, text: "b ... FAILED" }]
}

expect read("1..0 # Skipped: no tests\n1..12") == Reading {}

test "a failure with a hash in its name isn't a skip" {
  expect read(`not ok 2 - finds \# TODO comments`).results
    == [Result(`finds \# TODO comments`, :failed)]
}

expect read("ok 1 - pays # Skip no db").results == [Result("pays", :skipped, "no db")]

// Parts of a name that only look like a directive.
table Lookalike | text: Str {
  escaped       | `\# TODO`
  language      | "C# todo"
  method        | "Query#skip"
  bare_method   | "#skip()"
  longer_word   | "# todos"
  number        | "# 5"
  no_hash       | "skip"
}

test "an ok line is skipped just when it has a directive" (parts: List<Lookalike>) {
  name = "a{parts.map(part => " {part.text}").join("")}"
  (start, status) = each(("ok", Status.passed), ("not ok", :failed))
  expect read("{start} 1 - {name}").results == [Result(name, status)]
  for directive in ["# SKIP", "# todo", "# Skip", "#  ToDo", "#SKIP", "# Skipped:"] {
    expect read("{start} 1 - {name} {directive} no db").results == [Result(name, :skipped, "no db")]
  }
}

test "a status in a name or a reason does not hide the real one" {
  line = each("PENDING orders are listed - failed", "pays SKIPPED (gateway not OK)")
  expect read(line) == Reading { unread: [Unread { line: 1, text: line }] }
}

test "a line that ends in its status is read with that status, or is unread" {
  word = each("OK", "ok", "SUCCESS", "PENDING", "DISABLED", "BLOCKED", "IGNORED", "UNTESTED")
  (status, ending) =
    each((Status.failed, "failed"), (:failed, "error"), (:skipped, "skipped"), (:passed, "passed"))
  loud = ending.upper_ascii()
  var ends: List<Text> = [": {ending}", " - {ending}", " ... {ending}", " {loud}", " {loud} [ 5%]"]
  if status != :passed {
    ends.extend([" {loud} (not {word})", " ... {ending}: not {word}", " ... {ending}, not {word}"])
  }

  for name in ["{word} button works", "shows the {word} button"] {
    for end in ends {
      found = read("{name}{end}")
      expect found.count(status) + found.unread.size == 1
    }
  }
}

test "a line that can only start with its status may end in any word" {
  start = each("PASS", "✓", "ok 1 -", "ok -", "[OK]", "OK:")
  name = each("level: error", "logs an ERROR", "button is DISABLED", "payment - failed")
  expect read("{start} {name}") == Reading { results: [Result(name, :passed)] }
}

expect errors_in(read("not ok 1 - a\n    # Subtest: b\n    ok 1 - c\nok 2 - b")) == [""]

test "the tests after a failure are no part of its error" (drawn: List<(Depth, Form)>) {
  failure = each("not ok 1 - a", "not ok 1 - a\n  boom", "not ok 1 - a\n  not in\n  1..5\n  days")
  opening = each("", "# Subtest\n", "# Subtest: b\n1..2\n", "1..2\n")
  var lines: List<Text> = [failure]
  for at, (depth, form) in drawn {
    // Right under a failure, a bare OK is part of its message.
    text = if at == 0 { form.text.replace("OK", "[OK]") } else { form.text }
    for line in "{opening}{text}".lines() { lines.push("    ".repeat(depth) + line) }
  }

  expect errors_in(read(lines.join("\n")))[0] == errors_in(read(failure))[0]
}

const everyday: List<Text> = [
  "OK", "SUCCESS", "PENDING", "DISABLED", "BLOCKED", "IGNORED", "UNTESTED",
]

test "under a failure, a line that starts with an everyday word is compared, as is the next" {
  above = each(
    "FAIL t",
    "not ok 1 - t\n  bad state\n",
    "t ... FAILED\n  1..5",
    "not ok 1 - t\n  ---\n  code: 5\n  ...",
    "PASS s\n FAIL t | boom",
  )
  (word, rest) = (each(everyday), each("", " != SHIPPED", ": 3 orders", " orders ... FAILED"))
  found = read("{above}\n  {word}{rest}\n  in shop\nPASS c")
  expect found.results.map(one => one.id.name).filter(name => name != "s") == ["t", "c"]
  expect errors_in(found)[0].contains("{word}{rest} in shop") and found.unread.is_empty()
}

test "anywhere else it's a test, as is any other status under a failure" {
  (above, start) = each(
    everyday.flat_map(
      word => ["FAIL t\n", "PASS t\n  ", "SKIP t\n  "].map(lead => (Text(lead), word))
    ) + ["ok", "ok 2 -", "PASS", "SKIP", "[OK]", "✓"].map(word => (Text("FAIL t\n  "), Text(word)))
  )
  found = read("{above}{start} b")
  expect found.results.map(one => one.id.name) == ["t", "b"] and found.unread.is_empty()
}

// A $ stands for a test's name, and a % for a word that says it failed.
const failing_starts: List<Text> = [
  "$: %", "$ - %", "$ ... %", "$ | %", "$\t%", "$ — %", "$ [%]", "$ %", "% $", "[%] $", "%: $",
]

// A % stands for a message.
const message_ends: List<Text> = [
  " - %",
  ": %",
  " | %",
  "\t%",
  " (%)",
  ", %",
  " ... %",
  "—%",
  "\u{a0}- %",
]

const misleading_messages: List<Text> = [
  "expected 200 OK", "status: ok", "state - pending", "order still PENDING", "expected PASSED",
  "3 were SKIPPED today", "got: success", "timeout",
]

// The list itself, unless its second line is read as a failure or is unread.
fn unnoticed(list: Str) -> Str {
  found = read(list)
  if found.results[1..].count(one => one.status == :failed) + found.unread.size == 1 {
    ""
  } else {
    list
  }
}

test "a line that says its test failed is a failure or is unread, whatever its name and message" {
  // Each run reads about 800 lists.
  set_time_limit(120s)
  name = each("pays", "OK button closes", "shows the SKIP button", "pass through", "cart: pays")
  word = each("failed", "Failed", "FAILED", "error", "fail", "not ok")
  for start in failing_starts {
    // Nothing sets these apart from a name, as in "shows an error, then retries: ok".
    if start == "$ %" and word is "error" | "fail" { continue }
    for end in message_ends {
      for message in misleading_messages {
        line = start.replace("$", name).replace("%", word) + end.replace("%", message)
        expect unnoticed("PASS a\n{line}") == ""
      }
    }
  }
}

test "nor is it taken for the reason for a skip above it" {
  start = each("b: failed", "b - error", "b ... failed", "b | Failed")
  for end in message_ends {
    for message in misleading_messages {
      expect unnoticed("SKIP a\n  {start}{end.replace("%", message)}") == ""
    }
  }
}

test "a word for a failure in a name changes no pass or skip" {
  name = each(
    "failed login is logged",
    "error page loads",
    "retries a failed upload",
    "shows an error",
    "auth: logs failed logins",
    "handles 404, error, and timeout",
    "error page (mobile)",
    "error::tests::failed",
    "src/lib.rs - error::Error (line 9)",
    "test_a.py::test_log[x=ERROR]",
  )
  for form in [
    "$ ... ok", "$: passed", "$ - passed", "$ PASSED [ 5%]", "PASS $", "ok 1 - $", "✓ $",
  ] {
    expect read(form.replace("$", name)) == Reading { results: [Result(name, :passed)] }
  }

  for form in ["$ ... ignored", "$: skipped", "$ SKIPPED"] {
    expect read(form.replace("$", name)) == Reading { results: [Result(name, :skipped)] }
  }
}

test "nor does one after a plainer status" {
  line = each(
    "OK retries a failed upload",
    "pass shows an error",
    "ok error page loads",
    "shows an error OK",
    "shows an error: ok",
    "error page loads - ok",
    "success page shows an error ... ok",
    "a SKIPPED (broken on Windows)",
    "a XFAIL (known failure)",
  )
  expect read(line).unread.is_empty() and read(line).count(:failed) == 0
}

test "a message may be just a word such as pending, and a pass may be denied" {
  line = each(
    "pays failed: pending",
    "Failed pays - ok",
    "Failed pays | OK",
    "pays: NOT OK",
    "pays NOT PASSED",
    "pays:failed, expected 200 OK",
  )
  expect read(line) == Reading { unread: [Unread { line: 1, text: line }] }
}
