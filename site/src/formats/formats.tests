import ../rules/decisions { Decisions }
import ../rules/helpers { rows_of }
import ../rules/masks { Mask }
import ../rules/pairs { Rename }
import ../rules/results { Status }
import ../rules/rows { Category }
import ../rules/verdict { Ground, Unseen, judge }

table Frame   | text: Str {
  named       | "at load (shop.js:4:7)"
  unnamed     | "at async file:///my app/shop.js:9:1"
  built_in    | "at Array.map (<anonymous>)"
  aliased     | "at Object.run [as start] (<anonymous>)"
  awaited     | "at async Promise.all (index 0)"
  constructor | "at new ConfigError (errors.js:2:5)"
  java        | "at shop.Cart.total(Native Method)"
  c_sharp     | "at Shop.Cart.Total(Int32 n) in C:\\Cart.cs:line 12"
  java_rest   | "... 12 more"
  node_rest   | "... 2 lines matching cause stack trace ..."
}

// The places where runners put a stack in a message.
type Shape = alone | under_error | before_fields | between_fields | traceback

fn message_of(shape: Shape, frames: [Frame]) -> Text {
  stack = frames.map(frame => "\n    {frame.text}").join("")
  match shape {
    :alone => stack
    :under_error => "Error: no config{stack}"
    :before_fields if frames.is_empty() => "[Error: no\nconfig] \{\n  code: 'ENOENT'\n}"
    :before_fields => "Error: no\nconfig{stack} \{\n  code: 'ENOENT'\n}"
    :between_fields => "cause: Error: no config\n    at f (a.js:1:2){stack},\ncode: 'ENOENT'"
    :traceback => "Traceback (most recent call last):\n  File {frames.size}\nKeyError: 'config'"
  }
}

// One failure, in each format.
fn reports_of(message: Str) -> List<Text> {
  [
    "FAIL a\n  {message.replace("\n", "\n  ")}",
    "name,status,exception,details\na,fail,ConfigError,\"{message}\"",
    "<testcase name='a'><error><![CDATA[{message}]]></error></testcase>",
    "<testcase name='a'><error type='ConfigError'><![CDATA[{message}]]></error></testcase>",
    "<testcase name='a'><error message='load'><![CDATA[{message}]]></error></testcase>",
  ]
}

test "where a stack went changes no category or group" (
  shape: Shape,
  one_way: List<Frame>,
  another: List<Frame>,
) {
  others = reports_of(message_of(shape, another))
  for at, report in reports_of(message_of(shape, one_way)) {
    (before, after) = (read(report).results, read(others[at]).results)
    expect rows_of(before, after).map(row => row.category) == [:old_failure]
    expect rows_of([], before)[0].cause == rows_of([], after)[0].cause
  }
}

// A % stands for what differs from run to run.
table Entry    | text: Str                                        | is_compared: Bool {
  duration     | "duration_ms: %.5"                               | false
  location     | "location: '/app/%.js:1:2'"                      | false
  stack        | "stack: |-\n  load% (shop.js:4:7)\n\n  error: %" | false
  listed_stack | "stack:\n- load%"                                | false
  error        | "error: 'no config %'"                           | true
  locations    | "locations: %"                                   | true
  nested       | "actual:\n  location: 'shelf %'"                 | true
  sentence     | "message: |-\n  at least 3 items (got %)"        | true
  output       | "output: |-\n  ---\n  ok 1 - inner\n  ...\n  FAIL other %" | true
}

fn list_with_block(heading: Str, entries: [Entry], margin: Str, run: Int) -> Reading {
  inside = entries.map(entry => "\n{entry.text}").join("").replace("%", "{run}")
  read("{heading}\n  ---{inside.replace("\n", "\n{margin}")}\n  ...\nok 2 - last")
}

test "a block belongs to its result, and counts by its entries" (entries: List<Entry>) {
  margin = each("  ", "    ")
  failing = if entries.any(entry => entry.is_compared) { Category.changed } else { :old_failure }
  (heading, category) = each(
    ("not ok 1 - a", failing),
    ("not ok 1 - a\n# a comment", failing),
    ("FAIL a\n  E   boom", failing),
    ("ok 1 - a", :passing),
    ("ok 1 - a # SKIP", :skipped),
  )
  before = list_with_block(heading, entries, margin, 1)
  after = list_with_block(heading, entries, margin, 2)
  expect before.unread.is_empty()
  expect rows_of(before.results, after.results).map(row => row.category) == [category, :passing]
}

test "how long a test took changes no category" (took: u16, then_took: u16) {
  line = each("✕ a (% ms) | boom", "not ok 1 - a # time=%ms", "name,status,time\na,fail,%")
  (before, after) = (read(line.replace("%", "{took}")), read(line.replace("%", "{then_took}")))
  expect rows_of(before.results, after.results).map(row => (row.category, row.pair.tie))
    == [(:old_failure, :same_name)]
}

test "in every format, a failure with nothing to compare has no message" {
  run = read(
    each(
      "FAIL a\n  at load (shop.js:4:7)",
      "not ok 1 - a\n  ---\n  duration_ms: 1.5\n  ...",
      "name,status,error,details\na,fail, ,",
      "a,fail",
      "<testcase name='a'><failure/><system-err>boom</system-err></testcase>",
    )
  ).results
  expect rows_of(run, run).map(row => row.lacks_message) == [true]
}

// Each place where a failure's whole message can be, for which a % stands.
const message_places: List<Text> = [
  "FAIL a | %",
  "a FAILED - %",
  "FAIL a\n  % \n    at load (shop.js:4:7)",
  "not ok 1 - a\n  ---\n  message: %\n  ...",
  "not ok 1 - a\n  ---\n  duration_ms: 1.5\n  error: '%'\n  ...",
  "name,status,error,details\na,fail,,%",
  "a,fail,%",
  "<testcase name='a'><failure message='%'/><system-out>boom</system-out></testcase>",
  "<testcase name='a'><error type='%'/></testcase>",
  "<testcase name='a'><error message='%'>%\n at load (shop.js:4:7)</error></testcase>",
]

fn grounds_between(release: Str, candidate: Str, enabled: [Mask]) -> List<Ground> {
  all = rows_of(read(release).results, read(candidate).results, enabled)
  judge(all, Decisions(), Map(), Unseen {}).reasons.map(reason => reason.ground)
}

test "in every format, a failure carries over just if it says more than that it failed" (
  capitals: u16,
  enabled: List<Mask>,
) {
  for word in ["failed", "failure", "error", "test failed"] {
    // An indented line that starts with a status in capitals is a test's own line.
    spelled = List
      .filled_by(word.size, at => {
        letter = Text(word[at..at + 1])
        if at != 1 and (capitals >> at) & 1 == 1 { letter.upper_ascii() } else { letter }
      })
      .join("")
    for place in message_places {
      bare = place.replace("%", spelled)
      expect grounds_between(bare, bare, enabled) == [:no_message]
      for longer in ["{spelled} to pay", "{spelled}s", "sync {spelled}", "{spelled} 5"] {
        told = place.replace("%", longer)
        expect grounds_between(told, told, enabled) == [:old_failure]
      }
    }
  }
}

test "it's the same in capitals" {
  run = "FAIL a | {each("FAILED", "FAILURE", "ERROR", "TEST  FAILED")}"
  expect grounds_between(run, run, []) == [:no_message]
}

test "a block's other entries say more, and no mask passes one run's message off as both runs'" {
  block = "not ok 1 - a\n  ---\n  error: '%'\n  ..."
  (bare, told) = (block.replace("%", "Failed"), block.replace("%", "no printer"))
  expect grounds_between(bare, told, [:quotes]) == [:no_message]
  expect grounds_between(told, bare, [:quotes]) == [:no_message]
  coded = block.replace("%'", "Failed'\n  code: 5")
  expect grounds_between(coded, coded, []) == [:old_failure]
}

// What one line can say of a test. It takes several attempts to be flaky.
type Stated = Status where it != :flaky

// A $ stands for the test's name.
table Style | header: Str      | passed: Str            | skipped: Str                               | failed: Str {
  first     | ""               | "PASS $"               | "SKIP $"                                   | "FAIL $ | blocked"
  tap       | "TAP version 14" | "ok 1 - $"             | "ok 1 - $ # SKIP"                          | "not ok 1 - $"
  dotted    | ""               | "$ ... ok"             | "$ ... ignored"                            | "  $ ... FAILED"
  pytest    | ""               | "$ PASSED [ 9%]"       | "$ SKIPPED (slow)"                         | "  $ FAILED"
  titled    | "Result;Test"    | "ok;$"                 | "not run;$"                                | "Broken;$"
  untitled  | ""               | "$\tpass"              | "$\tskip\tfailed before"                   | "$\tfail\t5\" wide"
  xml       | "<?xml?>"        | "<testcase name='$'/>" | "<testcase name='$'><skipped/></testcase>" | "<testcase name='$'><error/></testcase>"
}

fn Style.line(self, status: Stated, name: Str) -> Text {
  form = match status {
    :passed => @passed
    :skipped => @skipped
    else => @failed
  }

  form.replace("$", name)
}

test "in every format, each test is read with its own status" (first: Stated, rest: List<Stated>) {
  (style, line_end) = (each(Style.all), each("\n", "\r\n", "\r", "\n\n"))
  statuses = [first].list() + rest
  wanted: List<(Text, Status)> = List.filled_by(statuses.size, at => (Text("t{at}"), statuses[at]))
  lines = wanted.map(((name, status)) => style.line(status, name))
  found = read("{style.header}{line_end}{lines.join(line_end)}")
  expect found.results.map(one => (one.id.name, one.status)) == wanted
  expect found.unread.is_empty()
}

test "a result with two statuses has the worse one, or is unread" (first: Stated, second: Stated) {
  found = read(
    each(
      "<testcase name='a' status='%1' result='%2'/>",
      "Test,Status,Result\na,%1,%2",
      "outcome\tname\ttime\tstatus\n%1\ta\t5\t%2",
    )
      .replace("%1", first.name)
      .replace("%2", second.name)
  )
  worse = [Status.failed, :skipped, :passed].first_where(one => one == first or one == second)
  expect found.results.size == 1
  expect if found.unread.is_empty() { worse == found.results[0].status } else { first != second }
}

type Few = Int where 0 <= it <= 3

test "a message's end is compared or unread, even with no quotes" (commas: Few, after: Few) {
  header = "name,status,message{",time".repeat(after)}"
  found = read("{header}\na,fail,{"no, ".repeat(commas)}IOError{each(",5", ",").repeat(after)}")
  expect found.results[0].message().gist().contains("IOError") == found.unread.is_empty()
}

// The categories when a % in a run stands for one error, and then for another.
fn after_other_error(run: Str) -> List<Category> {
  (before, after) = (read(run.replace("%", "TypeError")), read(run.replace("%", "IOError")))
  rows_of(before.results, after.results).map(row => row.category)
}

test "a line that starts with E doesn't hide the error" {
  run = each(
    "FAIL a\n  %: grades differ\n  A    1\n  E    5",
    "<testcase name='a'><failure>def t():\nE   boom</failure><error message='%'/></testcase>",
  )
  expect after_other_error(run) == [:changed]
}

table Output | text: Str {
  sentence   | "no answer"
  marked     | "E   assert 1 == 2"
  long       | "def test_a():\n>   assert a == 2\nE   assert 1 == 2\n\na.py:3: AssertionError"
  short      | "a.py:3: in test_a\n    assert a == 2\nE   assert 1 == 2"
  traceback  | "Traceback (most recent call last):\n  File a.py\nKeyError: 'a'"
  stack      | "at load (shop.js:4:7)"
}

test "an error in a place of its own is compared, whatever output is beside it" (beside: [Output]) {
  output = beside.map(one => one.text).join("\n")
  run = each(
    "FAIL a | %\n  {output.replace("\n", "\n  ")}",
    "a FAILED - %\n  {output.replace("\n", "\n  ")}",
    "not ok 1 - a\n  {output.replace("\n", "\n  ")}\n  ---\n  name: %\n  ...",
    "name,status,exception,details\na,fail,%,\"{output}\"",
    "<testcase name='a'><failure type='%'>{output}</failure></testcase>",
    "<testcase name='a'><failure message='%'>{output}</failure></testcase>",
    "<testcase name='a'><failure message=\"{output}\">%</failure></testcase>",
    "<testcase name='a'><failure>{output}</failure><error>%</error></testcase>",
  )
  expect after_other_error(run) == [:changed]
}

test "an error isn't left out for looking like a stack" {
  line = each("at startup: % from db:5432", "Traceback (most recent call last): File a.py %: boom")
  expect after_other_error("FAIL a\n  no answer\n  {line}") == [:changed]
}

// These are the result lines that Python's unittest, Rust's test harness and `go test -v` printed.
const real_lines = """
  test_adds (test_cart.Cart.test_adds) ... ok
  test_loads (test_cart.Cart.test_loads) ... ERROR
  test_pays (test_cart.Cart.test_pays) ... FAIL
  test_ships (test_cart.Cart.test_ships) ... skipped 'gateway not OK'
  test_wraps (test_cart.Cart.test_wraps) ... expected failure
  test adds ... ok
  test pays ... FAILED
  test ships ... ignored, gateway not OK
  test wraps ... ignored
  --- FAIL: TestCart (0.00s)
      --- PASS: TestCart/adds (0.00s)
      --- FAIL: TestCart/pays (0.00s)
      --- SKIP: TestCart/ships (0.00s)
  """

test "each line from a real runner has its own status, or is unread" {
  found = read(real_lines)
  expect found.unread.map(one => one.line) == [4, 5, 8]
  expect found.results.map(one => "{one.status.name} {one.id.name}") == [
    "passed test_adds (test_cart.Cart.test_adds)",
    "failed test_loads (test_cart.Cart.test_loads)",
    "failed test_pays (test_cart.Cart.test_pays)",
    "passed test adds",
    "failed test pays",
    "skipped test wraps",
    "failed TestCart",
    "passed TestCart/adds",
    "failed TestCart/pays",
    "skipped TestCart/ships",
  ]
}

test "any two pasted texts can be compared, with any masks" (
  release: Text,
  candidate: Text,
  enabled: List<Mask>,
) {
  others = reports_of(candidate) + [candidate, "ok 1 - {candidate}"]
  for at, report in reports_of(release) + [release, "ok 1 - {release}"] {
    (before, after) = (read(report).results, read(others[at]).results)
    expect rows_of(before, after, enabled).filter_map(row => row.pair.after) == after
  }
}

test "a space that isn't ASCII is no message, and no line to understand" {
  space = each("\u{a0}", "\u{2028}", "\u{3000}")
  for report in reports_of(space) + ["a,fail,{space}", "FAIL a | {space}"] {
    expect read(report).results[0].message().gist()
      == read(report.replace(space, "")).results[0].message().gist()
  }

  expect read("{space}\nFaIL a\n{space}") == read("FAIL a")
}

// Where a table's test ran.
data Place { browser: Cell, platform: Cell, file: Cell }

table Cell  | text: Str {
  no_column | ""
  blank     | " "
  first     | "one"
  second    | "two"
}

fn Place.run(self, name: Str, status: Status) -> List<results.Result> {
  columns = [("Browser", @browser), ("test_platform", @platform), ("File", @file)].filter(
    column => column.1 != :no_column
  )
  titles = columns.map(column => ",{column.0}").join("")
  cells = columns.map(column => ",{column.1.text}").join("")
  word = if status == :flaky { "failed" } else { status.name }
  var found = read("Test,Result{titles}\n{name},{word}{cells}\nother,passed").results
  if status == :flaky {
    found[0].add_attempts([results.Attempt { has_failed: false }])
  }

  found
}

test "a guess withholds approval just if the test had failed, or its browser or platform differs" (
  was: Place,
  now: Place,
) {
  is_moved = was.browser.text.trim() != now.browser.text.trim()
    or was.platform.text.trim() != now.platform.text.trim()
  for old_status in Status.all {
    for new_status in Status.all {
      before = was.run("logs in with a long password", old_status)
      after = now.run("logs in with a very long password", new_status)
      for is_confirmed in [false, true] {
        var answers = Map<Rename, Bool>()
        if is_confirmed {
          answers[Rename { from: before[0].id, to: after[0].id }] = true
        }

        all = rows.compare(before, after, Map.of_pairs([(0, 0), (1, 1)]), answers, [], "")
        var decided = Decisions()
        decided.decide(all, :tolerated)
        expect (judge(all, decided, answers, Unseen {}).outcome == :approved)
          == (is_confirmed or not (is_moved or old_status is :failed | :flaky))
      }
    }
  }
}

// These are written out here, so that a slip in the reader's own list can't change both.
table spellings_of(status: Status) -> Str {
  :passed  => "pass,passed,ok,success,xpass,✓,✔,√"
  :failed  => "fail,failed,failure,error,broken,✗,✘,✕,✖,×"
  :flaky   => ""
  :skipped => "skip,skipped,ignored,pending,disabled,xfail,○,not run,untested,blocked"
}

table after_failing(status: Status) -> Category {
  :passed  => :fixed
  :failed  => :old_failure
  :flaky   => :flaky
  :skipped => :skipped
}

test "in every format, each status word and sign has its own meaning, and only a pass fixes" {
  status = each(Status.failed, :skipped, :passed)
  word = each(spellings_of(status).split(',').list().map(one => Text(one)))
  var reports: List<Text> = [
    "name,status\na,{word}",
    "a\t{word.upper_ascii()}",
    "<testcase name='a' status='{word}'/>",
    "<testcase name='a' result='{word.upper_ascii()}'/>",
  ]

  // A list's status is one word.
  if not word.has(' ') { reports.extend(["{word.upper_ascii()} a", "a ... {word}"]) }
  for report in reports {
    found = read(report)
    expect found.unread.is_empty()
    expect rows_of(read("FAIL a").results, found.results).map(row => row.category)
      == [after_failing(status)]
  }
}

test "nor does any other way of saying that a test didn't run" {
  report = each(
    ["skip", "skipped", "skipping", "todo"].map(word => "ok 1 - a # {word}") + [
      "skip a",
      "<testcase name='a' status='notrun'/>",
      "<testcase name='a'><skipped/></testcase>",
    ]
  )
  expect rows_of(read("FAIL a").results, read(report).results).map(row => row.category)
    == [:skipped]
}

// Lines of a list, most of which have the look of a row, of titles or of XML.
table Lookalike   | text: Str {
  plain_pass      | "a ... ok"
  plain_failure   | "FAIL b\n  got new, ok"
  commas          | "shows loading, success, and empty states ... FAILED"
  commas_pass     | "shows loading, success, and empty states ... ok"
  commas_error    | "handles 404, error, and timeout ... FAILED"
  commas_first    | "PASS handles 404, error, and timeout"
  commas_lead     | "ok, then cancel ... FAILED"
  semicolons      | "✕ saves; ok; closes"
  parameters      | "test_a[1,ok,2] FAILED"
  in_message      | "ERROR pays | state not in (new, ok, done)"
  after_bar       | "pays FAILED | pending"
  after_tab       | "pays FAILED\tok"
  skip_reason     | "SKIP export | disabled"
  same_status     | "ERROR ships | failed"
  quoted          | "FAIL c | \"never closed"
  titles          | "FAIL form shows id, name, status, and date"
  titles_last     | "form shows id, name, status, and date ... FAILED"
  tag             | "<Button /> renders ... ok"
  tags            | "<Menu> opens FAILED - expected <ul>"
  unread_commas   | "shows loading, success, and empty states: failed - timeout"
  unread_bar      | "pays: failed | pending"
  unread_first    | "Failed pays | pending"
  unread_sentence | "shows loading, success, and empty states: failed with a timeout"
  unread_name     | "pays: error in setup | ok"
  unread_verb     | "pays failed | pending"
}

test "a list's lines are read alike wherever they stand" (first: Lookalike, rest: [Lookalike]) {
  text = ([first].list() + rest).map(line => line.text).join("\n")
  (found, below_another) = (read("\n{text}"), read("first ... ok\n{text}"))
  expect found.results == below_another.results[1..] and found.unread == below_another.unread
}

test "among rows too, a first line that says it failed is a failure or is unread" (rows: Few) {
  (line, row) = each(
    (Lookalike.commas, "a, ok"),
    (:parameters, "a,ok"),
    (:after_bar, "a | ok"),
    (:unread_bar, "a | ok"),
  )
  found = read(line.text + "\n{row}".repeat(rows))
  expect found.results.first()?.status == :failed or found.unread.first()?.line == 1
}

// Rows that a list could read in some way too. A ~ parts the cells.
table TableRow | text: Str                        | status: Status | message: Str {
  pass         | "a~passed"                       | :passed        | ""
  loud_pass    | "shows an error~PASS"            | :passed        | ""
  error_name   | "error page loads~passed"        | :passed        | ""
  skip         | "a~skipped~broken on CI"         | :skipped       | "broken on CI"
  failure      | "a~failed~boom"                  | :failed        | "boom"
  loud_failure | "cart: pays~FAILED"              | :failed        | ""
  ends_in_ok   | "a~failed~expected 200 OK"       | :failed        | "expected 200 OK"
  has_error    | "a~failed~db ERROR: no table"    | :failed        | "db ERROR: no table"
  two_lines    | "a~FAIL~\"boom\n  FAIL b\n  c\"" | :failed        | "boom\n  FAIL b\n  c"
}

test "and a table's rows are, with or without titles" (first: TableRow, rest: [TableRow]) {
  rows = [first].list() + rest
  titles = each("", "name~status~message\n", "TEST~STATUS~ERROR\n")
  text = titles + rows.map(row => row.text).join("\n")
  found = read(text.replace("~", each(",", "\t", " | ", ";")))
  expect found.unread.is_empty()
  expect found.results.map(one => (one.id.name[..], one.status, one.message().text[..]))
    == rows.map(row => (row.text.cut('~').0, row.status, row.message))
}

test "a report is XML whatever it has on its first line, even if it's damaged or has no tests" {
  found = read(
    each(
      "<testsuite><testcase name='a'><system-out>status: ok",
      "<testsuite\n  name='a'>\nPASS a",
      "<?xml version='1.0'?>\n<run>\nPASS a\n</run>",
      "<run>the order is PENDING now</run>",
    )
  )
  expect found.results.is_empty()
}

test "a CSV row's failure isn't lost for a name that starts as a list's pass or skip does" {
  name = each("SKIP link", "PASS rate", "OK button", "pass through")
  expect read("{name}{each(",", ";")}failed").results == [results.Result(name, :failed)]
}

test "each word and sign for a failure is noticed before a message, and under a skip" {
  word = each(spellings_of(:failed).split(',').list().map(one => Text(one)))
  found = read("{each("", "SKIP a\n  ")}b: {word} - expected 200 OK")
  expect found.count(:failed) + found.unread.size == 1
}

expect read("login - error page loads,passed")
  == Reading { results: [results.Result("login - error page loads", :passed)] }

test "a row that starts with a tab can be read, though its first word isn't ASCII" {
  name = each("café error page", "✗")
  expect read("a,passed\n\t{name},passed").results
    == [results.Result("a", :passed), results.Result(name, :passed)]
}
