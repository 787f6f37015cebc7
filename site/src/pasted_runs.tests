// From the text that's pasted to the verdict that's shown.
import test_tabs { BrowserTab, css, open_tab }
import ./page_helpers {
  change_candidate, counts, drop, members, open_with, outcome, press, reasons, report, run_zone,
}

with test_tabs

test "README.md's first comparison goes as it says" {
  tab = open_with(
    """
      PASS logs in
      PASS pays by card
      FAIL prints a receipt | no printer
      FAIL sends an email | timeout after 30 s
      """,
    """
      PASS logs in
      FAIL pays by card | card declined
      PASS prints a receipt
      FAIL sends an email | timeout after 31 s
      """,
  )
  expect counts(tab) == ["New failure 1", "Old failure 1", "Fixed 1", "Passing 1"]
  expect outcome(tab) == "Not approved yet"
  expect reasons(tab)
    == ["1 new failure is undecided", "1 old failure carries over", "1 test is fixed"]
  expect tab.texts(css(".triage h2"))[0] == "New breakage"
  expect tab.texts(css(".group h3"))[0] == "card declined"
  press(tab, 1, "Blocking")
  expect outcome(tab) == "Blocked" and reasons(tab)[0] == "1 test is marked blocking"
  press(tab, 1, "Tolerated")
  expect outcome(tab) == "Approved" and reasons(tab)[0] == "1 test is tolerated"
  expect report(tab).lines()[0] == "Verdict on Candidate: Approved"
}

// Each test with its category, as the table of all results has them.
fn categories(tab: BrowserTab) -> List<Text> {
  tab.click("All results")
  names = tab.texts(css(".results .test-name"))
  badges = tab.texts(css(".results tbody .category-badge"))
  List.filled_by(names.size, at => "{names[at]}: {badges[at]}")
}

fn suite(name: Str, inside: Str) -> Text { "<testsuite name='{name}'>{inside}</testsuite>" }

test "namesakes in two suites are two tests" {
  start = "<testcase classname='test' name='rejects bad input'>"
  passes = "{start}</testcase>"
  breaks = "{start}<failure message='Missing expected exception'/></testcase>"
  tab = open_with(
    suite("cart", breaks) + suite("orders", passes),
    suite("cart", passes) + suite("orders", breaks),
  )
  expect outcome(tab) == "Not approved yet"
  expect categories(tab)
    == ["orders > test > rejects bad input: New failure", "cart > test > rejects bad input: Fixed"]
}

test "a suite that's stamped with the time of its run is no rename" {
  adds = "<testcase classname='shop.Cart' name='adds'/>"
  tab = open_with(suite("shop.Cart", adds), suite("shop.Cart-20270108104200", adds))
  expect categories(tab) == ["shop.Cart > adds: Passing"]
}

test "a change in any column of the error is a changed failure" {
  header = "name,status,exception,ErrorMessage,seconds"
  tab = open_with(
    "{header}\na,fail,TypeError,request failed,3",
    "{header}\na,fail,TimeoutError,request failed,4",
  )
  expect outcome(tab) == "Not approved yet" and reasons(tab) == ["1 changed failure is undecided"]
  change_candidate(tab, "{header}\na,fail,TypeError,request failed,4")
  expect outcome(tab) == "Approved" and reasons(tab) == ["1 old failure carries over"]
}

test "an old failure with no message withholds approval until it's decided" {
  (release, candidate) = each(
    ("Test,Result,Comment\na,Failed,TypeError", "Test,Result,Comment\na,Failed,IOError"),
    ("FAIL a", "FAIL a"),
  )
  tab = open_with(release, candidate)
  expect outcome(tab) == "Not approved yet"
  expect reasons(tab) == ["1 failure has no message to compare"]
  expect tab.texts(css(".tally")) == ["Old failure × 1"]
    and tab.texts(css(".waiting")) == ["Groups"]
  expect tab.has_text(css(".group"), "needs a decision")
  press(tab, 1, "Tolerated")
  expect outcome(tab) == "Approved" and reasons(tab) == ["1 test is tolerated"]
  expect not tab.has_text(css(".group"), "needs a decision")
}

test "another error code is a change, and another order number isn't" {
  tab = open_with(
    "FAIL a | failed with ERR_1045\nFAIL b | error #1045\nFAIL c | order #48213 is late",
    "FAIL a | failed with ERR_2013\nFAIL b | error #1146\nFAIL c | order #50001 is late",
  )
  expect categories(tab) == ["a: Changed", "b: Changed", "c: Old failure"]
}

fn failure(name: Str, text: Str) -> Text {
  "<testcase name='{name}'><failure><![CDATA[{text}]]></failure></testcase>"
}

test "failures that differ only in their stack lines are one group" {
  tab = open_with(
    "PASS a\nPASS b\nPASS c",
    failure("a", "Error: no config\n    at Array.map (<anonymous>) \{")
      + failure("b", "Error: no config\n    at async Promise.all (index 0) \{")
      + failure("c", "Error: no config\n    at load (shop.js:4:7)"),
  )
  expect tab.texts(css(".group h3")) == ["Error: no config"]
  expect tab.texts(css(".tally")) == ["New failure × 3"]
}

const tap_list = """
  ok 1 - adds
    ---
    duration_ms: 3.249577
    ...
  not ok 2 - syncs
    ---
    duration_ms: 1.387136
    location: '/app/shop.test.js:12:2'
    error: 'no config'
    name: 'RangeError'
    stack: |-
      TestContext.<anonymous> (/app/shop.test.js:12:24)
      async Promise.all (index 0)
    ...
  """

test "a block's duration, location and stack are shown, but only its other entries are compared" {
  // It draws the table and a dialog in Chromium, and nears 30 s on a busy machine.
  set_time_limit(120s)
  rerun = tap_list
    .replace("3.249577", "2.5")
    .replace("1.387136", "0.912")
    .replace("shop.test.js:12:2'", "sync.test.js:20:2'")
    .replace("async Promise.all (index 0)", "Array.map (<anonymous>)")
  tab = open_with(tap_list, rerun)
  expect reasons(tab) == ["1 old failure carries over"] and outcome(tab) == "Approved"
  expect categories(tab) == ["syncs: Old failure", "adds: Passing"]
  expect tab.texts(css(".results samp")) == ["error: 'no config' name: 'RangeError'"]

  tab.click("syncs")
  for part in ["duration_ms: 0.912", "sync.test.js:20:2", "no config", "Array.map"] {
    expect tab.has_text(css("dialog"), part)
  }

  tab.click("Close")
  change_candidate(tab, rerun.replace("RangeError", "TypeError"))
  expect reasons(tab) == ["1 changed failure is undecided"]
}

fn late_at(times: [Str]) -> Text {
  List.filled_by(times.size, at => "FAIL t{at} | late at {times[at]}").join("\n")
}

test "failures that differ only in their timestamps are old ones, in one group" {
  tab = open_with(
    late_at([
      "2027-01-07 09:15",
      "2027-01-07T09:15Z",
      "07.01.2027 09:15:00",
      "Fri Dec 18 09:15:02 UTC 2026",
    ]),
    late_at([
      "2027-01-08 10:42",
      "2027-01-08T10:42Z",
      "08.01.2027 10:42:00",
      "Fri Jan 08 10:15:02 UTC 2027",
    ]),
  )
  expect outcome(tab) == "Approved"
  expect tab.texts(css(".tally")) == ["Old failure × 4"]
  expect tab.texts(css(".group h3")) == ["late at time"]
}

fn logins(cells: [Str]) -> Text {
  "Test,Browser,Result,Error\n" + cells.map(rest => "login,{rest}").join("\n")
}

test "a failure in a browser that's no longer run isn't fixed" {
  tab = open_with(
    logins(["Safari,Failed,boom", "Chrome,Passed,"]),
    logins(["Chrome,Passed,", "Firefox,Passed,"]),
  )
  expect outcome(tab) == "Not approved yet"
  expect categories(tab) == ["Firefox > login: Renamed", "Chrome > login: Passing"]
  tab.click("Edit runs")
  expect tab.count(css(".ignored")) == 0
}

test "a failure that moves to another browser is a new one" {
  tab = open_with(
    logins(["Safari,Failed,boom", "Chrome,Passed,"]),
    logins(["Safari,Passed,", "Chrome,Failed,boom"]),
  )
  expect outcome(tab) == "Not approved yet"
  expect categories(tab) == ["Chrome > login: New failure", "Safari > login: Fixed"]
}

test "a test has one name, however its table's columns are titled and ordered" {
  tab = open_with(
    "Class Name,name,File,status,Log file\nCart,adds,t.py,pass,a.log",
    "file,test_suite,classname,name,status\nt.py,Cart,Cart,adds,pass",
  )
  expect categories(tab) == ["t.py > Cart > adds: Passing"]
  tab.click("Edit runs")
  expect tab.texts(css(".ignored")) == [`Column "Log file" was ignored.`]
}

test "a failure that moves to another suite of a nested list is a new one" {
  release = """
    # Subtest: cart
        not ok 1 - rejects
          boom
    not ok 1 - cart
      1 subtest failed
    # Subtest: orders
        not ok 1 - lists
          no db
        ok 2 - rejects
    not ok 2 - orders
      1 subtest failed
    """
  candidate = """
    # Subtest: cart
        ok 1 - rejects
    ok 1 - cart
    # Subtest: orders
        ok 1 - lists
        not ok 2 - rejects
          boom
    not ok 2 - orders
      1 subtest failed
    """
  tab = open_with(release, candidate)
  expect outcome(tab) == "Not approved yet"
  expect categories(tab) == [
    "orders > rejects: New failure",
    "orders: Old failure",
    "cart > rejects: Fixed",
    "cart: Fixed",
    "orders > lists: Fixed",
  ]
}

test "a nested result is named by all that enclose it, and a stray one keeps its name" {
  run = """
    # Subtest: cart
            ok 1 - adds
        ok 1 - items
    ok 1 - cart
        ok 1 - stray
    """
  expect categories(open_with(run, run))
    == ["cart > items > adds: Passing", "cart > items: Passing", "cart: Passing", "stray: Passing"]
}

test "a failure that's indented under a skipped test is a new one" {
  tab = open_with("SKIP a\nPASS c", "SKIP a\n  b ... FAILED\nPASS c")
  expect outcome(tab) == "Not approved yet" and reasons(tab) == ["1 new failure is undecided"]
  expect members(tab, 1) == ["b"]
}

fn with_output(message: Str, output: Str) -> Text {
  "<testcase name='b'><failure message='{message}'/><system-out>{output}</system-out></testcase>"
}

test "an old failure that says only Failed withholds approval until it's decided" {
  tab = open_with(with_output("Failed", "TypeError: x"), with_output("Failed", "IOError: y"))
  expect outcome(tab) == "Not approved yet" and counts(tab) == ["Old failure 1"]
  expect reasons(tab) == ["1 failure has no message to compare"]
  expect tab.has_text(css(".group"), "needs a decision")
  press(tab, 1, "Tolerated")
  expect outcome(tab) == "Approved"
}

test "one that says more carries over, whatever its output is" {
  tab = open_with(
    with_output("Failed to pay", "TypeError: x"),
    with_output("Failed to pay", "IOError: y"),
  )
  expect outcome(tab) == "Approved" and reasons(tab) == ["1 old failure carries over"]
}

test "a suite that crashed is listed, and the report around it isn't" {
  passes = suite("C", "<testcase name='a'/>")
  tab = open_with(
    "<testsuites>{passes}</testsuites>",
    "<testsuites errors='1'>{passes}\n<testsuite name='D' errors='1'/></testsuites>",
  )
  expect outcome(tab) == "Not approved yet"
  expect tab.texts(css(".unread li"))
    == [`Candidate, line 2: <testsuite name="D"> counts an error or a failure, but shows none`]
}

test "a change in a message's line that starts with PENDING is a changed error" {
  tab = open_with(
    "FAIL t\n  bad state\n  PENDING != SHIPPED",
    "FAIL t\n  bad state\n  PENDING != CANCELLED",
  )
  expect outcome(tab) == "Not approved yet" and counts(tab) == ["Changed 1"]
  expect tab.texts(css(".run-title small")) == ["1 result", "1 result"]
}

test "a failure that's now Blocked or XFAIL is skipped, and isn't fixed" {
  tab = open_with("name,status\na,fail\nb,fail\nc,pass", "name,status\na,Blocked\nb,XFAIL\nc,pass")
  expect outcome(tab) == "Not approved yet" and counts(tab) == ["Skipped 2", "Passing 1"]
}

// The rest are lists and tables whose lines could be taken for something else.

test "a failure whose message has a word such as OK withholds approval" {
  line = each(
    "pays by saved card: failed - expected 200 OK",
    "pays by saved card: error - response was not OK",
    "pays by saved card: failed | status: ok",
    "Failed pays by saved card | expected 200 OK",
    "refunds: failed (order still PENDING)",
    "OK button closes: failed (timeout)",
    "shows the SKIP button: failed - timeout",
  )
  tab = open_with("logs in: passed\npays by saved card: passed", "logs in: passed\n{line}")
  expect outcome(tab) == "Not approved yet" and counts(tab) == ["Vanished 1", "Passing 1"]
  expect tab.texts(css(".unread li")) == ["Candidate, line 2: {line}"]
}

test "a pass may still have a word for a failure in its name" {
  run = "failed login is logged ... ok\nerror page loads: passed\nPASS payment: failed"
  tab = open_with(run, run)
  expect counts(tab) == ["Passing 3"] and outcome(tab) == "Approved"
}

test "a failure that's alone in its file is no table's row" {
  name = "shows loading, success, and empty states"
  tab = open_with("{name} ... ok", "{name} ... FAILED")
  expect counts(tab) == ["New failure 1"] and outcome(tab) == "Not approved yet"
}

test "nor is one in a second file" {
  line = each(
    "ERROR pays | state not in (new, ok, done)",
    "test_api.py::test_state FAILED - assert state in (new, ok, done)",
    "pays FAILED | pending",
  )
  tab = open_tab("/")
  tab.click("Paste your runs")
  tab.type("Last release's results", "PASS a")
  drop(tab, run_zone("candidate"), [("1.txt", "PASS a"), ("2.txt", line)])
  tab.click("Compare")
  expect counts(tab) == ["New failure 1", "Passing 1"] and outcome(tab) == "Not approved yet"
}

test "a list's first line doesn't spoil the rest" {
  (candidate, wanted) = each(
    ("SKIP export | disabled\nPASS a\nFAIL b | x", "New failure 1, Skipped 1, Passing 1"),
    ("PASS handles 404, error, and timeout\nPASS a", "Added 1, Passing 1"),
    ("FAIL form shows id, name, status, and date\nPASS a", "New failure 1, Passing 1"),
    ("<Button /> renders ... ok\na ... ok", "Added 1, Passing 1"),
  )
  tab = open_with("PASS a", candidate)
  expect counts(tab).join(", ") == wanted and tab.count(css(".unread li")) == 0
}

test "tables with no titles are still read" {
  separator = each(",", " | ")
  tab = open_with(
    "a,passed\nb,passed".replace(",", separator),
    "a,passed\nb,failed,boom".replace(",", separator),
  )
  expect counts(tab) == ["New failure 1", "Passing 1"] and tab.count(css(".unread li")) == 0
  expect tab.texts(css(".group h3")) == ["boom"]
}

test "a pass or a skip is counted if its word for a failure can only be part of a name" {
  (line, wanted) = each(
    ("shows an error: ok", "Added 1"),
    ("errors: shows a hint - passed", "Added 1"),
    ("t.py::test_x SKIPPED (no printer)", "Skipped 1"),
  )
  tab = open_with("PASS a", "PASS a\n{line}")
  expect counts(tab) == [wanted, "Passing 1"] and outcome(tab) == "Approved"
}

test "it's listed if the line can't settle that, though it may be honest" {
  line = each(
    "auth: error page loads ... ok",
    "error handling: retries ... ok",
    "t.py::test_x SKIPPED (known failure: bug 12)",
  )
  tab = open_with("PASS a", "PASS a\n{line}")
  expect counts(tab) == ["Passing 1"] and outcome(tab) == "Not approved yet"
  expect tab.texts(css(".unread li")) == ["Candidate, line 2: {line}"]
}

test "a file with as many rows as list's lines is a table, whose first row is doubted" {
  tab = open_with("PASS a", "pays FAILED | pending\na | passed")
  expect counts(tab) == ["Skipped 1", "Passing 1"] and outcome(tab) == "Not approved yet"
  expect tab.texts(css(".unread li")) == ["Candidate, line 1: pays FAILED | pending"]
}

test "one with fewer rows is a list" {
  tab = open_with("PASS a", "a | passed\npays FAILED | pending\nships FAILED | pending")
  expect counts(tab) == ["New failure 2", "Vanished 1"] and outcome(tab) == "Not approved yet"
  expect tab.texts(css(".unread li")) == ["Candidate, line 1: a | passed"]
}

test "with no titles, a message is the rest of its row" {
  tab = open_with("PASS a", "a;passed\nb;failed;no; really")
  expect counts(tab) == ["New failure 1", "Passing 1"] and outcome(tab) == "Not approved yet"
  expect tab.texts(css(".group h3")) == ["no; really"] and tab.count(css(".unread li")) == 0
}
