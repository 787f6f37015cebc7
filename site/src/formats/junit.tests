const report = """
  <?xml version="1.0"?>
  <testsuites><!-- <testcase name="not one"/> -->
    <testsuite name="cart">
      <testcase classname="shop.Cart" name="adds"><system-out>FAIL</system-out></testcase>
      <testcase name='a > b'>
        <failure type="TypeError" message="1 &lt; 2"><![CDATA[at <main> (a.js:1)]]></failure>
      </testcase>
      <testcase name="pays"><error message="boom">IOError: boom</error></testcase>
      <testcase name="ships"><skipped message="no carrier"/></testcase>
      <testcase name="wraps" status="notrun"/>
      <error message="no database"/>
    </testsuite>
  </testsuites>
  """

test "a report's passes, failures, errors and skips are read" {
  expect read(report).results == [
    Result("cart > shop.Cart > adds", :passed),
    Result("cart > a > b", :failed, "TypeError: 1 < 2\nat <main> (a.js:1)"),
    Result("cart > pays", :failed, "IOError: boom"),
    Result("cart > ships", :skipped, "no carrier"),
    Result("cart > wraps", :skipped),
  ]
  expect read(report).unread == [Unread { line: 11, text: "<error> outside any test: no database" }]
}

test "a report that's cut short anywhere is refused" {
  expect read(report[..each(23..report.size)]) fails scan.ParseError { .. }
}

// There are few, so that the parts of a name often repeat.
table Part | text: Str {
  blank    | ""
  cart     | "cart"
  orders   | "orders"
  stamped  | "cart-20270108"
  lettered | "cart-2b"
  dashed   | "cart-"
}

data Case { suites: List<Part>, class: Part, own: Part }

fn Case.xml(self) -> Text {
  opening = @suites.map(suite => "<testsuite name='{suite.text}'>").join("")
  closing = "</testsuite>".repeat(@suites.size)
  "{opening}<testcase classname='{@class.text}' name='{@own.text}'/>{closing}"
}

fn Case.expected_name(self) -> Text {
  var parts = @suites.filter(suite => suite != :stamped or @class != :cart) + [@class, @own]
  parts.retain(part => part != :blank)
  for at in reverse 1..parts.size {
    if parts[at - 1] == parts[at] { parts.remove(at) }
  }

  parts.map(part => part.text).join(" > ")
}

test "a test is named by its own suites, its class and itself" (cases: List<Case>) {
  found = read("<testsuites name='nightly'>{cases.map(one => one.xml()).join("")}</testsuites>")
  expect found.results.map(one => one.id.name) == cases.map(one => one.expected_name())
}

test "a test has failed if anything in it says so" {
  (status, skip) = (each("", "run", "passed", "notrun", "FAILED"), each("", "<skipped/>"))
  error = each("", "<error/>", "<attempt><failure>boom</failure></attempt>")
  found = read("<testcase name='a' status='{status}'>{skip}{error}</testcase>")
  expect found.count(:failed) == Int(status == "FAILED" or error != "")
  expect found.results.size == 1 and found.unread.is_empty()
}

test "a test inside another is a result too" {
  expect read("<testcase name='a'><testcase name='b' status='failed'/></testcase>").results
    == [Result("a", :passed), Result("b", :failed)]
}

test "what's pasted after a report, or between two, is unread" {
  expect read("<testcase name='a'/>\n\nFAIL b\n<testcase name='c'/>\n d,fail\n").unread
    == [Unread { line: 3, text: "FAIL b" }, Unread { line: 5, text: "d,fail" }]
}

test "two errors outside any test can't be dismissed as one" {
  found = read("<testsuite><error>no database</error><error>no disk</error></testsuite>")
  expect found.unread.map(line => line.text)
    == ["<error> outside any test: no database", "<error> outside any test: no disk"]
}

expect read("<testcase name='a' status='run' result='skipped'/>").results == [Result("a", :skipped)]
expect read("<testcase name='a'/><![CDATA[FAIL b]]>").unread == [Unread { line: 1, text: "FAIL b" }]

expect read("<testsuite failures='2'><testcase name='a'><failure/></testcase></testsuite>").unread
  .is_empty()

table Counts | text: Str                       | is_above_zero: Bool {
  absent     | ""                              | false
  zeros      | "errors='0' failures='00'"      | false
  others     | "tests='3' skipped='1'"         | false
  unknown    | "errors='' failures='-1'"       | false
  errors     | "errors='1' failures='0'"       | true
  failures   | "errors='0' failures=' 2 '"     | true
  huge       | "errors='99999999999999999999'" | true
}

table Content | text: Str                                     | is_noticed: Bool {
  passes      | "<testcase name='a' errors='1'/>"             | false
  skips       | "<testcase name='a'><skipped/></testcase>"    | false
  output      | "<system-err>crashed</system-err>"            | false
  breaks      | "<testcase name='a'><failure/></testcase>"    | true
  has_status  | "<testcase name='a' status='failed'/>"        | true
  has_result  | "<testcase name='a' result='error'/>"         | true
  flakes      | "<testcase name='a'><flakyError/></testcase>" | true
  stray_error | "<error>no database</error>"                  | true
}

// Each piece of a report is on a line of its own.
type Piece = open(is_plural: Bool, counts: Counts) | content(Content) | close
data OpenSuite { tag: Text, line: Int, counts: Counts, is_explained: Bool = false }

test "a suite is listed just if nothing inside it explains its counts" (pieces: List<Piece>) {
  var lines = List<Text>(), unclosed = List<OpenSuite>(), wanted = List<(Int?, Text)>()
  for piece in pieces + List.filled(pieces.size, Piece.close) {
    var is_noticed = false
    match piece {
      :open(is_plural, counts) => {
        tag = if is_plural { "testsuites" } else { "testsuite" }
        lines.push("<{tag} name='s{lines.size + 1}' {counts.text}>")
        unclosed.push(OpenSuite { tag, line: lines.size, counts })
      }
      :content(content) => {
        lines.push(content.text)
        is_noticed = content.is_noticed
      }
      :close => {
        suite = unclosed.pop() else continue
        lines.push("</{suite.tag}>")
        is_noticed = suite.counts.is_above_zero and not suite.is_explained
        if is_noticed {
          wanted.push((suite.line, "<{suite.tag} name=\"s{suite.line}\">"))
        }
      }
    }

    if is_noticed {
      for edit outer in unclosed { outer.is_explained = true }
    }
  }

  listed = read(lines.join("\n")).unread.filter(one => not one.text.starts_with("<error>"))
  expect listed.map(one => (one.line, Text(one.text.cut_text(" counts").0))) == wanted
}

const further_tags: List<Text> = ["flakyFailure", "flakyError", "rerunFailure", "rerunError"]

fn outcomes(case: Result) -> List<Text> {
  case.attempts.map(attempt => if attempt.has_failed { attempt.message.gist() } else { "ok" })
}

test "each of four tags is a further failed attempt, whatever else the test did" {
  further = "<% message='x'/><%>y</%>".replace("%", each(further_tags))
  (own, status, wanted) = each(
    ("", Status.flaky, "x y ok"),
    ("<failure>w</failure>", :failed, "w x y"),
    ("<skipped message='w'/>", :failed, "x y"),
  )
  found = read("<testcase name='a'>{each(own + further, further + own)}</testcase>")
  expect found.results.map(one => (one.status, outcomes(one).join(" "))) == [(status, Text(wanted))]
  expect found.unread.is_empty()
}

test "a further attempt has the error that a failure would, whatever its output is" {
  (tag, trace) = (each(further_tags), "IOError: boom\n\tat shop.Cart.pay(Cart.java:4)")
  output = "<system-out>try <b>1</b></system-out><system-err><![CDATA[TypeError]]></system-err>"
  inside = each("{trace}{output}", "\n {output}\n <stackTrace>{trace}</stackTrace>\n")
  found =
    read("<testcase name='a'><{tag} type='IOError' message='boom'>{inside}</{tag}></testcase>")
  expect outcomes(found.results[0]) == ["IOError: boom", "ok"]
}

test "a further attempt outside any test is unread" {
  tag = each(further_tags)
  expect read("<testsuite><testcase name='a'/><{tag} message='boom'/></testsuite>").unread
    == [Unread { line: 1, text: "<{tag}> outside any test: boom" }]
}
