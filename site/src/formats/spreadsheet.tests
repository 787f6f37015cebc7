import ../rules/helpers { rows_of }
import ./choice

fn read_table(text: Str) -> Reading {
  :table(layout, doubtful_line) = choice.format_of(text) else panic("it's a table")
  read(text, layout, doubtful_line)
}

test "columns are found by their titles, and a message can have several lines" {
  text = """
    Result,Suite,Test name,Time,Error message
    passed,cart,adds,0.1
    Failed,cart,pays,0.2,"no, ""really""
      at pay"
    flaky,cart,ships
    """
  found = read_table(text)
  expect found.results
    == [Result("cart > adds", :passed), Result("cart > pays", :failed, "no, \"really\"\n  at pay")]
  expect found.unread == [Unread { line: 5, text: "flaky,cart,ships" }]
}

test "a table needs no header" {
  text = each("a,fail,got 1, not 2", "FAIL\ta\tgot 1, not 2", "a | failed | got 1, not 2")
  expect read_table(text).results == [Result("a", :failed, "got 1, not 2")]
}

expect choice.format_of("FAIL a | got 1, not 2") is :list
expect read_table("a,fail,\"never closed\nb,fail") fails csv.ParseError { line: 1, .. }

expect read_table("name,status,error\na,fail,got 1, not 2").results[0].message().text
  == "got 1, not 2"

table Title | text: Str          | is_message: Bool {
  message   | "message"          | true
  error     | "Last ERROR"       | true
  exception | "ExceptionType"    | true
  failure   | "failure_text"     | true
  reason    | "Why, or reason"   | true
  detail    | "Details"          | true
  comment   | "Comment"          | false
  seconds   | "Time, in seconds" | false
}

// A table of one failure. Its name and status come after the first `lead` of the other columns.
fn table_of(titles: [Title], cells: [Text], lead: u8) -> Reading {
  at = min(Int(lead), titles.size)
  quoted = titles.map(title => "\"{title.text}\"")
  header = quoted[..at].list() + ["name", "status"] + quoted[at..]
  row = cells[..at].list() + ["a", "fail"] + cells[at..]
  read_table("{header.join(",")}\n{row.join(",")}")
}

test "a difference counts just when it's in a message's column" (titles: List<Title>, lead: u8) {
  cells = List.filled_by(titles.size, at => "cell {at}")
  before = table_of(titles, cells, lead).results
  var wanted = List<Text>()
  for at, title in titles {
    if title.is_message { wanted.push(cells[at]) }
    var edited = copy cells
    edited[at] = "other"
    rows = rows_of(before, table_of(titles, edited, lead).results)
    expect rows.map(row => row.category) == [if title.is_message { :changed } else { :old_failure }]
  }

  expect before.map(one => one.message().text) == [wanted.join("\n")]
}

test "every column is read, or is named as ignored" (titles: List<Title>, lead: u8) {
  found = table_of(titles, titles.map(_ => Text("cell")), lead)
  expect found.ignored_columns.map(ignored => ignored.title)
    == titles.filter(title => not title.is_message).map(title => Text(title.text))
}

test "pytest's output in one column doesn't hide another column" {
  before = read_table("name,status,exception,details\na,fail,TypeError,E   no answer").results
  after = read_table("name,status,exception,details\na,fail,IOError,E   no answer").results
  expect rows_of(before, after)[0].category == :changed
}

type Scope = browser | platform | file | suite | class

// A % stands for a scope's word.
table Spelling | text: Str     | is_match: Bool {
  bare         | "%"           | true
  spaced       | "Test % Name" | true
  joined       | "test%name"   | true
  underscored  | "_TEST__%_"   | true
  named        | "% name"      | true
  other_lead   | "Log %"       | false
  other_end    | "% version"   | false
  swapped      | "name % test" | false
}

// "a" is also the name of the table's test.
table Cell | text: Str {
  blank    | " "
  own_name | "a"
  padded   | " x "
  plain    | "x"
  other    | "y"
}

data Scoped { scope: Scope, spelling: Spelling, is_upper: Bool, cell: Cell }

fn Scoped.title(self) -> Text {
  @spelling.text.replace("%", if @is_upper { @scope.name.upper_ascii() } else { @scope.name })
}

fn scope_in(drawn: [Scoped], scope: Scope) -> Text {
  matching = drawn.filter(one => one.scope == scope and one.spelling.is_match)
  reading.joined_name(matching.map(one => Text(one.cell.text.trim())))
}

test "a test is named by every column that says where it ran" (left: [Scoped], right: [Scoped]) {
  header = left.map(one => one.title()) + ["name", "status"] + right.map(one => one.title())
  row = left.map(one => one.cell.text) + ["a", "pass"] + right.map(one => one.cell.text)
  found = read_table("{header.join(",")}\n{row.join(",")}")

  drawn = left.list() + right
  var name = "a", following = "a"
  for one in reverse drawn.sorted_by(other => Int(other.scope)) {
    part = one.cell.text.trim()
    if one.spelling.is_match and part != "" and part != following {
      name = "{part} > {name}"
      following = part
    }
  }

  var wanted = Result(name, :passed)
  wanted.environment = Environment {
    browser: scope_in(drawn, :browser),
    platform: scope_in(drawn, :platform),
  }

  expect found.results == [wanted]
  expect found.ignored_columns.map(ignored => ignored.title)
    == drawn.filter(one => not one.spelling.is_match).map(one => one.title())
}

expect read_table("name,status,browser\na,pass").results == [Result("a", :passed)]

test "a row is also unread if it has a second status, or a cell under no title" {
  (header, row) = each(
    ("Test,Status,Result", "a,OK,Failed"),
    ("name,status,message,time", "a,fail,request failed, IOError,0.3"),
  )
  found = read_table("{header}\n{row}")
  expect found.results.size == 1 and found.unread == [Unread { line: 2, text: row }]
}

expect read_table("\tname\tstatus\n0\ta\tfail").results == [Result("a", :failed)]

test "blank lines and untitled columns change no result" {
  (separator, above) = (each("\t", ",", ";", "|"), each("", "\n", " \n\t\n"))
  var header: List<Text> = ["name", "status", "error"], row: List<Text> = ["a", "fail", "boom"]
  at = each(0..=3)
  header.insert(at, "")
  row.insert(at, "7")
  found = read_table("{above}{header.join(separator)}\n{row.join(separator)}")
  expect found.results == [Result("a", :failed, "boom")] and found.unread.is_empty()
}
