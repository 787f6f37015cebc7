// The sentences that the page and its report share.
import ./formats/reading { Column, Reading, Unread }
import ./rules/blocking { BlockedTest }
import ./rules/groups { Group, OtherKind }
import ./rules/headlines { Headline }
import ./rules/results { Status }
import ./rules/rows { Cause, Row }
import ./rules/verdict { Reason }
import ./runs { Side }

pub fn reason(given: Reason) -> Text {
  (one, many) = match given.ground {
    :blocking => ("test is marked blocking", "tests are marked blocking")
    :undecided_new => ("new failure is undecided", "new failures are undecided")
    :undecided_changed => ("changed failure is undecided", "changed failures are undecided")
    :undecided_flaky => ("flaky test is undecided", "flaky tests are undecided")
    :undecided_stopped =>
      ("test that stopped running is undecided", "tests that stopped running are undecided")
    :no_message => ("failure has no message to compare", "failures have no message to compare")
    :shared_name =>
      ("failure shares its name with another test", "failures share their names with other tests")
    :unconfirmed_rename =>
      ("failing test's rename is unconfirmed", "failing tests' renames are unconfirmed")
    :unconfirmed_move => (
      "test's change of browser or platform is unconfirmed",
      "tests' changes of browser or platform are unconfirmed",
    )
    :unread_lines => ("line or file wasn't understood", "lines or files weren't understood")
    :unreadable_save => return "What was saved can't be read"
    :nothing_ran => return "No test ran in the candidate"
    :tolerated => ("test is tolerated", "tests are tolerated")
    :old_failure => ("old failure carries over", "old failures carry over")
    :old_flaky => ("flaky test carries over", "flaky tests carry over")
    :fixed => ("test is fixed", "tests are fixed")
  }

  given.count.with_noun(one, many)
}

pub fn blocked_test(given: BlockedTest) -> Text {
  "{given.label()} ({given.status?.name else "missing"})"
}

pub fn status(given: Status?) -> Str { given?.label else "Absent" }

pub fn totals(found: Reading) -> Text {
  if found.results.is_empty() { return "No results yet" }
  parts = Status.all
    .filter(each => each != :flaky or found.count(each) > 0)
    .map(each => "{found.count(each).with_commas()} {each.name}")
  "{found.results.size.with_noun("result", "results")}: {parts.join(", ")}"
}

pub fn whereabouts(side: Side, unread: Unread) -> Text {
  var words = Text(side.title)
  if not unread.file.is_empty() { words.add(", {unread.file}") }
  if unread.line is some(line) { words.add(", line {line}") }
  words
}

pub fn ignored(columns: [Column]) -> Text {
  names = columns
    .map(column => if column.title.is_empty() { "{column.number}" } else { "\"{column.title}\"" })
    .join(", ")
  if columns.size == 1 { "Column {names} was ignored." } else { "Columns {names} were ignored." }
}

// What leads a title.
pub fn cause(given: Cause, headline: Headline) -> Text {
  match given {
    :error(kind) => if kind.pattern.is_empty() {
      "Failed with no message"
    } else {
      shortened(headline.lead)
    }
    :vanished(true) => "Was failing, and is now missing"
    :vanished(false) => "Was passing, and is now missing"
    :skipped(true) => "Was failing, and is now skipped"
    :skipped(false) => "Was passing, and is now skipped"
  }
}

// What follows that, if anything does.
pub fn rest_of(headline: Headline) -> Text {
  if headline.rest.is_empty() { "" } else { " · {shortened(headline.rest)}" }
}

// A message may have a whole snapshot in it. The test's own dialog shows it all.
pub fn shortened(text: Str) -> Text {
  start = text.first_chars(240)
  if start.size < text.size { "{start}…" } else { text }
}

pub fn whole_cause(given: Cause, headline: Headline) -> Text {
  cause(given, headline) + rest_of(headline)
}

pub fn title(group: Group) -> Text {
  causes = group.causes()
  first = whole_cause(causes[0].0, causes[0].1)
  if causes.size == 1 { first } else { "{first} (and {causes.size - 1} more)" }
}

// Ties go in order of the text that's shown.
pub fn commonest_first(kinds: [OtherKind]) -> List<OtherKind> {
  kinds.sorted_by(kind => (-kind.tests, whole_cause(kind.cause, kind.headline)))
}

pub fn some_names(members: [Row]) -> Text {
  first = members[0].pair.id().label()
  if members.size == 1 { first } else { "{first}, and {(members.size - 1).with_commas()} more" }
}

pub fn meaning(row: Row) -> Str {
  match row.category {
    :old_failure if row.lacks_message => "Still fails, with no message to compare"
    :new_failure if row.pair.was(:flaky) => "Fails every attempt, and didn't before"
    :passing if row.pair.was(:flaky) => "Passes every attempt"
    else => row.category.meaning
  }
}

pub fn attempts(row: Row) -> Text? {
  made = (try row.pair.after).attempts.size
  if made > 1 and row.pair.fails_now() {
    "failed {row.failures.size} of {made} attempts"
  } else {
    none
  }
}

// What's worth knowing about a test, beyond its category.
pub fn history(row: Row) -> Text? {
  before = row.pair.before else return "new test"
  match row.pair.tie {
    :guessed => "probably renamed from {before.id.label()}"
    :confirmed => "renamed from {before.id.label()}"
    :same_name | :alone => if before.status is :skipped | :flaky {
      "was {before.status.name}"
    } else {
      none
    }
  }
}
