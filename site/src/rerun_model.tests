// A slow, plain model of files, reruns and flaky tests, written from the owner's words.
import ./formats/whole_run
import ./rules/comparison
import ./rules/decisions { Decisions }
import ./rules/rows { Category, Row }
import ./rules/verdict { Unseen, judge }
import ./runs { Round, RunFile }

// These aren't alike, so no rename is guessed.
type Name = cart | mail

table Said | listed: Str  | inside: Str {
  pass     | "PASS $"     | ""
  skip     | "SKIP $"     | "<skipped/>"
  x        | "FAIL $ | x" | "<failure message='x'/>"
  y        | "FAIL $ | y" | "<error>y</error>"
  silent   | "FAIL $"     | "<failure/>"
}

// A line is in the same file as the one before it, in the next file or in the next rerun.
type Start = same_file | new_list | new_report | rerun | another_rerun
data Line { start: Start, name: Name, said: Said }

fn rounds_of(lines: [Line]) -> List<Round> {
  var rounds: List<Round> = [[RunFile { text: "PASS other\n" }]], is_report = false
  for line in lines {
    if line.start != :same_file { is_report = line.start == :new_report }
    if line.start is :rerun | :another_rerun { rounds.push([RunFile {}]) }
    edit round = rounds[rounds.size - 1]
    if line.start is :new_list | :new_report { round.push(RunFile {}) }
    form = if is_report {
      "<testcase name='$'>{line.said.inside}</testcase>"
    } else {
      line.said.listed
    }

    round[round.size - 1].text.add("{form.replace("$", line.name.name)}\n")
  }

  rounds
}

// The attempts of each test of this name.
fn tests_named(name: Name, lines: [Line]) -> List<List<Said>> {
  var rounds: List<List<Said>> = [[]], tests = List<List<Said>>()
  for line in lines {
    if line.start is :rerun | :another_rerun { rounds.push([]) }
    if line.name == name { rounds[rounds.size - 1].push(line.said) }
  }

  for round in rounds {
    if tests.size == 1 and round.size == 1 {
      tests[0].push(round[0])
    } else {
      for said in round { tests.push([said]) }
    }
  }

  tests.map(attempts => attempts.filter(said => said != :skip))
}

fn errors_in(attempts: [Said]) -> List<Said> { attempts.filter(said => said != :pass) }
fn always_fails(attempts: [Said]) -> Bool { not attempts.is_empty() and not attempts.has(:pass) }

fn category_of(before: List<Said>?, after: List<Said>?) -> Category {
  now = after else return :vanished
  was = before else []
  if now.is_empty() { return :skipped }
  if errors_in(now).is_empty() {
    return if before is none { :added } else if always_fails(was) { :fixed } else { :passing }
  }

  if now.has(:pass) { return :flaky }
  if not always_fails(was) { return :new_failure }
  if now.all(error => was.has(error)) { :old_failure } else { :changed }
}

fn rows_of(release: [Line], candidate: [Line]) -> List<Row> {
  (before, after) = (whole_run.read(rounds_of(release)), whole_run.read(rounds_of(candidate)))
  fingerprint =
    candidate.map(line => "{line.start.name} {line.name.name} {line.said.name}").join(",")
  comparison.rows_for(before.results, after.results, Map(), [], fingerprint)
}

test "each attempt in a run's files and reruns is in the result that the model gives it" (
  lines: List<Line>,
) {
  found = whole_run.read(rounds_of(lines))
  expect found.unread.is_empty()
  for name in Name.all {
    attempts = found.results
      .filter(one => one.id.name == name.name)
      .map(one => one.attempts.map(attempt => if attempt.has_failed {
        Said.from_name(attempt.message.text) else :silent
      } else {
        :pass
      }))

    expect attempts == tests_named(name, lines)
  }
}

test "the category and the verdict are the model's, and no rerun hides a failure" (
  release: List<Line>,
  first: List<Line>,
  added: List<Line>,
) {
  // Long runs nearly always share a name, so each short start of them is tried too.
  (was, seen) = (release.first_items(each(1, 2, 3, 9)), first.first_items(each(0, 1, 2, 9)))
  now = seen.list() + added.first_items(each(0, 1, 2))
  var decided = Decisions()
  decided.decide(rows_of(was, seen), :tolerated)
  all = rows_of(was, now)
  is_approved = judge(all, decided, Map(), Unseen {}).outcome == :approved

  var are_settled = true, has_shared_name = false
  for name in Name.all {
    (before, then, after) =
      (tests_named(name, was), tests_named(name, seen), tests_named(name, now))
    for error in errors_in(after.flatten()) {
      expect not is_approved or then.flatten().has(error) or before.flatten().has(error)
    }

    if before.size > 1 or after.size > 1 {
      has_shared_name = true
      expect not is_approved or now == seen or errors_in(after.flatten()).is_empty()
    } else if not (before.is_empty() and after.is_empty()) {
      category = category_of(before.first(), after.first())
      expect all.filter(row => row.pair.id().name == name.name).map(row => row.category)
        == [category]
      errors = errors_in(after.flatten())
      needs_decision = match category {
        :new_failure | :changed => true
        :old_failure | :flaky =>
          errors.any(error => error == :silent or not before.flatten().has(error))
        :skipped | :vanished => not before.flatten().is_empty()
        else => false
      }

      is_tolerated = category == category_of(before.first(), then.first())
        and errors.all(error => then.flatten().has(error))
      if needs_decision and not is_tolerated { are_settled = false }
    }
  }

  if has_shared_name {
    expect are_settled or not is_approved
  } else {
    expect is_approved == are_settled
  }
}
