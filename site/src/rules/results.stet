// What one run says about each of its tests.
import ./messages { Message }

pub table Status | label: Str {
  failed         | "Failed"
  flaky          | "Flaky"
  skipped        | "Skipped"
  passed         | "Passed"
}

// A run may have several tests of one name. `repeat` counts those that came before this one.
pub data TestId { name: Text, repeat: Int = 0 }

pub fn TestId.label(self) -> Text {
  if @repeat == 0 { @name } else { "{@name} (#{@repeat + 1})" }
}

// What a table says that a test ran on.
pub data Environment { browser: Text = "", platform: Text = "" }

// `file` is empty in a run that's just one pasted text.
pub data Attempt { has_failed: Bool, message: Message = Message {}, file: Text = "" }

// A skip isn't an attempt, so only a test that has none has a `skip_reason`.
pub type Result {
  pub id: TestId,
  pub readonly status: Status,
  pub readonly attempts: List<Attempt>,
  pub readonly skip_reason: Message = Message {},
  pub environment: Environment = Environment {},
}
  // So a test is flaky just if it both failed and passed, and skipped just if it never ran.
  claim (@status is :failed | :flaky) == @attempts.any(attempt => attempt.has_failed)
  claim (@status is :passed | :flaky) == @attempts.any(attempt => not attempt.has_failed)

pub fn Result.new(name: Str, status: Status, message: Str = "") -> Result {
  Result.of(name, status, Message.of_parts([message]))
}

pub fn Result.of(name: Str, status: Status, take message: Message) -> Result {
  id = TestId { name }
  if status == :skipped {
    return Result { id, status, attempts: [], skip_reason: message }
  }

  var attempts: List<Attempt> = [Attempt { has_failed: status != :passed, message }]
  if status == :flaky { attempts.push(Attempt { has_failed: false }) }
  Result { id, status, attempts }
}

pub fn Result.add_attempts(edit self, further: [Attempt]) {
  claim @id == old @id and @attempts == old @attempts + further

  if further.is_empty() { return }
  @attempts.extend(further)
  @status = status_of(@attempts)
  @skip_reason = Message {}
}

pub fn Result.set_file(edit self, file: Str) {
  for edit attempt in @attempts { attempt.file = file }
}

fn status_of(attempts: [Attempt]) -> Status {
  match (
    attempts.any(attempt => attempt.has_failed),
    attempts.any(attempt => not attempt.has_failed),
  ) {
    (true, true) => :flaky
    (true, false) => :failed
    (false, true) => :passed
    (false, false) => :skipped
  }
}

// What's said of its first failure, or else of its first pass, or else of why it was skipped.
pub fn Result.message(self) -> read Message {
  if @attempts.first_where(attempt => attempt.has_failed) is some(failed) { return failed.message }
  if @attempts.first() is some(passed) { passed.message } else { @skip_reason }
}

pub spec fn Result.differs_only_in_id(self, other: Result) -> Bool {
  self == Result { ..other, id: @id }
}

pub spec fn have_own_ids(run: [Result]) -> Bool {
  every later in 0..run.size {
    every earlier in 0..later { run[earlier].id != run[later].id }
  }
}

pub spec fn numbers_only_namesakes(run: [Result]) -> Bool {
  every one in run {
    one.id.repeat == 0 or run.count(other => other.id.name == one.id.name) > 1
  }
}

// Gives each result an id of its own, so that a decision about one never covers its namesake.
pub fn number_repeats(edit results: [Result]) {
  claim have_own_ids(results) and numbers_only_namesakes(results)
  claim every at in 0..results.size {
    was = (old results)[at]
    results[at] == Result { ..was, id: TestId { name: was.id.name, repeat: results[at].id.repeat } }
  }

  var seen = Map<Text, Int>()
  for at, edit each in results {
    invariant every done in 0..at {
      results[done].id.repeat < (seen.get(results[done].id.name) else 0)
    }

    invariant every name: Text {
      (seen.get(name) else 0) == results[..at].count(one => one.id.name == name)
    }

    invariant every done in 0..at { results[done].id.repeat >= 0 }
    invariant have_own_ids(results[..at])

    each.id.repeat = seen.get(each.id.name) else 0
    seen.increment(each.id.name)
  }
}

// The names that either run has more than once.
pub fn shared_names(before: [Result], after: [Result]) -> Set<Text> {
  repeated_names(before).union(repeated_names(after))
}

fn repeated_names(run: [Result]) -> Set<Text> {
  claim every name: Text {
    result.has(name) == (run.count(one => one.id.name == name) > 1)
  }

  var seen = Set<Text>(), repeated = Set<Text>()
  for at, one in run {
    invariant every name: Text {
      times = run[..at].count(other => other.id.name == name)
      seen.has(name) == (times > 0) and repeated.has(name) == (times > 1)
    }

    if not seen.add(one.id.name) { repeated.add(one.id.name) }
  }

  repeated
}

test "tests that share a name are numbered in order" {
  var results = [Result("a", :passed), Result("b", :passed), Result("a", :failed)]
  number_repeats(edit results)
  expect results.map(each => each.id.label()) == ["a", "b", "a (#2)"]
}
