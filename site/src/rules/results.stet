// What one run says about each of its tests.
import ./errors
import ./headlines { Outline }

pub table Status | label: Str {
  failed         | "Failed"
  skipped        | "Skipped"
  passed         | "Passed"
}

// A run may have several tests of one name. `repeat` counts those that came before this one.
pub data TestId { name: Text, repeat: Int = 0 }

pub fn TestId.label(self) -> Text {
  if @repeat == 0 { @name } else { "{@name} (#{@repeat + 1})" }
}

// What a table says that a test ran on.
pub data Target { browser: Text = "", platform: Text = "" }

// `message` is what's shown. `error_parts` has the parts of it that are compared, such as each of a
// table's cells, so that what's in one can't hide another. A block's error also has an `outline`.
pub data Result {
  id: TestId,
  status: Status,
  message: Text,
  error_parts: List<Text>,
  outline: Outline? = none,
  target: Target = Target {},
}

pub fn Result.new(name: Str, status: Status, message: Str = "") -> Result {
  Result.of_parts(name, status, [message])
}

pub fn Result.of_parts(name: Str, status: Status, parts: [Text]) -> Result {
  error_parts = parts.filter(part => not part.is_empty())
  Result { id: TestId { name }, status, message: error_parts.join("\n"), error_parts }
}

pub fn Result.gist(self) -> Text {
  @error_parts.map(part => errors.gist(part)).filter(part => not part.is_empty()).join(" ")
}

// Whether its message says more than that it failed.
pub fn Result.has_message(self) -> Bool {
  claim if result {
    not @gist().is_empty()
      and @gist().lower_ascii() is not "failed" | "failure" | "error" | "test failed"
  }

  not is_bare(@gist()) and not (@outline?.sole_text() is some(text) and is_bare(text))
}

// A JUnit error that has only a type is read with a colon after it.
fn is_bare(text: Str) -> Bool {
  text.is_empty()
    or text.lower_ascii().trim_suffix(":") is "failed" | "failure" | "error" | "test failed"
}

pub spec fn have_own_ids(run: [Result]) -> Bool {
  every later in 0..run.size {
    every earlier in 0..later { run[earlier].id != run[later].id }
  }
}

pub spec fn numbers_only_namesakes(run: [Result]) -> Bool {
  every one in run {
    one.id.repeat == 0 or run.count(other => other.id.name == one.id.name) > 1
  }
}

// Gives each result an id of its own, so that a decision about one never covers its namesake.
pub fn number_repeats(edit results: [Result]) {
  claim have_own_ids(results) and numbers_only_namesakes(results)
  claim every at in 0..results.size {
    was = (old results)[at]
    results[at] == Result { ..was, id: TestId { name: was.id.name, repeat: results[at].id.repeat } }
  }

  var seen = Map<Text, Int>()
  for at, edit each in results {
    invariant every done in 0..at {
      results[done].id.repeat < (seen.get(results[done].id.name) else 0)
    }

    invariant every name: Text {
      (seen.get(name) else 0) == results[..at].count(one => one.id.name == name)
    }

    invariant every done in 0..at { results[done].id.repeat >= 0 }
    invariant have_own_ids(results[..at])

    each.id.repeat = seen.get(each.id.name) else 0
    seen.increment(each.id.name)
  }
}

// The names that either run has more than once.
pub fn shared_names(before: [Result], after: [Result]) -> Set<Text> {
  repeated_names(before).union(repeated_names(after))
}

fn repeated_names(run: [Result]) -> Set<Text> {
  claim every name: Text {
    result.has(name) == (run.count(one => one.id.name == name) > 1)
  }

  var seen = Set<Text>(), repeated = Set<Text>()
  for at, one in run {
    invariant every name: Text {
      times = run[..at].count(other => other.id.name == name)
      seen.has(name) == (times > 0) and repeated.has(name) == (times > 1)
    }

    if not seen.add(one.id.name) { repeated.add(one.id.name) }
  }

  repeated
}

test "tests that share a name are numbered in order" {
  var results = [Result("a", :passed), Result("b", :passed), Result("a", :failed)]
  number_repeats(edit results)
  expect results.map(each => each.id.label()) == ["a", "b", "a (#2)"]
}
