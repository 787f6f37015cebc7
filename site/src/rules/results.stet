// What one run says about each of its tests.

pub table Status | label: Str {
  failed         | "Failed"
  skipped        | "Skipped"
  passed         | "Passed"
}

// A run may have several tests of one name. `repeat` counts those that came before this one.
pub data TestId { name: Text, repeat: Int = 0 }

pub fn TestId.label(self) -> Text {
  if @repeat == 0 { @name } else { "{@name} (#{@repeat + 1})" }
}

pub data Result { id: TestId, status: Status, message: Text = "" }

pub fn Result.new(name: Str, status: Status, message: Str = "") -> Result {
  Result { id: TestId { name }, status, message }
}

// Gives each result an id of its own, so that a decision about one never covers its namesake.
pub fn number_repeats(edit results: [Result]) {
  var seen = Map<Text, Int>()
  for edit each in results {
    each.id.repeat = seen.get(each.id.name) else 0
    seen.increment(each.id.name)
  }
}

test "tests that share a name are numbered in order" {
  var results = [Result("a", :passed), Result("b", :passed), Result("a", :failed)]
  number_repeats(edit results)
  expect results.map(each => each.id.label()) == ["a", "b", "a (#2)"]
}
