// What becomes of files that are dropped on each part of a run.
import test_tabs { BrowserTab, css }
import ./page_helpers { choose, counts, drop, open_with, outcome }

with test_tabs

const field = "#text-candidate"

// The candidate's headings, each followed by its files.
fn listed(tab: BrowserTab) -> List<Text> { tab.texts(css(".candidate h4, .candidate .file .name")) }

test "a file that's dropped as a rerun doesn't wipe out the failure" {
  tab = open_with("PASS a", "FAIL a | x")
  tab.click("Edit runs")
  if each(true, false) {
    tab.click("Paste a rerun of the candidate")
    drop(tab, css(field), [("again.txt", "PASS a")])
  } else {
    drop(tab, "Open a rerun of the candidate", [("again.txt", "PASS a")])
  }

  expect listed(tab) == ["Files", "Pasted text", "Rerun 1", "again.txt"]
  expect tab.count(css(".unread li")) == 0 and tab.value("Candidate's name") == ""
  tab.click("Compare")
  expect counts(tab) == ["Flaky 1"] and outcome(tab) == "Not approved yet"
}

test "a drop on a rerun's heading adds to it, and one on the first text replaces the run" {
  tab = open_with("PASS a\nPASS b", "FAIL a | x\nFAIL b | y")
  tab.click("Edit runs")
  tab.click("Paste a rerun of the candidate")
  tab.type(css(field), "PASS a")
  drop(tab, css("h4", text: "Rerun 1"), [("b.txt", "PASS b")])
  expect listed(tab) == ["Files", "Pasted text", "Rerun 1", "Pasted text 1", "b.txt"]
  tab.click("Compare")
  expect counts(tab) == ["Flaky 2"] and outcome(tab) == "Not approved yet"

  tab.click("Edit runs")
  tab.click("Edit Pasted text")
  drop(tab, css(field), [("next.txt", "PASS a\nPASS b")])
  expect listed(tab) == ["Files", "next.txt"]
  tab.click("Compare")
  expect counts(tab) == ["Passing 2"] and outcome(tab) == "Approved"
}

test "a file that's dropped as another of the run's is added to it" {
  tab = open_with("PASS a", "PASS a")
  tab.click("Edit runs")
  if each(true, false) {
    tab.click("Paste another file for the candidate")
    drop(tab, css(field), [("m.txt", "FAIL m | boom")])
  } else {
    drop(tab, "Add files to the candidate", [("m.txt", "FAIL m | boom")])
  }

  expect listed(tab) == ["Files", "Pasted text 1", "m.txt"] and tab.count(css(".unread li")) == 0
  tab.click("Compare")
  expect counts(tab) == ["New failure 1", "Passing 1"] and outcome(tab) == "Not approved yet"
}

test "a file that's dropped on Paste a rerun is a rerun" {
  tab = open_with("PASS a", "FAIL a | x")
  tab.click("Edit runs")
  drop(tab, "Paste a rerun of the candidate", [("again.txt", "PASS a")])
  tab.click("Compare")
  expect counts(tab) == ["Flaky 1"] and outcome(tab) == "Not approved yet"
}

test "a file that's dropped on Paste another is added to the run" {
  tab = open_with("PASS a", "FAIL a | x")
  tab.click("Edit runs")
  drop(tab, "Paste another file for the candidate", [("b.txt", "PASS b")])
  tab.click("Compare")
  expect counts(tab) == ["New failure 1", "Added 1"] and outcome(tab) == "Not approved yet"
}

// A run has each of these in turn, as its first go and its reruns. An empty name is a blank text.
const given: List<List<Text>> = [["a", "", "b"], ["c", "", "empty"], ["d"], [""]]

fn text_of(name: Str) -> Text {
  if name is "" | "empty" { "" } else { "FAIL {name} | x" }
}

fn owner_of(round: Int) -> Text {
  if round == 0 { "the candidate" } else { "the candidate's rerun {round}" }
}

fn name_in(names: [Text], at: Int) -> Text {
  if names[at] != "" { return names[at] }
  if names.size == 1 { "Pasted text" } else { "Pasted text {at + 1}" }
}

fn label_of(round: Int, at: Int) -> Text {
  name_in(given[round], at) + if round == 0 { "" } else { " (rerun {round})" }
}

fn open_given() -> BrowserTab {
  tab = open_with("PASS a", "PASS a")
  tab.click("Edit runs")
  tab.type(css(field), "")
  for round, names in given {
    for at, name in names {
      is_rerun = round > 0 and at == 0
      if name != "" {
        choose(
          tab,
          if is_rerun { "Open a rerun of the candidate" } else { "Add files to {owner_of(round)}" },
          name,
          text_of(name),
        )
      } else if is_rerun {
        tab.click("Paste a rerun of the candidate")
      } else {
        tab.click("Paste another file for {owner_of(round)}")
      }
    }
  }

  tab.click("Compare")
  tab.click("Edit runs")
  tab
}

// Drops two files, which should leave the run with these, and then puts the given run back.
fn expect_drop(tab: BrowserTab, target: Str, wanted: [List<Text>]) {
  drop(tab, target, [("y", text_of("y")), ("x", text_of("x"))])
  var lines = List<Text>()
  for round, names in wanted {
    lines.push(if round == 0 { "Files" } else { "Rerun {round}" })
    lines.extend(List.filled_by(names.size, at => name_in(names, at)))
  }

  expect (target, listed(tab)) == (target, lines)
  expect tab.count(css(".dropping")) == 0
  failed = wanted.sum(names => names.count(name => text_of(name) != ""))
  expect tab.texts(css(".candidate .found"))
    == ["{failed} results: {failed} failed, 0 skipped, 0 passed"]
  tab.click("Cancel")
  tab.click("Edit runs")
}

// The given run, with the dropped files in place of the blank text at `at`, or else at the end.
fn added_to(round: Int, at: Int? = none) -> List<List<Text>> {
  var all = given
  if at is some(file) and given[round][file] == "" {
    all[round] = given[round][..file] + ["x", "y"] + given[round][file + 1..]
  } else {
    all[round].extend(["x", "y"])
  }

  all
}

const replaced: List<List<Text>> = [["x", "y"]]

test "a drop on any part of a rerun adds to it, and takes nothing but a blank text" {
  // Each of its many drops reopens the paste screen.
  set_time_limit(120s)
  tab = open_given()
  round = each(1..given.size)

  // A rerun that has only a blank text is filled in, as it is by its Add files.
  wanted = added_to(round, at: if given[round].size == 1 { 0 } else { none })
  expect_drop(tab, css("h4", text: "Rerun {round}"), wanted)
  for button in ["Add files to", "Paste another file for", "Remove"] {
    expect_drop(tab, "{button} {owner_of(round)}", wanted)
  }

  for at in 0..given[round].size {
    expect_drop(tab, "Edit {label_of(round, at)}", added_to(round, at: at))
    expect_drop(tab, "Remove {label_of(round, at)}", added_to(round, at: at))
  }
}

test "a drop on the field replaces the run just if it shows a text of the first go that isn't blank" {
  // Each of its many drops reopens the paste screen.
  set_time_limit(120s)
  tab = open_given()
  for round, names in given {
    for at, name in names {
      tab.click("Edit {label_of(round, at)}")
      replaces = round == 0 and name != ""
      expect tab.texts(css(".candidate .drop-hint")) == [
        if replaces {
          "Files dropped here replace the whole run."
        } else if round == 0 {
          "Files dropped here are added to the run, in place of this blank text."
        } else {
          "Files dropped here are added to rerun {round}."
        },
      ]
      expect_drop(tab, css(field), if replaces { replaced } else { added_to(round, at: at) })
    }
  }
}

test "a drop on a button that adds files does so, and any other replaces, whatever the field shows" {
  // Each of its many drops reopens the paste screen.
  set_time_limit(120s)
  tab = open_given()
  tab.click("Edit c (rerun 1)")
  expect_drop(tab, "Add files to the candidate", added_to(0))
  expect_drop(tab, "Paste another file for the candidate", added_to(0))
  expect_drop(tab, "Open a rerun of the candidate", given + [["x", "y"]])
  expect_drop(tab, "Paste a rerun of the candidate", given + [["x", "y"]])
  for target in [
    css(".candidate h3"), "Candidate's name", "Open files as the candidate",
    css(".candidate .found"), css("h4", text: "Files"), "Edit a", "Edit Pasted text 2",
  ] {
    tab.click("Edit c (rerun 1)")
    expect_drop(tab, target, replaced)
  }
}
