import test_tabs { BrowserTab, open_tab, wait }
import ./page_helpers { change_candidate, members, open_with, outcome, press, reasons }

with test_tabs

test "the runs, groups, decisions and notes outlast a reload" {
  tab = open_with("PASS one\nPASS two", "FAIL one\nFAIL two")
  press(tab, 1, "Split…")
  tab.click("Split off two")
  tab.click("Split off 1 test")
  press(tab, 2, "Blocking")
  tab.type("Why it's blocking", "SHOP-7")
  tab.press("enter")
  wait(1s)
  tab.reload()
  expect reasons(tab) == ["1 test is marked blocking", "1 new failure is undecided"]
  expect members(tab, 2) == ["two"] and tab.value("Why it's blocking") == "SHOP-7"
}

test "two tabs share one review, and neither can undo the other's work" {
  (first, second) = (open_tab("/"), open_tab("/"))
  press(first, 1, "Tolerated")
  press(second, 2, "Blocking")
  wait(1s)
  expect outcome(first) == "Blocked" and reasons(first).has("4 tests are tolerated")
  expect reasons(second) == reasons(first)
  expect first.is_disabled("Undo")
}

const release = "PASS Safari > login\nPASS pays"
const firefox_fails = "FAIL Firefox > login | boom\nFAIL pays | slow"
const safari_fails = "FAIL Safari > login | boom\nPASS Firefox > login\nFAIL pays | slow"

fn old_mark(name: Str, error: Str) -> Text {
  text = `[{"id":{"name":"NAME","repeat":0},"is_extra":false},{"decision":"tolerated",`
    + `"seen":{"category":"new_failure","cause":{"error":{"names":[],"pattern":"ERROR"}},`
    + `"message":"ERROR"},"note":"","was_shared":false,`
    + `"fingerprint":"04282d5e80a1f9397ef80f4fc6c173437773dc4e522d6c707f9a33d1bed1c72f"}]`
  text.replace("NAME", name).replace("ERROR", error)
}

// The last version saved this review once both failures in `firefox_fails` were tolerated.
fn open_old_review(candidate: Str) -> BrowserTab {
  marks = [
    old_mark("Safari > login", "boom"),
    old_mark("Firefox > login", "boom"),
    old_mark("pays", "slow"),
  ]
  tab = open_with(release, candidate)
  wait(1s)
  text = `{"work":{"decisions":{"marks":[` + marks.join(",") + "]}}}"
  tab.store_file("desk/review", text.bytes)
  tab.reload()
  tab
}

test "what the last version tolerated still is, but not under a renamed test's former name" {
  tab = open_old_review(firefox_fails)
  expect reasons(tab) == ["2 tests are tolerated"] and tab.is_disabled("Undo")
  change_candidate(tab, "{firefox_fails}\nPASS ships")
  expect reasons(tab) == ["2 tests are tolerated"]
  change_candidate(tab, safari_fails)
  expect reasons(tab) == ["1 new failure is undecided", "1 test is tolerated"]
}

test "a failure that the last version wrongly showed as tolerated is undecided" {
  tab = open_old_review(safari_fails)
  expect reasons(tab) == ["1 new failure is undecided", "1 test is tolerated"]
  expect tab.is_visible("1 × slow")
}

test "what the last version marked blocking blocks while it has neither of its names" {
  marks = ["Safari > login", "Firefox > login"].map(
    name => old_mark(name, "boom").replace(`"tolerated"`, `"blocking","name":"Firefox > login"`)
  )
  tab = open_with("PASS pays", "PASS pays")
  wait(1s)
  tab.store_file(
    "desk/review",
    (`{"work":{"decisions":{"marks":[` + marks.join(",") + "]}}}").bytes,
  )
  tab.reload()
  expect reasons(tab) == ["1 test is marked blocking"]
  expect tab.is_visible("Safari > login or Firefox > login (missing)")
  change_candidate(tab, "PASS pays\nPASS {each("Safari", "Firefox")} > login")
  expect outcome(tab) == "Approved"
}

test "runs that were saved as one text each open as one file each, with their decisions and dismissals" {
  runs_text = `{"pasted":{"release":{"name":"v1","text":"PASS a\nPASS a"},`
    + `"candidate":{"name":"","text":"FAIL a | x\nPASS a\nnot ok"}}}`
  review_text = `{"work":{"decisions":{"marks":[[{"id":{"name":"a","repeat":1},"is_extra":false},`
    + `{"decision":"tolerated","seen":{"category":"new_failure",`
    + `"cause":{"error":{"names":[],"pattern":"x"}},"message":"x"},"note":"","fingerprint":"%",`
    + `"was_shared":true,"name":"a","id":{"name":"a","repeat":0}}]]},`
    + `"dismissals":{"by_fingerprint":{"%":["not ok"]}}}}`
  fingerprint = "d811ec3e20fb7e1f14837a4c93d024da468093b1e58e91a60cada5a89595a585"
  tab = open_tab("/")
  tab.store_file("desk/runs", runs_text.bytes)
  tab.store_file("desk/review", review_text.replace("%", fingerprint).bytes)
  tab.reload()
  expect outcome(tab) == "Approved" and reasons(tab) == ["1 test is tolerated"]

  tab.click("Edit runs")
  expect tab.value("Last release's name") == "v1"
    and tab.value("Last release's results") == "PASS a\nPASS a"
  tab.type("Candidate's name", "rc2")
  tab.click("Compare")
  wait(1s)
  tab.reload()
  expect outcome(tab) == "Approved" and reasons(tab) == ["1 test is tolerated"]
}
