// What the page tests share. The example's groups are, in order:
//   1. four new timeouts          4. a changed failure           7. a passing test that vanished
//   2. two new 'taxRate' errors   5. a failure that's skipped    8. two old font errors
//   3. one new 'taxRegion' error  6. a failure that vanished     9. an old refused connection
import test_tabs { BrowserTab, css, open_tab }

pub fn open_with(release: Str, candidate: Str) -> BrowserTab {
  tab = open_tab("/")
  tab.click("Paste your runs")
  tab.type("Last release's results", release)
  tab.type("Candidate's results", candidate)
  tab.click("Compare")
  tab
}

pub fn change_candidate(tab: BrowserTab, candidate: Str) {
  tab.click("Edit runs")
  tab.type("Candidate's results", candidate)
  tab.click("Compare")
}

pub fn move_on(tab: BrowserTab, candidate: Str) {
  tab.click("Next release")
  tab.type("Candidate's results", candidate)
  tab.click("Compare")
  tab.click("Replace")
}

pub fn in_group(number: Int, selector: Str) -> Text { "#group-{number - 1} {selector}" }

pub fn press(tab: BrowserTab, group: Int, button: Str) {
  tab.click(css(in_group(group, "button"), text: button))
}

pub fn members(tab: BrowserTab, group: Int) -> List<Text> {
  tab.texts(css(in_group(group, ".test-name")))
}

pub fn outcome(tab: BrowserTab) -> Text { tab.texts(css(".verdict h2")).join("") }

pub fn reasons(tab: BrowserTab) -> List<Text> { tab.texts(css(".reason")) }

// The categories that have any tests, as in "Skipped 1".
pub fn counts(tab: BrowserTab) -> List<Text> {
  tab.texts(css(".categories button")).filter(text => not text.ends_with(" 0"))
}

pub fn report(tab: BrowserTab) -> Text {
  tab.click("Copy report")
  tab.copied() else panic("the report was copied")
}

// The first two have the verdict and the counts. Each reason then has one.
pub fn report_paragraphs(tab: BrowserTab) -> List<Text> {
  report(tab).split_text("\n\n").map(paragraph => Text(paragraph))
}

// Drops files, each a name and a text, on the "release" or the "candidate".
pub fn drop_on(tab: BrowserTab, side: Str, files: [(Str, Str)]) {
  for (name, text) in files { tab.add_file(name, "text/plain", text.bytes) }
  tab.drop_files(css(".run.{side}"), files.map(file => file.0))
}
