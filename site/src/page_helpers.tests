// What the page tests share. The example's groups are, in order:
//   1. four new timeouts          4. a changed failure           7. a passing test that vanished
//   2. two new 'taxRate' errors   5. a failure that's skipped    8. two old font errors
//   3. one new 'taxRegion' error  6. a failure that vanished     9. an old refused connection
import test_tabs { BrowserTab, css, open_tab }

pub fn open_with(release: Str, candidate: Str) -> BrowserTab {
  tab = open_tab("/")
  tab.click("Paste your runs")
  tab.type("Last release's results", release)
  tab.type("Candidate's results", candidate)
  tab.click("Compare")
  tab
}

pub fn change_candidate(tab: BrowserTab, candidate: Str) {
  tab.click("Edit runs")
  tab.type("Candidate's results", candidate)
  tab.click("Compare")
}

pub fn move_on(tab: BrowserTab, candidate: Str) {
  tab.click("Next release")
  tab.type("Candidate's results", candidate)
  tab.click("Compare")
  tab.click("Replace")
}

pub fn in_group(number: Int, selector: Str) -> Text { "#group-{number - 1} {selector}" }

pub fn press(tab: BrowserTab, group: Int, button: Str) {
  tab.click(css(in_group(group, "button"), text: button))
}

pub fn members(tab: BrowserTab, group: Int) -> List<Text> {
  tab.texts(css(in_group(group, ".test-name")))
}

pub fn outcome(tab: BrowserTab) -> Text { tab.texts(css(".verdict h2")).join("") }

pub fn reasons(tab: BrowserTab) -> List<Text> { tab.texts(css(".reason")) }

// The categories that have any tests, as in "Skipped 1".
pub fn counts(tab: BrowserTab) -> List<Text> {
  tab.texts(css(".categories button")).filter(text => not text.ends_with(" 0"))
}

pub fn report(tab: BrowserTab) -> Text {
  tab.click("Copy report")
  tab.copied() else panic("the report was copied")
}

// The first two have the verdict and the counts. Each reason then has one.
pub fn report_paragraphs(tab: BrowserTab) -> List<Text> {
  report(tab).split_text("\n\n").map(paragraph => Text(paragraph))
}

// All of the "release" or the "candidate" on the paste screen, as a place to drop files.
pub fn run_zone(side: Str) -> Text { css(".run.{side}") }

// A file is handed to the page by dropping it, or by choosing it with a button. Each file here is a
// name and its contents.
pub fn drop(tab: BrowserTab, target: Str, files: [(Str, [u8])]) {
  for (name, contents) in files { put_on_device(tab, name, contents) }
  tab.drop_files(target, files.map(file => file.0))
}

pub fn choose(tab: BrowserTab, button: Str, name: Str, contents: [u8]) {
  put_on_device(tab, name, contents)
  tab.type(button, name)
}

fn put_on_device(tab: BrowserTab, name: Str, contents: [u8]) {
  tab.add_file(name, if name.ends_with(".xml") { "text/xml" } else { "text/plain" }, contents)
}
