import test_tabs { BrowserTab, css, open_tab, wait }
import ./page_helpers { drop, run_zone }

with test_tabs

test "the first visit shows the example's verdict and its reasons" {
  tab = open_tab("/")
  expect tab.texts(css(".verdict h2")) == ["Not approved yet"]
  expect tab.texts(css(".reason")) == [
    "7 new failures are undecided",
    "1 changed failure is undecided",
    "3 tests that stopped running are undecided",
    "2 failing tests' renames are unconfirmed",
    "3 old failures carry over",
    "2 tests are fixed",
  ]
}

test "every tab fits a phone" {
  tab = open_tab("/")
  tab.resize(360, 740)
  for name in ["Groups", "Renames", "All results", "Masks", "Edit runs"] {
    tab.click(name)
    expect not tab.overflows_horizontally(css("html"))
  }
}

// Gives each run 30 files, of a test each, which fail in the candidate.
fn drop_many(tab: BrowserTab) {
  for (side, status) in [("release", "PASS"), ("candidate", "FAIL")] {
    files = List.filled_by(30, n => ("{n}.txt", "{status} t{n}"))
    drop(tab, run_zone(side), files.map(file => (file.0[..], file.1.bytes)))
  }
}

fn scrolled_by(tab: BrowserTab) -> F64 { -tab.bounding_box(css("html")).y }

fn scroll_down(tab: BrowserTab) {
  tab.scroll_by(css("h1"), 0, 5000)
  wait(1s)
  expect scrolled_by(tab) > 100
}

test "the comparison opens at its top, however far down Compare was" {
  tab = open_tab("/")
  tab.resize(1280, 800)
  tab.click("Paste your runs")
  drop_many(tab)
  scroll_down(tab)
  tab.click("Compare")
  expect scrolled_by(tab) == 0
  (bar, category) = (tab.bounding_box(css(".top-bar")), tab.bounding_box("New failure 30"))
  expect bar.y + bar.height <= category.y and category.y + category.height <= 800
}

test "so does every screen, by whichever button it's reached" {
  // It visits ten screens in Chromium, and drops 60 files on three of them.
  set_time_limit(120s)
  tab = open_tab("/")
  tab.resize(each(1280, 360), 600)
  for buttons in [
    "Edit runs", "Cancel", "Paste your runs", "Compare", "Edit runs", "Compare",
    "New comparison", "Compare/Replace", "Next release", "Compare/Replace",
  ] {
    if buttons == "Next release" { tab.click("Tolerated") }
    scroll_down(tab)
    for button in buttons.split('/') { tab.click(button) }
    expect "{buttons}: {scrolled_by(tab).abs().to_fixed(0)}" == "{buttons}: 0"
    if buttons is "Paste your runs" | "New comparison" | "Next release" { drop_many(tab) }
  }
}

test "clicking and typing at random breaks nothing" {
  // It takes 60 steps in Chromium.
  set_time_limit(120s)
  open_tab("/").run_random_steps(60)
}
