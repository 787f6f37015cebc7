import test_tabs { css, open_tab }

with test_tabs

test "the first visit shows the example's verdict and its reasons" {
  tab = open_tab("/")
  expect tab.texts(css(".verdict h2")) == ["Not approved yet"]
  expect tab.texts(css(".reason")) == [
    "7 new failures are undecided",
    "1 changed failure is undecided",
    "3 tests that stopped running are undecided",
    "2 failing tests' renames are unconfirmed",
    "3 old failures carry over",
    "2 tests are fixed",
  ]
}

test "every tab fits a phone" {
  tab = open_tab("/")
  tab.resize(360, 740)
  for name in ["Groups", "Renames", "All results", "Masks", "Edit runs"] {
    tab.click(name)
    expect not tab.overflows_horizontally(css("html"))
  }
}

test "clicking and typing at random breaks nothing" {
  set_time_limit(120s)
  open_tab("/").run_random_steps(60)
}
