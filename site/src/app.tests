import test_tabs { css, open_tab }

with test_tabs

test "the first visit shows the example's verdict and its reasons" {
  tab = open_tab("/")
  expect tab.texts(css(".verdict h2")) == ["Not approved yet"]
  expect tab.texts(css(".reason")) == [
    "7 new failures are undecided",
    "1 changed failure is undecided",
    "3 tests that stopped running are undecided",
    "2 failing tests' renames are unconfirmed",
    "3 old failures carry over",
    "2 tests are fixed",
  ]
}
