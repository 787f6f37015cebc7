import test_tabs { css, open_tab }

with test_tabs

test "the chart counts each category, and each status of both runs" {
  tab = open_tab("/")
  expect tab.texts(css(".categories button")).join(", ")
    == "New failure 7, Changed 1, Flaky 0, Skipped 2, Vanished 2, Old failure 3, Fixed 2, Renamed 3, Added 2, Passing 14"
  expect tab.texts(css(".run-title small")) == ["Last release, 33 results", "Candidate, 34 results"]
  expect tab.texts(css(".release .source")) == ["9 failed", "1 skipped", "3 absent", "23 passed"]
  expect tab.texts(css(".candidate .source")) == ["11 failed", "2 skipped", "2 absent", "21 passed"]
}

test "a ribbon runs from its status to its category" {
  tab = open_tab("/")
  tab.resize(1300, 900)
  ribbon = tab.bounding_box(css(".release path.is-fixed"))
  from = tab.bounding_box(css(".release .source.is-failed"))
  to = tab.bounding_box(css(".categories .is-fixed"))
  expect from.y < ribbon.y < from.y + from.height
  expect to.y < ribbon.y + ribbon.height < to.y + to.height
}

test "a category opens its tests in the table" {
  tab = open_tab("/")
  tab.click("Fixed 2")
  expect tab.texts(css("tbody .test-name"))
    == ["cart > rounds discounts to the cent", "account > expires an idle session"]
}
