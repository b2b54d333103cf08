import test_tabs { css }
import ../steps { column, go_to, open_sample, open_with, tallies }

with test_tabs

test "documents are listed in the export's order, with a sheet for each page" {
  tab = open_with(["a,Y,c,Produce,,,Chart", "b,,,Withhold,,,", "c,Y,,Produce,,,"])
  go_to(tab, "Documents")
  expect tallies(tab, to: "Families") == ["3 read", "2 rebuilt", "1 gathered"]
  expect column(tab, 1) == ["a – b", "c"] and column(tab, 2) == ["Chart", "Untitled"]
  expect tab.texts(css(".count")) == ["2", "1"]
  expect tab.count(css("tbody [data-mark=produce]")) == 2
    and tab.count(css("tbody [data-mark=withhold]")) == 1
}

test "an attachment that was exported far from its email is found in that email's family" {
  tab = open_sample()
  go_to(tab, "Families")
  tab.type("Find a family", "rev-0190")
  expect tab.texts(css("article .title")) == ["Invoice 2291 is overdue", "Invoice 2291.pdf"]
  expect tab.texts(css("article .size")) == ["2 documents, 4 pages"]
  tab.type("Find a family", "zebra")
  expect tab.is_visible("No family matches.")
}

test "families can be picked out by where they stand" {
  tab = open_sample()
  go_to(tab, "Families")
  expect tab.texts(css("[aria-pressed]"))
    == ["All 17", "Ready 10", "In conflict 4", "Parent missing 1", "Left out 2"]
  tab.click("Left out 2")
  expect tab.texts(css("article .title"))
    == ["Lunch on Friday?", "Office party photos", "Photos.pdf"]
}

test "a long list comes in pages, and a search from a later page still finds its family" {
  tab = open_with(List.filled_by(26, n => "p{n},Y,,Produce,,,Note {n}"))
  go_to(tab, "Families")
  tab.click("Next page")
  expect tab.texts(css("article .title")) == ["Note 24", "Note 25"]
  tab.type("Find a family", "p7")
  expect tab.texts(css("article .title")) == ["Note 7"]
}
