import test_tabs { css, open_tab, role }
import ./steps { column, open_sample, open_with, replace_export, tallies }

with test_tabs

test "a pasted export is listed page by page, and is still there after a reload" {
  tab = open_with(["a,Y,,Produce,,,Hello", "b,,,,,,", "c,Y,a,Withhold,,,", "c,,,Produce,,,"])
  tab.reload()
  expect tallies(tab)[0] == "3 read"
  expect column(tab, 2) == ["a", "b", "c"]
  expect column(tab, 5) == ["Produce", "None", "Withhold, Produce"]
  expect tab.count(css("[role=img] [data-mark=undecided]")) == 2
  expect tab.count(css(".alert")) == 0
}

test "a bad export stays in the form, under the lines that are wrong" {
  tab = open_with(["a,Y,,Shred,,,"])
  expect tab.texts(css(".problems li"))
    == ["Line 2: “Shred” isn't a decision. Write Produce, Withhold or Leave out."]
  expect tab.value("Page list").contains("Shred")
}

test "a bad second export leaves the first in place" {
  tab = open_sample()
  replace_export(tab, ["a,,,Produce,,,"])
  expect tab.count(css(".problems li")) == 1
  tab.click("Cancel")
  expect tallies(tab)[0] == "108 read"
  replace_export(tab, ["a,Y,,Produce,,,"])
  expect tallies(tab)[0] == "1 read" and tab.is_visible("Read 1 page.")
}

test "a file can be dropped, and a misnamed column is pointed out" {
  tab = open_tab("/")
  tab.add_file("photo.csv", "text/csv", [0xff, 0xfe])
  tab.drop_files("Page list", ["photo.csv"])
  expect tab.has_text(role(:alert), "isn't UTF-8 text")

  tab.add_file("review.csv", "text/csv", "Page,Break,Decision,Privacy\na,Y,Withhold,Title".bytes)
  tab.drop_files("Page list", ["review.csv"])
  tab.click("Read the export")
  expect tab.texts(css(".alert")) == [
    "There's no Private column, so the reviewers have marked no field private.",
    "There's no Parent column, so no document is an attachment.",
    "These columns were ignored: Privacy.",
  ]
}
