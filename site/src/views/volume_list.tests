import test_tabs { css }
import ../steps { enter, go_to, open_locked, open_sample, open_with, replace_export, tally }

with test_tabs

test "the sample's ready families fill three volumes" {
  tab = open_sample()
  go_to(tab, "Volumes")
  expect tally(tab, "Volumes") == "3 to deliver"
  expect tab.texts(css("article h3")) == ["VOL001", "VOL002", "VOL003"]
  expect tab.texts(css("article .stamp"))
    == ["SKERRY000001 – SKERRY000023", "SKERRY000024 – SKERRY000045", "SKERRY000046 – SKERRY000057"]
  expect tab.texts(css(".fill")) == ["23 of 25 pages", "22 of 25 pages", "12 of 25 pages"]
  expect tab.texts(css(".leaf")) == List.filled_by(57, n => "{n + 1}")
  expect tab.texts(css(".leaf.placeholder")) == ["22", "23", "45", "54"]
}

test "the settings renumber and repack the volumes" {
  tab = open_with(["a,Y,,Produce,,,", "b,Y,a,Produce,,,", "c,,,Produce,,,", "d,Y,,Produce,,,"])
  go_to(tab, "Volumes")
  enter(tab, "Prefix", "ACME-")
  enter(tab, "First number", "98")
  enter(tab, "Digits", "3")
  enter(tab, "Most pages in a volume", "2")
  expect tab.texts(css("article .stamp")) == ["ACME-098 – ACME-100", "ACME-101"]
  expect tab.texts(css(".fill"))
    == ["3 pages: over the limit, to keep a family whole", "1 of 2 pages"]
}

test "a setting that makes no sense changes nothing" {
  tab = open_with(["a,Y,,Produce,,,"])
  go_to(tab, "Volumes")
  for (field, text) in [
    ("Prefix", "=A"),
    ("Prefix", ""),
    ("First number", "0"),
    ("Digits", "99"),
    ("Most pages in a volume", "0"),
    ("Most pages in a volume", ""),
  ] {
    enter(tab, field, text)
    expect tab.texts(css("article .stamp")) == ["PROD000001"]
      and tab.texts(css(".fill")) == ["1 of 500 pages"]
  }
}

test "a long document is drawn by its first and last sheets" {
  tab = open_with(List.filled_by(40, n => "p{n},{n == 0},,Produce,,,"))
  go_to(tab, "Volumes")
  expect tab.texts(css(".leaf")) == ["1", "2", "3", "40"]
}

test "a full volume draws its first families, and the rest on request" {
  tab = open_with(List.filled_by(11, n => "p{n},Y,,Produce,,,"))
  go_to(tab, "Volumes")
  expect tab.count(css(".family")) == 8
  tab.click("Show 3 more")
  expect tab.count(css(".family")) == 11
}

test "a new volume is drawn above those that have been delivered" {
  tab = open_locked(["a,Y,,Produce,,,"])
  replace_export(tab, ["b,Y,,Produce,,,", "c,,,Produce,,,"])
  go_to(tab, "Volumes")
  expect tab.texts(css("article h3")) == ["VOL002", "VOL001"]
  expect tab.texts(css("article .stamp")) == ["PROD000002 – PROD000003", "PROD000001"]
  expect tab.texts(css(".locked h3")) == ["VOL001"]
}

test "a delivered sheet's tooltip doesn't show a title that has been hidden since" {
  tab = open_locked(["a,Y,,Withhold,,,Secret", "b,Y,,Produce,,,Hello"])
  replace_export(tab, ["a,Y,,Withhold,,Title,Secret"])
  go_to(tab, "Volumes")
  expect tab.attribute(css(".leaf.placeholder"), "data-tip") == "PROD000001 [Private]"
  expect tab.attribute(css(".leaf:not(.placeholder)"), "data-tip") == "PROD000002 Hello"
}
