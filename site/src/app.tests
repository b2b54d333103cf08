import test_tabs { css, open_tab, role }
import ./steps {
  column, docket, download, download_rows, go_to, lock, open_locked, open_sample, open_with,
  reissue_box, replace_export, tallies, tally,
}

with test_tabs

test "a pasted export is listed page by page, and is still there after a reload" {
  tab = open_with(["a,Y,,Produce,,,Hello", "b,,,,,,", "c,Y,a,Withhold,,,", "c,,,Produce,,,"])
  tab.reload()
  expect tally(tab, "Pages") == "3 read"
  expect column(tab, 2) == ["a", "b", "c"]
  expect column(tab, 5) == ["Produce", "None", "Withhold, Produce"]
  expect tab.count(css("[role=img] [data-mark=undecided]")) == 2
  expect tab.count(css(".alert")) == 0
}

test "the first example in README.md gives its tables, and they outlast the export" {
  tab = open_locked(
    [
      "REV-01,Y,,Produce,,Hull survey results",
      "REV-02,,,Produce,,",
      "REV-03,Y,REV-01,Withhold,Title,Note from counsel",
    ],
    columns: "Page,Break,Parent,Decision,Private,Title",
  )

  expect download_rows(tab, "Index")[1..].map(row => row.join(",")) == [
    "PROD000001,PROD000002,2,Produced,Hull survey results,,,,,,PROD000001,PROD000003,VOL001,",
    "PROD000003,PROD000003,1,Withheld,[Private],,,,,PROD000001,PROD000001,PROD000003,VOL001,",
  ]
  expect download_rows(tab, "Log")[1..].map(row => row.join(","))
    == ["PROD000003,Not stated,1,[Private],,,,,PROD000001"]
  expect download_rows(tab, "Old and new numbers")[1..].map(row => row.join(",")) == [
    "REV-01,PROD000001,Produced,VOL001",
    "REV-02,PROD000002,Produced,VOL001",
    "REV-03,PROD000003,Withheld,VOL001",
  ]

  index = download(tab, "Index")
  tab.store(:local, "export", each("", "\{\}"))
  tab.reload()
  expect tab.is_visible("This browser doesn't have the export. Paste it again under New export.")
  go_to(tab, "Handover")
  expect download(tab, "Index") == index
}

test "another tool's words for a decision and a field mean the same in the index" {
  tab = open_locked(
    ["a,Y,Withheld,From,Ann,Bo", "b,Y,Non-responsive,,Cy,Di"],
    columns: "Page,Break,Decision,Private,Author,Recipients",
  )
  expect [1, 4, 7, 8].flat_map(number => column(tab, number))
    == ["PROD000001", "Withheld", "[Private]", "Bo"]
}

test "a bad export stays in the form, under the lines that are wrong" {
  tab = open_with(["a,Y,,Shred,,,"])
  expect tab.texts(css(".problems li"))
    == ["Line 2: “Shred” isn't a decision. Write Produce, Redact, Withhold or Leave out."]
  expect tab.value("Page list").contains("Shred")
}

test "two different pages with one number are refused, but a second review isn't" {
  rows: List<Text> = ["a,Y,,Produce,,,Invoice", "b,Y,,Produce,,,Memo"]
  tab = open_with(rows + ["a,Y,,Produce,,,Contract"])
  expect tab.texts(css(".problems li")) == [
    "Line 4: a is on line 2 too, with other text in Title. If they're two pages, give each its own number.",
  ]

  tab.type("Page list", tab.value("Page list").replace("Contract", each("", "Invoice")))
  tab.click("Read the export")
  expect tally(tab, "Pages") == "2 read"
}

test "a bad second export leaves the first in place" {
  tab = open_sample()
  replace_export(tab, ["a,,,Produce,,,"])
  expect tab.count(css(".problems li")) == 1
  tab.click("Cancel")
  expect tally(tab, "Pages") == "108 read"
  replace_export(tab, ["a,Y,,Produce,,,"])
  expect tally(tab, "Pages") == "1 read" and tab.is_visible("Read 1 page.")
}

test "the current export can be brought back to correct" {
  tab = open_with(["a,Y,,Produce,,,Hello"])
  tab.click("New export")
  expect tab.value("Page list") == ""
  tab.click("Edit the current export")
  tab.type("Page list", tab.value("Page list") + "\nb,,,Produce,,,")
  tab.click("Read the export")
  expect tallies(tab, to: "Documents") == ["2 read", "1 rebuilt"]
}

test "real work that was pasted into the sample is backed up before it's erased" {
  tab = open_sample()
  replace_export(tab, ["a,Y,,Produce,,,Hello"])
  tab.click("Start your own")
  tab.click("Erase and start")
  expect tab.downloads().size == 1
}

test "a saved export that can't be read is pointed out, and can be corrected" {
  tab = open_tab("/")
  tab.store(:local, "export", `{"text":"Page,Break,Decision\na,Y,Shred","is_sample":false}`)
  tab.reload()
  expect tab.texts(css(".problems li"))
    == ["Line 2: “Shred” isn't a decision. Write Produce, Redact, Withhold or Leave out."]
  tab.click("New export")
  tab.click("Edit the current export")
  tab.type("Page list", tab.value("Page list").replace("Shred", "Produce"))
  tab.click("Read the export")
  expect tally(tab, "Pages") == "1 read" and tab.count(css(".problems")) == 0
}

test "a saved export with two different pages under one number leaves its deliveries readable" {
  tab = open_locked(["a,Y,,Produce,,,Invoice"])
  tab.store(:local, "export", `{"text":"Page,Break,Decision,Title\na,Y,,Invoice\na,Y,,Contract"}`)
  tab.reload()
  expect tab.has_text(css(".problems li"), "Line 3: a is on line 2 too")
  go_to(tab, "Handover")
  expect docket(tab) == "Locked PROD000001" and column(tab, 5) == ["Invoice"]
}

test "a saved export whose row could be two has no draft, and leaves its deliveries readable" {
  tab = open_locked(["a,Y,,Produce,,,Invoice"])
  tab.store(:local, "export", `{"text":"Page,Break,Decision,To\nb,Y,Produce,\"Ann,\nBo, Cy, Di\""}`)
  tab.reload()
  expect tab.has_text(css(".problems li"), "Line 2: This row runs over several lines")
  go_to(tab, "Handover")
  expect docket(tab) == "Locked PROD000001" and column(tab, 5) == ["Invoice"]
}

test "a file can be dropped, and a misnamed column is pointed out" {
  tab = open_tab("/")
  tab.add_file("photo.csv", "text/csv", [0xff, 0xfe])
  tab.drop_files("Page list", ["photo.csv"])
  expect tab.has_text(role(:alert), "isn't UTF-8 text")

  tab.add_file("review.csv", "text/csv", "Page,Break,Decision,Privacy\na,Y,Withhold,Title".bytes)
  tab.drop_files("Page list", ["review.csv"])
  tab.click("Read the export")
  expect tab.texts(css(".alert")) == [
    "There's no Private column, so the reviewers have marked no field private.",
    "There's no Parent column, so no document is an attachment.",
    "These columns were ignored: Privacy.",
  ]
}

test "the sample runs from its conflicts to a second delivery, and can be cleared away" {
  tab = open_sample()
  go_to(tab, "Conflicts")
  for button in [
    "Produce REV-0134",
    "Withhold REV-0143",
    "Produce REV-0161",
    "Leave out REV-0182",
    "Send REV-0186 without its parent",
  ] {
    tab.click(button)
  }

  lock(tab)

  // Of the 108 pages, 10 are left out, and the 27 that are withheld become 6 sheets.
  expect docket(tab) == "Locked SKERRY000001 – SKERRY000077"

  tab.click("See next week's export")
  tab.click(reissue_box("REV-0121"))
  go_to(tab, "Handover")
  expect docket(tab) == "Draft SKERRY000078 – SKERRY000096"
  expect tab.texts(css(".leaks li")) == ["REV-0223 shows the private title of REV-0220."]

  tab.click("Start your own")
  tab.click("Erase and start")
  expect tab.is_visible("Try a sample matter") and tab.downloads().is_empty()
}

test "twenty thousand pages are numbered, locked and kept" {
  set_time_limit(120s)

  // Each email has four pages, and a withheld attachment of six, so a family takes five numbers.
  tab = open_with(List.filled_by(20_000, n => match n % 10 {
    0 => "R{n},Y,,Produce,,,Message {n}"
    1..=3 => "R{n},,,Produce,,,"
    4 => "R{n},Y,R{n - 4},Withhold,Advice,Title,Secret {n}"
    else => "R{n},,,Withhold,,,"
  }))

  expect tallies(tab, to: "Volumes") == [
    "20,000 read", "4,000 rebuilt", "2,000 gathered", "0 held back", "2,000 to insert",
    "20 to deliver",
  ]

  lock(tab)
  tab.reload()
  go_to(tab, "Handover")
  expect docket(tab) == "Locked PROD000001 – PROD010000"
}

test "every stage fits a phone" {
  set_time_limit(120s)
  tab = open_tab("/")
  tab.resize(360, 740)
  expect not tab.overflows_horizontally(css("html"))
  tab.click("Try a sample matter")
  for stage in ["Documents", "Families", "Conflicts", "Placeholders", "Volumes", "Handover"] {
    expect not tab.overflows_horizontally(css("html"))
    tab.click("Next: {stage}")
  }

  expect not tab.overflows_horizontally(css("html"))
}

test "clicking about at random never breaks the page" {
  stage = each("Conflicts", "Placeholders", "Volumes", "Handover")
  set_time_limit(120s)
  tab = open_sample()
  go_to(tab, stage)
  tab.run_random_steps(60)
}
