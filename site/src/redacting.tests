// A document goes out with some of its pages redacted.
import csv
import test_tabs { BrowserTab, css, open_tab, role, wait }
import ./steps {
  answer, ask_for_reissue, column, docket, download, download_rows, enter, go_to,
  in_another_browser, lock, open_locked, open_sample, open_with, pick_delivery, replace_export,
  tally,
}

with test_tabs

const next_batch: List<Text> = ["z,Y,,Produce,,,Next"]

// These columns of one of the delivery's tables, a row at a time.
fn rows_of(tab: BrowserTab, report: Str, numbers: [Int]) -> List<Text> {
  tab.click(role(:tab, report))
  columns = numbers.map(number => column(tab, number))
  List.filled_by(columns[0].size, row => columns.map(cells => cells[row]).join(","))
}

// The rows of the redaction log's file below its headings, which the screen has to have too.
fn redaction_log(tab: BrowserTab) -> List<Text> {
  lines = download_rows(tab, role(:button, "Redaction log")).map(row => row.join(","))
  expect lines[0]
    == "First page,Last page,Redacted pages,Reason,Title,Date,From,To,Custodian,Attached to"
  expect rows_of(tab, "Redaction log", List.filled_by(10, n => n + 1)) == lines[1..]
  lines[1..]
}

test "a redacted document has a number for each page, and a row in its own log" {
  tab = open_locked([
    "a1,Y,,Produce,,Title,Owl minutes", "a2,,,Redact,Advice,,", "a3,,,Partly privileged,Advice,,",
    "b,Y,a1,Produce,,,Chart", "c,Y,,Withhold,Advice,,Bill",
  ])
  expect tab.texts(css(".summary dd")) == ["1", "3", "5", "1", "1"]
  expect rows_of(tab, "Delivery index", [1, 2, 4, 5, 10]) == [
    "PROD000001,PROD000003,Redacted,[Private],",
    "PROD000004,PROD000004,Produced,Chart,PROD000001",
    "PROD000005,PROD000005,Withheld,Bill,",
  ]
  expect redaction_log(tab)
    == ["PROD000001,PROD000003,PROD000002; PROD000003,Advice,[Private],,,,,"]
  expect tab.downloads()[0].name == "PROD-delivery-1-redaction-log.csv"
  expect rows_of(tab, "Private table", [3])
    == ["Produced", "Redacted", "Redacted", "Produced", "Withheld"]
  expect rows_of(tab, "Withheld log", [1]) == ["PROD000005"]
  for button in ["Log", "Placeholder sheets"] {
    text = download(tab, button).text()
    for number in 1..=5 { expect text.contains("PROD00000{number}") == (number == 5) }
  }
}

test "a redacted attachment of a withheld email needs a ruling, and its own attachment doesn't" {
  tab = open_with(["a,Y,,Withhold,Advice,,Mail", "b,Y,a,Redacted,,,Att", "c,Y,b,Produce,,,Inner"])
  go_to(tab, "Conflicts")
  expect tab.texts(css(".question strong")) == ["Its parent is withheld"]
  expect tab.texts(css(".question button")) == ["Redact", "Withhold"]
  tab.click("Redact b")
  lock(tab)
  expect rows_of(tab, "Delivery index", [1, 4, 13])
    == ["PROD000001,Withheld,VOL001", "PROD000002,Redacted,VOL001", "PROD000003,Produced,VOL001"]
  expect redaction_log(tab) == ["PROD000002,PROD000002,PROD000002,Not stated,Att,,,,,PROD000001"]
}

test "every page of a redacted document takes room in its volume" {
  tab = open_with([
    "a,Y,,Produce,,,One", "b1,Y,,Redact,,,Two", "b2,,,Produce,,,", "b3,,,Produce,,,",
  ])
  go_to(tab, "Volumes")
  enter(tab, "Most pages in a volume", "3")
  lock(tab)
  expect rows_of(tab, "Delivery index", [5, 1, 2, 13])
    == ["One,PROD000001,PROD000001,VOL001", "Two,PROD000002,PROD000004,VOL002"]
}

test "a draft shows its redaction log while it has one, and doesn't offer the file" {
  tab = open_with(["a,Y,,Redact,Advice,,Memo"])
  go_to(tab, "Handover")
  expect rows_of(tab, "Redaction log", [3, 4]) == ["PROD000001,Advice"]
  expect not tab.is_visible(role(:button, "Redaction log"))
  replace_export(tab, next_batch)
  expect not tab.is_visible("Redaction log") and column(tab, 5) == ["Next"]
}

test "a page that's redacted after it went in full is asked for back, and reissued" {
  tab = open_locked(["a1,Y,,Produce,,,Owl", "a2,,,Produce,,,"])
  replace_export(tab, ["a1,Y,,Produce,,,Owl", "a2,,,Redact,Advice,Title,"])
  go_to(tab, "Conflicts")
  expect tally(tab, "Conflicts") == "1 held back"
  expect tab.texts(css(".change")) == [
    "PROD000001 showed in full a page that's now redacted. The other side already has it, so ask for it back.",
  ]

  ask_for_reissue(tab, "a1")
  lock(tab)
  expect docket(tab) == "Locked PROD000003 – PROD000004"
  replace_export(tab, next_batch)
  tab.click("Delivery 2")
  expect rows_of(tab, "Delivery index", [1, 2, 4, 5, 14])
    == ["PROD000003,PROD000004,Redacted,[Private],PROD000001"]
  expect redaction_log(tab) == ["PROD000003,PROD000004,PROD000004,Advice,[Private],,,,,"]
  tab.click("Delivery 1")
  expect rows_of(tab, "Delivery index", [4, 5]) == ["Produced,[Private]"]
  expect not tab.is_visible("Redaction log")
}

test "later exports change a redacted family's standing, and never its locked pages" {
  tab = open_locked(["a1,Y,,Redact,Advice,,Memo", "a2,,,Redact,Advice,,"])
  ask = " The other side already has it, so ask for it back."
  for (first, second, note) in [
    ("Redact", "Redact", Text("")),
    ("Redact", "Produce", "PROD000001 had a redaction that's now lifted."),
    ("Withhold", "Withhold", "PROD000001 was redacted, but is now withheld.{ask}"),
    ("Leave out", "Leave out", "PROD000001 was redacted, but is now left out.{ask}"),
  ] {
    replace_export(tab, ["a1,Y,,{first},Advice,,Memo", "a2,,,{second},Advice,,"])
    go_to(tab, "Conflicts")
    expect tally(tab, "Conflicts") == if note == "" { "0 held back" } else { "1 held back" }
    expect tab.texts(css(".change")).join("") == note
    go_to(tab, "Handover")
    expect redaction_log(tab) == ["PROD000001,PROD000002,PROD000001; PROD000002,Advice,Memo,,,,,"]
  }
}

test "lifting one redaction still asks for an older copy that showed the other page in full" {
  tab = open_locked(["a1,Y,,Produce,,,", "a2,,,Produce,,,"])
  replace_export(tab, ["a1,Y,,Redact,,,", "a2,,,Redact,,,"])
  ask_for_reissue(tab, "a1")
  lock(tab)
  replace_export(tab, ["a1,Y,,Produce,,,", "a2,,,Redact,,,"])
  go_to(tab, "Conflicts")
  expect tab.texts(css(".change")) == [
    "PROD000003 had a redaction that's now lifted.",
    "The other side was given more of it as PROD000001, so ask for that back.",
  ]
}

test "a late mark hides a redacted document's field, and a reason that repeats it, for good" {
  tab = open_locked(["a,Y,,Redact,Advice on owl,,Owl"])
  replace_export(tab, ["a,Y,,Redact,Advice,Title,Owl"])
  replace_export(tab, next_batch)
  other = in_another_browser(tab)
  for is_reloaded in [false, true] {
    for showing in [tab, other] {
      if is_reloaded { showing.reload() }
      pick_delivery(showing, 1)
      expect redaction_log(showing) == ["PROD000001,PROD000001,PROD000001,[Private],[Private],,,,,"]
    }
  }
}

test "a redacted document's fields and reason are set beside the placeholders, but it isn't one" {
  tab = open_with(["a,Y,,Redact,,,Memo"])
  go_to(tab, "Placeholders")
  expect tally(tab, "Placeholders") == "0 to insert" and tab.count(css(".slip")) == 0
  tab.click("Keep Title of a private")
  enter(tab, "Reason for a", "See memo")
  warning = "The reason for a repeats its private Title field."
  expect tab.texts(css(".alert")) == [warning]
  go_to(tab, "Handover")
  expect tab.texts(css(".leaks li")) == [warning]

  go_to(tab, "Placeholders")
  enter(tab, "Reason for a", "Personal data")
  expect tab.count(css(".alert")) == 0
  lock(tab)
  expect redaction_log(tab) == ["PROD000001,PROD000001,PROD000001,Personal data,[Private],,,,,"]
  expect not tab.is_visible("Placeholder sheets")
}

test "its card has its first number, its count of pages, and the marks that can't be removed" {
  tab = open_with([
    "w,Y,,Withhold,,,", "a1,Y,,Produce,,From,", "a2,,,Redact,Names,,", "a3,,,Redact,,,",
    "b,Y,gone,Redact,,,",
  ])
  go_to(tab, "Placeholders")
  expect tally(tab, "Placeholders") == "1 to insert"
  expect tab.texts(css(".blacked-out code")) == ["PROD000002", "Held back"]
  expect tab.texts(css("figcaption"))[1].starts_with("2 of 3 pages redacted")
  expect tab.value("Reason for a1") == "Names"
  expect tab.is_checked("Keep From of a1 private") and tab.is_disabled("Keep From of a1 private")
}

test "a field that was delivered as private stays so, between withheld and redacted" {
  (first, second) = each(("Withhold", "Redact"), ("Redact", "Withhold"), ("Redact", "Redact"))
  tab = open_locked(["a,Y,,{first},,Title,Owl"])
  replace_export(tab, ["a,Y,,{second},Advice,,Owl"])
  ask_for_reissue(tab, "a")
  go_to(tab, "Placeholders")
  expect tab.is_disabled("Keep Title of a private") and tab.is_visible("Delivered as private")
  lock(tab)
  expect rows_of(tab, "Delivery index", [1, 5]) == ["PROD000002,[Private]"]
}

test "a reply that gives away a redacted document's private title is pointed out" {
  tab = open_with(["a,Y,,Redact,,Title,Owl", "b,Y,,Produce,,,Re: owl"])
  go_to(tab, "Placeholders")
  expect tab.texts(css(".alert")) == ["b shows the private title of a."]
  lock(tab)
  expect tab.texts(css(".leaks li")) == ["b shows the private title of a."]
}

test "a locked reason's warning follows any page of its redacted document, and no other page" {
  tab = open_locked([
    "a1,Y,,Redact,On owl,Title,Owl",
    "a2,,,Produce,,,",
    "a3,,,Produce,,,",
    "b,Y,,Produce,,,",
  ])
  for page in ["a1", "a2", "a3", "b"] {
    replace_export(tab, ["{page},Y,,Redact,Advice,Title,Owl"])
    expect tab.texts(css(".leaks li")).join("")
      == if page == "b" { "" } else { "The reason for {page} repeats its private Title field." }
  }
}

const disputed: List<Text> = [
  "a1,Y,,Produce,,,Memo", "a2,,,Withhold,Advice,,", "a3,,,Produce,,,", "a3,,,Redact,Names,,",
]

test "a card names the pages that Redact would cover, and the ruling covers just those" {
  tab = open_with(disputed)
  go_to(tab, "Conflicts")
  expect tally(tab, "Conflicts") == "1 held back"
  expect tab.texts(css(".question button")) == ["Produce", "Redact", "Withhold", "Leave out"]
  expect tab.texts(css(".covered")) == ["Redact would cover a2 and a3."]
  tab.click("Redact a1")
  tab.reload()
  go_to(tab, "Conflicts")
  expect tab.texts(css(".covered")) == ["Redact covers a2 and a3."]
  lock(tab)
  expect redaction_log(tab)
    == ["PROD000001,PROD000003,PROD000002; PROD000003,Advice; Names,Memo,,,,,"]
}

test "a withheld document's reason comes from those who said Redact too" {
  tab = open_with(disputed)
  answer(tab, "Withhold a1")
  lock(tab)
  expect rows_of(tab, "Withheld log", [1, 2]) == ["PROD000001,Advice; Names"]
  expect not tab.is_visible("Redaction log")
}

test "Redact isn't offered if no reviewer said Redact or Withhold" {
  tab = open_with(["a1,Y,,Produce,,,Memo", "a2,,,Leave out,,,"])
  go_to(tab, "Conflicts")
  expect tab.texts(css(".question button")) == ["Produce", "Withhold", "Leave out"]
  expect tab.count(css(".covered")) == 0
}

test "a ruling to produce a disputed page lapses once all of its reviewers say Redact" {
  tab = open_with(disputed)
  answer(tab, "Produce a1")
  go_to(tab, "Handover")
  expect rows_of(tab, "Private table", [3]) == ["Produced", "Produced", "Produced"]

  replace_export(tab, disputed.filter(row => row != "a3,,,Produce,,,"))
  go_to(tab, "Conflicts")
  expect tally(tab, "Conflicts") == "1 held back"
  expect tab.texts(css(".question button")) == ["Redact", "Withhold", "Leave out"]
}

test "redacted pages have a look of their own, in the export and in their volume" {
  tab = open_with(["w,Y,,Withhold,,,", "a1,Y,,Produce,,,", "a2,,,Redact,,,", "a3,,,Produce,,,"])
  expect column(tab, 5) == ["Withhold", "Produce", "Redact", "Produce"]
  expect tab.attribute(css("[role=img] [data-mark=redact]"), "title") == "a2: Redact"
  go_to(tab, "Volumes")
  expect tab.texts(css(".leaf")) == ["1", "2", "3", "4"]
  expect tab.texts(css(".leaf.blacked-out")) == ["3"]
}

test "the sample has a redacted document" {
  tab = open_sample()
  lock(tab)
  expect redaction_log(tab) == [
    "SKERRY000048,SKERRY000053,SKERRY000050; SKERRY000051,Personal data,Lost bookings.xlsx,2025-06-03,[Private],,Ines Carvalho,SKERRY000046",
  ]
}

test "a sample that was saved before it had one still goes on to next week's export" {
  tab = open_sample()
  saved = tab.stored(:local, "export") else panic("the export is saved")
  older = saved
    .replace("REV-0195,,,Redact,Okafor,Personal data,From", "REV-0195,,,Produce,Okafor,,")
    .replace("REV-0196,,,Redact,Okafor,Personal data,From", "REV-0196,,,Produce,Okafor,,")
  expect not older.contains("Redact")
  tab.store(:local, "export", older)
  tab.reload()
  lock(tab)
  tab.click("See next week's export")
  expect tab.texts(css(".change")) == ["This is new to this family."]
  tab.click("Start your own")
  tab.click("Erase and start")
  expect tab.downloads().is_empty()
}

test "every other page of a twenty-thousand-page document is redacted, locked and kept" {
  set_time_limit(120s)
  tab = open_with(
    List.filled_by(20_000, n => "R{n},{n == 0},,{if n % 2 == 0 { "Produce" } else { "Redact" }},,,")
  )
  lock(tab)
  tab.reload()
  go_to(tab, "Handover")
  redacted = List.filled_by(10_000, n => "PROD{(2 * n + 2).zero_pad(6)}").join("; ")
  expect redaction_log(tab) == ["PROD000001,PROD020000,{redacted},Not stated,,,,,,"]
}
