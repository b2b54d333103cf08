import csv
import test_tabs { css, open_tab, role }
import ../steps {
  column, docket, download, go_to, lock, open_locked, open_sample, open_with, pick_delivery,
  replace_export, tallies, tally,
}

with test_tabs

const mail: List<Text> = [
  "a,Y,,Produce,,,Hello", "b,,,Produce,,,", "c,Y,a,Withhold,Advice,Title,Secret", "d,,,Withhold,,,",
]

test "the sample's draft adds up, and says what's held back" {
  tab = open_sample()
  go_to(tab, "Handover")
  expect docket(tab) == "Draft SKERRY000001 – SKERRY000057"
  expect tab.texts(css(".summary dd")) == ["3", "18", "57", "4", "1"]
  expect tab.is_visible("5 families are held back, and won't be in this delivery.")
}

test "the three tables show the documents, the placeholders and the pages" {
  tab = open_with(mail)
  go_to(tab, "Handover")
  expect column(tab, 1) == ["PROD000001", "PROD000003"]
    and column(tab, 2) == ["PROD000002", "PROD000003"]
  expect column(tab, 5) == ["Hello", "[Private]"] and column(tab, 10) == ["", "PROD000001"]
  tab.click(role(:tab, "Withheld log"))
  expect tab.texts(css("tbody td"))[..4] == ["PROD000003", "Advice", "2", "[Private]"]
  tab.click(role(:tab, "Private table"))
  expect column(tab, 1) == ["a", "b", "c", "d"]
  expect column(tab, 2) == ["PROD000001", "PROD000002", "PROD000003", "PROD000003"]
}

test "files come only after a yes, and then the numbering is fixed" {
  tab = open_with(mail)
  go_to(tab, "Handover")
  tab.click("Lock the numbers")
  tab.press("escape")
  expect docket(tab) == "Draft PROD000001 – PROD000003" and not tab.is_visible("Index")

  lock(tab)
  tab.reload()
  go_to(tab, "Handover")
  expect docket(tab) == "Locked PROD000001 – PROD000003" and tab.is_visible("Index")
  expect tallies(tab, from: "Placeholders") == ["0 to insert", "0 to deliver", "1 locked"]
  go_to(tab, "Volumes")
  expect tab.is_disabled("Prefix") and tab.is_disabled("First number") and tab.is_disabled("Digits")
  expect tab.texts(css(".next .stamp")) == ["PROD000004"]
}

test "the other side's files have no private field and no review number" {
  tab = open_sample()
  go_to(tab, "Placeholders")
  tab.click("Keep Title of REV-0199 private")
  lock(tab)

  (index, log, slips) =
    (download(tab, "Index"), download(tab, "Log"), download(tab, "Placeholder sheets"))
  expect index.name == "SKERRY-delivery-1-index.csv" and csv.rows(index.text(), ',').size == 19
  expect csv.rows(log.text(), ',')[4].join("|")
    == "SKERRY000054|Work product|7|[Private]|2025-06-12|[Private]|Mira Sethi (counsel)|Ines Carvalho|"
  expect slips.text().contains("SKERRY000045")
  for file in [index, log, slips] {
    for secret in [
      "REV-", "end the contract", "termination", "Moray", "Foss", "Obi", "Expert notes",
    ] {
      expect not file.text().contains(secret)
    }
  }

  links = download(tab, "Old and new numbers")
  expect links.name == "PRIVATE-SKERRY-delivery-1-numbers.csv"
  expect csv.rows(links.text(), ',')
    .any(row => row == ["REV-0190", "SKERRY000035", "Produced", "VOL002"])
}

test "a second delivery carries on from the first, whose index stays as it was" {
  tab = open_locked(mail)
  before = download(tab, "Index")
  replace_export(tab, ["new,Y,,Produce,,,Comes first now"] + mail)
  lock(tab)
  expect docket(tab) == "Locked PROD000004" and column(tab, 13) == ["VOL002"]
  tab.click("Delivery 1")
  expect download(tab, "Index") == before
}

test "every download has the delivery that's showing, and nothing of another" {
  set_time_limit(120s)
  reasons: List<Text> = ["First", "Second", "Third"]
  tab = open_locked(["a,Y,,Withhold,First,,"])
  replace_export(tab, ["b,Y,,Withhold,Second,,"])
  lock(tab)
  replace_export(tab, ["c,Y,,Withhold,Third,,"])
  if each(false, true) { lock(tab) }

  for showing in [2, 1, 2] {
    tab.click("Delivery {showing}")
    for button in ["Index", "Log", "Placeholder sheets", "Old and new numbers"] {
      file = download(tab, button)
      expect file.name.contains("PROD-delivery-{showing}-")
      for delivery in 1..=3 {
        expect file.text().contains("PROD00000{delivery}") == (delivery == showing)
        if button is "Log" | "Placeholder sheets" {
          expect file.text().contains(reasons[delivery - 1]) == (delivery == showing)
        }
      }
    }
  }
}

test "two tabs that lock at once make one delivery" {
  first = open_with(mail)
  second = open_tab("/")
  for tab in [first, second] {
    go_to(tab, "Handover")
    tab.click("Lock the numbers")
  }

  for tab in [first, second] { tab.click("Lock") }
  for tab in [first, second] {
    expect docket(tab) == "Locked PROD000001 – PROD000003" and tally(tab, "Handover") == "1 locked"
  }
}

test "a draft that another tab has changed isn't locked" {
  first = open_with(mail)
  second = open_tab("/")
  go_to(first, "Handover")
  first.click("Lock the numbers")
  replace_export(second, ["z,Y,,Produce,,,"])
  first.click("Lock")
  expect first.has_text(css(".toast"), "another tab has changed")
    and docket(first) == "Draft PROD000001"
}

test "numbers that can't be saved aren't locked" {
  tab = open_with(mail)
  tab.set_storage_full(true)
  lock(tab)
  expect tab.has_text(css(".toast"), "couldn't save the numbers")
  expect docket(tab) == "Draft PROD000001 – PROD000003"
  tab.set_storage_full(false)
  lock(tab)
  expect docket(tab) == "Locked PROD000001 – PROD000003"
}

test "with nothing ready, there's nothing to lock" {
  tab = open_with(["a,Y,,,,,"])
  go_to(tab, "Handover")
  expect tab.is_visible("No family is ready to deliver yet.")
}

test "a tab whose save failed doesn't erase another tab's delivery" {
  first = open_with(mail)
  first.set_storage_full(true)
  lock(first)
  first.set_storage_full(false)

  second = open_tab("/")
  replace_export(second, ["z,Y,,Produce,,,"])
  lock(second)
  replace_export(second, mail)
  lock(first)
  first.reload()
  pick_delivery(first, 1)
  expect docket(first) == "Locked PROD000001"
}

test "a misnamed Private column is pointed out beside the lock" {
  tab = open_locked(mail)
  replace_export(
    tab,
    ["z,Y,,Withhold,Title,Secret"],
    columns: "Page,Break,Parent,Decision,Privacy,Title",
  )
  expect tab.texts(css(".docket .alert")) == [
    "There's no Private column, so the reviewers have marked no field private.",
    "These columns were ignored: Privacy.",
  ]
}
