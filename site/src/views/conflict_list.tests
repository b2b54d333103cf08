import test_tabs { BrowserTab, css, open_tab }
import ../steps {
  answer, ask_for_reissue, column, docket, each_way_back, go_to, lock, open_sample, open_with,
  outlook, reissue_box, replace_export, tallies, tally,
}

with test_tabs

test "each kind of conflict is explained, with who said what" {
  tab = open_sample()
  go_to(tab, "Conflicts")
  expect tally(tab, "Conflicts") == "5 held back"
  expect tab.texts(css(".question strong")) == [
    "Would split a family",
    "The reviewers disagree",
    "Its parent is withheld",
    "Not fully reviewed",
    "Its parent is missing",
  ]
  expect tab.texts(css(".question li")) == [
    "Reyes: leave out 1 page",
    "Okafor: produce 4 pages",
    "Reyes: withhold 2 pages (Legal advice)",
    "Reyes: produce 3 pages",
    "Reyes: produce 2 pages",
    "No decision on 2 pages",
  ]
}

test "a ruling frees its family, outlasts a reload, and can be undone" {
  tab = open_with(["a,Y,,Produce,,,", "b,Y,a,,,,"])
  go_to(tab, "Conflicts")
  expect tab.texts(css(".question button")) == ["Produce", "Withhold"]
  tab.click("Withhold b")
  tab.reload()
  go_to(tab, "Conflicts")
  expect tab.is_visible("No family is held back.")
    and tab.texts(css("[aria-pressed=true]")) == ["Withhold"]
  tab.click("Undo the ruling on b")
  expect tally(tab, "Conflicts") == "1 held back" and not tab.is_visible("No family is held back.")
}

test "a ruling is asked for again once a reviewer has objected" {
  tab = open_with(["a,Y,,,,,"])
  answer(tab, "Produce a")
  replace_export(tab, ["a,Y,,,,,Now with a title"])
  expect tally(tab, "Conflicts") == "0 held back"
  replace_export(tab, ["a,Y,,Produce,,,", "a,,,Withhold,,,"])
  expect tab.texts(css(".question strong")) == ["The reviewers disagree"]
}

test "an attachment's ruling is asked for again once its parent is withheld" {
  tab = open_with(["a,Y,,Produce,,,", "b,Y,a,,,,"])
  answer(tab, "Produce b")
  replace_export(tab, ["a,Y,,Withhold,,,", "b,Y,a,,,,"])
  expect tab.texts(css(".question strong")) == ["Its parent is withheld"]
  expect tally(tab, "Conflicts") == "1 held back"
  tab.click("Produce b")
  tab.reload()
  expect tally(tab, "Conflicts") == "0 held back"
}

const mail = "a,Y,,Produce,,,Mail"

// The reviewers left out the attachment, which is produced to keep its family whole.
fn open_with_photos() -> BrowserTab {
  tab = open_with([mail, "b,Y,a,Leave out,,,Photos"])
  answer(tab, "Produce b")
  tab
}

test "a document that went only for its family's sake is left out once it's detached" {
  tab = open_with_photos()
  replace_export(tab, [mail, "b,Y,,Leave out,,,Photos"])
  expect tab.is_visible("No family is held back.")
  go_to(tab, "Handover")
  expect column(tab, 1) == ["PROD000001"] and column(tab, 5) == ["Mail"]
}

test "a document that went only for its family's sake is left out once the rest of them are" {
  tab = open_with_photos()
  replace_export(tab, ["a,Y,,Leave out,,,Mail", "b,Y,a,Leave out,,,Photos"])
  expect tab.is_visible("No family is held back.")
  go_to(tab, "Handover")
  expect tab.is_visible("No family is ready to deliver yet.")
}

test "a document that was delivered for its family's sake is asked for back once it's detached" {
  tab = open_with_photos()
  lock(tab)
  replace_export(tab, [mail, "b,Y,,Leave out,,,Photos"])
  go_to(tab, "Conflicts")
  expect tab.texts(css("article .badge")) == ["Changed since delivery"]
  expect tab.texts(css(".change")) == [
    "PROD000002 was produced, but is now left out. The other side already has it, so ask for it back.",
  ]
  expect tab.is_visible("It's all left out now, so there's nothing to reissue.")
}

test "an attachment without its email goes only if the coordinator says so" {
  tab = open_with(["a,Y,gone,Produce,,,"])
  answer(tab, "Send a without its parent")
  expect tab.texts(css("article .badge")) == ["Ready"]
  tab.click("Send a without its parent")
  expect tab.texts(css("article .badge")) == ["Parent missing"]
}

const attachment = "b,Y,a,Produce,,,Att"

// Each of these attachments goes without its email, in one delivery.
fn open_sent_ahead(rows: [Text], ids: [Text]) -> BrowserTab {
  tab = open_with(rows)
  go_to(tab, "Conflicts")
  for id in ids { tab.click("Send {id} without its parent") }
  lock(tab)
  go_to(tab, "Conflicts")
  tab
}

test "an email waits for an attachment that was sent ahead of it, and they're reissued together" {
  var tab = open_sent_ahead([attachment], ["b"])
  replace_export(tab, [mail])
  tab = each_way_back(tab)
  expect outlook(tab) == ["1 held back", "0 to insert", "0 to deliver"]
  go_to(tab, "Conflicts")
  expect tab.texts(css("article .badge")) == ["Attachment missing"]
  expect tab.texts(css(".question li")) == ["b went out as PROD000001."]
  expect tab.has_text(
    css(".question"),
    "paste both in one export, with all their pages, and reissue",
  )

  replace_export(tab, [mail, attachment])
  ask_for_reissue(tab, "a")
  lock(tab)
  expect docket(tab) == "Locked PROD000002 – PROD000003"
  expect column(tab, 5) == ["Mail", "Att"] and column(tab, 14) == ["", "PROD000001"]
  expect column(tab, 13) == ["VOL002", "VOL002"]
}

test "an email isn't reissued with only some of what was sent ahead of it" {
  longer: List<Text> = ["c,Y,a2,Withhold,,,", "d,Y,a,Produce,,,", "d2,,,Produce,,,"]
  email: List<Text> = [mail, "a2,,,Produce,,,"]
  tab = open_sent_ahead(longer + [attachment], ["b", "c", "d"])
  replace_export(tab, email + [attachment, "d,Y,,Leave out,,,"])
  expect tab.texts(css(".question li"))
    == ["c went out as PROD000001.", "d went out as PROD000002."]
  expect not tab.is_visible(reissue_box("a")) and tally(tab, "Volumes") == "0 to deliver"

  replace_export(tab, email + longer + [attachment])
  ask_for_reissue(tab, "a")
  expect outlook(tab) == ["0 held back", "1 to insert", "1 to deliver"]
}

test "an email doesn't wait if it's left out, or if the export no longer links its attachment" {
  tab = open_sent_ahead([attachment], ["b"])
  replace_export(tab, ["a,Y,,Leave out,,,Mail"])
  expect outlook(tab) == ["0 held back", "0 to insert", "0 to deliver"]
  replace_export(tab, [mail, "b,Y,{each("", "other")},Produce,,,Att"])
  expect outlook(tab) == ["0 held back", "0 to insert", "1 to deliver"]
}

test "an attachment that went alone is still delivered if its missing parent changes" {
  tab = open_sent_ahead([attachment], ["b"])
  replace_export(tab, ["b,Y,{each("", "other")},Produce,,,Att"])
  expect outlook(tab) == ["0 held back", "0 to insert", "0 to deliver"]
}

test "an attachment that went alone before its parent was recorded opens, and can be reissued" {
  tab = open_sent_ahead([attachment], ["b"])
  saved = tab.stored(:unsent, "ledger") else panic("the ledger is saved")
  older = saved.replace(`,"missing_parent":"a"`, "")
  expect not older.contains("missing_parent") and older != saved
  tab.store(:unsent, "ledger", older)
  tab.reload()
  expect tallies(tab, from: "Conflicts")
    == ["0 held back", "0 to insert", "0 to deliver", "1 locked"]

  replace_export(tab, [mail, attachment])
  ask_for_reissue(tab, "a")
  lock(tab)
  expect column(tab, 14) == ["", "PROD000001"]
}
