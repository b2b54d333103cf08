import test_tabs { css, role }
import ../steps {
  answer, ask_for_reissue, column, docket, download, download_rows, go_to, lock, open_locked,
  open_with, outlook, reissue_box, replace_export, restore, tally,
}

with test_tabs

const mail: List<Text> = ["a,Y,,Produce,,,Hello", "b,Y,a,Withhold,Advice,Title,Secret"]

test "a late attachment goes out beside its email, in a reissue that names the old numbers" {
  tab = open_locked(mail)
  replace_export(tab, mail + ["c,Y,a,Produce,,,Late"])
  expect outlook(tab) == ["1 held back", "0 to insert", "0 to deliver"]
  go_to(tab, "Conflicts")
  expect tab.texts(css(".change")) == ["This is new to this family."]

  ask_for_reissue(tab, "a")
  lock(tab)
  expect docket(tab) == "Locked PROD000003 – PROD000005"
  expect column(tab, 14) == ["PROD000001", "PROD000002", ""]
  expect outlook(tab) == ["0 held back", "0 to insert", "0 to deliver"]
}

test "an attachment that missed a reissue is pointed out, and the next reissue has them all" {
  late = "c,Y,a,Produce,,,Late"
  tab = open_locked(mail)
  replace_export(tab, [mail[0], "b,Y,,Leave out,,,", late])
  ask_for_reissue(tab, "a")
  lock(tab)

  replace_export(tab, mail + [late])
  go_to(tab, "Conflicts")
  expect tab.texts(css(".change")) == ["PROD000002 was left behind when its family was reissued."]
  ask_for_reissue(tab, "a")
  lock(tab)
  expect column(tab, 14) == ["PROD000003", "PROD000002", "PROD000004"]
  expect outlook(tab) == ["0 held back", "0 to insert", "0 to deliver"]
}

test "agreeing to a reissue doesn't cover the next export" {
  tab = open_locked(mail)
  replace_export(tab, mail + ["c,Y,a,Produce,,,Late"])
  ask_for_reissue(tab, "a")
  replace_export(tab, [mail[0], "b,Y,a,Produce,,,Secret"])
  expect not tab.is_checked(reissue_box("a")) and tally(tab, "Volumes") == "0 to deliver"
}

test "agreeing to a reissue doesn't cover a second one" {
  tab = open_locked(mail)
  replace_export(tab, mail + ["c,Y,a,Withhold,,,Late"])
  ask_for_reissue(tab, "a")
  lock(tab)

  backup = download(tab, "Back up")
  replace_export(tab, mail + ["c,Y,a,Withhold,,Title,Late"])
  restore(tab, backup)
  expect outlook(tab) == ["1 held back", "0 to insert", "0 to deliver"]
}

test "a produced document that's now withheld or left out has to be asked for back" {
  tab = open_locked(mail)
  go_to(tab, "Conflicts")
  replace_export(tab, ["a,Y,,Withhold,,,Hello", mail[1]])
  expect tab.texts(css(".change")) == [
    "PROD000001 was produced, but is now withheld. The other side already has it, so ask for it back.",
  ]
  replace_export(tab, ["a,Y,,Leave out,,,", "b,Y,a,Leave out,,,"])
  expect tab.is_visible("It's all left out now, so there's nothing to reissue.")
}

test "a change that gave nothing away is named, and nothing is asked for back" {
  tab = open_locked([
    "a,Y,,Withhold,,,", "b,Y,,Withhold,,,", "c,Y,,Withhold,,,", "d,Y,,Produce,,,",
    "e,Y,,Produce,,,",
  ])
  replace_export(tab, [
    "a,Y,,Leave out,,,", "b,Y,,Produce,,,", "c,Y,,Redact,,,", "d,Y,,Produce,,,", "d2,,,Produce,,,",
    "e,Y,d,Produce,,,",
  ])
  go_to(tab, "Conflicts")
  expect tally(tab, "Conflicts") == "4 held back" and tab.count(css(".change.danger")) == 0
  expect tab.texts(css(".change")) == [
    "PROD000001 had a placeholder, but is now left out.",
    "PROD000002 was withheld, but is now to be produced.",
    "PROD000003 was withheld, but is now to be redacted.",
    "PROD000004 has other pages than it had.",
    "PROD000005 has another parent than it had.",
  ]
}

test "a document that was produced twice has to be asked for back under both numbers" {
  late = "c,Y,a,Withhold,,,Late"
  tab = open_locked(mail)
  replace_export(tab, mail + [late])
  ask_for_reissue(tab, "a")
  lock(tab)

  replace_export(tab, ["a,Y,,Withhold,,,Hello", mail[1], late])
  go_to(tab, "Conflicts")
  expect tab.texts(css(".change")) == [
    "PROD000003 was produced, but is now withheld. The other side already has it, so ask for it back. Ask for PROD000001 too.",
  ]
}

const forms: List<List<Text>> = [
  ["a,Y,,Produce,,,Secret", "b,,,Produce,,,"],
  ["a,Y,,Produce,,,Secret", "b,Y,a,Produce,,,"],
  ["a,Y,,Produce,,,Secret", "b,Y,a,Withhold,,,"],
  ["a,Y,,Withhold,,,Secret", "b,,,Withhold,,,"],
  ["a,Y,,Withhold,,,", "b,,,Withhold,,,"],
]

test "after any two deliveries, the note names just the rows that gave something away" {
  set_time_limit(120s)
  first = each(0..forms.size)
  tab = open_locked(forms[first] + ["z,Y,,Produce,,,Other"])
  var rows = download_rows(tab, "Index")[1..].list()
  replace_export(tab, forms[(first + each(1..forms.size)) % forms.size])
  ask_for_reissue(tab, "a")
  lock(tab)
  rows.extend(download_rows(tab, "Index")[1..])

  replace_export(tab, ["a,Y,,Withhold,,Title,Secret", "b,,,Withhold,,,"])
  go_to(tab, "Conflicts")
  note = tab.texts(css(".change.danger")).join("")
  for row in rows {
    gave_away = row[4] == "Secret" or (row[3] == "Produced" and row[4] != "Other")
    expect note.contains(row[0]) == gave_away
  }
}

test "an export with only part of a delivered family can't split it" {
  tab = open_locked(mail)
  go_to(tab, "Conflicts")
  replace_export(tab, ["c,Y,a,Produce,,,Late"])
  expect tab.texts(css(".question strong")) == ["Its parent has been delivered"]
  replace_export(tab, [mail[0], "c,Y,a,Produce,,,Late"])
  expect tab.is_visible("To reissue it, paste an export that has every page that went out with it.")
  expect tally(tab, "Volumes") == "0 to deliver"
}

test "a later delivery warns that it would give away an earlier private title" {
  tab = open_locked(mail)
  replace_export(tab, mail + ["c,Y,,Produce,,,Re: secret"])
  expect tab.texts(css(".leaks li")) == ["c shows the private title of b."]
}

test "a locked delivery warns that a reply gives away a title marked since, but hides its reason" {
  reply = "b,Y,,Produce,,,Re: Secret"
  tab = open_locked(["a,Y,,Withhold,Advice on Secret,,Secret", reply])
  replace_export(tab, ["a,Y,,Withhold,Advice,Title,Secret", reply])
  expect tab.texts(css(".leaks li")) == ["b shows the private title of a."]
  tab.click(role(:tab, "Withheld log"))
  expect column(tab, 2) == ["[Private]"]
}

test "a reason that was locked in spite of its warning stays, and so does the warning" {
  tab = open_locked(["a,Y,,Withhold,Advice on Secret,Title,Secret"])
  expect tab.texts(css(".leaks li")) == ["The reason for a repeats its private Title field."]
  tab.click(role(:tab, "Withheld log"))
  expect column(tab, 2) == ["Advice on Secret"]
}

test "the handover has a warning just when its tables have a marked title" {
  set_time_limit(120s)
  (reason, reply) = (each("Advice", "On Secret"), each("Hello", "Fwd: Secret"))
  is_late = each(false, true)
  tab = open_with(["a,Y,,Withhold,{reason},,Secret", "b,Y,,Produce,,,{reply}"])
  if is_late { lock(tab) } else { go_to(tab, "Handover") }

  // A locked delivery keeps its own words, whatever the export says now.
  rows: List<Text> = if is_late {
    ["a0,Y,,Withhold,,Title,Secret", "a,,,Withhold,,,"]
  } else {
    ["a,Y,,Withhold,{reason},Title,Secret", "b,Y,,Produce,,,{reply}"]
  }

  columns = "Page,Break,Parent,Decision,Reason,{each("Private", "Hide")},Title"
  replace_export(tab, rows, columns: columns)
  index = tab.texts(css("tbody td"))
  tab.click(role(:tab, "Withheld log"))
  has_leak = (index + tab.texts(css("tbody td"))).any(cell => cell.contains("Secret"))
  expect (tab.count(css(".docket .alert")) > 0) == has_leak
}

test "a field that's marked private after locking is hidden in that delivery's files too" {
  tab = open_locked(["a,Y,,Withhold,,,Secret", "b,Y,,Produce,,,Hello"])
  expect download(tab, "Index").text().contains("Secret")

  replace_export(tab, ["a,Y,,Withhold,,Title,Secret", "b,Y,,Produce,,Title,Hello"])
  expect column(tab, 1) == ["PROD000001", "PROD000002"] and column(tab, 5) == ["[Private]", "Hello"]
  for file in ["Index", "Log"] { expect not download(tab, file).text().contains("Secret") }
}

test "the coordinator's own late mark is respected too, even if the reissue is called off" {
  tab = open_locked(mail)
  replace_export(tab, ["a,Y,,Withhold,,,Hello", mail[1]])
  ask_for_reissue(tab, "a")
  go_to(tab, "Placeholders")
  tab.click("Keep Title of a private")
  answer(tab, reissue_box("a"))
  go_to(tab, "Handover")
  expect docket(tab) == "Locked PROD000001 – PROD000002"
    and column(tab, 5) == ["[Private]", "[Private]"]
}

test "a document that's released in a reissue shows its title there, but not in its old row" {
  tab = open_locked(mail)
  replace_export(tab, [mail[0], "b,Y,a,Produce,,Title,Secret"])
  ask_for_reissue(tab, "a")
  lock(tab)
  expect column(tab, 5) == ["Hello", "Secret"]
  tab.click("Delivery 1")
  expect column(tab, 5) == ["Hello", "[Private]"]
}
