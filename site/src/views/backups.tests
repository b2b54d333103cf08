import test_tabs { BrowserTab, TestFile, becomes_true, css, open_tab, wait }
import ../steps {
  answer, choose, column, docket, download, go_to, lock, open_backup, open_locked, open_with, paste,
  replace_export, restore, shows_stages, start_new_matter, tallies, tally,
}

with test_tabs

const first_rows: List<Text> = ["a,Y,,,,,Hello", "b,Y,,Withhold,,,Secret"]

// A matter with a ruling, and one delivery of two pages.
fn open_delivered() -> BrowserTab {
  tab = open_with(first_rows)
  answer(tab, "Produce a")
  lock(tab)
  tab
}

test "a backup carries the numbers and the rulings to another browser" {
  backup = download(open_delivered(), "Backup of the matter")
  other = open_backup(backup)
  expect tallies(other, from: "Conflicts")
    == ["0 held back", "0 to insert", "0 to deliver", "1 locked"]
  replace_export(other, first_rows + ["c,Y,,Produce,,,"])
  lock(other)
  expect docket(other) == "Locked PROD000003"
}

test "an older backup can't take back a delivery" {
  tab = open_delivered()
  backup = download(tab, "Back up")
  replace_export(tab, first_rows + ["c,Y,,Produce,,,"])
  lock(tab)
  restore(tab, backup)
  expect tab.is_visible("That backup lacks numbers that were locked here, so it wasn't restored.")
  expect tally(tab, "Pages") == "3 read" and tally(tab, "Handover") == "2 locked"
}

fn number_warnings(tab: BrowserTab) -> List<Text> {
  tab.texts(css(".toast")).filter(text => text.contains("would be given out again"))
}

test "an older backup that's restored after New matter says where its numbers end, until dismissed" {
  tab = open_locked(["a,Y,,Produce,,,One"])
  older = download(tab, "Back up")
  replace_export(tab, ["b,Y,,Produce,,,Two"])
  lock(tab)
  start_new_matter(tab)
  choose(tab, older)
  wait(1m)
  expect tab.texts(css(".toast")) == [
    "That backup ends with delivery 1, at PROD000001. Any numbers delivered since then would be given out again, so check that it's your latest. ×",
  ]

  tab.click("Dismiss")
  expect becomes_true(2s, () => number_warnings(tab).is_empty())
}

test "a restore warns just when the backup has deliveries, and none could be read here" {
  set_time_limit(120s)
  source = open_tab("/", browser: "office")
  source.store(
    :unsent,
    "ledger",
    `{"numbering":{"prefix":"AB","start":7,"digits":2},"delivered":[]}`,
  )
  paste(source, ["a,Y,Withhold", "a2,,Withhold"], columns: "Page,Break,Decision")
  blank = download(source, "Back up")
  lock(source)
  first = download(source, "Back up")
  replace_export(source, ["b,Y,,Produce,,,", "c,Y,,Produce,,,", "c2,,,Produce,,,"])
  lock(source)
  (backup, ending) = each(
    (blank, ""),
    (first, "delivery 1, at AB07."),
    (download(source, "Back up"), "delivery 2, at AB10."),
  )

  tab = open_tab("/")
  (here, damaged) = each<(TestFile?, Text?)>(
    (none, none),
    (blank, none),
    (first, none),
    (first, "ledger"),
    (first, "choices"),
    (first, "hidden"),
  )

  if here is some(file) { choose(tab, file) }
  tab.reload()
  if damaged is some(key) { tab.store(:unsent, key, "[") }
  choose(tab, backup)
  if here is not none { tab.click("Replace") }
  wait(1m)

  is_due = ending != "" and (here != first or damaged == "ledger")
  expect number_warnings(tab).map(text => text.contains(ending)) == if is_due { [true] } else { [] }
}

test "some other file isn't taken for a backup" {
  tab = open_delivered()
  choose(tab, TestFile { name: "other.json", body: `{}`.bytes })
  expect tab.is_visible("That file isn't a backup from this page, or it has been damaged.")
}

test "a backup whose attachment has lost its parent is refused as damaged" {
  tab = open_locked(["a,Y,,Produce,,,", "b,Y,a,Produce,,,"])
  damaged = download(tab, "Back up").text().replace(`"parent":"a"`, `"parent":"q"`)
  other = open_backup(TestFile { name: "damaged.json", body: damaged.bytes })
  expect other.is_visible("That file isn't a backup from this page, or it has been damaged.")
}

test "a new matter needs a yes, and the old one is downloaded first" {
  tab = open_delivered()
  tab.click("New matter")
  tab.press("escape")
  expect tally(tab, "Handover") == "1 locked"

  tab.click("New matter")
  backup = download(tab, "Erase and start")
  expect tab.value("Page list") == "" and backup.name == "PRIVATE-PROD-backup-1.json"
  choose(tab, backup)
  expect tally(tab, "Handover") == "1 locked"
}

test "a restore that's canceled leaves a newer private mark in place" {
  tab = open_with(["a,Y,,Withhold,,,Secret"])
  older = download(tab, "Back up")
  go_to(tab, "Placeholders")
  tab.click("Keep Title of a private")
  choose(tab, older)
  tab.click("Cancel")
  lock(tab)
  expect column(tab, 5) == ["[Private]"]
}

type Question = restore | incomplete | restore_incomplete | new_matter | lock | new_export

test "canceling any dialog changes nothing, and downloads nothing" {
  set_time_limit(120s)
  tab = open_delivered()
  older = download(tab, "Back up")
  incomplete = TestFile {
    name: "incomplete.json",
    body: older.text().replace(`"is_incomplete":false`, `"is_incomplete":true`).into_bytes(),
  }

  replace_export(tab, first_rows + ["c,Y,,Produce,,,"])
  before = download(tab, "Back up")
  match Question.all[each(0..Question.all.size)] {
    :restore => choose(tab, older)
    :incomplete => choose(tab, incomplete)
    :restore_incomplete => {
      choose(tab, incomplete)
      tab.click("Restore it anyway")
    }
    :new_matter => tab.click("New matter")
    :lock => tab.click("Lock the numbers")
    :new_export => {
      tab.click("New export")
      tab.paste("Page list", "Page,Break,Decision\nz,Y,Produce")
    }
  }

  expect tab.is_visible("Cancel")
  if each(true, false) { tab.click("Cancel") } else { tab.press("escape") }
  wait(2s)
  expect not tab.is_visible("Cancel") and tab.downloads().size == 2
  for shown in [tab, open_tab("/")] { expect download(shown, "Back up") == before }
}

test "a damaged ledger stops the page from numbering again, until a backup is restored" {
  tab = open_delivered()
  backup = download(tab, "Back up")
  saved = tab.stored(:unsent, "ledger") else panic("the ledger is saved")
  tab.store(:unsent, "ledger", saved.replace(`"first":2`, `"first":1`))
  tab.reload()
  expect tab.is_visible("This matter can't be read") and not shows_stages(tab)
  restore(tab, backup)
  expect tally(tab, "Handover") == "1 locked"
}

test "damaged choices stop the page too, and a new matter keeps no ruling from the last" {
  tab = open_delivered()
  start_new_matter(tab)
  paste(tab, ["a,Y,"], columns: "Page,Break,Decision")
  expect tally(tab, "Conflicts") == "1 held back"

  tab.store(:unsent, "choices", "[")
  expect tab.is_visible("This matter can't be read")
}

test "a damaged matter can be given up for a new one" {
  tab = open_delivered()
  tab.store(:unsent, "ledger", "[")
  tab.reload()
  start_new_matter(tab)
  expect tab.is_visible("Try a sample matter")
}

test "a backup that hides nothing mends a damaged record of hidden fields" {
  tab = open_delivered()
  backup = download(tab, "Back up")
  tab.store(:unsent, "hidden", "[")
  restore(tab, backup)
  expect tally(tab, "Handover") == "1 locked"
}

test "whichever part is damaged, a restore or a new matter gives what it would in a fresh browser" {
  set_time_limit(120s)
  tab = if each(true, false) { open_delivered() } else { open_with(first_rows) }
  backup = download(tab, "Back up")
  key = each("ledger", "choices", "hidden")
  tab.store(:unsent, key, "[ Secret")
  if each(true, false) { tab.reload() }

  if each(true, false) {
    restore(tab, backup)
    for shown in [tab, open_tab("/")] { expect download(shown, "Back up") == backup }
  }

  start_new_matter(tab)
  for shown in [tab, open_tab("/")] { expect shown.is_visible("Try a sample matter") }
  for name in [Text(key), "{key}.unread"] {
    expect not (tab.stored(:unsent, name) else "").contains("Secret")
  }
}

test "what's left of a damaged matter isn't restored as if it were a whole backup" {
  tab = open_delivered()
  tab.store(:unsent, "ledger", "[")
  tab.reload()
  tab.click("New matter")
  other = open_backup(download(tab, "Erase and start"))
  expect not shows_stages(other)
}

test "the file that New matter downloads is whole, or else it says so and needs a yes" {
  tab = open_delivered()
  replace_export(tab, [first_rows[0], "b,Y,,Withhold,,Title,Secret"])
  replace_export(tab, ["c,Y,,Produce,,,"])
  whole = download(tab, "Back up")
  key = each("ledger", "choices", "hidden", "something else")
  tab.store(:unsent, key, "[")
  tab.reload()
  tab.click("New matter")
  was_told = tab.has_text(css("dialog"), "incomplete")
  file = download(tab, "Erase and start")

  other = open_backup(file)
  is_whole = file.body == whole.body
  expect is_whole == (key == "something else")
  expect was_told != is_whole and file.name.contains("INCOMPLETE") != is_whole
  if not is_whole { other.click("Restore it anyway") }
  expect tally(other, "Pages") == "1 read"
}

test "whatever is left of a matter can be backed up, and isn't replaced without a yes" {
  other = download(open_with(["z,Y,,Produce,,,"]), "Back up")
  tab = open_tab("/", browser: "laptop")
  export = each("", `Page,Break,Decision\na,Y,`, "Page,Break")
  marks = each("", `"a":["title"]`)
  tab.store(:local, "export", "\{\"text\":\"{export}\"\}")
  tab.store(:unsent, "choices", "\{\"private\":\{{marks}\}\}")
  tab.reload()

  has_work = export != "" or marks != ""
  expect tab.is_visible("Back up") == has_work and tab.is_visible("Try a sample matter") != has_work
  choose(tab, other)
  expect tab.is_visible("Replace") == has_work
}
