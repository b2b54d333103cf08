// An attachment's blank details are filled from its email.
import csv
import test_tabs { BrowserTab, css, open_tab, role, wait }
import ./steps { choose, docket, download, go_to, lock, tallies }

with test_tabs

const box = "Fill attachments' blanks from their emails"

// A row may end with a Private cell and a Reason.
fn paste(tab: BrowserTab, rows: [Text]) {
  header = "Page,Break,Parent,Decision,Title,Date,From,To,Custodian,Private,Reason"
  padded = rows.map(row => row + ",".repeat(11 - row.split(',').list().size))
  tab.paste("Page list", "{header}\n{padded.join("\n")}")
  tab.click("Read the export")
}

fn open_with(rows: [Text]) -> BrowserTab {
  tab = open_tab("/")
  paste(tab, rows)
  tab
}

fn replace_export(tab: BrowserTab, rows: [Text]) {
  tab.click("New export")
  paste(tab, rows)
}

fn set_box(tab: BrowserTab, is_ticked: Bool) {
  go_to(tab, "Volumes")
  expect tab.is_checked(box) != is_ticked
  tab.click(box)
  expect tab.is_checked(box) == is_ticked
}

fn lock_filled(rows: [Text]) -> BrowserTab {
  tab = open_with(rows)
  set_box(tab, true)
  lock(tab)
  tab
}

table Sheet  | label: Str       | button: Str     | width: Int {
  index      | "Delivery index" | "Index"         | 14
  log        | "Withheld log"   | "Log"           | 9
  redactions | "Redaction log"  | "Redaction log" | 10
}

// The cells of a table on screen. If its delivery is locked, its file has to have the same.
fn cells(tab: BrowserTab, sheet: Sheet) -> List<List<Text>> {
  go_to(tab, "Handover")
  tab.click(role(:tab, sheet.label))
  rows = tab.texts(css("tbody td")).chunks(sheet.width).map(row => row.list())
  if docket(tab).starts_with("Locked") {
    tab.click(role(:button, sheet.button))
    wait(2s)
    file = tab.downloads().last() else panic("nothing was downloaded")
    expect csv.rows(file.text(), ',')[1..] == rows
  }

  rows
}

fn log_rows(tab: BrowserTab, sheet: Sheet) -> List<Text> {
  cells(tab, sheet).map(row => row.join(","))
}

// Each row of a delivery's index, as the end of its first number and its five details.
fn details(tab: BrowserTab, delivery: Int = 1) -> List<Text> {
  go_to(tab, "Handover")
  if tab.count(css("[aria-label=Deliveries]")) > 0 { tab.click("Delivery {delivery}") }
  cells(tab, :index).map(row => "{row[0].replace("PROD00000", "")} {row[4..9].join(",")}")
}

const mail = "e,Y,,Produce,Mail,2025-03-01,Ann,Bo,Ann"
const short_mail: List<Text> = ["e,Y,,Produce,Mail,,Ann,,", "a,Y,e,Produce,Chart,,,,"]

test "the draft follows the box, and the locked index says the same" {
  tab = open_with([mail, "a,Y,e,Produce,Chart,2024-12-09,,,", "n,Y,,Produce,Note,,,,"])
  plain: List<Text> = ["2 Chart,2024-12-09,,,", "3 Note,,,,"]
  filled: List<Text> = ["2 Chart,2024-12-09,Ann,Bo,Ann", "3 Note,,,,"]
  expect details(tab)[1..] == plain
  for is_ticked in [true, false, true] {
    set_box(tab, is_ticked)
    expect details(tab)[1..] == if is_ticked { filled } else { plain }
  }

  lock(tab)
  expect docket(tab).starts_with("Locked") and details(tab)[1..] == filled
}

test "each blank comes from the nearest document above, and nothing passes up or across" {
  tab = lock_filled([
    "e,Y,,Produce,Mail,2025-03-01,Ann,Bo,",
    "f,Y,e,Produce,Forward,,Cy,,",
    "g,Y,f,Produce,,,,,Di",
    "h,Y,e,Produce,Photo,,,,",
  ])
  expect details(tab) == [
    "1 Mail,2025-03-01,Ann,Bo,",
    "2 Forward,2025-03-01,Cy,Bo,",
    "3 ,2025-03-01,Cy,Bo,Di",
    "4 Photo,2025-03-01,Ann,Bo,",
  ]
}

test "both logs are filled as the index is" {
  tab = lock_filled([mail, "w,Y,e,Withhold,Opinion,,,,", "r,Y,e,Redact,Payroll,,,,Di"])
  expect log_rows(tab, :log) == ["PROD000002,Not stated,1,Opinion,2025-03-01,Ann,Bo,Ann,PROD000001"]
  expect log_rows(tab, :redactions)
    == ["PROD000003,PROD000003,PROD000003,Not stated,Payroll,2025-03-01,Ann,Bo,Di,PROD000001"]
  expect details(tab)[1..] == ["2 Opinion,2025-03-01,Ann,Bo,Ann", "3 Payroll,2025-03-01,Ann,Bo,Di"]
}

test "a detail on a later page isn't blank, and an attachment that's sent alone takes nothing" {
  tab = open_with([
    "e,Y,,Produce,Mail,,Ann,,",
    "a1,Y,e,Produce,Chart,,,,",
    "a2,,,Produce,,,Cy,,",
    "s,Y,gone,Produce,Stray,,,,",
  ])
  go_to(tab, "Conflicts")
  tab.click("Send s without its parent")
  set_box(tab, true)
  lock(tab)
  expect details(tab) == ["1 Mail,,Ann,,", "2 Chart,,Cy,,", "4 Stray,,,,"]
}

test "each delivery keeps its setting, through a reload and a backup, and none is held back" {
  tab = open_with(short_mail)
  lock(tab)
  set_box(tab, true)
  replace_export(tab, short_mail + ["f,Y,,Produce,Reply,,Bo,,", "b,Y,f,Produce,Table,,,,"])
  expect tallies(tab)[3] == "0 held back" and details(tab)[1] == "2 Chart,,,,"
  tab.click("Delivery 2")
  lock(tab)
  set_box(tab, false)

  other = open_tab("/", browser: "laptop")
  choose(other, download(tab, "Back up"))
  for (showing, is_reloaded) in [(tab, false), (tab, true), (other, false)] {
    if is_reloaded { showing.reload() }
    expect tallies(showing)[3] == "0 held back"
    expect details(showing)[1] == "2 Chart,,,,"
      and details(showing, delivery: 2)[1] == "4 Table,,Bo,,"
  }
}

test "a locked delivery is filled from its own documents, and a reissue from the new ones" {
  tab = lock_filled(short_mail)
  replace_export(tab, ["e,Y,,Produce,Mail,,Cy,,", short_mail[1]])
  go_to(tab, "Conflicts")
  expect tab.texts(css(".change")) == ["PROD000001 has other details than it had."]
  tab.click("Reissue the family of e under new numbers")
  lock(tab)
  expect details(tab)[1] == "2 Chart,,Ann,," and details(tab, delivery: 2)[1] == "4 Chart,,Cy,,"
}

test "the box is saved with the matter and in its backups, and a new matter starts without it" {
  tab = open_with(short_mail)
  set_box(tab, true)
  tab.reload()
  other = open_tab("/", browser: "laptop")
  choose(other, download(tab, "Back up"))
  for showing in [tab, other] {
    go_to(showing, "Volumes")
    expect showing.is_checked(box) and details(showing)[1] == "2 Chart,,Ann,,"
  }

  tab.click("New matter")
  tab.click("Erase and start")
  paste(tab, short_mail)
  go_to(tab, "Volumes")
  expect not tab.is_checked(box)
}
