// An attachment's blank details are filled from its email.
import csv
import test_tabs { BrowserTab, TestFile, css, open_tab, role, wait }
import ./steps {
  answer, ask_for_reissue, docket, download, download_rows, each_way_back, go_to,
  in_another_browser, lock, open_backup, paste, pick_delivery, start_new_matter, tally,
}

with test_tabs

const box = "Fill attachments' blanks from their emails"

const columns = "Page,Break,Parent,Decision,Title,Date,From,To,Custodian,Private,Reason"

// A row here may leave off its Private cell and its Reason.
fn padded(rows: [Text]) -> List<Text> {
  rows.map(row => row + ",".repeat(11 - row.split(',').list().size))
}

fn open_with(rows: [Text]) -> BrowserTab { steps.open_with(padded(rows), columns: columns) }

fn replace_export(tab: BrowserTab, rows: [Text]) {
  steps.replace_export(tab, padded(rows), columns: columns)
}

fn set_box(tab: BrowserTab, is_ticked: Bool) {
  go_to(tab, "Volumes")
  expect tab.is_checked(box) != is_ticked
  tab.click(box)
  expect tab.is_checked(box) == is_ticked
}

fn lock_filled(rows: [Text]) -> BrowserTab {
  tab = open_with(rows)
  set_box(tab, true)
  lock(tab)
  tab
}

table Sheet  | label: Str       | button: Str     | width: Int {
  index      | "Delivery index" | "Index"         | 14
  log        | "Withheld log"   | "Log"           | 9
  redactions | "Redaction log"  | "Redaction log" | 10
}

// The cells of a table on screen. If its delivery is locked, its file has to have the same.
fn cells(tab: BrowserTab, sheet: Sheet) -> List<List<Text>> {
  go_to(tab, "Handover")
  tab.click(role(:tab, sheet.label))
  rows = tab.texts(css("tbody td")).chunks(sheet.width).map(row => row.list())
  if docket(tab).starts_with("Locked") {
    expect download_rows(tab, role(:button, sheet.button))[1..] == rows
  }

  rows
}

fn log_rows(tab: BrowserTab, sheet: Sheet) -> List<Text> {
  cells(tab, sheet).map(row => row.join(","))
}

// Each row of a delivery's index, as the end of its first number and its five details.
fn details(tab: BrowserTab, delivery: Int = 1) -> List<Text> {
  pick_delivery(tab, delivery)
  cells(tab, :index).map(row => "{row[0].replace("PROD00000", "")} {row[4..9].join(",")}")
}

const mail = "e,Y,,Produce,Mail,2025-03-01,Ann,Bo,Ann"
const short_mail: List<Text> = ["e,Y,,Produce,Mail,,Ann,,", "a,Y,e,Produce,Chart,,,,"]

test "the draft follows the box, and the locked index says the same" {
  tab = open_with([mail, "a,Y,e,Produce,Chart,2024-12-09,,,", "n,Y,,Produce,Note,,,,"])
  plain: List<Text> = ["2 Chart,2024-12-09,,,", "3 Note,,,,"]
  filled: List<Text> = ["2 Chart,2024-12-09,Ann,Bo,Ann", "3 Note,,,,"]
  expect details(tab)[1..] == plain
  for is_ticked in [true, false, true] {
    set_box(tab, is_ticked)
    expect details(tab)[1..] == if is_ticked { filled } else { plain }
  }

  lock(tab)
  expect docket(tab).starts_with("Locked") and details(tab)[1..] == filled
}

test "each blank comes from the nearest document above, and nothing passes up or across" {
  tab = lock_filled([
    "e,Y,,Produce,Mail,2025-03-01,Ann,Bo,",
    "f,Y,e,Produce,Forward,,Cy,,",
    "g,Y,f,Produce,,,,,Di",
    "h,Y,e,Produce,Photo,,,,",
  ])
  expect details(tab) == [
    "1 Mail,2025-03-01,Ann,Bo,",
    "2 Forward,2025-03-01,Cy,Bo,",
    "3 ,2025-03-01,Cy,Bo,Di",
    "4 Photo,2025-03-01,Ann,Bo,",
  ]
}

test "both logs are filled as the index is" {
  tab = lock_filled([mail, "w,Y,e,Withhold,Opinion,,,,", "r,Y,e,Redact,Payroll,,,,Di"])
  expect log_rows(tab, :log) == ["PROD000002,Not stated,1,Opinion,2025-03-01,Ann,Bo,Ann,PROD000001"]
  expect log_rows(tab, :redactions)
    == ["PROD000003,PROD000003,PROD000003,Not stated,Payroll,2025-03-01,Ann,Bo,Di,PROD000001"]
  expect details(tab)[1..] == ["2 Opinion,2025-03-01,Ann,Bo,Ann", "3 Payroll,2025-03-01,Ann,Bo,Di"]
}

test "a detail on a later page isn't blank, and an attachment that's sent alone takes nothing" {
  tab = open_with([
    "e,Y,,Produce,Mail,,Ann,,",
    "a1,Y,e,Produce,Chart,,,,",
    "a2,,,Produce,,,Cy,,",
    "s,Y,gone,Produce,Stray,,,,",
  ])
  answer(tab, "Send s without its parent")
  set_box(tab, true)
  lock(tab)
  expect details(tab) == ["1 Mail,,Ann,,", "2 Chart,,Cy,,", "4 Stray,,,,"]
}

test "each delivery keeps its setting, through a reload and a backup, and none is held back" {
  tab = open_with(short_mail)
  lock(tab)
  set_box(tab, true)
  replace_export(tab, short_mail + ["f,Y,,Produce,Reply,,Bo,,", "b,Y,f,Produce,Table,,,,"])
  expect tally(tab, "Conflicts") == "0 held back" and details(tab)[1] == "2 Chart,,,,"
  tab.click("Delivery 2")
  lock(tab)
  set_box(tab, false)

  later = each_way_back(tab)
  expect tally(later, "Conflicts") == "0 held back"
  expect details(later)[1] == "2 Chart,,,," and details(later, delivery: 2)[1] == "4 Table,,Bo,,"
}

test "a locked delivery is filled from its own documents, and a reissue from the new ones" {
  tab = lock_filled(short_mail)
  replace_export(tab, ["e,Y,,Produce,Mail,,Cy,,", short_mail[1]])
  go_to(tab, "Conflicts")
  expect tab.texts(css(".change")) == ["PROD000001 has other details than it had."]
  ask_for_reissue(tab, "e")
  lock(tab)
  expect details(tab)[1] == "2 Chart,,Ann,," and details(tab, delivery: 2)[1] == "4 Chart,,Cy,,"
}

test "the box is saved with the matter and in its backups, and a new matter starts without it" {
  tab = open_with(short_mail)
  set_box(tab, true)
  tab.reload()
  other = in_another_browser(tab)
  for showing in [tab, other] {
    go_to(showing, "Volumes")
    expect showing.is_checked(box) and details(showing)[1] == "2 Chart,,Ann,,"
  }

  start_new_matter(tab)
  paste(tab, padded(short_mail), columns: columns)
  go_to(tab, "Volumes")
  expect not tab.is_checked(box)
}

test "the earlier stages show the export as it was read" {
  tab = open_with([mail, "w,Y,e,Withhold,Opinion,,,,"])
  var screens = List<Text>()
  for is_ticked in [true, false] {
    set_box(tab, is_ticked)
    for stage in ["Pages", "Documents", "Families", "Conflicts", "Placeholders"] {
      go_to(tab, stage)
      screens.push(tab.screen())
    }
  }

  expect screens[..5] == screens[5..]
}

test "an email's private field reaches none of its attachments' rows" {
  tab = open_with([
    "e,Y,,{each("Withhold", "Redact")},Mail,,Ann,Bo,Cy,From",
    "w,Y,e,Withhold,Opinion,,,,",
    "x,Y,w,Withhold,Draft,,,Di,",
  ])
  set_box(tab, true)
  go_to(tab, "Placeholders")
  tab.click("Keep To of e private")
  lock(tab)
  expect details(tab) == [
    "1 Mail,,[Private],[Private],Cy",
    "2 Opinion,,[Private],[Private],Cy",
    "3 Draft,,[Private],Di,Cy",
  ]
  expect log_rows(tab, :log).all(row => not row.contains("Ann") and not row.contains("Bo"))
}

test "a late mark on an email hides what was filled from it, and a reason that repeats that" {
  attached: List<Text> = ["w,Y,e,Withhold,Opinion,,,,,,For Ann", "r,Y,e,Redact,Pay,,,,,,For Bo"]
  tab = lock_filled(["e,Y,,Produce,Mail,,Ann,Bo,"] + attached)
  set_box(tab, false)
  replace_export(tab, ["e,Y,,Withhold,Mail,,Ann,Bo,,From"])
  replace_export(tab, ["z,Y,,Produce,Next,,,,"])
  tab.reload()
  expect details(tab)
    == ["1 Mail,,[Private],Bo,", "2 Opinion,,[Private],Bo,", "3 Pay,,[Private],Bo,"]
  expect log_rows(tab, :log) == ["PROD000002,[Private],1,Opinion,,[Private],Bo,,PROD000001"]
  expect log_rows(tab, :redactions)
    == ["PROD000003,PROD000003,PROD000003,For Bo,Pay,,[Private],Bo,,PROD000001"]
  expect not download(tab, "Placeholder sheets").text().contains("Ann")
}

test "a draft isn't locked if another tab has ticked the box since it was approved" {
  first = open_with(short_mail)
  go_to(first, "Handover")
  first.click("Lock the numbers")
  set_box(open_tab("/"), true)
  first.click("Lock")
  expect first.has_text(css(".toast"), "another tab has changed")
  expect docket(first).starts_with("Draft") and details(first)[1] == "2 Chart,,Ann,,"
}

test "a backup from before there was a box has it unticked, and its delivery isn't filled" {
  source = open_with(short_mail)
  lock(source)
  older = download(source, "Back up").text().replace(`,"fills_blanks":false`, "")
  expect not older.contains("fills_blanks")

  tab = open_backup(TestFile { name: "old.json", body: older.bytes })
  set_box(tab, true)
  expect tally(tab, "Conflicts") == "0 held back" and details(tab)[1] == "2 Chart,,,,"
}

test "a blank is filled down a family of twenty thousand pages, two thousand documents deep" {
  set_time_limit(120s)
  tab = lock_filled(List.filled_by(20_000, n => match (n, n % 10) {
    (0, _) => "R0,Y,,Produce,Mail,,Ann,,"
    (_, 0) => "R{n},Y,R{n - 10},Produce,,,,,"
    else => "R{n},,,Produce,,,,,"
  }))

  rows = download_rows(tab, "Index")[1..]
  expect rows.size == 2_000 and rows.all(row => row[6] == "Ann")
}
