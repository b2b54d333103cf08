// A field that has been hidden in a locked delivery stays hidden there.
import csv
import test_tabs { BrowserTab, TestFile, css, open_tab, role }
import ./steps {
  answer, ask_for_reissue, choose, column, docket, download, download_rows, go_to,
  in_another_browser, lock, open_locked, paste, pick_delivery, reissue_box, replace_export, restore,
  start_new_matter, tally,
}

with test_tabs

const hello = "b,Y,,Produce,,,Hello"
const unmarked: List<Text> = ["a,Y,,Withhold,,,Secret", hello]
const marked: List<Text> = ["a,Y,,Withhold,,Title,Secret", hello]
const next_batch: List<Text> = ["c,Y,,Produce,,,Next"]
const title_box = "Keep Title of a private"

// The titles in a delivery's index, on screen.
fn titles(tab: BrowserTab, delivery: Int) -> List<Text> {
  pick_delivery(tab, delivery)
  column(tab, 5)
}

// The titles in one of the files of the delivery that's showing.
fn titles_in(tab: BrowserTab, file: Str) -> List<Text> {
  rows = download_rows(tab, file)
  position = rows[0].find("Title") else panic("both files have a Title column")
  rows[1..].map(row => row[position])
}

test "a late mark outlasts an export that lacks the document, and a reload" {
  tab = open_locked(unmarked)
  replace_export(tab, marked)
  replace_export(tab, next_batch)
  tab.reload()
  expect titles(tab, 1) == ["[Private]", "Hello"]
  expect titles_in(tab, "Index") == ["[Private]", "Hello"]
    and titles_in(tab, "Log") == ["[Private]"]
  for file in ["Index", "Log"] { expect not download(tab, file).text().contains("Secret") }
  tab.click(role(:tab, "Withheld log"))
  expect column(tab, 4) == ["[Private]"]
  tab.click("Delivery 2")
  expect docket(tab) == "Draft PROD000003"
}

test "a late mark hides whichever field it names, and no other" {
  marked_at = each(0..5)
  names: List<Text> = ["Title", "Date", "From", "To", "Custodian"]
  details: List<Text> = ["Secret", "2 May", "Counsel", "Board", "Ines"]
  top = "Page,Break,Decision,Private,{names.join(",")}"
  tab = open_locked(["a,Y,Withhold,,{details.join(",")}"], columns: top)
  replace_export(tab, ["a,Y,Withhold,{names[marked_at]},{details.join(",")}"], columns: top)
  var shown = copy details
  shown[marked_at] = "[Private]"
  expect tab.texts(css("tbody td"))[4..9] == shown
  expect download_rows(tab, "Index")[1][4..9] == shown
  expect download_rows(tab, "Log")[1][3..8] == shown
}

test "a locked reason that repeats a title marked since is hidden whole, and no other reason is" {
  tab = open_locked([
    "a,Y,,Withhold,Advice on project owl,,Project Owl",
    "b,Y,,Withhold,Advice,,Fees",
  ])
  replace_export(tab, ["a,Y,,Withhold,Advice,Title,Project Owl", "b,Y,,Withhold,Advice,Title,Fees"])
  replace_export(tab, next_batch)
  expect titles(tab, 1) == ["[Private]", "[Private]"]
  tab.click(role(:tab, "Withheld log"))
  expect column(tab, 2) == ["[Private]", "Advice"]
  expect download_rows(tab, "Log")[1..].map(row => row[1]) == ["[Private]", "Advice"]
  sheets = download(tab, "Placeholder sheets").text()
  expect sheets.contains("<p>Reason: [Private]</p><footer>PROD000001</footer>")
  expect sheets.contains("<p>Reason: Advice</p><footer>PROD000002</footer>")
  expect not sheets.lower_ascii().contains("owl")
}

test "a reason is matched in any case, but not by a blank field or by the page's own words" {
  (reason, title, shown) = each(
    ("On HAUPTSTRASSE 5", "Hauptstraße", "[Private]"),
    ("Why it's private", "Private", "[Private]"),
    ("Advice", "", "Advice"),
    ("", "Stated", "Not stated"),
  )

  tab = open_locked(["a,Y,,Withhold,{reason},,{title}"])
  replace_export(tab, ["a,Y,,Withhold,{reason},All,{title}"])
  tab.click(role(:tab, "Withheld log"))
  expect column(tab, 2) == [shown] and tab.count(css(".leaks")) == 0
}

test "a late mark on any page of a delivered document hides its row's field" {
  tab = open_locked(["a,Y,,Produce,,,Secret", "a2,,,Produce,,,", "a3,,,Produce,,,", hello])
  replace_export(tab, ["{each("a", "a2", "a3")},Y,,Withhold,,Title,Secret"])
  expect titles(tab, 1) == ["[Private]", "Hello"]
  expect titles_in(tab, "Index") == ["[Private]", "Hello"]
}

test "an export that withholds the document without the mark is treated as having it" {
  tab = open_locked(unmarked)
  replace_export(tab, marked)
  replace_export(tab, unmarked)
  expect titles(tab, 1) == ["[Private]", "Hello"] and tally(tab, "Conflicts") == "1 held back"

  ask_for_reissue(tab, "a")
  go_to(tab, "Placeholders")
  expect tab.is_checked(title_box) and tab.is_disabled(title_box)
  lock(tab)
  expect docket(tab) == "Locked PROD000003"
  expect [1, 4, 5, 14].flat_map(number => column(tab, number))
    == ["PROD000003", "Withheld", "[Private]", "PROD000001"]
}

test "a reissue that produces the document shows the field in its new row only" {
  tab = open_locked(unmarked)
  replace_export(tab, marked)
  replace_export(tab, ["a,Y,,Produce,,,Secret", hello])
  ask_for_reissue(tab, "a")
  lock(tab)
  expect [1, 4, 5].flat_map(number => column(tab, number)) == ["PROD000003", "Produced", "Secret"]
  expect titles(tab, 1) == ["[Private]", "Hello"]
}

test "a late mark outlasts an older backup, and a newer one carries it to another browser" {
  tab = open_locked(unmarked)
  older = download(tab, "Back up")
  replace_export(tab, marked)
  restore(tab, older)
  expect titles(tab, 1) == ["[Private]", "Hello"]

  replace_export(tab, next_batch)
  other = in_another_browser(tab)
  expect titles(other, 1) == ["[Private]", "Hello"]
}

test "the coordinator's own mark outlasts a reissue that wasn't locked" {
  tab = open_locked(["a,Y,,Produce,,,Secret"])
  replace_export(tab, [unmarked[0]])
  ask_for_reissue(tab, "a")
  go_to(tab, "Placeholders")
  tab.click(title_box)
  replace_export(tab, next_batch)
  expect titles(tab, 1) == ["[Private]"]
}

test "a mark on a document that's to be produced hides nothing" {
  tab = open_locked(unmarked)
  replace_export(tab, [unmarked[0], "b,Y,,Produce,,Title,Hello"])
  replace_export(tab, next_batch)
  expect titles(tab, 1) == ["Secret", "Hello"]
}

test "the coordinator can untick their own mark, even after an older backup has dropped the tick" {
  tab = open_locked(["a,Y,,Produce,,,Secret"])
  replace_export(tab, [unmarked[0]])
  ask_for_reissue(tab, "a")
  older = download(tab, "Back up")
  go_to(tab, "Placeholders")
  tab.click(title_box)
  restore(tab, older)
  expect tab.is_checked(title_box) and titles(tab, 1) == ["[Private]"]

  go_to(tab, "Placeholders")
  tab.click(title_box)
  tab.reload()
  expect titles(tab, 1) == ["Secret"]
}

test "a mark that hid a field while a ruling was undone still hides it after the next ruling" {
  tab = open_locked(unmarked)
  replace_export(tab, ["a,Y,,,,Title,Secret", hello])
  answer(tab, "Produce a")
  ask_for_reissue(tab, "a")
  lock(tab)
  expect titles(tab, 1) == ["[Private]", "Hello"] and titles(tab, 2) == ["Secret"]

  replace_export(tab, ["a,Y,,,,Title,Secret", "late,Y,a,Produce,,,"])
  answer(tab, "Undo the ruling on a")
  tab.click("Produce a")
  expect titles(tab, 2) == ["[Private]"]
}

test "a late mark stays with both halves of a document that's split" {
  tab = open_locked(["a,Y,,Withhold,,,Secret", "a2,,,Withhold,,,Secret"])
  replace_export(tab, ["a,Y,,Withhold,,,Secret", "a2,,,Withhold,,Title,Secret"])
  replace_export(tab, ["a,Y,,Withhold,,,Secret", "a2,Y,a,Withhold,,,Secret"])
  ask_for_reissue(tab, "a")
  lock(tab)
  expect titles(tab, 1) == ["[Private]"] and titles(tab, 2) == ["[Private]", "[Private]"]
}

test "a newer backup's reissue isn't hidden by the export that it replaces" {
  tab = open_locked(unmarked)
  other = in_another_browser(tab)
  replace_export(other, ["a,Y,,Produce,,,Secret", hello])
  ask_for_reissue(other, "a")
  lock(other)

  replace_export(tab, marked)
  restore(tab, download(other, "Back up"))
  expect titles(tab, 1) == ["[Private]", "Hello"] and titles(tab, 2) == ["Secret"]
}

test "two tabs keep each other's marks" {
  first = open_locked(unmarked)
  second = open_tab("/")
  replace_export(first, marked)
  replace_export(second, ["b,Y,,Withhold,,Title,Hello"])
  replace_export(first, next_batch)
  for tab in [first, second] { expect titles(tab, 1) == ["[Private]", "[Private]"] }
}

test "a late mark outlasts damage to the ledger, and damage to the marks stops the page" {
  tab = open_locked(unmarked)
  older = download(tab, "Back up")
  replace_export(tab, marked)
  newer = download(tab, "Back up")
  for (key, backup) in [("ledger", older), ("hidden", newer)] {
    tab.store(:unsent, key, "[")
    tab.reload()
    expect tab.is_visible("This matter can't be read")
    restore(tab, backup)
    replace_export(tab, next_batch)
    expect titles(tab, 1) == ["[Private]", "Hello"]
  }
}

test "a new matter has none of the last one's marks" {
  tab = open_locked(unmarked)
  replace_export(tab, marked)
  start_new_matter(tab)
  paste(tab, ["a,Y,Withhold,Another"], columns: "Page,Break,Decision,Title")
  lock(tab)
  expect titles(tab, 1) == ["Another"]
}

// What the page saved before it recorded hidden fields, for a title that was marked after locking.
const old_export =
  `{"text":"Page,Break,Decision,Private,Title\na,Y,Withhold,Title,Secret","is_sample":false}`

const old_choices =
  `{"rulings":{},"private":{},"reasons":{},"standalone":[],"reissues":[],"capacity":500}`

const old_ledger = `{"numbering":{"prefix":"PROD","start":1,"digits":6},"delivered":[{"volume":{"entries":[{"item":{"pages":["a"],"family":"a","details":{"title":"Secret","date":"","from":"","to":"","custodian":""},"placeholder":{"reason":"","private":[]}},"first":1}]},"delivery":1,"date":"2027-01-04"}]}`

test "a matter or a backup from before the record opens, and keeps what it was hiding" {
  tab = open_tab("/")
  if each("matter", "backup") == "matter" {
    tab.store(:local, "export", old_export)
    tab.store(:unsent, "choices", old_choices)
    tab.store(:unsent, "ledger", old_ledger)
    tab.reload()
  } else {
    text = "\{\"source\":{old_export},\"choices\":{old_choices},\"ledger\":{old_ledger}\}"
    choose(tab, TestFile { name: "old.json", body: text.bytes })
  }

  expect titles(tab, 1) == ["[Private]"] and docket(tab) == "Locked PROD000001"
  replace_export(tab, next_batch)
  tab.reload()
  expect titles(tab, 1) == ["[Private]"]
}

// The rest of this file compares the page with a plain model of one document's title.

table Coding | cell: Str {
  withhold   | "Withhold"
  produce    | "Produce"
  leave_out  | "Leave out"
  undecided  | ""
}

data Row { coding: Coding, is_marked: Bool }

type Step = read(Row) | omit | toggle_title | lock | back_up | restore | reload | change_browser
type Steps = List<Step> where it.size <= 14

// How the title stands in one delivery, from the weakest to the strongest.
type Cover = shown | by_own_mark | for_good

data Model { row: Row?, is_ticked: Bool = false, has_asked: Bool = false, covers: List<Cover> = [] }

fn stronger(a: Cover, b: Cover) -> Cover {
  if Int(a) > Int(b) { a } else { b }
}

// How the title would stand if the document were delivered now.
fn Model.cover(self) -> Cover {
  row = @row else return :shown
  if row.coding == :produce { return :shown }
  if row.is_marked { return :for_good }
  if row.coding != :withhold { return :shown }
  if @covers.has(:for_good) { return :for_good }
  if @is_ticked or @covers.has(:by_own_mark) { :by_own_mark } else { :shown }
}

fn Model.hide(edit self, cover: Cover) { @covers = @covers.map(it => stronger(it, cover)) }

fn export_with(row: Row) -> List<Text> {
  ["a,Y,,{row.coding.cell},,{if row.is_marked { "Title" } else { "" }},Secret", hello]
}

// Returns whether there was one to ask for.
fn reissue_if_offered(tab: BrowserTab) -> ignorable Bool {
  go_to(tab, "Conflicts")
  is_offered = tab.count(css(".question input:not(:checked)")) > 0
  if is_offered { tab.click(reissue_box("a")) }
  is_offered
}

fn toggle_title(tab: BrowserTab, edit model: Model) {
  if reissue_if_offered(tab) { model.has_asked = true }
  go_to(tab, "Placeholders")
  if tab.count(css(".slip")) == 0 { return }
  cover = model.cover()
  expect tab.is_checked(title_box) == (cover != :shown)
  expect tab.is_disabled(title_box) == (cover == :for_good)
  if cover == :for_good { return }

  tab.click(title_box)
  model.is_ticked = cover == :shown
  model.covers = model.covers.map(_ => Cover.shown)
}

fn lock_if_ready(tab: BrowserTab, edit model: Model) {
  reissue_if_offered(tab)
  if tally(tab, "Volumes") == "0 to deliver" { return }
  lock(tab)
  model.has_asked = false
  is_private = model.cover() != :shown
  model.covers.push(:shown)
  if is_private { model.hide(:for_good) }
}

fn follow(is_withheld: Bool, steps: [Step]) {
  first = Row { coding: if is_withheld { :withhold } else { :produce }, is_marked: false }
  var tab = open_locked(export_with(first)), model = Model { row: first, covers: [:shown] }
  var backup = download(tab, "Back up"), backed_up = model

  for position, step in steps {
    match step {
      :read(row) => {
        replace_export(tab, export_with(row))
        model.row = row
      }
      :omit => {
        replace_export(tab, [hello])
        model.row = none
      }
      :toggle_title => toggle_title(tab, edit model)
      :lock => lock_if_ready(tab, edit model)
      :back_up => (backup, backed_up) = (download(tab, "Back up"), model)
      :restore => {
        restore(tab, backup)
        if backed_up.covers.size == model.covers.size {
          covers =
            List.filled_by(model.covers.size, i => stronger(model.covers[i], backed_up.covers[i]))
          model = Model { ..backed_up, covers }
        }
      }
      :reload => tab.reload()
      :change_browser => tab = in_another_browser(tab, browser: "browser {position}")
    }

    // Everything has been delivered once, so nothing is ready without a yes since the last lock.
    if step is :read(_) | :omit { model.has_asked = false }
    expect model.has_asked or tally(tab, "Volumes") == "0 to deliver"

    model.hide(model.cover())
    for earlier, cover in model.covers {
      expect titles(tab, earlier + 1)[0] == if cover == :shown { "Secret" } else { "[Private]" }
    }
  }
}

test "every delivery hides just what it should, through any steps" (
  is_withheld: Bool,
  steps: Steps,
) {
  set_time_limit(120s)
  follow(is_withheld, steps)
}

// Drawn steps seldom come back to the backup of a reissue.
test "the page follows the model when a reissue's backup is restored over any export" {
  set_time_limit(120s)
  reissued = Row { coding: :withhold, is_marked: false }
  later = Row { coding: Coding.all[each(0..4)], is_marked: each(false, true) }
  follow(false, [:read(reissued), :lock, :back_up, :read(later), :restore])
}
