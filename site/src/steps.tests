// Steps that several of the page tests share.
import csv
import test_tabs { BrowserTab, TestFile, css, open_tab, wait }

pub const header = "Page,Break,Parent,Decision,Reason,Private,Title"
pub const with_reviewers = "Page,Break,Parent,Decision,Reviewer,Reason,Private,Title"

pub const stages: List<Text> = [
  "Pages", "Documents", "Families", "Conflicts", "Placeholders", "Volumes", "Handover",
]

pub fn open_sample() -> BrowserTab {
  tab = open_tab("/")
  tab.click("Try a sample matter")
  tab
}

// Pastes an export into the form that's showing, and reads it.
pub fn paste(tab: BrowserTab, rows: [Text], columns: Str = header) {
  tab.paste("Page list", "{columns}\n{rows.join("\n")}")
  tab.click("Read the export")
}

pub fn open_with(rows: [Text], columns: Str = header) -> BrowserTab {
  tab = open_tab("/")
  paste(tab, rows, columns: columns)
  tab
}

pub fn open_locked(rows: [Text], columns: Str = header) -> BrowserTab {
  tab = open_with(rows, columns: columns)
  lock(tab)
  tab
}

pub fn replace_export(tab: BrowserTab, rows: [Text], columns: Str = header) {
  tab.click("New export")
  paste(tab, rows, columns: columns)
}

pub fn go_to(tab: BrowserTab, stage: Str) { tab.click(css("[role=tab] .name", text: stage)) }

// The figures on the stages' tabs, from one stage to another.
pub fn tallies(tab: BrowserTab, from: Str = "Pages", to: Str = "Handover") -> List<Text> {
  figures = tab.texts(css(".tally"))
  expect figures.size == stages.size
  figures[position_of(from)..position_of(to) + 1].list()
}

pub fn tally(tab: BrowserTab, stage: Str) -> Text { tallies(tab, from: stage, to: stage)[0] }

// How many families are held back, and how many placeholders and volumes are waiting to go.
pub fn outlook(tab: BrowserTab) -> List<Text> { tallies(tab, from: "Conflicts", to: "Volumes") }

fn position_of(stage: Str) -> Int { stages.find(stage) else panic("there's no such stage") }

pub fn shows_stages(tab: BrowserTab) -> Bool { tab.count(css(".tally")) > 0 }

// One column of the table that's showing, counting from 1.
pub fn column(tab: BrowserTab, number: Int) -> List<Text> {
  tab.texts(css("tbody td:nth-child({number})"))
}

// Types in a field and leaves it.
pub fn enter(tab: BrowserTab, field: Str, text: Str) {
  tab.type(field, text)
  tab.press("enter")
}

// Clicks a button or a box on a card at Conflicts.
pub fn answer(tab: BrowserTab, button: Str) {
  go_to(tab, "Conflicts")
  tab.click(button)
}

pub fn reissue_box(family: Str) -> Text { "Reissue the family of {family} under new numbers" }

pub fn ask_for_reissue(tab: BrowserTab, family: Str) { answer(tab, reissue_box(family)) }

pub fn lock(tab: BrowserTab) {
  go_to(tab, "Handover")
  tab.click("Lock the numbers")
  tab.click("Lock")
}

// An only delivery has no button, since it's showing already.
pub fn pick_delivery(tab: BrowserTab, number: Int) {
  go_to(tab, "Handover")
  if tab.count(css("[aria-label=Deliveries]")) > 0 {
    tab.click("Delivery {number}")
  } else {
    expect number == 1
  }
}

// The range of numbers in the delivery that's showing, and whether it's locked.
pub fn docket(tab: BrowserTab) -> Text {
  tab.texts(css(".summary .seal, .summary .stamp")).join(" ")
}

pub fn download(tab: BrowserTab, button: Str) -> TestFile {
  tab.click(button)
  wait(2s)
  tab.downloads().last() else panic("nothing was downloaded")
}

// The rows of a table's file, with its headings first.
pub fn download_rows(tab: BrowserTab, button: Str) -> List<List<Text>> {
  csv.rows(download(tab, button).text(), ',')
}

// Picks a backup to restore.
pub fn choose(tab: BrowserTab, file: TestFile) {
  tab.add_file(file.name, "application/json", file.body)
  tab.type(css("header input[type=file]"), file.name)
}

// Restores a backup over a matter that isn't empty.
pub fn restore(tab: BrowserTab, file: TestFile) {
  choose(tab, file)
  tab.click("Replace")
}

pub fn start_new_matter(tab: BrowserTab) {
  tab.click("New matter")
  tab.click("Erase and start")
}

// Restores a backup in a browser that has nothing saved.
pub fn open_backup(file: TestFile, browser: Str = "laptop") -> BrowserTab {
  tab = open_tab("/", browser: browser)
  choose(tab, file)
  tab
}

pub fn in_another_browser(tab: BrowserTab, browser: Str = "laptop") -> BrowserTab {
  open_backup(download(tab, "Back up"), browser: browser)
}

// The rest of the test runs three times: at once, after a reload, and in another browser.
pub fn each_way_back(tab: BrowserTab) -> BrowserTab {
  match each("at once", "after a reload", "in another browser") {
    "after a reload" => tab.reload()
    "in another browser" => return in_another_browser(tab)
    else => {}
  }

  tab
}
