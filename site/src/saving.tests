// The page never shows unsaved work without saying so.
import test_tabs { BrowserTab, css, open_tab, wait }
import ./steps {
  choose, column, download, go_to, in_another_browser, lock, open_backup, open_locked, open_with,
  paste, replace_export, restore, stages, start_new_matter, tally,
}

with test_tabs

const start: List<Text> = ["a,Y,,Withhold,,,Secret", "b,Y,,Produce,,,Hello"]
const grown = start + ["c,Y,,Produce,,,Next"]

fn has_notice(tab: BrowserTab) -> Bool {
  tab.texts(css("[role=alert]")).any(
    text => ["hasn't been saved", "A reload will lose it", "download a backup"].all(
      words => text.contains(words)
    )
  )
}

test "an export that can't be saved has a notice on every stage, and is in a backup" {
  tab = open_locked(start)
  expect not has_notice(tab)
  tab.set_storage_full(true)
  replace_export(tab, grown)
  expect tally(tab, "Pages") == "3 read"
  for stage in stages {
    go_to(tab, stage)
    expect has_notice(tab)
  }

  wait(1m)
  tab.press("escape")
  expect has_notice(tab) and not tab.is_visible("Dismiss")

  other = in_another_browser(tab)
  expect tally(other, "Pages") == "3 read"
    and tally(other, "Handover") == "1 locked"
    and not has_notice(other)
}

test "a mark that couldn't be saved is saved with the next one, and the notice goes" {
  tab = open_with([start[0]])
  tab.set_storage_full(true)
  go_to(tab, "Placeholders")
  tab.click("Keep Title of a private")
  expect has_notice(tab)

  tab.set_storage_full(false)
  tab.click("Keep Date of a private")
  expect not has_notice(tab)
  tab.reload()
  go_to(tab, "Placeholders")
  expect tab.texts(css(".private .label")) == ["Title", "Date"]
}

test "an export that couldn't be saved is saved with a later mark" {
  tab = open_with(start)
  tab.set_storage_full(true)
  replace_export(tab, grown)
  tab.set_storage_full(false)
  go_to(tab, "Placeholders")
  expect has_notice(tab)
  tab.click("Keep Title of a private")
  expect not has_notice(tab)
  tab.reload()
  expect tally(tab, "Pages") == "3 read"
}

test "the sample isn't offered in place of marks whose export couldn't be saved" {
  tab = open_with(start)
  go_to(tab, "Placeholders")
  tab.click("Keep Title of a private")
  tab.store(:local, "export", "\{\}")
  tab.reload()
  expect not tab.is_visible("Try a sample matter")
  replace_export(tab, start)
  go_to(tab, "Handover")
  expect column(tab, 5) == ["[Private]", "Hello"]
}

test "a restored backup that couldn't be saved has the notice, and so has an erasure" {
  source = open_locked(start)
  backup = download(source, "Back up")
  tab = open_tab("/", browser: "laptop")
  tab.set_storage_full(true)
  choose(tab, backup)
  expect tally(tab, "Handover") == "1 locked" and has_notice(tab)

  source.set_storage_full(true)
  start_new_matter(source)
  expect source.is_visible("Try a sample matter") and has_notice(source)
}

test "a delivery that couldn't be locked leaves nothing unsaved" {
  tab = open_with(start)
  tab.set_storage_full(true)
  lock(tab)
  expect tally(tab, "Handover") == "0 locked" and not has_notice(tab)
}

test "a late mark that couldn't be saved stays hidden, on screen and in a backup" {
  tab = open_locked(start)
  tab.set_storage_full(true)
  replace_export(tab, ["a,Y,,Withhold,,Title,Secret"])
  replace_export(tab, start)
  expect column(tab, 5) == ["[Private]", "Hello"] and has_notice(tab)

  other = in_another_browser(tab)
  go_to(other, "Handover")
  expect column(other, 5) == ["[Private]", "Hello"]
}

test "a tab with unsaved work keeps its notice, and doesn't write over another tab's" {
  first = open_with(start)
  first.set_storage_full(true)
  go_to(first, "Placeholders")
  first.click("Keep Date of a private")
  first.set_storage_full(false)

  second = open_tab("/")
  go_to(second, "Placeholders")
  second.click("Keep Title of a private")
  replace_export(first, grown)
  expect has_notice(first) and not has_notice(second)
  expect second.texts(css(".private .label")) == ["Title"]
}

test "a tab whose first lock failed doesn't erase another tab's delivery without a backup" {
  first = open_with(start)
  first.set_storage_full(true)
  lock(first)
  first.set_storage_full(false)
  lock(open_tab("/"))

  first.click("New matter")
  expect download(first, "Erase and start").name == "PRIVATE-PROD-backup-1.json"
}

test "whatever a tab couldn't save, New matter there loses nothing that was delivered or hidden" {
  set_time_limit(120s)
  first = open_with(start)
  failed = each("lock", "prefix", "capacity", "export", "late mark")
  if failed == "late mark" { lock(first) }
  first.set_storage_full(true)
  match failed {
    "lock" => lock(first)
    "prefix" => change_setting(first, 2, "OTHER")
    "capacity" => change_setting(first, 1, "7")
    else => replace_export(first, ["b,Y,,Withhold,,Date,Hello"])
  }

  first.set_storage_full(false)
  var second = open_tab("/")
  if failed != "late mark" { lock(second) }
  replace_export(second, ["a,Y,,Withhold,,Title,Secret"])
  replace_export(second, [start[1]])
  expect has_notice(first) or download(first, "Back up") == download(second, "Back up")

  start_new_matter(first)
  wait(2s)
  if second.is_visible("Try a sample matter") {
    second = open_backup(first.downloads().last() else panic("it was erased without a backup"))
  }

  go_to(second, "Handover")
  expect tally(second, "Handover") == "1 locked" and column(second, 5) == ["[Private]", "Hello"]
}

// Documents of four pages, of which every fifth is withheld, at about 230 characters a row.
fn paste_review(tab: BrowserTab, pages: Int, private: Str) {
  rows = List.filled_by(pages, n => {
    coding = if n / 4 % 5 == 0 { "Withhold,{private}" } else { "Produce," }
    details = "{"Survey {n / 4}".pad_end(84, '.')},2025-06-12,{"x".repeat(40)},{"y".repeat(50)},Ines Carvalho"
    "REV-{n.zero_pad(7)},{n % 4 == 0},{coding},{details}"
  })

  paste(tab, rows, columns: "Page,Break,Decision,Private,Title,Date,From,To,Custodian")
}

// This runs in Chromium, whose storage has its real limit.
test "a review that outgrows the storage keeps its notice in sight, and what it hid stays hidden" {
  set_time_limit(120s)
  tab = open_tab("/")
  tab.resize(1000, 500)
  paste_review(tab, 12_004, "")
  lock(tab)
  expect tally(tab, "Handover") == "1 locked" and not has_notice(tab)

  tab.click("New export")
  paste_review(tab, 20_003, "Title")
  go_to(tab, "Placeholders")
  tab.click("Keep Date of REV-0012200 private")
  expect tally(tab, "Pages") == "20,003 read" and has_notice(tab)
  expect tab.bounding_box(css("h1")).y < 0 and tab.bounding_box(css(".unsaved")).y == 0

  tab.reload()
  go_to(tab, "Handover")
  expect tally(tab, "Pages") == "12,004 read" and not has_notice(tab)
  expect column(tab, 5)[0] == "[Private]" and column(tab, 5)[1].starts_with("Survey 1.")
}

type Work = read | rule | mark | reason | capacity | prefix | lock | restore
data Step { work: Work, is_full: Bool }
type Steps = List<Step> where it.size <= 6

// Each has a new document to withhold and one to rule on, and marks those from before as private.
fn numbered_export(version: Int) -> List<Text> {
  ["w{version},Y,,Withhold,,,Secret", "r{version},Y,,,,,"]
    + List.filled_by(version, earlier => "w{earlier},Y,,Withhold,,Title,Secret")
}

fn click_if_there(tab: BrowserTab, selector: Literal) {
  if tab.count(css(selector)) > 0 { tab.click(css(selector)) }
}

// It leaves the stage at once, since reading it would move the test to Chromium, which is slower.
fn change_setting(tab: BrowserTab, number: Int, text: Str) {
  go_to(tab, "Volumes")
  tab.type(css(".settings label:nth-child({number}) input"), text)
  tab.press("enter")
  go_to(tab, "Documents")
}

test "the notice shows just when a reload would lose something, through any steps" (steps: Steps) {
  set_time_limit(120s)
  tab = open_with(numbered_export(0))
  first_backup = download(tab, "Back up")

  for position, step in steps {
    tab.set_storage_full(step.is_full)
    is_waiting = tally(tab, "Volumes") != "0 to deliver"
    locked = tally(tab, "Handover")
    match step.work {
      :read => replace_export(tab, numbered_export(position + 1))
      :rule => {
        go_to(tab, "Conflicts")
        click_if_there(tab, ".question button[aria-label^=Produce][aria-pressed=false]")
      }
      :mark => {
        go_to(tab, "Placeholders")
        click_if_there(tab, "article:first-child .field:first-child input:enabled")
      }
      :reason => {
        go_to(tab, "Placeholders")
        if tab.count(css(".why")) > 0 {
          tab.type(css("article:first-child .why input"), "Advice {position}")
          tab.press("enter")
        }
      }
      :capacity => change_setting(tab, 1, "{position + 1}")
      :prefix => if locked == "0 locked" { change_setting(tab, 2, "P{position}-") }
      :lock => if is_waiting {
        lock(tab)
        expect (tally(tab, "Handover") == locked) == step.is_full
      }
      :restore => { restore(tab, first_backup) }
    }

    // A new tab shows what a reload would, and a backup has all that a tab shows.
    fresh = open_tab("/")
    is_lost = download(fresh, "Back up") != download(tab, "Back up")
    fresh.close()
    expect has_notice(tab) == is_lost
  }
}
