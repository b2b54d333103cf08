// The page never shows unsaved work without saying so.
import test_tabs { BrowserTab, css, open_tab, wait }
import ./steps { choose, download, go_to, lock, open_with, replace_export, tallies }

with test_tabs

const start: List<Text> = ["a,Y,,Withhold,,,Secret", "b,Y,,Produce,,,Hello"]
const grown = start + ["c,Y,,Produce,,,Next"]

fn has_notice(tab: BrowserTab) -> Bool {
  tab.texts(css("[role=alert]")).any(
    text => ["hasn't been saved", "A reload will lose it", "download a backup"].all(
      words => text.contains(words)
    )
  )
}

test "an export that can't be saved has a notice on every stage, and is in a backup" {
  tab = open_with(start)
  lock(tab)
  expect not has_notice(tab)
  tab.set_storage_full(true)
  replace_export(tab, grown)
  expect tallies(tab)[0] == "3 read"
  for stage in [
    "Pages", "Documents", "Families", "Conflicts", "Placeholders", "Volumes", "Handover",
  ] {
    go_to(tab, stage)
    expect has_notice(tab)
  }

  wait(1m)
  tab.press("escape")
  expect has_notice(tab) and not tab.is_visible("Dismiss")

  other = open_tab("/", browser: "laptop")
  choose(other, download(tab, "Back up"))
  expect tallies(other)[0] == "3 read" and tallies(other)[6] == "1 locked" and not has_notice(other)
}

test "a mark that couldn't be saved is saved with the next one, and the notice goes" {
  tab = open_with([start[0]])
  tab.set_storage_full(true)
  go_to(tab, "Placeholders")
  tab.click("Keep Title of a private")
  expect has_notice(tab)

  tab.set_storage_full(false)
  tab.click("Keep Date of a private")
  expect not has_notice(tab)
  tab.reload()
  go_to(tab, "Placeholders")
  expect tab.texts(css(".private .label")) == ["Title", "Date"]
}
