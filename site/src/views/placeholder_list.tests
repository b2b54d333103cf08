import test_tabs { BrowserTab, css }
import ../steps {
  ask_for_reissue, go_to, lock, open_locked, open_sample, open_with, replace_export, tally,
}

with test_tabs

test "each sheet has its reason and its number, unless its family is held back" {
  tab = open_sample()
  go_to(tab, "Placeholders")
  expect tally(tab, "Placeholders") == "5 to insert"
  expect tab.texts(css(".slip code"))
    == ["SKERRY000022", "SKERRY000023", "Held back", "SKERRY000045", "SKERRY000054"]
  expect tab.texts(css(".slip .reason"))[3..] == ["Reason: Personal data", "Reason: Work product"]
  expect tab.texts(css("figcaption"))[3].starts_with("In place of 4 pages")
  expect tab.count(css(".alert")) == 0
}

test "the coordinator can add a private mark and take it back, but can't take back a reviewer's" {
  tab = open_with(["a,Y,,Withhold,,From,Our weak case"])
  go_to(tab, "Placeholders")
  expect tab.is_checked("Keep From of a private") and tab.is_disabled("Keep From of a private")
  tab.click("Keep Title of a private")
  expect tab.texts(css(".private .label")) == ["Title", "From"]
  tab.click("Keep Title of a private")
  expect tab.texts(css(".private .label")) == ["From"]
}

// Asks for the reissue, and says why the title's box can't be unticked.
fn why_title_is_fixed(tab: BrowserTab) -> List<Text> {
  ask_for_reissue(tab, "a")
  go_to(tab, "Placeholders")
  expect tab.is_checked("Keep Title of a private") and tab.is_disabled("Keep Title of a private")
  tab.texts(css(".field small"))
}

test "a mark that can't be taken back says whether it's a reviewer's, a late one or a delivery's" {
  unmarked: List<Text> = ["a,Y,,Withhold,,,Owl"]
  tab = open_locked(unmarked)
  replace_export(tab, ["a,Y,,Withhold,,Title,Owl"])
  go_to(tab, "Conflicts")
  expect tab.texts(css(".change")) == [
    "PROD000001 has a delivered field that's now private. The other side already has it, so ask for it back.",
  ]
  expect why_title_is_fixed(tab) == ["Marked in review"]

  replace_export(tab, unmarked)
  expect why_title_is_fixed(tab) == ["Hidden since delivery"]

  lock(tab)
  replace_export(tab, ["a,Y,,Withhold,Advice,,Owl"])
  expect why_title_is_fixed(tab) == ["Delivered as private"]
}

test "a reason can be rewritten, and clearing it brings back the reviewer's" {
  tab = open_with(["a,Y,,Withhold,Advice,,"])
  go_to(tab, "Placeholders")
  tab.type("Reason for a", " Trade secret ")
  tab.press("enter")
  expect tab.texts(css(".slip .reason")) == ["Reason: Trade secret"]
  tab.type("Reason for a", "")
  tab.press("enter")
  expect tab.value("Reason for a") == "Advice"
}

test "a rewritten reason outlasts a correction to the document's breaks" {
  tab = open_with(["a,Y,,Withhold,Our weak case,,"])
  go_to(tab, "Placeholders")
  tab.type("Reason for a", "Advice")
  tab.press("enter")
  replace_export(tab, ["cover,Y,,Withhold,,,", "a,,,Withhold,Our weak case,,"])
  expect tab.texts(css(".slip .reason")) == ["Reason: Advice"]
  tab.type("Reason for cover", "")
  tab.press("enter")
  expect tab.texts(css(".slip .reason")) == ["Reason: Our weak case"]
}

test "a private title that would get out by a reply or by the reason is pointed out" {
  tab = open_with([
    "a,Y,,Withhold,,Title,Settlement",
    "b,Y,,Produce,,,RE: Fw: settlement",
    "c,Y,,Withhold,Advice on the recall,Title,The Recall",
    "d,Y,,Leave out,,,The Recall",
  ])
  go_to(tab, "Placeholders")
  expect tab.texts(css(".alert"))
    == ["b shows the private title of a.", "The reason for c repeats its private Title field."]
}
