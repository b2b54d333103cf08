// Private text that would get out in a reason, or in another document's title, is pointed out.
import csv
import test_tabs { BrowserTab, css, role }
import ./steps {
  ask_for_reissue, column, docket, download_rows, go_to, lock, open_locked, open_with,
  replace_export, tally,
}

with test_tabs

const email = "e,Y,,Withhold,Legal advice,Title,Project Owl"
const chart = "a,Y,e,Withhold,Attached to PROJECT OWL,,Chart"
const repeats_email = "The reason for a repeats the private Title field of e."
const repeats_own = "The reason for a repeats its private Title field."

fn at_placeholders(tab: BrowserTab) -> List<Text> {
  go_to(tab, "Placeholders")
  tab.texts(css(".fields .alert"))
}

fn at_handover(tab: BrowserTab) -> List<Text> {
  go_to(tab, "Handover")
  tab.texts(css(".leaks li"))
}

test "a reason that repeats its email's private title is pointed out, and is locked as it was" {
  tab = open_with([email, chart])
  expect at_placeholders(tab) == [repeats_email] and at_handover(tab) == [repeats_email]
  lock(tab)
  expect at_handover(tab) == [repeats_email]
  expect download_rows(tab, "Log")[2][1] == "Attached to PROJECT OWL"
}

test "warnings come by document, and Handover has only the titles that its delivery shows" {
  (parent, held) = each(("", 0), ("gone", 1))
  tab = open_with([
    "e,Y,,Withhold,About owl,Title,Owl",
    "a,Y,e,Withhold,Sent with Owl,Title,Chart",
    "r,Y,,Produce,,,RE: Chart",
    "s,Y,{parent},Produce,,,Fwd: Owl",
  ])
  warnings: List<Text> = [
    "s shows the private title of e.",
    "The reason for e repeats its private Title field.",
    "r shows the private title of a.",
    repeats_email,
  ]

  expect tally(tab, "Conflicts") == "{held} held back" and at_placeholders(tab) == warnings
  expect at_handover(tab) == warnings[held..]
  lock(tab)
  expect at_handover(tab) == warnings[held..]
}

test "another family's reason isn't searched" {
  tab = open_with([email, chart.replace("Y,e", "Y,")])
  expect at_placeholders(tab).is_empty() and at_handover(tab).is_empty()
}

test "a reissue's reason is searched for a title that only an earlier delivery had" {
  tab = open_locked(["a,Y,,Withhold,Advice on Project Owl,,Project Owl"])
  replace_export(tab, ["a,Y,,Withhold,Advice on Project Owl,Title,"])
  tab.click(role(:tab, "Withheld log"))
  expect column(tab, 2) == ["[Private]"] and at_handover(tab).is_empty()

  ask_for_reissue(tab, "a")
  expect at_placeholders(tab) == [repeats_own] and at_handover(tab) == [repeats_own]
  lock(tab)
  expect docket(tab) == "Locked PROD000002" and at_handover(tab) == [repeats_own]
}

test "a locked reason is pointed out once its email's title is marked, whatever is exported next" {
  tab = open_locked(["e,Y,,Produce,,,Project Owl", chart])
  expect at_handover(tab).is_empty()
  exports: List<List<Text>> = [[email, chart], [email], ["z,Y,,,,,"]]
  for rows in exports {
    replace_export(tab, rows)
    expect at_handover(tab) == [repeats_email]
  }
}

test "a reissue's reason is searched for what its row was filled with" {
  columns = "Page,Break,Parent,Decision,Reason,Private,From"
  tab = open_with(["e,Y,,Produce,,,Ann Roe", "a,Y,e,Withhold,For Ann Roe,,"], columns: columns)
  is_filled = each(false, true)
  go_to(tab, "Volumes")
  if is_filled { tab.click("Fill attachments' blanks from their emails") }
  lock(tab)
  replace_export(tab, ["e,Y,,Produce,,,", "a,Y,e,Withhold,For Ann Roe,From,"], columns: columns)
  ask_for_reissue(tab, "e")
  expect at_placeholders(tab).join("")
    == if is_filled { "The reason for a repeats its private From field." } else { "" }
}

test "a title is searched for whichever of its pages it was delivered under" {
  tab = open_locked(["a,Y,,Withhold,,,Memo", "b,Y,a,Withhold,,,Owl"])
  replace_export(tab, ["a,Y,,Withhold,On owl,Title,Memo", "b,,,Withhold,,,"])
  ask_for_reissue(tab, "a")
  expect at_placeholders(tab) == [repeats_own] and at_handover(tab) == [repeats_own]
}

test "a reason that repeats a large family's private title names its own, ten others, and a count" {
  set_time_limit(120s)
  tab = open_with(List.filled_by(500, n => "d{n},Y,d0,Withhold,On owl,Title,Owl"))
  warnings = ["The reason for d0 repeats its private Title field."]
    + List.filled_by(10, n => "The reason for d0 repeats the private Title field of d{n + 1}.")
    + ["The reason for d0 repeats 489 more private fields of its family."]
  expect at_placeholders(tab)[..12] == warnings
  shown = at_handover(tab)
  expect shown[..12] == warnings and shown.size == 500 * 12
}

test "a long redacted document with a reason for each page leaves the other warnings readable" {
  set_time_limit(120s)
  pages = List.filled_by(
    4000,
    n => Text("p{n},{n == 0},,Redact,Bank details of employee no. {10_000 + n},,"),
  )
  tab = open_with(pages + [email, chart])
  expect at_handover(tab) == [repeats_email]
}
