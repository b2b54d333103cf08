// What becomes of the coordinator's rulings from one export to the next.
import test_tabs { BrowserTab, css, open_tab }
import ./steps {
  answer, column, download, each_way_back, go_to, lock, restore, tally, with_reviewers,
}

with test_tabs

fn open_with(rows: [Text]) -> BrowserTab { steps.open_with(rows, columns: with_reviewers) }

fn read(tab: BrowserTab, rows: [Text]) { steps.replace_export(tab, rows, columns: with_reviewers) }

// How many families are held back, and how many volumes are ready.
fn counts(tab: BrowserTab) -> Text { "{tally(tab, "Conflicts")}, {tally(tab, "Volumes")}" }

// The first and last numbers, the status and the title of each row in the last delivery or draft.
fn index(tab: BrowserTab) -> List<Text> {
  go_to(tab, "Handover")
  [1, 2, 4, 5].flat_map(number => column(tab, number))
}

fn questions(tab: BrowserTab) -> List<Text> {
  go_to(tab, "Conflicts")
  tab.texts(css(".question > p:first-child"))
}

fn lapsed(decision: Str) -> Text {
  "Your ruling has lapsed You had ruled {decision}, but the reviewers now agree to send it."
}

const unreviewed = "Not fully reviewed At least one page has no decision."

const owl = "a,Y,,Produce,Ann,,,Owl"
const unfinished: List<Text> = [owl, "b,,,,,,,"]
const finished: List<Text> = [owl, "b,,,Produce,Ann,,,"]

fn open_ruled(rows: [Text], button: Str) -> BrowserTab {
  tab = open_with(rows)
  answer(tab, button)
  tab
}

test "a document that was ruled withheld is asked about again once its reviewers would produce it" {
  var tab = open_ruled(unfinished, "Withhold a")
  go_to(tab, "Placeholders")
  tab.click("Keep Title of a private")
  read(tab, finished)
  tab = each_way_back(tab)
  expect counts(tab) == "1 held back, 0 to deliver" and questions(tab) == [lapsed("Withhold")]
  expect tab.texts(css(".question button")) == ["Produce", "Withhold", "Leave out"]

  answer(tab, "Produce a")
  expect index(tab) == ["PROD000001", "PROD000002", "Produced", "Owl"]
  tab.reload()
  answer(tab, "Undo the ruling on a")
  expect counts(tab) == "1 held back, 0 to deliver" and questions(tab) == [lapsed("Withhold")]

  answer(tab, "Withhold a")
  lock(tab)
  expect index(tab) == ["PROD000001", "PROD000001", "Withheld", "[Private]"]
}

test "each part of a withheld document that's split needs its own answer" {
  tab = open_ruled(unfinished, "Withhold a")
  read(tab, [owl, "b,Y,,Produce,Ann,,,Note"])
  expect counts(tab) == "2 held back, 0 to deliver"
  answer(tab, "Produce a")
  expect counts(tab) == "1 held back, 1 to deliver"
  expect index(tab) == ["PROD000001", "PROD000001", "Produced", "Owl"]
}

test "two tabs answer for different parts of a withheld document, and an undo reopens just one" {
  first = open_ruled(unfinished, "Withhold a")
  second = open_tab("/")
  read(first, [owl, "b,Y,,Produce,Ann,,,Note"])
  answer(first, "Produce a")
  answer(second, "Produce b")
  answer(second, "Undo the ruling on a")
  for tab in [first, second] {
    expect questions(tab) == [lapsed("Withhold"), "You've ruled on this"]
  }
}

test "a lapsed ruling asks nothing if the reviewers keep the document back themselves" {
  decision = each("Withhold", "Leave out")
  tab = open_ruled(unfinished, "Withhold a")
  read(tab, ["a,Y,,{decision},Ann,,,Owl", "b,{each("", "Y")},,{decision},Ann,,,"])
  expect tally(tab, "Conflicts") == "0 held back"
}

test "the card names each ruling that kept back a page of a document that's been joined" {
  tab = open_ruled(["a,Y,,,,,,", "b,Y,,Produce,Ann,,,", "b,Y,,Redact,Bo,,,"], "Leave out a")
  answer(tab, "Redact b")
  read(tab, [owl, "b,,,Redact,Bo,,,"])
  expect questions(tab) == [lapsed("Redact and Leave out")]
  expect tab.texts(css(".question button")) == ["Redact", "Withhold", "Leave out"]
}

test "a lapsed ruling asks nothing if the reviewers agree on just what was last delivered" {
  tab = open_ruled([owl, "b,,,Produce,Ann,,,", "b,,,Redact,Bo,,,"], "Redact a")
  lock(tab)
  read(tab, [owl, "b,,,Redact,Bo,,,"])
  expect counts(tab) == "0 held back, 0 to deliver"
  for rows in [finished, ["a,Y,,Redact,Ann,,,Owl", "b,,,Produce,Ann,,,"]] {
    read(tab, rows)
    expect questions(tab) == [lapsed("Redact")]
  }
}

test "restoring a backup from before a ruling forgets it, even once it has lapsed" {
  tab = open_with(unfinished)
  backup = download(tab, "Back up")
  answer(tab, "Withhold a")
  read(tab, finished)
  expect questions(tab) == [lapsed("Withhold")]
  restore(tab, backup)
  expect questions(tab) == [unreviewed]
  read(tab, finished)
  expect counts(tab) == "0 held back, 1 to deliver"
}

test "a ruling to produce counts again once a later one on its page is undone" {
  split: List<Text> = [owl, "b,Y,,,,,,"]
  tab = open_ruled(unfinished, "Produce a")
  read(tab, split)
  answer(tab, "Withhold b")
  read(tab, unfinished)
  expect questions(tab) == [unreviewed] and not tab.is_visible("Undo the ruling on a")

  read(tab, split)
  answer(tab, "Undo the ruling on b")
  read(tab, unfinished)
  expect questions(tab) == ["You've ruled on this"] and counts(tab) == "0 held back, 1 to deliver"

  // A row that repeats a decision is one more review.
  read(tab, [owl] + unfinished)
  expect counts(tab) == "1 held back, 0 to deliver"
}

const ann = "a,Y,,Produce,Ann,,,Memo"

test "a ruling lapses if other reviewers make the same decisions, and counts again for its own" {
  tab = open_ruled([ann, "a,Y,,Withhold,Bo,Unsure,,Memo"], "Produce a")
  (first, second) = each(("Bo", "Ann"), ("Cy", "Di"), ("Ann", "bo"), ("Ann", ""))
  read(tab, ["a,Y,,Produce,{first},,,Memo", "a,Y,,Withhold,{second},Legal advice,Title,Memo"])
  expect counts(tab) == "1 held back, 0 to deliver"
  read(tab, [ann, "a,Y,,Withhold,Bo,Advice,,Memo"])
  expect counts(tab) == "0 held back, 1 to deliver"
}

test "the same reviews in another order keep their ruling, and leave a locked index as it was" {
  bo = "a,Y,,Withhold,Bo,Advice,Title,Memo"
  tab = open_ruled([ann, bo], "Produce a")
  lock(tab)
  read(tab, [bo, ann])
  expect counts(tab) == "0 held back, 0 to deliver"
  expect index(tab) == ["PROD000001", "PROD000001", "Produced", "Memo"]
}

test "a ruling that was saved without its reviewers goes by the order of the decisions" {
  tab = open_with([ann, "a,Y,,Withhold,Bo,,,Memo"])
  saved = `{"rulings":{"a":{"decision":"produce","basis":[{"page":"a","decisions":["produce","withhold"]}],"is_under_withheld":false}}}`
  tab.store(:unsent, "choices", saved)
  tab.reload()
  expect counts(tab) == "0 held back, 1 to deliver"
  read(tab, ["a,Y,,Produce,Cy,,,Memo", "a,Y,,Withhold,Di,,,Memo"])
  expect counts(tab) == "0 held back, 1 to deliver"
  read(tab, ["a,Y,,Withhold,Bo,,,Memo", ann])
  expect counts(tab) == "1 held back, 0 to deliver"
}

const late_objection: List<Text> = [ann, "a,Y,,Withhold,Bo,Advice,,Memo"]

test "a ruling that agrees with what was delivered can still be changed or undone" {
  tab = open_with([ann])
  lock(tab)
  delivered = download(tab, "Index")
  read(tab, late_objection)
  answer(tab, "Produce a")
  if each(false, true) { tab.reload() }
  expect questions(tab) == ["You've ruled on this"] and tab.is_visible("No family is held back.")
  expect counts(tab) == "0 held back, 0 to deliver"
  expect tab.texts(css("[aria-pressed=true]")) == ["Produce"]
    and tab.is_visible("Undo the ruling on a")

  answer(tab, "Withhold a")
  expect tab.texts(css(".change")) == [
    "PROD000001 was produced, but is now withheld. The other side already has it, so ask for it back.",
  ]
  go_to(tab, "Handover")
  expect download(tab, "Index") == delivered

  answer(tab, "Undo the ruling on a")
  expect tab.texts(css("article .badge")) == ["In conflict"]
  go_to(tab, "Handover")
  expect download(tab, "Index") == delivered
}

test "the cards of delivered families come last, and only those with a ruling have one" {
  sent: List<Text> = ["a,Y,,,,,,", "b,Y,,Produce,,,,", "c,Y,gone,,,,,"]
  tab = open_ruled(sent, "Withhold a")
  for button in ["Produce c", "Send c without its parent"] { tab.click(button) }
  lock(tab)
  read(tab, sent + ["d,Y,,,,,,", "e,Y,,,,,,", "f,Y,,,,,,"])
  for button in ["Produce d", "Leave out f"] { answer(tab, button) }
  expect tab.texts(css("article .review-number")) == ["d", "e", "f", "a", "c"]
  expect tab.texts(css("article .badge"))
    == ["Ready", "In conflict", "Left out", "Delivered", "Delivered"]
  expect tally(tab, "Conflicts") == "1 held back" and tab.count(css(".question input")) == 0
}

test "a ruling can still be undone once its family has raised a question about it" {
  (ruled, other, question) = each(
    ("Leave out", "Produce", "Would split a family"),
    ("Produce", "Withhold", "Its parent is withheld"),
  )

  tab = open_ruled(["e,Y,,,,,,", "a,Y,e,,,,,"], "{ruled} a")
  answer(tab, "{other} e")
  expect questions(tab)[1].starts_with(question) and tab.is_visible("You had ruled {ruled}.")
  answer(tab, "Undo the ruling on a")
  expect questions(tab)[1].starts_with("Not fully reviewed")
    and not tab.is_visible("Undo the ruling on a")
}
