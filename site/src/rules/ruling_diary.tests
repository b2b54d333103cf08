// A coordinator rules, thinks again and locks, while the breaks and the reviews of three pages come
// and go. What the page does is checked against a plain diary of what they did.
import ./columns { Decision }
import ./conflicts
import ./plan { Case }
import ./rulings
import ./series { Matter }

// Each of a page's rows has a decision, a reviewer, a reason and a private mark.
table Reviews | rows: Str {
  unreviewed  | ",,,"
  produce     | "Produce,Ann,,"
  redact      | "Redact,Ann,,"
  withhold    | "Withhold,Ann,,"
  leave_out   | "Leave out,Ann,,"
  disputed    | "Produce,Ann,,;Withhold,Bo,,"
  reordered   | "Withhold,Bo,,;Produce,Ann,,"
  explained   | "Produce,Ann,,;Withhold,Bo,Advice,Title"
  exchanged   | "Produce,Bo,,;Withhold,Ann,,"
  lower_case  | "Produce,Ann,,;Withhold,bo,,"
  unnamed     | "Produce,Ann,,;Withhold,,,"
  seconded    | "Produce,Ann,,;Withhold,,,;Withhold,,,"
}

// Who decided what, in no particular order.
fn Reviews.votes(self) -> List<Text> {
  @rows.split(';').list().map(row => row.split(',').list()[..2].join(",")).sorted()
}

data Sheet { id: Text, starts: Bool = false, reviews: Reviews = :unreviewed }

type Place = Int where 0 <= it <= 2

type Step =
  | review(Place, Reviews)
  | review_all(Reviews)
  | finish_review
  | move_break(Place)
  | swap_pages
  | go_back(Place)
  | rule(Place, Decision)
  | undo(Place)
  | lock

type Steps = List<Step> where 60 <= it.size <= 90

// A ruling, with the votes on each page that it was made on.
data Said { pages: List<Text>, votes: Map<Text, List<Text>>, decision: Decision }

data Diary {
  sheets: List<Sheet> = [Sheet { id: "a" }, Sheet { id: "b" }, Sheet { id: "c" }],
  // The exports on which something was ruled.
  ruled_on: List<List<Sheet>> = [],
  // The rulings that haven't been changed or undone, oldest first.
  said: List<Said> = [],
  // For each page, the document that it last went out in, with the status of each of its pages.
  sent: Map<Text, List<(Text, Text)>> = Map(),
}

fn Diary.export(self) -> Text {
  var text = "Page,Break,Decision,Reviewer,Reason,Private"
  for at, sheet in @sheets {
    for row in sheet.reviews.rows.split(';') {
      text.add("\n{sheet.id},{at == 0 or sheet.starts},{row}")
    }
  }

  text
}

fn Diary.sheets_of(self, pages: [Text]) -> List<Sheet> { @sheets.filter(it => pages.has(it.id)) }

fn Diary.votes_on(self, pages: [Text]) -> Map<Text, List<Text>> {
  Map.of(@sheets_of(pages), sheet => (sheet.id, sheet.reviews.votes()))
}

fn Diary.last_on(self, page: Str) -> read Said? { @said.last_where(it => it.pages.has(page)) }

fn Diary.forget(edit self, id: Str) {
  _ = @said.remove(@said.find_last_where(it => it.pages[0] == id) else panic("it was ruled on"))
}

fn case_of(matter: Matter, page: Str) -> Case {
  matter.cases().first_where(it => it.outcomes[0].member.document.page_ids().has(page))
    else panic("every page is in the export")
}

// The coordinator does only what a card offers.
fn act(step: Step, edit matter: Matter, edit diary: Diary) {
  match step {
    :review(place, reviews) => diary.sheets[place].reviews = reviews
    :review_all(reviews) => for edit sheet in diary.sheets { sheet.reviews = reviews }
    :finish_review => for edit sheet in diary.sheets {
      if sheet.reviews != :redact { sheet.reviews = :produce }
    }
    :move_break(place) => diary.sheets[place].starts = not diary.sheets[place].starts
    :swap_pages => diary.sheets.swap(1, 2)
    :go_back(count) => if diary.ruled_on.reversed().get(count) is some(sheets) {
      diary.sheets = sheets
    }
    :rule(place, decision) => {
      outcome = case_of(matter, diary.sheets[place].id).outcomes[0]
      (document, verdict) = (outcome.member.document, outcome.verdict)
      if verdict is :agreed(_) or not conflicts.options(document, [verdict], 0).has(decision) {
        return
      }

      matter.rule(document.id(), decision)
      if verdict is :ruled(_) { diary.forget(document.id()) }
      pages = document.page_ids()
      diary.said.push(Said { pages, votes: diary.votes_on(pages), decision })
      diary.ruled_on.push(diary.sheets)
    }
    :undo(place) => {
      outcome = case_of(matter, diary.sheets[place].id).outcomes[0]
      if outcome.verdict is not :ruled(_) { return }
      rulings.undo(edit matter.choices, outcome.member.document)
      diary.forget(outcome.member.document.id())
    }
    :lock => {
      ids = matter.cases().map(case => case.id)
      for id in ids { matter.choices.reissues.add(id) }
      links = matter.lock(10).links
      for case in matter.cases() {
        pages = case.outcomes[0].member.document.page_ids()
        form =
          links.filter(it => pages.has(it.review_number)).map(it => (it.review_number, it.status))
        for (page, _) in form { diary.sent[page] = form }
      }
    }
  }

  matter.read_text(diary.export())
}

// What would go if the reviewers had their way, if they agree to produce or redact these pages.
fn Diary.agreed_form(self, pages: [Text]) -> List<(Text, Text)>? {
  var form = List<(Text, Text)>()
  for sheet in @sheets_of(pages) {
    if sheet.reviews is not :produce | :redact { return none }
    form.push((sheet.id, if sheet.reviews == :redact { "Redacted" } else { "Produced" }))
  }

  form
}

fn check_ruled_back(case: Case, diary: Diary) {
  outcome = case.outcomes[0]
  pages = outcome.member.document.page_ids()
  ruled_back =
    pages.filter_map(page => copy diary.last_on(page)).filter(it => it.decision != :produce)
  form = diary.agreed_form(pages)
  is_as_sent = form is not none and pages.all(page => diary.sent.get(page) == form)

  // A page that was ruled back goes only as that ruling says, or as it went last time.
  if outcome.verdict.decision() is some(:produce | :redact) and not is_as_sent {
    for said in ruled_back {
      expect said.decision == :redact and outcome.verdict == :ruled(:redact)
      expect said.votes == diary.votes_on(pages)
    }
  }

  // Nothing else that the reviewers agree on is asked about.
  if form is not none and (ruled_back.is_empty() or is_as_sent) {
    expect outcome.verdict is not :open(_)
  }
}

// The document's latest ruling, if it's on these same votes and would send no page ruled back
// since.
fn Diary.ruling_on(self, pages: [Text]) -> Decision? {
  said = try @said.last_where(it => it.pages[0] == pages[0])
  is_ruled_back =
    pages.any(page => @last_on(page) is some(last) and last != said and last.decision != :produce)
  if said.decision is :produce | :redact and is_ruled_back { return none }
  if said.votes == @votes_on(pages) { said.decision } else { none }
}

fn check_counts(case: Case, diary: Diary) {
  (pages, verdict) = (case.outcomes[0].member.document.page_ids(), case.outcomes[0].verdict)
  if diary.ruling_on(pages) is some(decision) {
    expect verdict == :ruled(decision)
  } else {
    expect verdict is not :ruled(_)
  }
}

fn follow(steps: [Step], check: fn(Case, Diary)) {
  var matter = Matter(), diary = Diary {}
  matter.read_text(diary.export())
  for step in steps {
    act(step, edit matter, edit diary)
    for case in matter.cases() { check(case, diary) }
  }
}

test "a page that was ruled back goes only after another ruling, an undo, or as it last went" (
  steps: Steps,
) {
  follow(steps, check_ruled_back)
}

test "a ruling counts just while each page has the same decisions from the same reviewers" (
  steps: Steps,
) {
  follow(steps, check_counts)
}
