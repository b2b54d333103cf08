// Takes generated exports through every stage, for several deliveries in a row, and checks the
// brief's rules on the tables that come out.
import fields { Fields }
import ./columns { Decision }
import ./details { Field }
import ./reports { IndexRow, Reports }
import ./series { Acts, Matter, Paper, Round, Sketch, detail, exports_of, papers_of }

fn number(stamp: Str) -> Int {
  stamp[1..].to_int() else panic("a stamp is a letter and a number")
}

fn cells(row: IndexRow) -> List<Text> { [row.title, row.date, row.from, row.to, row.custodian] }

// What a row of either log has.
data Logged { number: Text, reason: Text, cells: List<Text> }

fn both_logs(tables: Reports) -> List<Logged> {
  tables.log.map(it => Logged {
    number: it.number,
    reason: it.reason,
    cells: [it.title, it.date, it.from, it.to, it.custodian],
  })
    + tables.redactions.map(it => Logged {
      number: it.first,
      reason: it.reason,
      cells: [it.title, it.date, it.from, it.to, it.custodian],
    })
}

// The index's row for a review page, found by way of the private table.
fn row_of(tables: Reports, page: Str) -> IndexRow? {
  link = try tables.links.first_where(it => it.review_number == page)
  tables.index.first_where(row => number(row.first) <= number(link.number) <= number(row.last))
    else panic("a linked page is in the index")
}

// What has been said so far, which the tables have to respect.
data Said {
  // A ruling, with the reviews that it was made on.
  rulings: Map<Text, (List<List<Decision>>, Decision)> = Map(),
  // The attachments that were ruled on while their parent was to be withheld.
  checked: Set<Text> = Set(),
  // The pages of each ruling that a card offers and that hasn't been changed, oldest first.
  made: List<(List<Text>, Decision)> = [],
  // For each page, the document that it last went out in, with the status of each of its pages.
  forms: Map<Text, List<(Text, Text)>> = Map(),
  ticks: Set<(Text, Field)> = Set(),
  reasons: Map<Text, Text> = Map(),
  alone: Set<Text> = Set(),
}

fn Said.hear(edit self, paper: Paper, papers: [Paper]) {
  if paper.acts.ruling is some(decision) {
    if @ruling_on(paper) is not none {
      _ = @made.remove(@made.find_last_where(it => it.0 == paper.pages) else panic("it was made"))
    }

    @rulings[paper.id()] = (paper.votes, decision)
    @checked.swap_remove(paper.id())
    if @has_withheld_parent(paper, papers) { @checked.add(paper.id()) }
    if @ruling_on(paper) is not none { @made.push((paper.pages, decision)) }
  }

  if paper.acts.gives_reason {
    for page in paper.pages { @reasons[page] = "Ours, for {paper.id()}" }
  }

  if paper.acts.sends_alone { @alone.add(paper.id()) }
  if paper.acts.tick is some(field) {
    for page in paper.pages { @ticks.add((page, field)) }
  }
}

fn Said.see(edit self, paper: Paper, tables: Reports) {
  links = tables.links.filter(it => paper.pages.has(it.review_number))
  for link in links {
    @forms[link.review_number] = links.map(it => (it.review_number, it.status))
  }
}

fn all_say(votes: [Decision], decision: Decision) -> Bool {
  not votes.is_empty() and votes.all(vote => vote == decision)
}

fn objects(votes: [Decision]) -> Bool { votes.has(:redact) or votes.has(:withhold) }

// The series also has rulings that no card offers, and those count for nothing.
fn Said.ruling_on(self, paper: Paper) -> Decision? {
  (votes, ruled) = try @rulings.get(paper.id())
  is_barred = (ruled == :produce and votes.any(it => all_say(it, :redact)))
    or (ruled == :redact and not votes.any(it => objects(it)))
  if votes == paper.votes and not is_barred { ruled } else { none }
}

fn Said.is_to(self, decision: Decision, paper: Paper) -> Bool {
  if @ruling_on(paper) is some(ruled) { return ruled == decision }
  rest = if decision == :redact { Decision.produce } else { decision }
  paper.votes.any(votes => all_say(votes, decision))
    and paper.votes.all(votes => all_say(votes, decision) or all_say(votes, rest))
}

fn Said.has_withheld_parent(self, paper: Paper, papers: [Paper]) -> Bool {
  papers.any(it => it.pages.has(paper.named else "") and @is_to(:withhold, it))
}

// Whether a lapsed ruling stands in the way of what the reviewers say.
fn Said.has_lapsed(self, paper: Paper) -> Bool {
  form = List.filled_by(
    paper.pages.size,
    at => (paper.pages[at], Text(if objects(paper.votes[at]) { "Redacted" } else { "Produced" })),
  )

  @ruling_on(paper) is none
    and paper.pages.any(
      page => @made.last_where(it => it.0.has(page)) is some((_, ruled)) and ruled != :produce
    )
    and paper.pages.any(page => @forms.get(page) != form)
}

fn Said.marked(self, paper: Paper) -> List<Field> {
  Field.all.filter(
    field => paper.pages.any(page => paper.marks.has((page, field)) or @ticks.has((page, field)))
  )
}

fn email_of(paper: Paper, papers: [Paper]) -> Text {
  parent = papers.first_where(it => it.pages.has(paper.named else "")) else return paper.id()
  email_of(parent, papers)
}

// The reviewers have left out every page of the document's family.
fn is_unwanted(paper: Paper, papers: [Paper]) -> Bool {
  papers
    .filter(it => email_of(it, papers) == email_of(paper, papers))
    .all(it => Said {}.is_to(:leave_out, it))
}

fn check_family(paper: Paper, papers: [Paper], tables: Reports, said: Said, sent: Set<Text>) {
  is_exported = papers.any(other => paper.named is some(page) and other.pages.has(page))
  parent = row_of(tables, paper.named else "")
  row = row_of(tables, paper.id()) else {
    expect parent is none
    return
  }

  expect not is_unwanted(paper, papers)
  if is_exported {
    above = parent else panic("an attachment went without its parent")
    expect row.parent == above.first
      and row.volume == above.volume
      and row.family_first == above.family_first
    expect number(above.last) < number(row.first)
    if above.status == "Withheld" and row.status != "Withheld" {
      expect said.checked.has(paper.id())
    }
  } else {
    expect row.family_first == row.first and row.parent == ""
    if paper.named is some(missing) { expect said.alone.has(paper.id()) and not sent.has(missing) }
  }
}

// A page that a reviewer marked Redact goes in full only by a ruling, and not if they all did.
fn check_pages(paper: Paper, tables: Reports, said: Said) {
  for at, votes in paper.votes {
    link = tables.links.first_where(it => it.review_number == paper.pages[at]) else continue
    if link.status == "Produced" and votes.has(:redact) {
      expect said.ruling_on(paper) == some(:produce) and not all_say(votes, :redact)
    }

    if link.status == "Redacted" { expect objects(votes) }
  }
}

fn check_document(paper: Paper, tables: Reports, said: Said) {
  check_pages(paper, tables, said)
  row = row_of(tables, paper.id()) else return
  expect row.status == "Withheld" or not said.has_lapsed(paper)
  if row.status == "Produced" {
    expect row.pages == paper.pages.size and said.is_to(:produce, paper)
    return
  }

  files = reports.to_csv(tables.index, reports.index_headings)
    + reports.to_csv(tables.log, reports.log_headings)
    + reports.to_csv(tables.redactions, reports.redaction_headings)
  if row.status == "Redacted" {
    expect row.pages == paper.pages.size and said.is_to(:redact, paper)
  } else {
    expect row.pages == 1
  }

  for field in said.marked(paper) { expect not files.contains(detail(field, paper.id())) }

  reason = both_logs(tables).first_where(it => it.number == row.first)?.reason else ""
  ours = paper.pages.filter_map(page => copy said.reasons.get(page))
  expect if ours.is_empty() { not reason.starts_with("Ours") } else { reason == ours[0] }
}

// A delivery's tables never change, except that a field may become private, and then it stays so.
fn check_reread(before: Reports, now: Reports) {
  expect now.links == before.links and now.index.size == before.index.size
  for at, row in now.index {
    was = before.index[at]
    expect IndexRow {
      ..row,
      title: was.title,
      date: was.date,
      from: was.from,
      to: was.to,
      custodian: was.custodian,
    } == was

    for column, cell in cells(row) { expect cell == cells(was)[column] or cell == "[Private]" }
  }

  expect now.log.map(it => (it.number, it.pages, it.parent))
    == before.log.map(it => (it.number, it.pages, it.parent))
  expect now.redactions.map(it => (it.first, it.last, it.redacted, it.parent))
    == before.redactions.map(it => (it.first, it.last, it.redacted, it.parent))
  expect now.redactions.flat_map(it => it.redacted.split_text("; ").list().map(page => Text(page)))
    == now.links.filter(it => it.status == "Redacted").map(it => it.number)
  kept_back = now.index.filter(row => row.status == "Withheld")
    + now.index.filter(row => row.status == "Redacted")
  expect both_logs(now).map(it => it.cells) == kept_back.map(cells)

  // A field that has gone from a row can't be read in its reason, which is otherwise as it was.
  earlier = both_logs(before)
  for at, row in both_logs(now) {
    was = earlier[at]
    gone = was.cells.filter(cell => cell != "" and not row.cells.has(cell))
    is_telling = gone.any(cell => was.reason.lower_ascii().contains(cell))
    expect row.reason == if is_telling { "[Private]" } else { was.reason[..] }
  }
}

// A withheld or redacted document's marks hold in each row that has ever had one of its pages. So
// do the reviewers' marks on a family that they've left out, where no ruling counts, and on a
// document that isn't redacted until it's ruled on, since its parent is withheld or a ruling has
// lapsed.
fn check_marks(paper: Paper, papers: [Paper], tables: Reports, said: Said) {
  is_left_out = is_unwanted(paper, papers)
  if not is_left_out and not said.is_to(:withhold, paper) and not said.is_to(:redact, paper) {
    return
  }

  is_unchecked = said.has_withheld_parent(paper, papers)
    and not (said.ruling_on(paper) is not none and said.checked.has(paper.id()))
  is_in_question = said.is_to(:redact, paper) and (is_unchecked or said.has_lapsed(paper))
  fields = if is_left_out or is_in_question { Said {}.marked(paper) } else { said.marked(paper) }
  for row in paper.pages.filter_map(page => row_of(tables, page)) {
    for field in fields { expect cells(row)[Int(field)] == "[Private]" }
  }
}

// A family that's shown as delivered is together, in the last delivery that has any of it.
fn check_delivered(matter: Matter, deliveries: [Reports]) {
  for case in matter.cases().filter(it => it.standing == :delivered) {
    pages = case.outcomes.flat_map(outcome => outcome.member.document.page_ids())
    last = deliveries.last_where(tables => pages.any(page => row_of(tables, page) is not none))
      else panic("a family is shown as delivered, but isn't in any table")
    expect Set.of(pages.map(page => row_of(last, page)?.family_first else "")).size == 1
  }
}

// `ahead` has each page that last went without its parent, and the page that it was attached to.
// That one first goes from an export that has the attachment, whose links `check_family` checks.
fn check_ahead(edit ahead: Map<Text, Text>, papers: [Paper], tables: Reports, sent: Set<Text>) {
  exported = papers.flat_map(paper => paper.pages)
  for page, parent in ahead {
    if row_of(tables, parent) is not none and not sent.has(parent) { expect exported.has(page) }
  }

  for paper in papers.filter(it => row_of(tables, it.id()) is not none) {
    for page in paper.pages {
      _ = ahead.swap_remove(page)
      if paper.named is some(parent) and not exported.has(parent) { ahead[page] = parent }
    }
  }
}

fn check_series(first: [Sketch], rounds: [Round]) {
  var matter = Matter(), said = Said {}, ahead = Map<Text, Text>()
  var next = 1, sent = Set<Text>(), deliveries = List<Reports>()
  for (round, papers) in exports_of(first, rounds) {
    before = copy matter.ledger.delivered
    matter.read(papers)
    matter.decide(papers)
    for paper in papers { said.hear(paper, papers) }
    tables = matter.lock(round.capacity * 2, fills_blanks: round.fills_blanks)
    expect matter.ledger.delivered.starts_with(before)

    for row in tables.index {
      expect number(row.first) == next and number(row.last) == next + row.pages - 1
      next += row.pages
    }

    // A family's rows are one unbroken run, from its first number to its last.
    for family in tables.index.chunks_by(row => row.family_first[..]) {
      expect family[0].first == family[0].family_first
        and family.last()?.last == family[0].family_last
    }

    for paper in papers {
      check_family(paper, papers, tables, said, sent)
      check_document(paper, tables, said)
      said.see(paper, tables)
    }

    check_ahead(edit ahead, papers, tables, sent)
    for link in tables.links { expect sent.add(link.review_number) or round.reissues != :no }

    if not tables.index.is_empty() { deliveries.push(tables) }
    reread = matter.tables()
    expect reread.size == deliveries.size
    for at, now in reread {
      check_reread(deliveries[at], now)
      for paper in papers { check_marks(paper, papers, now, said) }
    }

    deliveries = reread
    check_delivered(matter, deliveries)
  }
}

test "the rules hold through any series of exports" (first: List<Sketch>, rounds: List<Round>) {
  check_series(first, rounds)
}

// Drawn series seldom send an attachment alone, and then have just its email.
test "the rules hold when any documents go in one batch, and any in the next" (
  sketches: List<Sketch>,
  batches: List<Set<series.Small>>,
) {
  agreed = sketches.map(it => Sketch { ..it, decision: :produce, acts: Acts { sends_alone: true } })
  check_series(agreed, batches.map(omitted => Round {
    base: :last_drawn,
    tweaks: omitted.keys().map(number => (number, series.Tweak.twist(:omitted))),
    capacity: 2,
    reissues: :all,
  }))
}

test "an export that everyone agrees on goes out whole, and only once" (
  sketches: List<Sketch>,
  capacity: series.Small,
) {
  if sketches.is_empty() { return }
  agreed = sketches.map(it => Sketch { ..it, decision: :produce, twist: none, acts: Acts {} })
  papers = papers_of(agreed, each(series.Reissues.no, :all))
  var matter = Matter()
  for pages in [agreed.sum(it => Int(it.pages)), 0] {
    matter.read(papers)
    matter.decide(papers)
    expect matter.lock(capacity * 2).links.size == pages
  }
}

test "the box changes no standing, and no cell of a new delivery that would have had something" (
  first: List<Sketch>,
  rounds: List<Round>,
) {
  var ticked = Matter(), unticked = Matter()
  for (round, papers) in exports_of(first, rounds) {
    (filled, plain) =
      (deliver(edit ticked, round, papers, true), deliver(edit unticked, round, papers, false))
    expect ticked.cases() == unticked.cases() and filled.links == plain.links
    for (ours, theirs) in [
      (cells_in(filled.index), cells_in(plain.index)),
      (cells_in(filled.log), cells_in(plain.log)),
      (cells_in(filled.redactions), cells_in(plain.redactions)),
    ] {
      expect ours.size == theirs.size
      for at, (name, text) in theirs {
        is_fillable = text == "" and name is "date" | "from" | "to" | "custodian"
        expect is_fillable or ours[at] == (name, text)
      }
    }
  }
}

fn deliver(edit matter: Matter, round: Round, papers: [Paper], fills_blanks: Bool) -> Reports {
  matter.read(papers)
  matter.decide(papers)
  matter.lock(round.capacity * 2, fills_blanks: fills_blanks)
}

// Every cell of a table, with the name of its column.
fn cells_in<T: Fields>(rows: [T]) -> List<(Text, Text)> {
  rows.flat_map(row => fields.values(row).map(cell => (Text(cell.name), Text(cell.text))))
}
