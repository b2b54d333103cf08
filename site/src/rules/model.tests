// A slow, plain model of README.md's rules, which has to give the same tables as the page's code
// does. It calls none of that code.
import ./columns { Decision }
import ./details { Field }
import ./plan { Standing }
import ./reports { IndexRow, LinkRow, LogRow, RedactionRow, Reports }
import ./series { Acts, Matter, Paper, Reissues, Round, Sketch, Small, Tweak, detail, exports_of }

// A document as it goes out. It has a reason if it's withheld or redacted.
data Handed {
  pages: List<Text>,
  email: Text,
  parent: Text?,
  status: Text = "Produced",
  redacted: List<Text> = [],
  reason: Text? = none,
  private: List<Field> = [],
  // The fields that are blank, and not private.
  blanks: List<Field>,
}

fn Handed.size(self) -> Int {
  if @status == "Withheld" { 1 } else { @pages.size }
}

data Sent {
  handed: Handed,
  first: Int,
  delivery: Int,
  volume: Int,
  // The first and last numbers of its family.
  span: (Int, Int),
  // The page that it was attached to, if it went without it.
  ahead_of: Text?,
  fills_blanks: Bool,
  hidden: Set<(Text, Field)> = Set(),
}

data Ruled { paper: Paper, decision: Decision, is_under_withheld: Bool }

data Model {
  papers: List<Paper> = [],
  // The rulings that haven't been changed, oldest first.
  rulings: List<Ruled> = [],
  ticks: Set<(Text, Field)> = Set(),
  reasons: Map<Text, Text> = Map(),
  alone: Set<Text> = Set(),
  reissues: Set<Text> = Set(),
  sent: List<Sent> = [],
}

fn Model.parent_of(self, paper: Paper) -> Paper? {
  named = try paper.named
  try @papers.first_where(other => other.pages.has(named))
}

fn Model.family_under(self, paper: Paper) -> List<Paper> {
  [paper] + @papers.filter(it => @parent_of(it) == paper).flat_map(it => @family_under(it))
}

fn Model.families(self) -> List<List<Paper>> {
  @papers.filter(it => @parent_of(it) is none).map(it => @family_under(it))
}

fn objected_pages(paper: Paper) -> List<Text> {
  var pages = List<Text>()
  for at, votes in paper.votes {
    if votes.has(:redact) or votes.has(:withhold) { pages.push(paper.pages[at]) }
  }

  pages
}

// For each page, what all of its reviewers said, if they said the same.
fn agreements(paper: Paper) -> List<Decision?> {
  paper.votes.map(votes => if Set.of(votes).size == 1 { some(votes[0]) } else { none })
}

fn Ruled.was_offered(self) -> Bool {
  if @decision == :redact { return not objected_pages(@paper).is_empty() }
  @decision != :produce or not agreements(@paper).has(some(:redact))
}

// Whether the last ruling on one of these pages, from that position on, was other than Produce.
fn Model.rules_back(self, pages: [Text], from: Int) -> Bool {
  pages.any(page => {
    last = @rulings[from..].last_where(it => it.was_offered() and it.paper.pages.has(page))
    last is some(ruled) and ruled.decision != :produce
  })
}

// The position of the ruling that counts.
fn Model.ruling_on(self, paper: Paper) -> Int? {
  at = try @rulings.find_last_where(it => it.paper.id() == paper.id())
  ruled = @rulings[at]
  if ruled.decision is :produce | :redact and @rules_back(paper.pages, at + 1) { return none }
  if ruled.paper.votes == paper.votes and ruled.was_offered() { at } else { none }
}

fn Model.went_so(self, paper: Paper) -> Bool {
  paper.pages.all(page => {
    last_with(@sent, page) is some(it)
      and it.handed.status != "Withheld"
      and (it.handed.pages, it.handed.redacted) == (paper.pages, objected_pages(paper))
  })
}

fn Model.own_decision(self, paper: Paper) -> Decision? {
  if @ruling_on(paper) is some(at) { return @rulings[at].decision }
  if Set.of(agreements(paper)) == Set.of([some(Decision.produce), some(:redact)]) { return :redact }
  Decision.all.first_where(
    it => paper.votes.all(votes => votes.has(it) and votes.all(vote => vote == it))
  )
}

fn Model.is_under_withheld(self, paper: Paper) -> Bool {
  @parent_of(paper) is some(parent) and @own_decision(parent) == some(:withhold)
}

fn Model.decision(self, paper: Paper, family: [Paper]) -> Decision? {
  reviews = family.flat_map(it => it.votes)
  if reviews.all(votes => Set.of(votes) == Set.of([Decision.leave_out])) { return :leave_out }

  own = try @own_decision(paper)
  if own == :leave_out
      and family.any(it => @own_decision(it) is some(:produce | :redact | :withhold)) {
    return none
  }

  if own is :withhold | :leave_out { return own }
  is_asked = if @ruling_on(paper) is some(at) {
    @is_under_withheld(paper) and not @rulings[at].is_under_withheld
  } else {
    @is_under_withheld(paper) or (@rules_back(paper.pages, 0) and not @went_so(paper))
  }

  if is_asked { none } else { own }
}

fn Model.is_private(self, paper: Paper, field: Field) -> Bool {
  paper.pages.any(page => {
    mark = (page, field)
    paper.marks.has(mark) or @ticks.has(mark) or @sent.any(it => it.hidden.has(mark))
  })
}

fn Model.handed(self, paper: Paper, family: [Paper]) -> Handed? {
  decision = try @decision(paper, family)
  parent = @parent_of(paper).map(it => Text(it.id()))
  blanks = Field.all.filter(field => paper.blanks.has(field))
  produced = Handed { pages: paper.pages, email: family[0].id(), parent, blanks }
  ours = paper.pages.filter_map(page => copy @reasons.get(page))
  reviewers = if objected_pages(paper).is_empty() { "" } else { paper.reason[..] }
  withheld = Handed {
    ..produced,
    status: "Withheld",
    reason: Text(ours.first() else reviewers),
    private: Field.all.filter(field => @is_private(paper, field)),
    blanks: blanks.filter(field => not @is_private(paper, field)),
  }

  match decision {
    :leave_out => none
    :produce => produced
    :redact => Handed { ..withheld, status: "Redacted", redacted: objected_pages(paper) }
    :withhold => withheld
  }
}

fn last_with(sent: [Sent], page: Str) -> read Sent? {
  sent.last_where(it => it.handed.pages.has(page))
}

fn Model.standing(self, family: [Paper]) -> Standing {
  email = family[0]
  earlier = family.flat_map(it => it.pages).filter_map(page => copy last_with(@sent, page))
  if family.all(it => @decision(it, family) == some(:leave_out)) {
    return if earlier.is_empty() { :left_out } else { :changed }
  }

  if email.named is some(missing)
      and (not @alone.has(email.id()) or last_with(@sent, missing) is not none) {
    return :orphaned
  }

  if family.any(it => @decision(it, family) is none) { return :in_conflict }
  unsent = family.flat_map(it => it.pages).filter(page => last_with(@sent, page) is none)
  for page in @sent.flat_map(it => it.handed.pages) {
    is_ahead = last_with(@sent, page)?.ahead_of is some(parent) and unsent.has(parent)
    if is_ahead and not @papers.any(paper => paper.pages.has(page)) { return :awaiting }
  }

  if earlier.is_empty() { return :ready }

  is_same = family.all(paper => paper.pages.all(page => {
    last_with(@sent, page) is some(it)
      and it.handed == @handed(paper, family)
      and it.span == earlier[0].span
  }))

  relatives =
    @sent.filter(it => earlier.any(own => own.span == it.span)).flat_map(it => it.handed.pages)
  is_whole = relatives.all(page => @papers.any(paper => paper.pages.has(page)))
  if is_same {
    :delivered
  } else if is_whole and @reissues.has(email.id()) {
    :ready
  } else {
    :changed
  }
}

// Hides today's marks in every row that has been locked.
fn Model.hide(edit self) {
  var marks = List<(Text, Field)>()
  for family in @families() {
    for paper in family {
      fields = match @decision(paper, family) {
        some(:produce) => List<Field>()
        some(:withhold | :redact) => Field.all.filter(field => @is_private(paper, field))
        else => paper.marks.map(mark => mark.1)
      }

      marks.extend(paper.pages.flat_map(page => fields.map(field => (page, field))))
    }
  }

  for edit sent in @sent {
    for mark in marks {
      if sent.handed.pages.has(mark.0) { sent.hidden.add(mark) }
    }
  }
}

fn Model.read(edit self, papers: [Paper]) {
  @papers = papers
  @reissues.clear()
  @hide()
}

fn Model.decide(edit self, papers: [Paper]) {
  for paper in papers {
    (id, acts) = (paper.id(), paper.acts)
    if acts.ruling is some(decision) {
      if @ruling_on(paper) is some(at) { _ = @rulings.remove(at) }
      @rulings.push(Ruled { paper, decision, is_under_withheld: @is_under_withheld(paper) })
    }

    if acts.gives_reason {
      for page in paper.pages { @reasons[page] = "Ours, for {id}" }
    }

    if acts.sends_alone { @alone.add(id) }
    if paper.is_reissued { @reissues.add(id) }
    if acts.tick is some(field) {
      for page in paper.pages { @ticks.add((page, field)) }
    }
  }

  @hide()
}

fn Model.lock(edit self, capacity: Int, fills_blanks: Bool) {
  ready = @families().filter(it => @standing(it) == :ready)
  going = ready.map(family => family.filter_map(paper => @handed(paper, family)))
  delivery = (@sent.last()?.delivery else 0) + 1
  var volume = @sent.last()?.volume else 0, room = 0
  for family in going {
    size = family.sum(it => it.size())
    if size > room { (volume, room) = (volume + 1, capacity) }
    room -= size

    start = 1 + @sent.sum(it => it.handed.size())
    for handed in family {
      first = 1 + @sent.sum(it => it.handed.size())
      ahead_of =
        @papers.first_where(it => it.pages == handed.pages and @parent_of(it) is none)?.named
      @sent.push(Sent {
        handed,
        first,
        delivery,
        volume,
        span: (start, start + size - 1),
        ahead_of,
        fills_blanks,
      })
    }
  }

  @hide()
}

fn stamp(number: Int) -> Text { "N{number.zero_pad(6)}" }

// A document, and then those above it in its delivery that the field is looked for in.
fn Model.line_from(self, sent: Sent, field: Field) -> List<Sent> {
  if not sent.fills_blanks or field == :title or not sent.handed.blanks.has(field) { return [sent] }
  parent = @sent.first_where(
    it => it.delivery == sent.delivery and sent.handed.parent == it.handed.pages[0]
  ) else return [sent]
  [sent] + @line_from(parent, field)
}

// The text that a row was locked showing, which is blank for a private field.
fn Model.locked_text(self, sent: Sent, field: Field) -> Text {
  line = @line_from(sent, field)
  top = line[line.size - 1].handed
  if top.blanks.has(field) or top.private.has(field) { "" } else { detail(field, top.pages[0]) }
}

fn Model.is_hidden(self, sent: Sent, field: Field) -> Bool {
  @line_from(sent, field).any(it => it.handed.pages.any(page => it.hidden.has((page, field))))
}

fn Model.index_row(self, at: Int) -> IndexRow {
  (sent, handed) = (@sent[at], @sent[at].handed)
  cells = Field.all.map(field => if @is_hidden(sent, field) {
    Text("[Private]")
  } else {
    @locked_text(sent, field)
  })

  var replaced = List<Text>()
  for earlier in handed.pages.filter_map(page => last_with(@sent[..at], page)?.first) {
    if not replaced.has(stamp(earlier)) { replaced.push(stamp(earlier)) }
  }

  parent = last_with(@sent[..at], handed.parent else "")?.first
  IndexRow {
    first: stamp(sent.first),
    last: stamp(sent.first + handed.size() - 1),
    pages: handed.size(),
    status: handed.status,
    title: cells[0],
    date: cells[1],
    from: cells[2],
    to: cells[3],
    custodian: cells[4],
    parent: parent.map(stamp) else "",
    family_first: stamp(sent.span.0),
    family_last: stamp(sent.span.1),
    volume: "VOL{sent.volume.zero_pad(3)}",
    replaces: replaced.join("; "),
  }
}

fn Model.tables(self) -> List<Reports> {
  var all = List.filled(@sent.last()?.delivery else 0, Reports {})
  for at, sent in @sent {
    (row, pages) = (@index_row(at), sent.handed.pages)
    edit tables = all[sent.delivery - 1]
    var redacted = List<Text>()
    for offset, page in pages {
      number = if row.status == "Withheld" { copy row.first } else { stamp(sent.first + offset) }
      is_in_full = row.status == "Redacted" and not sent.handed.redacted.has(page)
      if sent.handed.redacted.has(page) { redacted.push(number) }
      tables.links.push(LinkRow {
        review_number: page,
        number,
        status: if is_in_full { "Produced" } else { row.status[..] },
        volume: row.volume,
      })
    }

    if sent.handed.reason is some(reason) {
      is_telling = Field.all.any(field => {
        text = @locked_text(sent, field)
        @is_hidden(sent, field) and text != "" and reason.lower_ascii().contains(text)
      })

      logged = LogRow {
        number: row.first,
        reason: if is_telling {
          "[Private]"
        } else if reason.is_empty() {
          "Not stated"
        } else {
          reason
        },
        pages: pages.size,
        title: row.title,
        date: row.date,
        from: row.from,
        to: row.to,
        custodian: row.custodian,
        parent: row.parent,
      }

      if row.status == "Withheld" {
        tables.log.push(logged)
      } else {
        tables.redactions.push(RedactionRow {
          first: row.first,
          last: row.last,
          redacted: redacted.join("; "),
          reason: logged.reason,
          title: row.title,
          date: row.date,
          from: row.from,
          to: row.to,
          custodian: row.custodian,
          parent: row.parent,
        })
      }
    }

    tables.index.push(row)
  }

  all
}

fn compare(matter: Matter, model: Model) {
  expect matter.cases().map(case => (case.id, case.standing))
    == model.families().map(family => (Text(family[0].id()), model.standing(family)))
  expect matter.tables() == model.tables()
}

fn follow(first: [Sketch], rounds: [Round]) {
  var matter = Matter(), model = Model {}
  for (round, papers) in exports_of(first, rounds) {
    matter.read(papers)
    model.read(papers)
    compare(matter, model)

    matter.decide(papers)
    model.decide(papers)
    compare(matter, model)

    _ = matter.lock(round.capacity * 2, fills_blanks: round.fills_blanks)
    model.lock(round.capacity * 2, round.fills_blanks)
    compare(matter, model)
  }
}

test "every family's standing and every delivery's tables are the model's" (
  first: List<Sketch>,
  rounds: List<Round>,
) {
  follow(first, rounds)
}

const mail = Sketch {
  pages: 2,
  back: none,
  place: 2,
  decision: :produce,
  twist: none,
  private: none,
  private_page: 1,
  has_reason: true,
  quoted: :from,
  acts: Acts {},
}

// An email, a withheld attachment and a produced one.
const trio = [mail, Sketch { ..mail, back: 1, decision: :withhold }, Sketch { ..mail, back: 2 }]

const variations: List<List<(Small, Tweak)>> = [
  [],
  [(2, :twist(:omitted))],
  [(3, :twist(:omitted))],
  [(1, :twist(:omitted)), (2, :acts(Acts { sends_alone: true }))],
  [(2, :back(none)), (2, :decision(:leave_out))],
  [(2, :decision(:leave_out)), (2, :acts(Acts { ruling: :withhold }))],
  [(2, :private(:from))],
  [(2, :acts(Acts { tick: :to, gives_reason: true })), (3, :place(1))],
  [(2, :decision(:produce)), (2, :private(:title))],
  [(2, :twist(:split(:produce, false)))],
  [(3, :twist(:split(:withhold, false))), (3, :private(:date))],
  [(3, :twist(:undecided)), (3, :private(:custodian)), (3, :acts(Acts { ruling: :produce }))],
]

// Drawn series seldom come back to an export after just the right two others.
test "any three exports of one small family give the model's tables" {
  set_time_limit(120s)
  reissues = each(Reissues.all, :some_only)
  rounds = variations.map(tweaks => Round { base: :last_drawn, tweaks, capacity: 2, reissues })
  first = rounds[each(0..rounds.size)]
  for second in rounds {
    for third in rounds { follow(trio, [first, second, third]) }
  }
}

const redactions: List<List<(Small, Tweak)>> = [
  [],
  [(2, :decision(:redact))],
  [(2, :decision(:redact)), (2, :private(:from))],
  [(2, :decision(:redact)), (2, :acts(Acts { tick: :to, gives_reason: true }))],
  [(2, :decision(:redact)), (2, :twist(:differs(1, :produce)))],
  [(2, :decision(:redact)), (2, :twist(:split(:produce, true)))],
  [(2, :twist(:differs(2, :produce))), (2, :acts(Acts { ruling: :redact }))],
  [(2, :decision(:produce)), (1, :twist(:differs(1, :redact))), (1, :private(:title))],
  [(1, :decision(:withhold)), (3, :decision(:redact)), (3, :acts(Acts { ruling: :redact }))],
  [(3, :twist(:dissent(:redact))), (3, :acts(Acts { ruling: :produce }))],
]

test "any three ways to redact one small family give the model's tables" {
  set_time_limit(120s)
  rounds =
    redactions.map(tweaks => Round { base: :last_drawn, tweaks, capacity: 2, reissues: :all })
  first = rounds[each(0..rounds.size)]
  for second in rounds {
    for third in rounds { follow(trio, [first, second, third]) }
  }
}

// An email, an attachment that lacks most details, and one of its own that lacks them all.
const chain = [
  Sketch { ..mail, blanks: [:custodian] },
  Sketch { ..mail, back: 1, decision: :withhold, blanks: [:date, :from, :custodian] },
  Sketch { ..mail, back: 1, decision: :withhold, blanks: Field.all.list() },
]

const fillings: List<List<(Small, Tweak)>> = [
  [],
  [(1, :decision(:withhold)), (1, :private(:from))],
  [(1, :decision(:redact)), (1, :acts(Acts { tick: :date }))],
  [(1, :twist(:split(:withhold, true))), (1, :private(:from))],
  [(1, :twist(:omitted)), (2, :acts(Acts { sends_alone: true }))],
  [(2, :private(:from))],
  [(2, :decision(:redact)), (2, :private(:to))],
  [(3, :back(2)), (3, :private(:custodian))],
]

test "any three exports of a family with blanks give the model's tables, ticked or not" {
  set_time_limit(120s)
  rounds = fillings.map(tweaks => Round {
    base: :last_drawn,
    tweaks,
    capacity: 2,
    reissues: :all,
    fills_blanks: true,
  })

  first = rounds[each(0..rounds.size)]
  fills_blanks = each(false, true)
  for second in rounds {
    for third in rounds {
      follow(chain, [first, Round { ..second, fills_blanks }, third])
    }
  }
}
