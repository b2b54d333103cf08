// A generated series of exports, and a matter that takes them in as the page does.
import ./choices { Choices }
import ./columns { Decision }
import ./details { Field }
import ./helpers
import ./hidden { Hidden }
import ./history { History }
import ./late_marks
import ./ledger { Ledger, Numbering }
import ./plan { Case }
import ./reports { Reports }
import ./review { Review }
import ./rulings

pub type Small = Int where 1 <= it <= 4

// A split makes the last page a document of its own, with that decision. A page that differs has
// just that decision.
pub type Twist =
  | dissent(Decision)
  | differs(page: Small, Decision)
  | undecided
  | omitted
  | split(Decision, is_attached: Bool)

// What the coordinator does about a document.
pub data Acts {
  ruling: Decision? = none,
  tick: Field? = none,
  gives_reason: Bool = false,
  sends_alone: Bool = false,
}

// Document n has the pages "dn.0", "dn.1" and so on. Its parent is `back` documents before it, but
// the export is in the order of `place`.
pub data Sketch {
  pages: Small,
  back: Small?,
  place: Small,
  decision: Decision,
  twist: Twist?,
  private: Field?,
  private_page: Small,
  has_reason: Bool,
  // The field that the reviewers' reason repeats, in capitals. If it's blank, that's the parent's.
  quoted: Field? = none,
  blanks: List<Field> = [],
  acts: Acts,
}

pub type Reissues = no | all | some_only

// Most exports differ only a little from an earlier one, and some go back on a change.
pub type Base = drawn(List<Sketch>) | last_round | last_drawn

pub type Tweak =
  | back(Small?)
  | place(Small)
  | decision(Decision)
  | twist(Twist?)
  | private(Field?)
  | acts(Acts)

pub data Round {
  base: Base,
  tweaks: List<(Small, Tweak)>,
  capacity: Small,
  reissues: Reissues,
  fills_blanks: Bool = false,
}

// A document as the export has it. `votes` has each page's decisions.
pub data Paper {
  pages: List<Text>,
  named: Text?,
  votes: List<List<Decision>>,
  marks: List<(Text, Field)>,
  blanks: List<Field>,
  reason: Text,
  acts: Acts,
  is_reissued: Bool,
}

pub fn Paper.id(self) -> Str { @pages[0] }

pub fn detail(field: Field, page: Str) -> Text { "<{field.name} {page}>" }

// Each round with its export, beginning from `first`. A round with nothing to export is left out.
pub fn exports_of(first: [Sketch], rounds: [Round]) -> List<(Round, List<Paper>)> {
  var drawn = first.list(), sketches = first.list(), exports = List<(Round, List<Paper>)>()
  for round in rounds[..min(rounds.size, 8)] {
    if round.base is :drawn(newer) { drawn = newer }
    if round.base is not :last_round { sketches = copy drawn }
    for (number, tweak) in round.tweaks[..min(round.tweaks.size, 3)] {
      if edit sketches.get(number - 1) is some(sketch) { sketch.apply(tweak) }
    }

    papers = papers_of(sketches, round.reissues)
    if not papers.is_empty() { exports.push((round, papers)) }
  }

  exports
}

fn Sketch.apply(edit self, tweak: Tweak) {
  match tweak {
    :back(back) => @back = back
    :place(place) => @place = place
    :decision(decision) => @decision = decision
    :twist(twist) => @twist = twist
    :private(field) => @private = field
    :acts(acts) => @acts = acts
  }
}

pub fn papers_of(sketches: [Sketch], reissues: Reissues) -> List<Paper> {
  order = List.filled_by(sketches.size, n => n).sorted_by(n => sketches[n].place)
  var papers = order.flat_map(n => papers_for(n, sketches))
  for position, edit paper in papers {
    paper.is_reissued = reissues == :all or (reissues == :some_only and position % 2 == 1)
  }

  papers
}

fn papers_for(n: Int, sketches: [Sketch]) -> List<Paper> {
  sketch = sketches[n]
  pages = List.filled_by(sketch.pages, page => Text("d{n}.{page}"))
  last = pages.size - 1
  quotation = sketch.quoted.map(field => {
    quoted = if sketch.blanks.has(field) { n - (sketch.back else 0) } else { n }
    detail(field, "d{quoted}.0").upper_ascii()
  }) else ""

  var paper = Paper {
    pages,
    named: none,
    votes: List.filled(pages.size, List.filled(1, sketch.decision)),
    marks: if sketch.private is some(field) {
      [(pages[sketch.private_page % pages.size], field)]
    } else {
      []
    },
    blanks: sketch.blanks,
    reason: if sketch.has_reason { "Advice{quotation} {n}" } else { "" },
    acts: sketch.acts,
    is_reissued: false,
  }

  if sketch.back is some(back) and back <= n {
    paper.named = "d{n - back}.{n % sketches[n - back].pages}"
  }

  match sketch.twist {
    some(:dissent(other)) => paper.votes[last].push(other)
    some(:differs(page, other)) => paper.votes[page % pages.size] = [other]
    some(:undecided) => paper.votes[last].clear()
    some(:omitted) => return []
    some(:split(decision, is_attached)) if last > 0 => {
      tail = Paper {
        ..paper,
        pages: [pages[last]],
        named: if is_attached { pages[0] } else { none },
        votes: [[decision]],
        marks: paper.marks.filter(mark => mark.0 == pages[last]),
        acts: Acts {},
      }

      paper.pages.truncate(last)
      paper.votes.truncate(last)
      paper.marks.retain(mark => mark.0 != pages[last])
      return [paper, tail]
    }
    else => {}
  }

  [paper]
}

// A second review and a private mark each have a row of their own.
fn export_of(papers: [Paper]) -> Text {
  var text = "Page,Break,Parent,Decision,Reason,Private,Title,Date,From,To,Custodian\n"
  for paper in papers {
    for at, page in paper.pages {
      votes = paper.votes[at]
      details = Field.all
        .map(field => if paper.blanks.has(field) { Text("") } else { detail(field, page) })
        .join(",")
      coding = "{votes.first()?.label else ""},{paper.reason}"
      text.add("{page},{at == 0},{paper.named else ""},{coding},,{details}\n")
      if votes.get(1) is some(other) { text.add("{page},,,{other.label},{paper.reason},,,,,,\n") }
    }

    for (page, field) in paper.marks { text.add("{page},,,,,{field.name},,,,,\n") }
  }

  text
}

pub type Matter {
  pub review: Review = Review {},
  pub choices: Choices = Choices {},
  pub ledger: Ledger = Ledger(),
  pub hidden: Hidden = Hidden(),
}

pub fn Matter.new() -> Matter {
  var matter = Matter {}
  matter.ledger.renumber(Numbering { prefix: "N" })
  matter
}

pub fn Matter.cases(self) -> List<Case> {
  plan.examine_all(@review.families, @choices, History.of(@ledger), @hidden)
}

fn Matter.record(edit self) {
  @hidden = late_marks.hidden_now(@hidden, @cases(), History.of(@ledger))
}

pub fn Matter.read(edit self, papers: [Paper]) { @read_text(export_of(papers)) }

pub fn Matter.read_text(edit self, export: Str) {
  @review = Review.of(export)
  @choices.reissues.clear()
  @record()
}

pub fn Matter.rule(edit self, id: Str, decision: Decision) {
  for family in @review.families {
    if family.members.first_where(it => it.document.id() == id) is some(member) {
      rulings.rule(edit @choices, member, decision, family)
    }
  }
}

pub fn Matter.decide(edit self, papers: [Paper]) {
  for at, document in copy @review.documents {
    (id, acts) = (document.id(), papers[at].acts)
    if acts.ruling is some(decision) { @rule(id, decision) }
    if acts.tick is some(field) { @choices.set_private(document.page_ids(), field, true) }
    if acts.gives_reason { @choices.set_reason(document.page_ids(), "Ours, for {id}") }
    if acts.sends_alone { @choices.standalone.add(id) }
    if papers[at].is_reissued { @choices.reissues.add(id) }
  }

  @record()
}

// Returns the new delivery's tables as they were shown in its draft. They're empty if nothing went.
pub fn Matter.lock(edit self, capacity: Int, fills_blanks: Bool = false) -> Reports {
  (history, next) = (History.of(@ledger), @ledger.delivery_count() + 1)
  @ledger.deliver(plan.ready_bundles(@cases()), capacity, helpers.day, fills_blanks: fills_blanks)
  draft = Reports.of(@ledger, next, history, @hidden)
  @record()
  draft
}

pub fn Matter.tables(self) -> List<Reports> {
  history = History.of(@ledger)
  List.filled_by(@ledger.delivery_count(), done => Reports.of(@ledger, done + 1, history, @hidden))
}
