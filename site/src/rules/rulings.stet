// The coordinator's rulings: making one, undoing one, and whether one still counts. A page is
// "ruled back" by any ruling but Produce. That still matters once the ruling has lapsed, even if
// the page is in another document by then.
import json { Json }
import ./choices { Choices }
import ./columns { Decision }
import ./conflict_rules { has_withheld_parent }
import ./conflicts
import ./differences { went_as_reviewed }
import ./documents { Document }
import ./families { Family, Member }
import ./history { History }
import ./pages { Page }
import ./ruling_rules {
  all_rulings, has_last, has_same_reviews, has_same_votes, is_allowed, needs_new_ruling, noted,
  ruled_for,
}

// A ruling records what the reviewers had said, so that it lapses if a later export says otherwise.
pub data Ruling {
  decision: Decision,
  basis: List<Opinions>,
  // Whether the parent was withheld at the time. A ruling that was saved without this stands.
  is_under_withheld: Bool = true,
  // A later ruling has a higher turn. Those that were saved without one are in no known order.
  turn: Int = 0,
}

pub Ruling is Json

// `reviewers` has a name for each decision, unless the ruling was saved before they were recorded.
pub data Opinions { page: Text, decisions: List<Decision>, reviewers: List<Text>? = none }

// The choices, with the last ruling on each page worked out once for all the documents.
pub type Rulings { pub readonly choices: read Choices, last: Map<Text, LastRuling> }
  claim has_last(@last, all_rulings(@choices))

pub fn Rulings.of(choices: Choices) -> Rulings {
  claim identical(result.choices, choices)

  Rulings { choices, last: last_rulings(choices) }
}

// The ruling that counts on a document.
pub fn Rulings.on(self, document: Document) -> Decision? {
  claim result == ruled_for(document, @choices)

  ruling = try @choices.rulings.get(document.id())
  if not still_fits(ruling.basis, document) or not may_rule(document, ruling.decision) {
    return none
  }

  if ruling.decision is :withhold | :leave_out { return ruling.decision }
  is_ruled_back_since = document.pages.any(
    page => @last.get(page.id) is some(later)
      and later.turn > ruling.turn
      and later.decision != :produce
  )

  if is_ruled_back_since { none } else { ruling.decision }
}

// What to ask about before the reviewers' agreement to produce or redact the document is followed.
pub fn Rulings.lapsed_on(self, document: Document, history: History) -> List<Decision> {
  claim result.is_empty() != needs_new_ruling(document, @choices, history)

  ruled = Decision.all.filter(
    it => it != :produce and document.pages.any(page => @last.get(page.id)?.decision == some(it))
  )

  if ruled.is_empty() or went_as_reviewed(history, document) { [] } else { ruled }
}

// Whether the document's ruling was made while its parent was withheld.
pub fn Rulings.was_under_withheld(self, document: Document) -> Bool {
  @choices.rulings[document.id()].is_under_withheld
}

// A ruling that counts is changed. One that has lapsed is kept, since it may have pages that the
// document has lost, and since the new one may be undone.
pub fn rule(edit choices: Choices, member: Member, decision: Decision, family: Family) {
  spec id = member.document.id()
  claim choices.rulings.get(id) is some(ruling)
    and ruling.decision == decision
    and ruling.basis == basis_of(member.document)
    and ruling.could_be_chosen() == is_allowed(member.document, decision)
    and ruling.is_under_withheld == has_withheld_parent(member, family, old choices)
    and every earlier in all_rulings(old choices) { earlier.turn < ruling.turn }

  // No ruling is forgotten, apart from the one that's changed.
  claim every earlier in all_rulings(old choices) {
    all_rulings(choices).has(earlier)
      or ((old choices).rulings.get(id) == earlier
        and ruled_for(member.document, old choices) is not none)
  }

  (document, before) = (member.document, Rulings.of(choices))
  has_lapsed = before.on(document) is none
  turns = choices.replaced.map(it => it.turn) + choices.rulings.map((_, it) => it.turn)
  ruling = Ruling {
    decision,
    basis: basis_of(document),
    is_under_withheld: conflicts.is_under_withheld(member, family, before),
    turn: (turns.max() else 0) + 1,
  }

  if choices.rulings.get(document.id()) is some(earlier) and has_lapsed {
    choices.replaced.push(earlier)
  }

  choices.rulings[document.id()] = ruling
}

// Takes back the ruling that counts, and puts back any that it replaced.
pub fn undo(edit choices: Choices, document: Document) {
  // No other ruling is forgotten, even if another tab has undone this one already.
  claim every earlier in all_rulings(old choices) {
    all_rulings(choices).has(earlier)
      or ((old choices).rulings.get(document.id()) == earlier
        and ruled_for(document, old choices) is not none)
  }

  if Rulings.of(choices).on(document) is none { return }
  if choices.replaced.find_last_where(it => it.basis.first()?.page == document.id()) is some(at) {
    choices.rulings[document.id()] = choices.replaced.remove(at)
  } else {
    _ = choices.rulings.swap_remove(document.id())
  }
}

// Whether the reviews that it was made on left the coordinator this choice.
pub fn Ruling.could_be_chosen(self) -> Bool { offers(@basis, @decision) }

pub fn may_rule(document: Document, decision: Decision) -> Bool {
  claim result == is_allowed(document, decision)

  offers(basis_of(document), decision)
}

fn offers(basis: [Opinions], decision: Decision) -> Bool {
  match decision {
    :produce =>
      basis.all(page => page.decisions.is_empty() or page.decisions.any(it => it != :redact))
    :redact => basis.any(page => page.decisions.any(it => it is :redact | :withhold))
    :withhold | :leave_out => true
  }
}

fn basis_of(document: Document) -> List<Opinions> {
  claim result.size == document.pages.size
  claim every i, page in document.pages {
    result[i].page == page.id
      and result[i].decisions == page.votes.map(vote => vote.decision)
      and result[i].reviewers == page.votes.map(vote => vote.reviewer)
  }

  document.pages.map(page => Opinions {
    page: page.id,
    decisions: page.votes.map(vote => vote.decision),
    reviewers: page.votes.map(vote => vote.reviewer),
  })
}

fn still_fits(basis: [Opinions], document: Document) -> Bool {
  claim result == has_same_reviews(document, basis)

  if basis.size != document.pages.size { return false }
  var by_page = Map<Text, Opinions>()
  for done, then in basis {
    invariant every id: Text {
      by_page.get(id) == basis[..done].last_where(it => it.page == id)
    }

    by_page[then.page] = then
  }

  for at, page in document.pages {
    then = by_page.get(page.id) else return false
    if then.reviewers is none and basis[at].page != page.id { return false }
    if not then.are_still_on(page) { return false }
  }

  true
}

fn Opinions.are_still_on(self, page: Page) -> Bool {
  claim result == has_same_votes(page, self)

  names = @reviewers else return @decisions == page.votes.map(vote => vote.decision)
  if names.size != @decisions.size { return false }
  then = List.filled_by(names.size, i => (names[i], @decisions[i]))
  prove then == range_list(0, names.size).map(i => (names[i], @decisions[i]))
  tally(then) == tally(page.votes.map(vote => (vote.reviewer, vote.decision)))
}

fn tally(votes: [(Text, Decision)]) -> Map<(Text, Decision), Int> {
  claim every vote: (Text, Decision) {
    result.get(vote) == if votes.has(vote) { some(votes.count_of(vote)) } else { none }
  }

  var counts = Map<(Text, Decision), Int>()
  for vote in votes { counts.get_or_insert(vote, 0) += 1 }
  counts
}

pub data LastRuling { turn: Int, decision: Decision }

fn last_rulings(choices: Choices) -> Map<Text, LastRuling> {
  claim has_last(result, all_rulings(choices))

  var last = Map<Text, LastRuling>()
  rulings = choices.replaced + choices.rulings.values()
  for done, ruling in rulings {
    invariant has_last(last, rulings[..done])

    if ruling.could_be_chosen() { note(edit last, ruling) }
  }

  last
}

fn note(edit last: Map<Text, LastRuling>, ruling: Ruling) {
  claim every page: Text {
    last.get(page) == noted(old last, ruling, ruling.basis, page)
  }

  for done, opinions in ruling.basis {
    invariant every page: Text {
      last.get(page) == noted(old last, ruling, ruling.basis[..done], page)
    }

    if last.get(opinions.page) is some(other) and not outranks(ruling, other) { continue }
    last[opinions.page] = LastRuling { turn: ruling.turn, decision: ruling.decision }
  }
}

pub fn outranks(ruling: Ruling, other: LastRuling) -> Bool {
  ruling.turn > other.turn
    or (ruling.turn == other.turn and ruling.decision != :produce and other.decision == :produce)
}
