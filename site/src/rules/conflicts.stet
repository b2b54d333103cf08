// Stage 4 finds the decisions that conflict, and applies the coordinator's rulings on them.
import json { Json }
import ./basis { Opinions, basis_of, has_same_reviews, still_fits }
import ./choices { Choices }
import ./columns { Decision }
import ./differences { went_as_reviewed, went_as_reviewed_spec }
import ./documents { Document }
import ./families { Family, Member }
import ./history { History }
import ./last_rulings { LastRuling, all_rulings, has_last, keeps_back }
import ./pages { Page }

// A question about a ruling that has lapsed has what was ruled.
pub type Question =
  | disagreement
  | unreviewed
  | splits_family
  | parent_withheld
  | lapsed(List<Decision>)

pub type Verdict = agreed(Decision) | ruled(Decision) | open(Question)

pub fn Verdict.decision(self) -> Decision? {
  match self {
    :agreed(decision) | :ruled(decision) => decision
    :open(_) => none
  }
}

// A ruling records what the reviewers had said, so that it lapses if a later export says otherwise.
pub data Ruling {
  decision: Decision,
  basis: List<Opinions>,
  // Whether the parent was withheld at the time. A ruling that was saved without this stands.
  is_under_withheld: Bool = true,
  // A later ruling has a higher turn. Those that were saved without one are in no known order.
  turn: Int = 0,
}

pub Ruling is Json

// Whether the reviews that it was made on left the coordinator this choice.
pub fn Ruling.could_be_chosen(self) -> Bool { offers(@basis, @decision) }

// A ruling that counts is changed. One that has lapsed is kept, since it may have pages that the
// document has lost, and since the new one may be undone.
pub fn rule(edit choices: Choices, member: Member, decision: Decision, family: Family) {
  spec id = member.document.id()
  claim choices.rulings.get(id) is some(ruling)
    and ruling.decision == decision
    and ruling.basis == basis_of(member.document)
    and ruling.could_be_chosen() == is_allowed(member.document, decision)
    and ruling.is_under_withheld == has_withheld_parent(member, family, old choices)
    and every earlier in all_rulings(old choices) { earlier.turn < ruling.turn }

  // No ruling is forgotten, apart from the one that's changed.
  claim every earlier in all_rulings(old choices) {
    all_rulings(choices).has(earlier)
      or ((old choices).rulings.get(id) == earlier
        and ruled_for(member.document, old choices) is not none)
  }

  (document, last) = (member.document, last_rulings.last_rulings(choices))
  alone = family.members.map(other => verdict_alone(other.document, choices, last))
  turns = choices.replaced.map(it => it.turn) + choices.rulings.map((_, it) => it.turn)
  ruling = Ruling {
    decision,
    basis: basis_of(document),
    is_under_withheld: is_parent_withheld(member, family, alone),
    turn: (turns.max() else 0) + 1,
  }

  if choices.rulings.get(document.id()) is some(earlier)
      and ruling_on(document, choices, last) is none {
    choices.replaced.push(earlier)
  }

  choices.rulings[document.id()] = ruling
}

// Takes back the ruling that counts, and puts back any that it replaced.
pub fn undo(edit choices: Choices, document: Document) {
  // No other ruling is forgotten, even if another tab has undone this one already.
  claim every earlier in all_rulings(old choices) {
    all_rulings(choices).has(earlier)
      or ((old choices).rulings.get(document.id()) == earlier
        and ruled_for(document, old choices) is not none)
  }

  if ruling_on(document, choices, last_rulings.last_rulings(choices)) is none { return }
  if choices.replaced.find_last_where(it => it.basis.first()?.page == document.id()) is some(at) {
    choices.rulings[document.id()] = choices.replaced.remove(at)
  } else {
    _ = choices.rulings.swap_remove(document.id())
  }
}

pub spec fn is_marked_by_all(page: Page, decision: Decision) -> Bool {
  page.votes.size > 0 and every vote in page.votes { vote.decision == decision }
}

// Redact is about one page, so the others may be produced. Any other decision needs every page.
spec fn is_unanimous(document: Document, decision: Decision) -> Bool {
  (any page in document.pages { is_marked_by_all(page, decision) })
    and every page in document.pages {
      is_marked_by_all(page, decision) or (decision == :redact and is_marked_by_all(page, :produce))
    }
}

// The document has this page, and a reviewer said Redact or Withhold on it.
pub spec fn is_objected_to(document: Document, id: Str) -> Bool {
  any page in document.pages {
    page.id == id and any vote in page.votes { vote.decision is :redact | :withhold }
  }
}

// The pages that are redacted if the document is, whether that's agreed or ruled.
pub fn pages_to_redact(document: Document) -> List<Text> {
  claim every id: Text { result.has(id) == is_objected_to(document, id) }

  document.pages.filter(page => page.votes.any(vote => vote.keeps_back())).map(page => page.id)
}

// Whether the reviews leave the coordinator this choice.
spec fn is_allowed(document: Document, decision: Decision) -> Bool {
  match decision {
    :produce => every page in document.pages { not is_marked_by_all(page, :redact) }
    :redact => any page in document.pages {
      any vote in page.votes { vote.decision is :redact | :withhold }
    }
    :withhold | :leave_out => true
  }
}

fn may_rule(document: Document, decision: Decision) -> Bool {
  claim result == is_allowed(document, decision)

  offers(basis_of(document), decision)
}

fn offers(basis: [Opinions], decision: Decision) -> Bool {
  match decision {
    :produce =>
      basis.all(page => page.decisions.is_empty() or page.decisions.any(it => it != :redact))
    :redact => basis.any(page => page.decisions.any(it => it is :redact | :withhold))
    :withhold | :leave_out => true
  }
}

// The reviewers have left out every page of the family.
pub spec fn is_unwanted(family: Family) -> Bool {
  every member in family.members { is_unanimous(member.document, :leave_out) }
}

// A verdict has to come from every reviewer of every page, or from a ruling on these same reviews.
spec fn is_backed(verdict: Verdict, document: Document, choices: Choices) -> Bool {
  match verdict {
    :agreed(decision) => is_unanimous(document, decision)
    :ruled(decision) => choices.rulings.get(document.id()) is some(ruling)
      and ruling.decision == decision
      and has_same_reviews(document, ruling.basis)
      and is_allowed(document, decision)
    :open(_) => true
  }
}

// The ruling would send a page that a later one, on another document, keeps back.
spec fn is_overruled(ruling: Ruling, document: Document, choices: Choices) -> Bool {
  opaque
  ruling.decision is :produce | :redact and any page in document.pages {
    any later in all_rulings(choices) {
      later.turn > ruling.turn and keeps_back(later, page.id, all_rulings(choices))
    }
  }
}

// The last ruling on one of the document's pages kept it back, and the reviewers would send the
// document otherwise than it last went.
spec fn needs_new_ruling(document: Document, choices: Choices, history: History) -> Bool {
  opaque
  not went_as_reviewed_spec(history, document) and any page in document.pages {
    any ruling in all_rulings(choices) { keeps_back(ruling, page.id, all_rulings(choices)) }
  }
}

// What the coordinator has ruled on these same reviews, if they allow it and it isn't overruled.
pub spec fn ruled_for(document: Document, choices: Choices) -> Decision? {
  ruling = choices.rulings.get(document.id()) else return none
  counts = has_same_reviews(document, ruling.basis)
    and is_allowed(document, ruling.decision)
    and not is_overruled(ruling, document, choices)
  if counts { ruling.decision } else { none }
}

fn ruling_on(document: Document, choices: Choices, last: Map<Text, LastRuling>) -> Decision? {
  proved require has_last(last, all_rulings(choices))
  claim result == ruled_for(document, choices)

  ruling = try choices.rulings.get(document.id())
  if not still_fits(ruling.basis, document) or not may_rule(document, ruling.decision) {
    return none
  }

  if ruling.decision is :withhold | :leave_out { return ruling.decision }
  is_kept_since = document.pages.any(
    page => last.get(page.id) is some(later)
      and later.turn > ruling.turn
      and later.decision != :produce
  )

  if is_kept_since { none } else { ruling.decision }
}

// What to ask about before the reviewers' agreement to produce or redact the document is followed.
fn lapsed_rulings(
  document: Document,
  choices: Choices,
  last: Map<Text, LastRuling>,
  history: History,
) -> List<Decision> {
  proved require has_last(last, all_rulings(choices))
  claim result.is_empty() != needs_new_ruling(document, choices, history)

  ruled = Decision.all.filter(
    it => it != :produce and document.pages.any(page => last.get(page.id)?.decision == some(it))
  )

  if ruled.is_empty() or went_as_reviewed(history, document) { [] } else { ruled }
}

// A ruling comes first. Without one, it takes every reviewer of every page.
pub spec fn is_decided(document: Document, decision: Decision, choices: Choices) -> Bool {
  if ruled_for(document, choices) is some(ruled) {
    ruled == decision
  } else {
    is_unanimous(document, decision)
  }
}

spec fn has_withheld_parent(member: Member, family: Family, choices: Choices) -> Bool {
  member.parent is some(id)
    and family.members.first_where(other => other.document.id() == id) is some(parent)
    and is_decided(parent.document, :withhold, choices)
}

// The only three things that can stand in the way of a document's own decision.
spec fn is_in_question(
  member: Member,
  decision: Decision,
  family: Family,
  choices: Choices,
  history: History,
) -> Bool {
  match decision {
    :withhold => false
    :leave_out => any other in family.members {
      is_decided(other.document, :produce, choices)
        or is_decided(other.document, :redact, choices)
        or is_decided(other.document, :withhold, choices)
    }
    :produce | :redact => if ruled_for(member.document, choices) is none {
      has_withheld_parent(member, family, choices)
        or needs_new_ruling(member.document, choices, history)
    } else {
      has_withheld_parent(member, family, choices)
        and not (choices.rulings.get(member.document.id()) is some(ruling)
          and ruling.is_under_withheld)
    }
  }
}

pub spec fn is_settled(
  member: Member,
  decision: Decision,
  family: Family,
  choices: Choices,
  history: History,
) -> Bool {
  if is_unwanted(family) { return decision == :leave_out }
  is_decided(member.document, decision, choices)
    and not is_in_question(member, decision, family, choices, history)
}

// Returns a verdict for each member of the family.
pub fn verdicts(
  family: Family,
  choices: Choices,
  last: Map<Text, LastRuling>,
  history: History,
) -> List<Verdict> {
  proved require has_last(last, all_rulings(choices))
  claim result.size == family.members.size
  claim every position, verdict in result {
    is_backed(verdict, family.members[position].document, choices)
  }

  // A question is asked only where there is one.
  claim every position, member in family.members {
    every decision: Decision {
      (result[position].decision() == some(decision))
        == is_settled(member, decision, family, choices, history)
    }
  }

  // No document is left out of a family that's going.
  claim if result.any(goes_out) {
    every verdict in result { verdict.decision() != some(:leave_out) }
  }

  // A ruling may have been made to keep a family whole, so it can't send one that nobody wants.
  if family.members.all(member => is_left_out_by_all(member.document)) {
    return List.filled(family.members.size, Verdict.agreed(:leave_out))
  }

  alone = family.members.map(member => verdict_alone(member.document, choices, last))
  is_going = alone.any(goes_out)
  List.filled_by(alone.size, position => {
    (verdict, member) = (alone[position], family.members[position])
    if verdict is :agreed(:produce | :redact) {
      ruled = lapsed_rulings(member.document, choices, last, history)
      if not ruled.is_empty() { return :open(:lapsed(ruled)) }
    }

    if is_going and verdict.decision() == some(:leave_out) {
      :open(:splits_family)
    } else if verdict.decision() is some(:produce | :redact)
        and is_parent_withheld(member, family, alone)
        and not (verdict is :ruled(_) and choices.rulings[member.document.id()].is_under_withheld) {
      :open(:parent_withheld)
    } else {
      verdict
    }
  })
}

// The ruling that counts for each member, even if the rest of the family has put it in question.
pub fn rulings_in(
  family: Family,
  choices: Choices,
  last: Map<Text, LastRuling>,
) -> List<Decision?> {
  proved require has_last(last, all_rulings(choices))
  claim result.size == family.members.size
  claim every position, member in family.members {
    result[position] == if is_unwanted(family) { none } else { ruled_for(member.document, choices) }
  }

  is_left_out = family.members.all(member => is_left_out_by_all(member.document))
  family.members.map(member => if is_left_out {
    none
  } else {
    ruling_on(member.document, choices, last)
  })
}

fn is_left_out_by_all(document: Document) -> Bool {
  document.pages.all(page => page.all_say(:leave_out))
}

fn goes_out(verdict: Verdict) -> Bool { verdict.decision() is some(:produce | :redact | :withhold) }

fn is_parent_withheld(member: Member, family: Family, alone: [Verdict]) -> Bool {
  parent = member.parent else return false
  position = family.members.find_where(other => other.document.id() == parent)
    else panic("a parent is in its attachment's family")
  alone[position].decision() == some(:withhold)
}

// The verdict on a document, before the rest of its family is considered.
fn verdict_alone(document: Document, choices: Choices, last: Map<Text, LastRuling>) -> Verdict {
  proved require has_last(last, all_rulings(choices))
  claim is_backed(result, document, choices)
  claim every decision: Decision {
    if is_unanimous(document, decision) { result is not :open(_) }
  }

  claim (result is :ruled(_)) == (ruled_for(document, choices) is not none)
  claim every decision: Decision {
    (result.decision() == some(decision)) == is_decided(document, decision, choices)
  }

  if ruling_on(document, choices, last) is some(decision) { return :ruled(decision) }
  if document.pages.any(page => page.votes.is_empty()) { return :open(:unreviewed) }
  first = document.pages[0].votes[0].decision
  if document.pages.all(page => page.all_say(first)) { return :agreed(first) }
  is_redacted = document.pages.all(page => page.all_say(:produce) or page.all_say(:redact))
  if is_redacted { :agreed(:redact) } else { :open(:disagreement) }
}

// Who said what about a document, as in "Reyes: withhold 2 pages (Legal advice)".
pub fn opinions_in_words(document: Document) -> List<Text> {
  var lines = document.votes().group_by(vote => vote).map((vote, same) => {
    who = if vote.reviewer.is_empty() { "Reviewer" } else { vote.reviewer[..] }
    why = if vote.reason.is_empty() { "" } else { " ({vote.reason})" }
    "{who}: {vote.decision.label.lower_ascii()} {same.size.with_noun("page", "pages")}{why}"
  })

  undecided = document.pages.count(page => page.votes.is_empty())
  if undecided > 0 {
    lines.push("No decision on {undecided.with_noun("page", "pages")}")
  }

  lines
}

// What the coordinator may rule for one member. It can't be left out while another is going.
pub fn options(document: Document, verdicts: [Verdict], position: Int) -> List<Decision> {
  claim every decision: Decision {
    if decision != :leave_out { result.has(decision) == is_allowed(document, decision) }
  }

  is_needed = verdicts[..position].any(goes_out) or verdicts[position + 1..].any(goes_out)
  Decision.all.filter(it => may_rule(document, it) and not (is_needed and it == :leave_out))
}
