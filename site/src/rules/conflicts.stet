// Stage 4 finds the decisions that conflict, and applies the coordinator's rulings on them.
import json { Json }
import ./columns { Decision }
import ./documents { Document }
import ./families { Family, Member }
import ./pages { Page }

pub table Question | title: Str               | advice: Str {
  disagreement     | "The reviewers disagree" | "It needs one ruling for the whole document."
  unreviewed       | "Not fully reviewed"     | "At least one page has no decision."
  splits_family    | "Would split a family"   | "The rest of its family is going, so it needs a place or a placeholder."
  parent_withheld  | "Its parent is withheld" | "Check that it doesn't give away what its parent says."
}

pub type Verdict = agreed(Decision) | ruled(Decision) | open(Question)

pub fn Verdict.decision(self) -> Decision? {
  match self {
    :agreed(decision) | :ruled(decision) => decision
    :open(_) => none
  }
}

// A ruling records what the reviewers had said, so that it lapses if a later export says otherwise.
pub data Ruling {
  decision: Decision,
  basis: List<Opinions>,
  // Whether the parent was withheld at the time. A ruling that was saved without this stands.
  is_under_withheld: Bool = true,
}

pub data Opinions { page: Text, decisions: List<Decision> }
pub Ruling is Json

// `rulings` are those that have been made so far.
pub fn Ruling.on(
  member: Member,
  decision: Decision,
  family: Family,
  rulings: Map<Text, Ruling>,
) -> Ruling {
  claim result.is_under_withheld == has_withheld_parent(member, family, rulings)

  alone = family.members.map(other => verdict_alone(other.document, rulings))
  Ruling {
    decision,
    basis: basis_of(member.document),
    is_under_withheld: is_parent_withheld(member, family, alone),
  }
}

fn basis_of(document: Document) -> List<Opinions> {
  claim result.size == document.pages.size
  claim every i, page in document.pages {
    result[i].page == page.id and result[i].decisions == page.votes.map(vote => vote.decision)
  }

  document.pages.map(page => Opinions {
    page: page.id,
    decisions: page.votes.map(vote => vote.decision),
  })
}

pub spec fn is_marked_by_all(page: Page, decision: Decision) -> Bool {
  page.votes.size > 0 and every vote in page.votes { vote.decision == decision }
}

// Redact is about one page, so the others may be produced. Any other decision needs every page.
spec fn is_unanimous(document: Document, decision: Decision) -> Bool {
  (any page in document.pages { is_marked_by_all(page, decision) })
    and every page in document.pages {
      is_marked_by_all(page, decision) or (decision == :redact and is_marked_by_all(page, :produce))
    }
}

// The document has this page, and a reviewer said Redact or Withhold on it.
pub spec fn is_objected_to(document: Document, id: Str) -> Bool {
  any page in document.pages {
    page.id == id and any vote in page.votes { vote.decision is :redact | :withhold }
  }
}

// The pages that are redacted if the document is, whether that's agreed or ruled.
pub fn pages_to_redact(document: Document) -> List<Text> {
  claim every id: Text { result.has(id) == is_objected_to(document, id) }

  document.pages.filter(page => page.votes.any(vote => vote.keeps_back())).map(page => page.id)
}

// Whether the reviews leave the coordinator this choice.
spec fn is_allowed(document: Document, decision: Decision) -> Bool {
  match decision {
    :produce => every page in document.pages { not is_marked_by_all(page, :redact) }
    :redact => any page in document.pages {
      any vote in page.votes { vote.decision is :redact | :withhold }
    }
    :withhold | :leave_out => true
  }
}

fn may_rule(document: Document, decision: Decision) -> Bool {
  claim result == is_allowed(document, decision)

  match decision {
    :produce => not document.pages.any(page => page.all_say(:redact))
    :redact => document.pages.any(page => page.votes.any(vote => vote.keeps_back()))
    :withhold | :leave_out => true
  }
}

// The reviewers have left out every page of the family.
pub spec fn is_unwanted(family: Family) -> Bool {
  every member in family.members { is_unanimous(member.document, :leave_out) }
}

// A verdict has to come from every reviewer of every page, or from a ruling on these same reviews.
spec fn is_backed(verdict: Verdict, document: Document, rulings: Map<Text, Ruling>) -> Bool {
  match verdict {
    :agreed(decision) => is_unanimous(document, decision)
    :ruled(decision) => rulings.get(document.id()) is some(ruling)
      and ruling.decision == decision
      and ruling.basis == basis_of(document)
      and is_allowed(document, decision)
    :open(_) => true
  }
}

// What the coordinator has ruled on these same reviews, if they allow it.
pub spec fn ruled_for(document: Document, rulings: Map<Text, Ruling>) -> Decision? {
  ruling = rulings.get(document.id()) else return none
  counts = ruling.basis == basis_of(document) and is_allowed(document, ruling.decision)
  if counts { ruling.decision } else { none }
}

// A ruling comes first. Without one, it takes every reviewer of every page.
pub spec fn is_decided(document: Document, decision: Decision, rulings: Map<Text, Ruling>) -> Bool {
  if ruled_for(document, rulings) is some(ruled) {
    ruled == decision
  } else {
    is_unanimous(document, decision)
  }
}

spec fn has_withheld_parent(member: Member, family: Family, rulings: Map<Text, Ruling>) -> Bool {
  member.parent is some(id)
    and family.members.first_where(other => other.document.id() == id) is some(parent)
    and is_decided(parent.document, :withhold, rulings)
}

// The only two things that can stand in the way of a document's own decision.
spec fn is_in_question(
  member: Member,
  decision: Decision,
  family: Family,
  rulings: Map<Text, Ruling>,
) -> Bool {
  match decision {
    :withhold => false
    :leave_out => any other in family.members {
      is_decided(other.document, :produce, rulings)
        or is_decided(other.document, :redact, rulings)
        or is_decided(other.document, :withhold, rulings)
    }
    :produce | :redact => has_withheld_parent(member, family, rulings)
      and not (ruled_for(member.document, rulings) is not none
        and rulings.get(member.document.id()) is some(ruling)
        and ruling.is_under_withheld)
  }
}

pub spec fn is_settled(
  member: Member,
  decision: Decision,
  family: Family,
  rulings: Map<Text, Ruling>,
) -> Bool {
  if is_unwanted(family) { return decision == :leave_out }
  is_decided(member.document, decision, rulings)
    and not is_in_question(member, decision, family, rulings)
}

// Returns a verdict for each member of the family. `rulings` are by document.
pub fn verdicts(family: Family, rulings: Map<Text, Ruling>) -> List<Verdict> {
  claim result.size == family.members.size
  claim every position, verdict in result {
    is_backed(verdict, family.members[position].document, rulings)
  }

  // A question is asked only where there is one.
  claim every position, member in family.members {
    every decision: Decision {
      (result[position].decision() == some(decision))
        == is_settled(member, decision, family, rulings)
    }
  }

  // No document is left out of a family that's going.
  claim if result.any(goes_out) {
    every verdict in result { verdict.decision() != some(:leave_out) }
  }

  // A ruling may have been made to keep a family whole, so it can't send one that nobody wants.
  if family.members.all(member => is_left_out_by_all(member.document)) {
    return List.filled(family.members.size, Verdict.agreed(:leave_out))
  }

  alone = family.members.map(member => verdict_alone(member.document, rulings))
  is_going = alone.any(goes_out)
  List.filled_by(alone.size, position => {
    (verdict, member) = (alone[position], family.members[position])
    if is_going and verdict.decision() == some(:leave_out) {
      :open(:splits_family)
    } else if verdict.decision() is some(:produce | :redact)
        and is_parent_withheld(member, family, alone)
        and not (verdict is :ruled(_) and rulings[member.document.id()].is_under_withheld) {
      :open(:parent_withheld)
    } else {
      verdict
    }
  })
}

fn is_left_out_by_all(document: Document) -> Bool {
  document.pages.all(page => page.all_say(:leave_out))
}

fn goes_out(verdict: Verdict) -> Bool { verdict.decision() is some(:produce | :redact | :withhold) }

fn is_parent_withheld(member: Member, family: Family, alone: [Verdict]) -> Bool {
  parent = member.parent else return false
  position = family.members.find_where(other => other.document.id() == parent)
    else panic("a parent is in its attachment's family")
  alone[position].decision() == some(:withhold)
}

// The verdict on a document, before the rest of its family is considered.
fn verdict_alone(document: Document, rulings: Map<Text, Ruling>) -> Verdict {
  claim is_backed(result, document, rulings)
  claim every decision: Decision {
    if is_unanimous(document, decision) { result is not :open(_) }
  }

  claim (result is :ruled(_)) == (ruled_for(document, rulings) is not none)
  claim every decision: Decision {
    (result.decision() == some(decision)) == is_decided(document, decision, rulings)
  }

  if rulings.get(document.id()) is some(ruling)
      and ruling.basis == basis_of(document)
      and may_rule(document, ruling.decision) {
    return :ruled(ruling.decision)
  }

  if document.pages.any(page => page.votes.is_empty()) { return :open(:unreviewed) }
  first = document.pages[0].votes[0].decision
  if document.pages.all(page => page.all_say(first)) { return :agreed(first) }
  is_redacted = document.pages.all(page => page.all_say(:produce) or page.all_say(:redact))
  if is_redacted { :agreed(:redact) } else { :open(:disagreement) }
}

// Who said what about a document, as in "Reyes: withhold 2 pages (Legal advice)".
pub fn opinions_in_words(document: Document) -> List<Text> {
  var lines = document.votes().group_by(vote => vote).map((vote, same) => {
    who = if vote.reviewer.is_empty() { "Reviewer" } else { vote.reviewer[..] }
    why = if vote.reason.is_empty() { "" } else { " ({vote.reason})" }
    "{who}: {vote.decision.label.lower_ascii()} {same.size.with_noun("page", "pages")}{why}"
  })

  undecided = document.pages.count(page => page.votes.is_empty())
  if undecided > 0 {
    lines.push("No decision on {undecided.with_noun("page", "pages")}")
  }

  lines
}

// What the coordinator may rule for one member. It can't be left out while another is going.
pub fn options(document: Document, verdicts: [Verdict], position: Int) -> List<Decision> {
  claim every decision: Decision {
    if decision != :leave_out { result.has(decision) == is_allowed(document, decision) }
  }

  is_needed = verdicts[..position].any(goes_out) or verdicts[position + 1..].any(goes_out)
  Decision.all.filter(it => may_rule(document, it) and not (is_needed and it == :leave_out))
}
