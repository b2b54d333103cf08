// Stage 4 finds the decisions that conflict, and applies the coordinator's rulings on them.
import ./columns { Decision }
import ./conflict_rules {
  has_withheld_parent, is_backed, is_decided, is_objected_to, is_settled, is_unanimous, is_unwanted,
}
import ./documents { Document }
import ./families { Family, Member }
import ./history { History }
import ./ruling_rules { is_allowed, ruled_for }
import ./rulings { Rulings, may_rule }

// A question about a ruling that has lapsed has what was ruled.
pub type Question =
  | disagreement
  | unreviewed
  | splits_family
  | parent_withheld
  | lapsed(List<Decision>)

pub type Verdict = agreed(Decision) | ruled(Decision) | open(Question)

pub fn Verdict.decision(self) -> Decision? {
  match self {
    :agreed(decision) | :ruled(decision) => decision
    :open(_) => none
  }
}

// The pages that are redacted if the document is, whether that's agreed or ruled.
pub fn pages_to_redact(document: Document) -> List<Text> {
  claim every id: Text { result.has(id) == is_objected_to(document, id) }

  document.pages.filter(page => page.votes.any(vote => vote.objects())).map(page => page.id)
}

// `ruling` is the one that counts, even if the rest of the family has put it in question.
pub data Judgment { verdict: Verdict, ruling: Decision? }

// Returns a judgment for each member of the family.
pub fn judge(family: Family, rulings: Rulings, history: History) -> List<Judgment> {
  spec choices = rulings.choices
  claim result.size == family.members.size
  claim every position, judgment in result {
    is_backed(judgment.verdict, family.members[position].document, choices)
  }

  claim every position, member in family.members {
    result[position].ruling
      == if is_unwanted(family) { none } else { ruled_for(member.document, choices) }
  }

  // A question is asked only where there is one.
  claim every position, member in family.members {
    every decision: Decision {
      (result[position].verdict.decision() == some(decision))
        == is_settled(member, decision, family, choices, history)
    }
  }

  // No document is left out of a family that's going.
  claim if result.any(judgment => goes_out(judgment.verdict)) {
    every judgment in result { judgment.verdict.decision() != some(:leave_out) }
  }

  // A ruling may have been made to keep a family whole, so it can't send one that nobody wants.
  if family.members.all(member => is_left_out_by_all(member.document)) {
    return List.filled(family.members.size, Judgment { verdict: :agreed(:leave_out), ruling: none })
  }

  alone = family.members.map(member => verdict_alone(member.document, rulings))
  is_going = alone.any(goes_out)
  List.filled_by(alone.size, position => {
    (own, member) = (alone[position], family.members[position])
    ruling: Decision? = if own is :ruled(decision) { decision } else { none }
    if own is :agreed(:produce | :redact) {
      lapsed = rulings.lapsed_on(member.document, history)
      if not lapsed.is_empty() { return Judgment { verdict: :open(:lapsed(lapsed)), ruling } }
    }

    verdict: Verdict = if is_going and own.decision() == some(:leave_out) {
      :open(:splits_family)
    } else if own.decision() is some(:produce | :redact)
        and is_parent_withheld(member, family, alone)
        and not (own is :ruled(_) and rulings.was_under_withheld(member.document)) {
      :open(:parent_withheld)
    } else {
      own
    }

    Judgment { verdict, ruling }
  })
}

// Whether the member's parent is to be withheld, which a new ruling has to record.
pub fn is_under_withheld(member: Member, family: Family, rulings: Rulings) -> Bool {
  claim result == has_withheld_parent(member, family, rulings.choices)

  is_parent_withheld(member, family, family.members.map(it => verdict_alone(it.document, rulings)))
}

fn is_left_out_by_all(document: Document) -> Bool {
  document.pages.all(page => page.all_say(:leave_out))
}

fn goes_out(verdict: Verdict) -> Bool { verdict.decision() is some(:produce | :redact | :withhold) }

fn is_parent_withheld(member: Member, family: Family, alone: [Verdict]) -> Bool {
  parent = member.parent else return false
  position = family.members.find_where(other => other.document.id() == parent)
    else panic("a parent is in its attachment's family")
  alone[position].decision() == some(:withhold)
}

// The verdict on a document, before the rest of its family is considered.
fn verdict_alone(document: Document, rulings: Rulings) -> Verdict {
  spec choices = rulings.choices
  claim is_backed(result, document, choices)
  claim every decision: Decision {
    if is_unanimous(document, decision) { result is not :open(_) }
  }

  claim (result is :ruled(_)) == (ruled_for(document, choices) is not none)
  claim every decision: Decision {
    (result.decision() == some(decision)) == is_decided(document, decision, choices)
  }

  if rulings.on(document) is some(decision) { return :ruled(decision) }
  if document.pages.any(page => page.votes.is_empty()) { return :open(:unreviewed) }
  first = document.pages[0].votes[0].decision
  if document.pages.all(page => page.all_say(first)) { return :agreed(first) }
  is_redacted = document.pages.all(page => page.all_say(:produce) or page.all_say(:redact))
  if is_redacted { :agreed(:redact) } else { :open(:disagreement) }
}

// What the coordinator may rule for one member. It can't be left out while another is going.
pub fn options(document: Document, verdicts: [Verdict], position: Int) -> List<Decision> {
  claim every decision: Decision {
    if decision != :leave_out { result.has(decision) == is_allowed(document, decision) }
  }

  is_needed = verdicts[..position].any(goes_out) or verdicts[position + 1..].any(goes_out)
  Decision.all.filter(it => may_rule(document, it) and not (is_needed and it == :leave_out))
}
