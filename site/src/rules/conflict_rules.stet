// When a document is settled, and when it's in question. This is for the claims in conflicts.stet,
// and is kept apart from that code so that one slip can't change both.
import ./choices { Choices }
import ./columns { Decision }
import ./conflicts { Verdict }
import ./documents { Document }
import ./families { Family, Member }
import ./history { History }
import ./pages { Page }
import ./ruling_rules { has_same_reviews, is_allowed, needs_new_ruling, ruled_for }

pub spec fn is_marked_by_all(page: Page, decision: Decision) -> Bool {
  page.votes.size > 0 and every vote in page.votes { vote.decision == decision }
}

// Redact is about one page, so the others may be produced. Any other decision needs every page.
pub spec fn is_unanimous(document: Document, decision: Decision) -> Bool {
  (any page in document.pages { is_marked_by_all(page, decision) })
    and every page in document.pages {
      is_marked_by_all(page, decision) or (decision == :redact and is_marked_by_all(page, :produce))
    }
}

// The document has this page, and a reviewer said Redact or Withhold on it.
pub spec fn is_objected_to(document: Document, id: Str) -> Bool {
  any page in document.pages {
    page.id == id and any vote in page.votes { vote.decision is :redact | :withhold }
  }
}

// The reviewers have left out every page of the family.
pub spec fn is_unwanted(family: Family) -> Bool {
  every member in family.members { is_unanimous(member.document, :leave_out) }
}

// A verdict has to come from every reviewer of every page, or from a ruling on these same reviews.
pub spec fn is_backed(verdict: Verdict, document: Document, choices: Choices) -> Bool {
  match verdict {
    :agreed(decision) => is_unanimous(document, decision)
    :ruled(decision) => choices.rulings.get(document.id()) is some(ruling)
      and ruling.decision == decision
      and has_same_reviews(document, ruling.basis)
      and is_allowed(document, decision)
    :open(_) => true
  }
}

// A ruling comes first. Without one, it takes every reviewer of every page.
pub spec fn is_decided(document: Document, decision: Decision, choices: Choices) -> Bool {
  if ruled_for(document, choices) is some(ruled) {
    ruled == decision
  } else {
    is_unanimous(document, decision)
  }
}

pub spec fn has_withheld_parent(member: Member, family: Family, choices: Choices) -> Bool {
  member.parent is some(id)
    and family.members.first_where(other => other.document.id() == id) is some(parent)
    and is_decided(parent.document, :withhold, choices)
}

// The only three things that can stand in the way of a document's own decision.
spec fn is_in_question(
  member: Member,
  decision: Decision,
  family: Family,
  choices: Choices,
  history: History,
) -> Bool {
  match decision {
    :withhold => false
    :leave_out => any other in family.members {
      is_decided(other.document, :produce, choices)
        or is_decided(other.document, :redact, choices)
        or is_decided(other.document, :withhold, choices)
    }
    :produce | :redact => if ruled_for(member.document, choices) is none {
      has_withheld_parent(member, family, choices)
        or needs_new_ruling(member.document, choices, history)
    } else {
      has_withheld_parent(member, family, choices)
        and not (choices.rulings.get(member.document.id()) is some(ruling)
          and ruling.is_under_withheld)
    }
  }
}

pub spec fn is_settled(
  member: Member,
  decision: Decision,
  family: Family,
  choices: Choices,
  history: History,
) -> Bool {
  if is_unwanted(family) { return decision == :leave_out }
  is_decided(member.document, decision, choices)
    and not is_in_question(member, decision, family, choices, history)
}
