// When a family goes, and what goes for each of its documents. This is for the claims in plan.stet,
// and is kept apart from that code so that one slip can't change both.
import ./choices { Choices }
import ./columns { Decision }
import ./conflict_rules { is_objected_to, is_settled, is_unwanted }
import ./details { Field }
import ./documents { Document }
import ./families { Family, Member }
import ./hidden { Hidden }
import ./history { History, has_page }
import ./items { Item }
import ./plan { Case, Outcome }
import ./ruling_rules { ruled_for }
import ./sent_ahead { SentAhead, ahead_of }

pub spec fn follows_verdict(outcome: Outcome) -> Bool {
  decision = outcome.verdict.decision()
  item = outcome.item else return decision is none or decision == some(:leave_out)
  item.pages == outcome.member.document.page_ids()
    and decision == some(match (item.placeholder, item.redaction) {
      (none, none) => Decision.produce
      (none, some(_)) => :redact
      (some(_), _) => :withhold
    })
}

// A mark on any one page counts, whether it's a reviewer's, the coordinator's or a delivery's.
pub spec fn has_mark(
  document: Document,
  field: Field,
  choices: Choices,
  history: History,
  hidden: Hidden,
) -> Bool {
  any page in document.pages {
    page.private.has(field)
      or choices.has_tick(page.id, field)
      or history.private.reach(page.id, field) is not none
      or hidden.fixed.reach(page.id, field) is not none
      or hidden.own.reach(page.id, field) is not none
  }
}

// The item has the document's links and details, but for the marked fields of one that's withheld
// or redacted. The redacted pages are just those that a reviewer objected to.
pub spec fn stands_for(
  item: Item,
  member: Member,
  family: Str,
  choices: Choices,
  history: History,
  hidden: Hidden,
) -> Bool {
  document = member.document
  is_kept_back = item.placeholder is not none or item.redaction is not none
  item.family == family
    and item.parent == member.parent
    and (every field: Field {
      item.is_private(field)
          == (is_kept_back and has_mark(document, field, choices, history, hidden))
        and item.details.get(field)
          == if item.is_private(field) { "" } else { document.details().get(field) }
    })
    and (if item.redaction is some(cuts) {
      every offset, page in item.pages { cuts.covers[offset] == is_objected_to(document, page) }
    })
    and if is_kept_back
        and document.pages.first_where(it => choices.reasons.has(it.id)) is some(page) {
          choices.reasons.get(page.id) == item.reason()
        }
}

pub spec fn is_unsent(document: Document, history: History) -> Bool {
  every page in document.pages { history.entry_of(page.id) is none }
}

// Every page last went out in this same item, and in the same family as its email.
pub spec fn is_as_delivered(outcome: Outcome, email: Str, history: History) -> Bool {
  every page in outcome.member.document.pages {
    history.entry_of(page.id) is some(entry)
      and outcome.item == some(entry.item)
      and history.family_of(page.id) == history.family_of(email)
  }
}

pub spec fn has_outcomes(
  case: Case,
  family: Family,
  choices: Choices,
  history: History,
  hidden: Hidden,
) -> Bool {
  case.id == family.id()
    and case.missing_parent == family.missing_parent
    and case.outcomes.size == family.members.size
    and every i, outcome in case.outcomes {
      outcome.member == family.members[i]
        and (every decision: Decision {
          (outcome.verdict.decision() == some(decision))
            == is_settled(family.members[i], decision, family, choices, history)
        })
        and outcome.ruling
          == (if is_unwanted(family) { none } else { ruled_for(outcome.member.document, choices) })
        and follows_verdict(outcome)
        and (outcome.delivered_as is none) == is_unsent(outcome.member.document, history)
        and if outcome.item is some(item) {
          stands_for(item, outcome.member, family.id(), choices, history, hidden)
        }
    }
}

// Every document of the family is to be produced, redacted or withheld.
pub spec fn is_going(case: Case) -> Bool {
  every outcome in case.outcomes {
    outcome.verdict.decision() is some(:produce | :redact | :withhold)
  }
}

// A family is ready, delivered or left out in just these cases, and is held back in any other.
pub spec fn has_standing(case: Case, family: Family, choices: Choices, history: History) -> Bool {
  is_new = every outcome in case.outcomes { is_unsent(outcome.member.document, history) }
  is_same = every outcome in case.outcomes { is_as_delivered(outcome, family.id(), history) }
  is_left_out = every outcome in case.outcomes { outcome.verdict.decision() == some(:leave_out) }
  is_reissued = not is_same and case.can_reissue and choices.reissues.has(family.id())
  may_go = is_going(case)
    and if family.missing_parent is some(parent) {
      choices.standalone.has(family.id()) and history.entry_of(parent) is none
    }

  (case.standing == :ready) == (may_go and case.sent_ahead.is_empty() and (is_new or is_reissued))
    and (case.standing == :delivered) == (may_go and is_same)
    and (case.standing == :left_out) == (is_left_out and is_new)
}

// Whether the page went out in the family that one of this family's pages last did.
pub spec fn is_relative(page: Str, family: Family, history: History) -> Bool {
  any own in family.page_ids() {
    history.family_of(own) is some(sent) and has_page(history.families[sent], page)
  }
}

// Whether the page last went out in that attachment, ahead of one of this family's pages.
pub spec fn went_ahead(page: Str, sent: SentAhead, family: Family, history: History) -> Bool {
  any parent in family.page_ids() { ahead_of(history, page, parent) == sent }
}
