// When a ruling counts, and when one that has lapsed is asked about. This is for the claims in
// rulings.stet, and is kept apart from that code so that one slip can't change both.
import ./choices { Choices }
import ./columns { Decision }
import ./conflict_rules { is_marked_by_all, is_objected_to }
import ./documents { Document }
import ./history { History }
import ./pages { Page }
import ./rulings { LastRuling, Opinions, Ruling, outranks }

// What the coordinator has ruled on these same reviews, if they allow it and it isn't overruled.
pub spec fn ruled_for(document: Document, choices: Choices) -> Decision? {
  ruling = choices.rulings.get(document.id()) else return none
  counts = has_same_reviews(document, ruling.basis)
    and is_allowed(document, ruling.decision)
    and not is_overruled(ruling, document, choices)
  if counts { ruling.decision } else { none }
}

// The document has the pages that were ruled on, each with the same votes. Their order matters only
// to a ruling that was saved without its reviewers.
pub spec fn has_same_reviews(document: Document, basis: [Opinions]) -> Bool {
  opaque
  document.pages.size == basis.size and every at, page in document.pages {
    basis.last_where(it => it.page == page.id) is some(then)
      and has_same_votes(page, then)
      and (then.reviewers is not none or basis[at].page == page.id)
  }
}

// The page has the same decisions from the same reviewers as it had then, in any order.
pub spec fn has_same_votes(page: Page, then: Opinions) -> Bool {
  names = then.reviewers else return then.decisions == page.votes.map(vote => vote.decision)
  names.size == then.decisions.size
    and is_permutation(
      range_list(0, names.size).map(i => (names[i], then.decisions[i])),
      page.votes.map(vote => (vote.reviewer, vote.decision)),
    )
}

// Whether the reviews leave the coordinator this choice.
pub spec fn is_allowed(document: Document, decision: Decision) -> Bool {
  match decision {
    :produce => every page in document.pages { not is_marked_by_all(page, :redact) }
    :redact => any page in document.pages {
      any vote in page.votes { vote.decision is :redact | :withhold }
    }
    :withhold | :leave_out => true
  }
}

// The ruling would send a page that a later one, on another document, rules back.
spec fn is_overruled(ruling: Ruling, document: Document, choices: Choices) -> Bool {
  opaque
  ruling.decision is :produce | :redact and any page in document.pages {
    any later in all_rulings(choices) {
      later.turn > ruling.turn and rules_back(later, page.id, all_rulings(choices))
    }
  }
}

// The last ruling on one of the document's pages ruled it back, and the reviewers would send the
// document otherwise than it last went.
pub spec fn needs_new_ruling(document: Document, choices: Choices, history: History) -> Bool {
  opaque
  not went_as_reviewed_spec(history, document) and any page in document.pages {
    any ruling in all_rulings(choices) { rules_back(ruling, page.id, all_rulings(choices)) }
  }
}

// The document last went out with just these pages, and with just those redacted on which a
// reviewer now says Redact or Withhold.
pub spec fn went_as_reviewed_spec(history: History, document: Document) -> Bool {
  every page in document.pages {
    history.entry_of(page.id) is some(entry)
      and entry.item.placeholder is none
      and entry.item.pages == document.page_ids()
      and every offset, own in entry.item.pages {
        entry.item.redacts(offset) == is_objected_to(document, own)
      }
  }
}

// Every ruling that hasn't been changed or undone.
pub spec fn all_rulings(choices: Choices) -> [Ruling] {
  choices.replaced + choices.rulings.values()
}

spec fn is_on(ruling: Ruling, page: Str) -> Bool {
  ruling.could_be_chosen() and any opinions in ruling.basis { opinions.page == page }
}

// The ruling is to withhold, redact or leave out the page, and none has been made on that page
// since.
pub spec fn rules_back(ruling: Ruling, page: Str, rulings: [Ruling]) -> Bool {
  ruling.decision != :produce
    and is_on(ruling, page)
    and every other in rulings { not is_on(other, page) or other.turn <= ruling.turn }
}

// The map has the last of these rulings on each page. If their order isn't known, it has one that
// rules the page back.
pub spec fn has_last(last: Map<Text, LastRuling>, rulings: [Ruling]) -> Bool {
  (every page, found in last {
    any ruling in rulings {
      is_on(ruling, page) and ruling.turn == found.turn and ruling.decision == found.decision
    }
  })
    and every ruling in rulings {
      every page: Text {
        if is_on(ruling, page) {
          last.get(page) is some(found) and not outranks(ruling, found)
        }
      }
    }
}

pub spec fn noted(
  before: Map<Text, LastRuling>,
  ruling: Ruling,
  basis: [Opinions],
  page: Str,
) -> LastRuling? {
  is_later = not (before.get(page) is some(other) and not outranks(ruling, other))
  if is_later and any opinions in basis { opinions.page == page } {
    LastRuling { turn: ruling.turn, decision: ruling.decision }
  } else {
    before.get(page)
  }
}
