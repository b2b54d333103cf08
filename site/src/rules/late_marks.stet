// Carries a mark back to the deliveries that were locked before it was made, by adding it to the
// record of hidden fields.
import ./details { Field }
import ./documents { Document }
import ./hidden { Hidden, keeps }
import ./history { History }
import ./plan { Case, Outcome }

// Adds today's marks to what has been hidden. A delivery that was locked before a mark was made may
// not have been sent yet, so its files have to respect the mark too.
pub fn hidden_now(earlier: Hidden, cases: [Case], history: History) -> Hidden {
  claim keeps(earlier.fixed, result.fixed) and keeps(earlier.own, result.own)
  claim every case in cases {
    every outcome in case.outcomes { is_recorded(outcome, history, result) }
  }

  var now = earlier
  for case in cases {
    for outcome in case.outcomes { record(edit now, outcome, history, earlier) }
  }

  now
}

pub spec fn is_recorded(outcome: Outcome, history: History, hidden: Hidden) -> Bool {
  every field: Field {
    if outcome.delivered_as is not none and is_to_be_hidden(outcome, field) {
      every page in outcome.member.document.pages { is_hidden(page.id, field, history, hidden) }
    }
  }
}

// The field is hidden in the page's latest row, and so in all of them.
pub spec fn is_hidden(page: Str, field: Field, history: History, hidden: Hidden) -> Bool {
  entry = history.entry_of(page) else return true
  history.private.hides(page, field, entry.first) or hidden.hides(page, field, entry.first)
}

fn record(edit now: Hidden, outcome: Outcome, history: History, earlier: Hidden) {
  claim keeps((old now).fixed, now.fixed) and keeps((old now).own, now.own)
  claim is_recorded(outcome, history, now)

  if outcome.delivered_as is none { return }
  document = outcome.member.document
  for done, field in Field.all {
    invariant every other in Field.all[..done] {
      if is_to_be_hidden(outcome, other) {
        every page in document.pages { is_hidden(page.id, other, history, now) }
      }
    }

    if is_to_be_hidden(outcome, field) {
      is_own = not plan.is_fixed(document, field, history, earlier)
      record_field(edit now, document, field, is_own, history)
    }
  }
}

fn record_field(
  edit now: Hidden,
  document: Document,
  field: Field,
  is_own: Bool,
  history: History,
) {
  claim keeps((old now).fixed, now.fixed) and keeps((old now).own, now.own)
  claim every page in document.pages { is_hidden(page.id, field, history, now) }

  for page in document.pages {
    last = history.entry_of(page.id)?.first else continue

    // Most marks are in the ledger already, and storage is scarce.
    if not history.private.hides(page.id, field, last) { now.add(page.id, field, last, is_own) }
  }
}

// A mark on a document that's to be produced hides nothing.
fn is_to_be_hidden(outcome: Outcome, field: Field) -> Bool {
  if outcome.verdict.decision() == some(:produce) { return false }
  outcome.member.document.is_marked_private(field)
    or (outcome.item is some(item) and item.is_private(field))
}
