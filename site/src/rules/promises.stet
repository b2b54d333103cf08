// What must never reach the other side. The promises follow an export through the same calls that
// state/matter.stet and the Handover stage make.
import time
import ./choices { Choices }
import ./conflict_rules { is_marked_by_all, is_objected_to, is_settled, is_unwanted }
import ./details { Field }
import ./documents { Document }
import ./families { Family, Member }
import ./hidden { Hidden }
import ./history { History, latest }
import ./items { Bundle, Item }
import ./late_marks { hidden_now, is_hidden, is_recorded }
import ./ledger { Ledger, Numbering, a_delivery_runs_on, entries_of, numbers_run_on, runs_on }
import ./plan { Case, examine_all, flagged, ready_bundles }
import ./plan_rules { has_outcomes, went_ahead }
import ./reports { IndexRow, Reports }
import ./row_rules { Rows, has_numbers, has_own_details, is_covered }
import ./ruling_rules { all_rulings, ruled_for, rules_back }
import ./sent_ahead { ahead_of }
import ./volumes { Entry }

// A reviewer or the coordinator has marked the field, on any page of the document.
spec fn is_marked_or_ticked(document: Document, field: Field, choices: Choices) -> Bool {
  any page in document.pages { page.private.has(field) or choices.has_tick(page.id, field) }
}

spec fn is_kept_back(member: Member, family: Family, choices: Choices, history: History) -> Bool {
  is_settled(member, :withhold, family, choices, history)
    or is_settled(member, :redact, family, choices, history)
}

// A withheld or redacted document's marked field is in no row that has ever had one of its pages,
// however the pages were divided into documents then.
pub proof fn a_mark_reaches_every_locked_index(
  families: [Family],
  choices: Choices,
  ledger: Ledger,
  saved: Hidden,
  draft: Ledger,
  delivery: Int,
  family: Family,
  member: Member,
  field: Field,
) {
  require families.has(family) and family.members.has(member)
  require is_marked_or_ticked(member.document, field, choices)
  require draft.entries_in(delivery) == ledger.entries_in(delivery)

  claim if History.of(ledger) returns history
      and is_kept_back(member, family, choices, history)
      and examine_all(families, choices, history, saved) returns cases
      and hidden_now(saved, cases, history) returns hidden
      and Reports.of(draft, delivery, history, hidden) returns tables {
    every i, entry in ledger.entries_in(delivery) {
      if any page in member.document.pages { entry.item.pages.has(page.id) } {
        tables.index[i].cell(field) == "[Private]"
      }
    }
  }

  f = families.find(family) else return
  m = family.members.find(member) else return
  if History.of(ledger) returns history
      and is_kept_back(member, family, choices, history)
      and examine_all(families, choices, history, saved) returns cases
      and hidden_now(saved, cases, history) returns hidden {
    a_mark_is_recorded(cases[f], families[f], m, field, choices, history, saved, hidden)
    prove every entry in ledger.entries_in(delivery) {
      every page in member.document.pages {
        if entry.item.pages.has(page.id) { is_covered(entry, field, history, hidden) }
      }
    } by {
      is_in_ledger(ledger, delivery, entry)
      the_latest_row_covers_all(ledger, entry, page.id, field, history, hidden)
    }
  }
}

// A page that a reviewer marked Redact goes in full only by a ruling to produce, and never if all
// of its reviewers marked it so.
spec fn respects_redactions(item: Item, document: Document, choices: Choices) -> Bool {
  item.pages.size == document.pages.size and every offset, page in document.pages {
    is_in_full = item.placeholder is none and not item.redacts(offset)
    if is_in_full and any vote in page.votes { vote.decision == :redact } {
      ruled_for(document, choices) == some(:produce) and not is_marked_by_all(page, :redact)
    }
  }
}

// A page whose last ruling ruled it back goes only under a ruling that's no older, or as it last
// went.
spec fn respects_rulings(
  item: Item,
  document: Document,
  choices: Choices,
  history: History,
) -> Bool {
  item.placeholder is not none or every offset, page in document.pages {
    every ruling in all_rulings(choices) {
      if rules_back(ruling, page.id, all_rulings(choices)) {
        (ruled_for(document, choices) is not none
            and choices.rulings.get(document.id()) is some(newer)
            and newer.turn >= ruling.turn)
          or (history.entry_of(page.id) is some(entry)
            and entry.item.placeholder is none
            and entry.item.pages == item.pages
            and offset < item.pages.size
            and entry.item.redacts(offset) == item.redacts(offset))
      }
    }
  }
}

// Whether a document of the export may go as this item.
spec fn may_go_as(
  item: Item,
  member: Member,
  family: Family,
  choices: Choices,
  history: History,
) -> Bool {
  item.pages == member.document.page_ids()
    and not is_unwanted(family)
    and respects_redactions(item, member.document, choices)
    and respects_rulings(item, member.document, choices, history)
    and if item.placeholder is none and item.redaction is none {
      is_settled(member, :produce, family, choices, history)
    } else {
      every field: Field {
        if is_marked_or_ticked(member.document, field, choices) { item.is_private(field) }
      }
    }
}

spec fn may_go(item: Item, families: [Family], choices: Choices, history: History) -> Bool {
  opaque
  any family in families {
    any member in family.members { may_go_as(item, member, family, choices, history) }
  }
}

// Each row of the next delivery is a document of the export, from a family that the reviewers
// haven't wholly left out. It's produced in full only if that was settled, and otherwise it shows
// no marked field. Either way, it respects the pages that were marked Redact or ruled back.
pub proof fn the_next_index_has_only_what_may_go(
  families: [Family],
  choices: Choices,
  ledger: Ledger,
  history: History,
  saved: Hidden,
  hidden: Hidden,
  date: time.Date,
  next: Int,
) {
  require next == ledger.delivery_count() + 1
  claim if examine_all(families, choices, history, saved) returns cases
      and ready_bundles(cases) returns bundles
      and ledger.with_delivery(
        bundles,
        choices.capacity,
        date,
        fills_blanks: choices.fills_blanks,
      ) returns draft
      and Reports.of(draft, next, history, hidden) returns tables {
    tables.index.size == draft.entries_in(next).size and every i, entry in draft.entries_in(next) {
      may_go(entry.item, families, choices, history) and every field: Field {
        if entry.item.is_private(field) { tables.index[i].cell(field) == "[Private]" }
      }
    }
  }

  if examine_all(families, choices, history, saved) returns cases
      and ready_bundles(cases) returns bundles
      and ledger.with_delivery(
        bundles,
        choices.capacity,
        date,
        fills_blanks: choices.fills_blanks,
      ) returns draft {
    prove every f, case in cases {
      every m, outcome in case.outcomes {
        if outcome.item is some(item) { may_go(item, families, choices, history) }
      }
    } by {
      an_item_may_go(case, families[f], m, choices, history, saved)
    }

    prove every b, bundle in bundles {
      every m, item in bundle.items { may_go(item, families, choices, history) }
    }

    items = bundles.flat_map(bundle => bundle.items)
    prove every item in items { may_go(item, families, choices, history) }
    prove every i, entry in draft.entries_in(next) { entry.item == items[i] }
  }
}

// A page doesn't go for the first time from an export that lacks a page that last went ahead of it.
// The export's links then put the two in one family, or else they're no longer attached.
pub proof fn an_email_waits_for_what_went_ahead(
  families: [Family],
  choices: Choices,
  ledger: Ledger,
  saved: Hidden,
  at: Int,
  parent: Text,
  page: Text,
) {
  spec entries = entries_of(ledger.delivered)

  require 0 <= at < families.size and families[at].page_ids().has(parent)
  require latest(entries, parent) is none
  require latest(entries, page) is some(entry) and entry.missing_parent == parent
  require every family in families { not family.page_ids().has(page) }

  claim if History.of(ledger) returns history
      and examine_all(families, choices, history, saved) returns cases {
    cases[at].standing != :ready
  }

  if History.of(ledger) returns history and ahead_of(history, page, parent) is some(sent) {
    prove went_ahead(page, sent, families[at], history)
  }
}

// No family that's held back, and no ruling that counts, is without a card at Conflicts.
pub proof fn every_ruling_has_a_card(
  families: [Family],
  choices: Choices,
  history: History,
  saved: Hidden,
  at: Int,
) {
  require 0 <= at < families.size

  spec is_ruled = not is_unwanted(families[at])
    and any member in families[at].members { ruled_for(member.document, choices) is not none }

  claim if examine_all(families, choices, history, saved) returns cases
      and flagged(cases) returns cards {
    if is_ruled or cases[at].standing.is_held() { cards.has(cases[at]) }
  }
}

// The text is the field of a document in this one's family, at or above its row, and that field is
// neither private nor hidden.
spec fn is_public(text: Str, field: Field, at: Int, rows: Rows) -> Bool {
  require 0 <= at < rows.entries.size

  any above in 0..=at {
    entry = rows.entries[above]
    entry.item.family == rows.entries[at].item.family
      and entry.item.details.get(field) == text
      and not entry.item.is_private(field)
      and not is_covered(entry, field, rows.history, rows.hidden)
  }
}

// Whatever is filled, no cell has text that's kept out of its own document's row.
pub proof fn no_private_field_is_copied(
  ledger: Ledger,
  delivery: Int,
  history: History,
  hidden: Hidden,
  at: Int,
  field: Field,
) {
  spec entries = ledger.entries_in(delivery)
  spec rows = Rows { entries, fills_blanks: ledger.fills_blanks(delivery), history, hidden }

  require 0 <= at < entries.size

  claim if Reports.of(ledger, delivery, history, hidden) returns tables {
    text = tables.index[at].cell(field)
    text == "[Private]" or is_public(text, field, at, rows)
  }

  a_cell_is_public(rows, at, field)
}

// The two rows have the same numbers, status and title, and the same details where `plain` has any.
spec fn only_fills(filled: IndexRow, plain: IndexRow) -> Bool {
  opaque
  (filled.first, filled.last, filled.pages, filled.status, filled.title)
      == (plain.first, plain.last, plain.pages, plain.status, plain.title)
    and every field: Field {
      plain.cell(field) == "" or filled.cell(field) == plain.cell(field)
    }
}

// This compares the same draft with the box ticked and unticked.
pub proof fn the_box_only_fills_blanks(
  ledger: Ledger,
  bundles: [Bundle],
  capacity: Int,
  date: time.Date,
  history: History,
  hidden: Hidden,
  next: Int,
) {
  require next == ledger.delivery_count() + 1
  claim if ledger.with_delivery(bundles, capacity, date, fills_blanks: false) returns unticked
      and ledger.with_delivery(bundles, capacity, date, fills_blanks: true) returns ticked
      and Reports.of(unticked, next, history, hidden) returns plain
      and Reports.of(ticked, next, history, hidden) returns filled {
    filled.index.size == plain.index.size
      and every i, row in plain.index { only_fills(filled.index[i], row) }
  }

  if ledger.with_delivery(bundles, capacity, date, fills_blanks: false) returns unticked
      and ledger.with_delivery(bundles, capacity, date, fills_blanks: true) returns ticked {
    a_delivery_runs_on(unticked, next, unticked.delivered.size)
    a_delivery_runs_on(ticked, next, ticked.delivered.size)
    same_numbers(unticked.entries_in(next), ticked.entries_in(next), ticked.entries_in(next).size)
    same_but_for_blanks(ticked, unticked, next, history, hidden)
  }
}

// The rest of this file has the lemmas that the promises use.

proof fn a_cell_is_public(rows: Rows, at: Int, field: Field) {
  require 0 <= at < rows.entries.size
  claim rows.cell(at, field) == "[Private]" or is_public(rows.cell(at, field), field, at, rows)
  decreases at

  if rows.giver(at, field) is some(parent) { a_cell_is_public(rows, parent, field) }
}

proof fn same_but_for_blanks(
  ticked: Ledger,
  unticked: Ledger,
  delivery: Int,
  history: History,
  hidden: Hidden,
) {
  spec ours = ticked.entries_in(delivery)
  spec theirs = unticked.entries_in(delivery)

  require ticked.numbering == unticked.numbering and ours.size == theirs.size
  require ours.is_empty() or not unticked.fills_blanks(delivery)
  require every i, entry in ours {
    entry.item == theirs[i].item and entry.first == theirs[i].first
  }

  claim if Reports.of(unticked, delivery, history, hidden) returns plain
      and Reports.of(ticked, delivery, history, hidden) returns filled {
    filled.index.size == plain.index.size
      and every i, row in plain.index { only_fills(filled.index[i], row) }
  }

  if Reports.of(unticked, delivery, history, hidden) returns plain
      and Reports.of(ticked, delivery, history, hidden) returns filled {
    prove every i, row in plain.index { only_fills(filled.index[i], row) } by {
      rows_agree(
        filled.index[i],
        row,
        Rows { entries: ours, fills_blanks: ticked.fills_blanks(delivery), history, hidden },
        Rows { entries: theirs, fills_blanks: unticked.fills_blanks(delivery), history, hidden },
        i,
        ticked.numbering,
      )
    }
  }
}

proof fn rows_agree(
  filled: IndexRow,
  plain: IndexRow,
  ours: Rows,
  theirs: Rows,
  at: Int,
  numbering: Numbering,
) {
  require 0 <= at < ours.entries.size and at < theirs.entries.size and not theirs.fills_blanks
  require identical(ours.history, theirs.history) and identical(ours.hidden, theirs.hidden)

  spec entry = ours.entries[at]
  spec twin = theirs.entries[at]

  require entry.item == twin.item and entry.first == twin.first
  require has_numbers(filled, entry, numbering) and has_own_details(filled, entry, ours)
  require has_numbers(plain, twin, numbering) and has_own_details(plain, twin, theirs)

  claim only_fills(filled, plain)
}

proof fn same_numbers(ours: [Entry], theirs: [Entry], count: Int) {
  require ours.map(entry => entry.item) == theirs.map(entry => entry.item)
  require runs_on(ours) and runs_on(theirs) and 0 <= count <= ours.size
  require ours.first()?.first == theirs.first()?.first
  claim every i in 0..count {
    ours[i].item == theirs[i].item and ours[i].first == theirs[i].first
  }

  decreases count

  if count > 0 { same_numbers(ours, theirs, count - 1) }
}

proof fn an_item_may_go(
  case: Case,
  family: Family,
  at: Int,
  choices: Choices,
  history: History,
  saved: Hidden,
) {
  require has_outcomes(case, family, choices, history, saved) and 0 <= at < family.members.size
  claim if case.outcomes[at].item is some(item) {
    may_go_as(item, family.members[at], family, choices, history)
  }

  item = case.outcomes[at].item else return
  document = family.members[at].document
  if item.placeholder is none and ruled_for(document, choices) is none {
    prove every offset, page in item.pages {
      item.redacts(offset) == is_objected_to(document, page)
    }
  }
}

proof fn a_mark_is_recorded(
  case: Case,
  family: Family,
  at: Int,
  field: Field,
  choices: Choices,
  history: History,
  saved: Hidden,
  hidden: Hidden,
) {
  require has_outcomes(case, family, choices, history, saved) and 0 <= at < family.members.size
  require is_recorded(case.outcomes[at], history, hidden)
  require is_kept_back(family.members[at], family, choices, history)
  require is_marked_or_ticked(family.members[at].document, field, choices)
  claim every page in family.members[at].document.pages {
    is_hidden(page.id, field, history, hidden)
  }
}

proof fn is_in_ledger(ledger: Ledger, delivery: Int, entry: Entry) {
  require ledger.entries_in(delivery).has(entry)
  claim entries_of(ledger.delivered).has(entry)

  prove any box in ledger.delivered.filter(it => it.delivery == delivery) {
    box.volume.entries.has(entry)
  }
}

proof fn the_latest_row_covers_all(
  ledger: Ledger,
  entry: Entry,
  page: Str,
  field: Field,
  history: History,
  hidden: Hidden,
) {
  require history.tells_of(entries_of(ledger.delivered)) and is_hidden(page, field, history, hidden)
  require entries_of(ledger.delivered).has(entry) and entry.item.pages.has(page)
  claim is_covered(entry, field, history, hidden)

  numbers_run_on(ledger)
  the_latest_is_highest(entries_of(ledger.delivered), page)
}

proof fn the_latest_is_highest(entries: [Entry], page: Str) {
  require every later in 0..entries.size {
    every earlier in 0..later { entries[earlier].first < entries[later].first }
  }

  claim every entry in entries {
    if entry.item.pages.has(page) {
      latest(entries, page) is some(last) and entry.first <= last.first
    }
  }

  decreases entries.size

  if entries.size > 0 { the_latest_is_highest(entries[..entries.size - 1], page) }
}
