// What the coordinator can do to the matter. Each of these saves its change at once.
import ../rules/choices { Capacity, Choices }
import ../rules/columns { Decision }
import ../rules/details { Field }
import ../rules/documents { Document }
import ../rules/families { Member }
import ../rules/ledger { Ledger, Numbering }
import ../rules/problems { Refused }
import ../rules/review { Review }
import ../rules/rulings
import ./matter { Backup }
import ./slots { Source }

// Changes the choices, and the export if one is given, and records what they then hide. What they
// hid before is recorded first, since the matter may have been saved by a version of the page that
// didn't.
internal fn update(make_choice: pure fn(edit Choices), source: Source? = none) {
  record_marks()
  slots.change_work(make_choice, source)
  record_marks()
  slots.save_the_rest()
}

fn record_marks() { slots.record_hidden(matter.hidden) }

pub fn load_export(text: Str) fails Refused {
  _ = Review.of(text)

  // A reissue was agreed for a family as the last export had it.
  update(it => it.reissues.clear(), source: Source { text, is_sample: matter.is_sample })
}

// Whether storage has a delivery or a hidden field that this tab's backup would lack.
pub fn is_behind() -> Bool {
  slots.read_again()
  var marks = copy matter.hidden
  marks.merge(slots.stored_hidden())
  marks != matter.hidden or not matter.ledger.continues(slots.stored_ledger())
}

// Returns false, and changes nothing, if the backup lacks something that has been delivered.
pub fn restore(saved: Backup) -> Bool {
  // This can't go through `update`, since the old export mustn't hide what the backup has reissued.
  var both = copy matter.hidden
  if not slots.change_ledger(it => it.restore(saved.ledger)) { return false }
  both.merge(saved.hidden)
  slots.record_hidden(both)
  slots.replace_work(saved.source, saved.choices)
  record_marks()
  slots.save_the_rest()
  true
}

pub fn rule(family_id: Str, member: Member, decision: Decision) {
  family = matter.review.families.first_where(it => it.id() == family_id)
    else panic("a card shows a family of the export")
  update(it => rulings.rule(edit it, member, decision, family))
}

pub fn undo_ruling(document: Document) { update(it => rulings.undo(edit it, document)) }

pub fn set_standalone(family: Str, is_standalone: Bool) {
  update(it => set_member(edit it.standalone, family, is_standalone))
}

pub fn set_reissue(family: Str, is_wanted: Bool) {
  update(it => set_member(edit it.reissues, family, is_wanted))
}

fn set_member(edit set: Set<Text>, id: Str, is_member: Bool) {
  if is_member { set.add(id) } else { set.swap_remove(id) }
}

pub fn set_private(document: Document, field: Field, is_private: Bool) {
  pages = document.page_ids()
  update(it => it.set_private(pages, field, is_private))
  if not is_private and slots.hidden.own.covers(document, field) { slots.untick(pages, field) }
}

pub fn set_reason(document: Document, typed: Str) {
  update(it => it.set_reason(document.page_ids(), typed.trim()))
}

pub fn set_capacity(capacity: Capacity) { update(it => it.capacity = capacity) }

pub fn set_fills_blanks(is_wanted: Bool) { update(it => it.fills_blanks = is_wanted) }

pub fn renumber(numbering: Numbering) {
  _ = slots.change_ledger(it => {
    it.renumber(numbering)
    true
  })

  slots.save_the_rest()
}

pub type Locking = locked | out_of_date | not_saved

// Makes the draft permanent, if it's still the one that the coordinator `approved`. Another tab may
// have changed the matter while they were deciding.
pub fn lock_delivery(approved: Ledger) -> Locking {
  slots.read_again()
  if matter.draft != approved { return :out_of_date }

  (before, ready, capacity, date) =
    (matter.ledger, matter.bundles, matter.choices.capacity, matter.today())
  fills_blanks = matter.choices.fills_blanks
  is_current = slots.change_ledger(it => {
    if it != before { return false }
    it.deliver(ready, capacity, date, fills_blanks: fills_blanks)
    true
  })

  if not is_current { return :out_of_date }
  if slots.take_back_if_unsaved(before) {
    slots.save_the_rest()
    return :not_saved
  }

  // Each of those reissues has been made, and another would need a new yes.
  update(it => {
    for bundle in ready { it.reissues.swap_remove(bundle.items[0].family) }
  })

  :locked
}
