// The matter that's open: its export, the coordinator's choices, the ledger and the fields that
// have been hidden in it. All four are saved in the browser, and everything else is worked out from
// them.
import json { Json }
import locale
import storage
import time
import ./rules/choices { Capacity, Choices }
import ./rules/columns { Decision }
import ./rules/details { Field }
import ./rules/documents { Document }
import ./rules/families { Member }
import ./rules/hidden { Hidden }
import ./rules/history { History }
import ./rules/kept_back { list_kept_back }
import ./rules/late_marks { hidden_now }
import ./rules/ledger { Ledger, Numbering }
import ./rules/plan
import ./rules/problems { Problem, Refused }
import ./rules/review { Review }
import ./rules/rulings
import ./rules/versions { Versions }
import ./rules/warnings { Titles }

const first_sample: Str = embed "sample/first.csv"
const later_rows: Str = embed "sample/later.csv"

// A saved matter may have the sample as it was before two of its pages were redacted.
const first_samples: List<Text> = [
  first_sample,
  first_sample.replace("Redact,Okafor,Personal data,From", "Produce,Okafor,,"),
]

pub data Source is Json { text: Text = "", is_sample: Bool = false }

// A matter as a file. That of a damaged matter is incomplete, with a blank for what was lost.
pub data Backup {
  source: Source,
  choices: Choices,
  ledger: Ledger,
  hidden: Hidden = Hidden(),
  is_incomplete: Bool = false,
}

pub Backup is Json { is_saved = true }

live saved_source = storage.slot("export", Source {}, shows_notice: false)
live saved_choices = storage.slot("choices", Choices {}, area: :unsent, shows_notice: false)
live saved_ledger = storage.slot("ledger", Ledger(), area: :unsent, shows_notice: false)
live saved_hidden = storage.slot("hidden", Hidden(), area: :unsent, shows_notice: false)

pub live export_text = @saved_source.value.text
pub live is_sample = @saved_source.value.is_sample
pub live choices = @saved_choices.value
pub live ledger = @saved_ledger.value

// Going on from a ledger that can't be read would give out its numbers a second time, and going on
// without the choices or the hidden fields would drop private marks.
pub live is_damaged =
  @saved_ledger.is_unreadable or @saved_choices.is_unreadable or @saved_hidden.is_unreadable

// A slot that's damaged while the page is open goes on showing what it last read.
pub live can_read_deliveries = not @saved_ledger.is_unreadable and not @ledger.delivered.is_empty()

// A slot goes on showing a change that it couldn't save, and has failed until it has saved all of
// it.
pub live is_unsaved = @saved_source.has_failed
  or @saved_choices.has_failed
  or @saved_hidden.has_failed
  or @saved_ledger.has_failed

pub live review = Review.of(@export_text) catch _ { Review {} }

// An export that's refused may have come from a backup, or from an earlier version of the page.
pub live export_problems = if @review.families.is_empty() { problems_in(@export_text) } else { [] }

pub live history = History.of(@ledger)
pub live cases = plan.examine_all(@review.families, @choices, @history, @saved_hidden.value)
pub live hidden = hidden_now(@saved_hidden.value, @cases, @history)
pub live held_count = @cases.count(case => case.standing.is_held())
pub live kept_back = list_kept_back(@cases)
pub live titles = Titles.in_export(@cases)
pub live versions = Versions.of(@review.documents, @ledger)

pub live is_empty =
  @export_text.is_empty() and @choices == Choices {} and @ledger.delivered.is_empty()

pub live next_delivery = @ledger.delivery_count() + 1
pub live bundles = plan.ready_bundles(@cases)

var opened_on = today()

// The ledger as it would be if the families that are ready were delivered now.
pub live draft = @ledger.with_delivery(
  @bundles,
  @choices.capacity,
  @opened_on,
  fills_blanks: @choices.fills_blanks,
)

pub live new_volumes = @draft.delivered[@ledger.delivered.size..].map(box => box.volume)

fn today() -> time.Date { locale.local_date(Clock.now()) else time.date(Clock.now()) }

fn problems_in(text: Str) -> List<Problem> {
  if text.is_empty() { return [] }
  _ = Review.of(text) catch refused { return refused.problems }
  []
}

// Changes the choices, and the export if one is given, and records what they then hide. What they
// hid before is recorded first, since the matter may have been saved by a version of the page that
// didn't.
fn update(make_choice: pure fn(edit Choices), source: Source? = none) {
  record_marks()
  change_work(make_choice, source)
  record_marks()
  save_the_rest()
}

fn record_marks() { record_hidden(@hidden) }

// The functions from here to `erase` are the only ones that app.stet lets write to storage.

fn change_work(make_choice: pure fn(edit Choices), source: Source?) {
  if source is some(newer) { @saved_source.change(it => it = newer) }
  @saved_choices.change(make_choice)
}

fn replace_work(source: Source, choices: Choices) {
  @saved_source.set(source)
  @saved_choices.set(choices)
  write_over_damage()
}

// A slot doesn't save a value that it already shows, even if what's stored can't be read.
fn write_over_damage() {
  recorded = @saved_hidden.value
  if @saved_ledger.is_unreadable { _ = Storage.set(:unsent, "ledger", json.encode(@ledger)) }
  if @saved_hidden.is_unreadable { _ = Storage.set(:unsent, "hidden", json.encode(recorded)) }
  if @saved_choices.is_unreadable { _ = Storage.set(:unsent, "choices", json.encode(@choices)) }
  read_again()
}

fn read_again() {
  @saved_source.read_again()
  @saved_choices.read_again()
  @saved_ledger.read_again()
  @saved_hidden.read_again()
}

fn change_ledger(make_change: pure fn(edit Ledger) -> Bool) -> Bool {
  @saved_ledger.change(it => it.attempt(make_change))
}

// The slot shows a change even if it wasn't saved. Those numbers would be given out again after a
// reload, so they mustn't be offered as locked.
fn take_back_if_unsaved(before: Ledger) -> Bool {
  if not @saved_ledger.has_failed { return false }
  @saved_ledger.change(it => it = before)
  true
}

fn record_hidden(more: Hidden) {
  if more != @saved_hidden.value or @saved_hidden.is_unreadable {
    @saved_hidden.change(it => it.merge(more))
  }
}

fn untick(pages: [Text], field: Field) { @saved_hidden.change(it => it.untick(pages, field)) }

// Tries again to save whatever had no room, with the export last, since it's the easiest to get
// back. An empty change does that without writing over what another tab has saved since.
fn save_the_rest() {
  if @saved_ledger.has_failed {
    @saved_ledger.change(_ => {})
  }

  if @saved_hidden.has_failed {
    @saved_hidden.change(_ => {})
  }

  if @saved_choices.has_failed {
    @saved_choices.change(_ => {})
  }

  if @saved_source.has_failed {
    @saved_source.change(_ => {})
  }

  // With a blank ledger stored, taking back a first delivery leaves its slot nothing to save.
  if not @saved_ledger.has_failed {
    _ = Storage.set_if_unchanged(:unsent, "ledger", none, json.encode(Ledger()))
  }
}

pub fn erase() {
  @saved_source.set(Source {})
  @saved_choices.set(Choices {})
  @saved_ledger.set(Ledger())
  @saved_hidden.set(Hidden())
  write_over_damage()

  // A slot keeps a copy of any damaged text that it has replaced.
  _ = Storage.set(:local, "export.unread", none)
  for key in ["choices", "ledger", "hidden"] { _ = Storage.set(:unsent, "{key}.unread", none) }
  save_the_rest()
}

pub fn load_export(text: Str) fails Refused {
  _ = Review.of(text)

  // A reissue was agreed for a family as the last export had it.
  update(it => it.reissues.clear(), source: Source { text, is_sample: @is_sample })
}

pub fn load_sample() {
  sample = Source { text: first_sample, is_sample: true }
  update(it => it = Choices { capacity: 25 }, source: sample)
  renumber(Numbering { prefix: "SKERRY" })
}

// Someone may have pasted a real export into the sample matter.
pub live has_own_work =
  not @is_empty and first_samples.all(it => @export_text != it and @export_text != it + later_rows)

pub live has_later_sample = first_samples.has(@export_text) and not @ledger.delivered.is_empty()

pub fn load_later_sample() {
  load_export(@export_text + later_rows) catch _ { panic("the sample can be read") }
}

pub fn backup() -> Backup {
  Backup {
    source: @saved_source.value,
    choices: @choices,
    ledger: @ledger,
    hidden: @hidden,
    is_incomplete: @is_damaged,
  }
}

// Whether storage has a delivery or a hidden field that this tab's backup would lack. A slot that
// couldn't save doesn't take in what other tabs do.
pub fn is_behind() -> Bool {
  read_again()
  var marks = copy @hidden
  marks.merge(read_stored<Hidden>("hidden") else Hidden())
  marks != @hidden or not @ledger.continues(read_stored<Ledger>("ledger") else Ledger())
}

fn read_stored<T: Json + Owned>(key: Str) -> T? {
  json.try_decode<T>(try Storage.get(:unsent, key))
}

// Returns false, and changes nothing, if the backup lacks something that has been delivered.
pub fn restore(saved: Backup) -> Bool {
  // This can't go through `update`, since the old export mustn't hide what the backup has reissued.
  var both = copy @hidden
  if not change_ledger(it => it.restore(saved.ledger)) { return false }
  both.merge(saved.hidden)
  record_hidden(both)
  replace_work(saved.source, saved.choices)
  record_marks()
  save_the_rest()
  true
}

pub fn rule(family_id: Str, member: Member, decision: Decision) {
  family = @review.families.first_where(it => it.id() == family_id)
    else panic("a card shows a family of the export")
  update(it => rulings.rule(edit it, member, decision, family))
}

pub fn undo_ruling(document: Document) { update(it => rulings.undo(edit it, document)) }

pub fn set_standalone(family: Str, is_standalone: Bool) {
  update(it => set_member(edit it.standalone, family, is_standalone))
}

pub fn set_reissue(family: Str, is_wanted: Bool) {
  update(it => set_member(edit it.reissues, family, is_wanted))
}

fn set_member(edit set: Set<Text>, id: Str, is_member: Bool) {
  if is_member { set.add(id) } else { set.swap_remove(id) }
}

pub fn set_private(document: Document, field: Field, is_private: Bool) {
  pages = document.page_ids()
  update(it => it.set_private(pages, field, is_private))
  if not is_private and @saved_hidden.value.own.covers(document, field) { untick(pages, field) }
}

pub fn set_reason(document: Document, typed: Str) {
  update(it => it.set_reason(document.page_ids(), typed.trim()))
}

pub fn set_capacity(capacity: Capacity) { update(it => it.capacity = capacity) }

pub fn set_fills_blanks(is_wanted: Bool) { update(it => it.fills_blanks = is_wanted) }

pub fn renumber(numbering: Numbering) {
  _ = change_ledger(it => {
    it.renumber(numbering)
    true
  })

  save_the_rest()
}

pub type Locking = locked | out_of_date | not_saved

// Makes the draft permanent, if it's still the one that the coordinator `approved`. Another tab may
// have changed the matter while they were deciding.
pub fn lock_delivery(approved: Ledger) -> Locking {
  read_again()
  if @draft != approved { return :out_of_date }

  (before, ready, capacity, date) = (@ledger, @bundles, @choices.capacity, today())
  fills_blanks = @choices.fills_blanks
  is_current = change_ledger(it => {
    if it != before { return false }
    it.deliver(ready, capacity, date, fills_blanks: fills_blanks)
    true
  })

  if not is_current { return :out_of_date }
  if take_back_if_unsaved(before) {
    save_the_rest()
    return :not_saved
  }

  // Each of those reissues has been made, and another would need a new yes.
  update(it => {
    for bundle in ready { it.reissues.swap_remove(bundle.items[0].family) }
  })

  :locked
}

pub fn stamp(number: Int) -> Text { @ledger.numbering.stamp(number) }

pub fn stamp_range(first: Int, last: Int) -> Text {
  if first == last { stamp(first) } else { "{stamp(first)} – {stamp(last)}" }
}
