// What's saved in the browser. This is the only file that touches storage, and app.stet's claims
// say which of its functions may write there, and who may call those.
import json { Json }
import page { StorageArea }
import storage
import ../rules/choices { Choices }
import ../rules/details { Field }
import ../rules/hidden { Hidden }
import ../rules/ledger { Ledger }

pub data Source is Json { text: Text = "", is_sample: Bool = false }

// These have to be constants, for `stet check` to notice if one is changed.
const source_key = "export"
const choices_key = "choices"
const ledger_key = "ledger"
const hidden_key = "hidden"

// Whatever is done to every slot goes through this table with a `match`, so the compiler points out
// each place that a new one has to be added.
//
// Damage to a vital slot stops the page. Going on without the ledger would give out its numbers a
// second time, and going on without the choices or the hidden fields would drop private marks. If
// room is short, slots are saved by their `turn`, with the export last, since it's the easiest to
// get back.
table Slot | key: Str    | area: StorageArea | is_vital: Bool | turn: Int {
  source   | source_key  | :local            | false          | 4
  choices  | choices_key | :unsent           | true           | 3
  ledger   | ledger_key  | :unsent           | true           | 1
  hidden   | hidden_key  | :unsent           | true           | 2
}

const saving_order = Slot.all.sorted_by(slot => slot.turn)

live saved_source = storage.slot(source_key, Source {}, area: Slot.source.area, shows_notice: false)

live saved_choices =
  storage.slot(choices_key, Choices {}, area: Slot.choices.area, shows_notice: false)

live saved_ledger = storage.slot(ledger_key, Ledger(), area: Slot.ledger.area, shows_notice: false)
live saved_hidden = storage.slot(hidden_key, Hidden(), area: Slot.hidden.area, shows_notice: false)

internal live source = @saved_source.value
internal live choices = @saved_choices.value
internal live ledger = @saved_ledger.value
internal live hidden = @saved_hidden.value

pub live is_damaged = Slot.all.any(slot => slot.is_vital and is_unreadable(slot))
pub live is_unsaved = Slot.all.any(slot => has_failed(slot))
pub live can_read_deliveries = not is_unreadable(:ledger) and not @ledger.delivered.is_empty()

// A slot that's damaged while the page is open goes on showing what it last read.
fn is_unreadable(slot: Slot) -> Bool {
  match slot {
    :source => @saved_source.is_unreadable
    :choices => @saved_choices.is_unreadable
    :ledger => @saved_ledger.is_unreadable
    :hidden => @saved_hidden.is_unreadable
  }
}

// A slot goes on showing a change that it couldn't save, and has failed until it has saved all of
// it. Meanwhile it doesn't take in what other tabs do.
fn has_failed(slot: Slot) -> Bool {
  match slot {
    :source => @saved_source.has_failed
    :choices => @saved_choices.has_failed
    :ledger => @saved_ledger.has_failed
    :hidden => @saved_hidden.has_failed
  }
}

internal fn read_again() {
  for slot in Slot.all {
    match slot {
      :source => @saved_source.read_again()
      :choices => @saved_choices.read_again()
      :ledger => @saved_ledger.read_again()
      :hidden => @saved_hidden.read_again()
    }
  }
}

// These two are what storage has now, even if this tab shows something else.
internal fn stored_ledger() -> Ledger { read_stored<Ledger>(:ledger) else Ledger() }

internal fn stored_hidden() -> Hidden { read_stored<Hidden>(:hidden) else Hidden() }

fn read_stored<T: Json + Owned>(slot: Slot) -> T? {
  json.try_decode<T>(try Storage.get(slot.area, slot.key))
}

// The rest of this file writes to storage.

internal fn change_work(make_choice: pure fn(edit Choices), source: Source?) {
  if source is some(newer) { @saved_source.change(it => it = newer) }
  @saved_choices.change(make_choice)
}

internal fn replace_work(source: Source, choices: Choices) {
  @saved_source.set(source)
  @saved_choices.set(choices)
  write_over_damage()
}

// A slot doesn't save a value that it already shows, even if what's stored can't be read.
fn write_over_damage() {
  for slot in saving_order {
    if not slot.is_vital or not is_unreadable(slot) { continue }
    shown = match slot {
      :source => json.encode(@source)
      :choices => json.encode(@choices)
      :ledger => json.encode(@ledger)
      :hidden => json.encode(@hidden)
    }

    _ = Storage.set(slot.area, slot.key, shown)
  }

  read_again()
}

internal fn change_ledger(make_change: pure fn(edit Ledger) -> Bool) -> Bool {
  @saved_ledger.change(it => it.attempt(make_change))
}

// The slot shows a change even if it wasn't saved. Those numbers would be given out again after a
// reload, so they mustn't be offered as locked.
internal fn take_back_if_unsaved(before: Ledger) -> Bool {
  if not has_failed(:ledger) { return false }
  @saved_ledger.change(it => it = before)
  true
}

internal fn record_hidden(more: Hidden) {
  if more != @hidden or is_unreadable(:hidden) { @saved_hidden.change(it => it.merge(more)) }
}

internal fn untick(pages: [Text], field: Field) {
  @saved_hidden.change(it => it.untick(pages, field))
}

// Tries again to save whatever had no room. An empty change does that without writing over what
// another tab has saved since.
internal fn save_the_rest() {
  for slot in saving_order {
    if not has_failed(slot) { continue }
    match slot {
      :source => @saved_source.change(_ => {})
      :choices => @saved_choices.change(_ => {})
      :ledger => @saved_ledger.change(_ => {})
      :hidden => @saved_hidden.change(_ => {})
    }
  }

  // With a blank ledger stored, taking back a first delivery leaves its slot nothing to save.
  if not has_failed(:ledger) {
    _ = Storage.set_if_unchanged(Slot.ledger.area, ledger_key, none, json.encode(Ledger()))
  }
}

pub fn erase() {
  for slot in Slot.all {
    match slot {
      :source => @saved_source.set(Source {})
      :choices => @saved_choices.set(Choices {})
      :ledger => @saved_ledger.set(Ledger())
      :hidden => @saved_hidden.set(Hidden())
    }
  }

  write_over_damage()

  // A slot keeps a copy of any damaged text that it has replaced.
  for slot in Slot.all { _ = Storage.set(slot.area, "{slot.key}.unread", none) }
  save_the_rest()
}
