// What's saved in the browser. This is the only file that touches storage, and app.stet's claims
// say which of its functions may write there, and who may call those.
import json { Json }
import storage
import ../rules/choices { Choices }
import ../rules/details { Field }
import ../rules/hidden { Hidden }
import ../rules/ledger { Ledger }

pub data Source is Json { text: Text = "", is_sample: Bool = false }

live saved_source = storage.slot("export", Source {}, shows_notice: false)
live saved_choices = storage.slot("choices", Choices {}, area: :unsent, shows_notice: false)
live saved_ledger = storage.slot("ledger", Ledger(), area: :unsent, shows_notice: false)
live saved_hidden = storage.slot("hidden", Hidden(), area: :unsent, shows_notice: false)

internal live source = @saved_source.value
internal live choices = @saved_choices.value
internal live ledger = @saved_ledger.value
internal live hidden = @saved_hidden.value

// Going on from a ledger that can't be read would give out its numbers a second time, and going on
// without the choices or the hidden fields would drop private marks.
pub live is_damaged =
  @saved_ledger.is_unreadable or @saved_choices.is_unreadable or @saved_hidden.is_unreadable

// A slot that's damaged while the page is open goes on showing what it last read.
pub live can_read_deliveries = not @saved_ledger.is_unreadable and not @ledger.delivered.is_empty()

// A slot goes on showing a change that it couldn't save, and has failed until it has saved all of
// it.
pub live is_unsaved = @saved_source.has_failed
  or @saved_choices.has_failed
  or @saved_hidden.has_failed
  or @saved_ledger.has_failed

internal fn change_work(make_choice: pure fn(edit Choices), source: Source?) {
  if source is some(newer) { @saved_source.change(it => it = newer) }
  @saved_choices.change(make_choice)
}

internal fn replace_work(source: Source, choices: Choices) {
  @saved_source.set(source)
  @saved_choices.set(choices)
  write_over_damage()
}

// A slot doesn't save a value that it already shows, even if what's stored can't be read.
fn write_over_damage() {
  recorded = @saved_hidden.value
  if @saved_ledger.is_unreadable { _ = Storage.set(:unsent, "ledger", json.encode(@ledger)) }
  if @saved_hidden.is_unreadable { _ = Storage.set(:unsent, "hidden", json.encode(recorded)) }
  if @saved_choices.is_unreadable { _ = Storage.set(:unsent, "choices", json.encode(@choices)) }
  read_again()
}

internal fn read_again() {
  @saved_source.read_again()
  @saved_choices.read_again()
  @saved_ledger.read_again()
  @saved_hidden.read_again()
}

internal fn change_ledger(make_change: pure fn(edit Ledger) -> Bool) -> Bool {
  @saved_ledger.change(it => it.attempt(make_change))
}

// The slot shows a change even if it wasn't saved. Those numbers would be given out again after a
// reload, so they mustn't be offered as locked.
internal fn take_back_if_unsaved(before: Ledger) -> Bool {
  if not @saved_ledger.has_failed { return false }
  @saved_ledger.change(it => it = before)
  true
}

internal fn record_hidden(more: Hidden) {
  if more != @saved_hidden.value or @saved_hidden.is_unreadable {
    @saved_hidden.change(it => it.merge(more))
  }
}

internal fn untick(pages: [Text], field: Field) {
  @saved_hidden.change(it => it.untick(pages, field))
}

// Tries again to save whatever had no room, with the export last, since it's the easiest to get
// back. An empty change does that without writing over what another tab has saved since.
internal fn save_the_rest() {
  if @saved_ledger.has_failed {
    @saved_ledger.change(_ => {})
  }

  if @saved_hidden.has_failed {
    @saved_hidden.change(_ => {})
  }

  if @saved_choices.has_failed {
    @saved_choices.change(_ => {})
  }

  if @saved_source.has_failed {
    @saved_source.change(_ => {})
  }

  // With a blank ledger stored, taking back a first delivery leaves its slot nothing to save.
  if not @saved_ledger.has_failed {
    _ = Storage.set_if_unchanged(:unsent, "ledger", none, json.encode(Ledger()))
  }
}

pub fn erase() {
  @saved_source.set(Source {})
  @saved_choices.set(Choices {})
  @saved_ledger.set(Ledger())
  @saved_hidden.set(Hidden())
  write_over_damage()

  // A slot keeps a copy of any damaged text that it has replaced.
  _ = Storage.set(:local, "export.unread", none)
  for key in ["choices", "ledger", "hidden"] { _ = Storage.set(:unsent, "{key}.unread", none) }
  save_the_rest()
}

// What storage has now. A slot that couldn't save doesn't take in what other tabs do.
internal fn stored_ledger() -> Ledger { read_stored<Ledger>("ledger") else Ledger() }

internal fn stored_hidden() -> Hidden { read_stored<Hidden>("hidden") else Hidden() }

fn read_stored<T: Json + Owned>(key: Str) -> T? {
  json.try_decode<T>(try Storage.get(:unsent, key))
}
