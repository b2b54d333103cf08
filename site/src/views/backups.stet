// Moves a whole matter to a file and back, or closes it to begin another.
import browser
import json
import widgets/dialog
import widgets/toasts
import ../state/handlers
import ../state/matter
import ../state/sample
import ../state/slots

pub fn back_up() {
  saved = matter.backup()
  kind = if saved.is_incomplete { "INCOMPLETE" } else { "backup" }
  name = "PRIVATE-{saved.ledger.numbering.prefix}-{kind}-{saved.ledger.delivery_count()}.json"
  Files.download(File([json.encode(saved)], name))
}

pub action restore(files: List<File>) {
  skip if running

  text = await Files.read_text(files.first() else return)
  saved = json.try_decode<matter.Backup>(text else "") else {
    toasts.show("That file isn't a backup from this page, or it has been damaged.", kind: :error)
    return
  }

  risk = "It's what was left of a damaged matter, so it may lack deliveries or private marks. Numbers could be given out twice, and private fields could be shown."
  if saved.is_incomplete
      and not await dialog.confirm(
        "This backup is incomplete",
        detail: risk,
        accept: "Restore it anyway",
        is_destructive: true,
      ) {
    return
  }

  detail = "Its export, rulings and private marks will replace the ones here. Fields that have been hidden in a locked delivery stay hidden."
  if not matter.is_empty
      and not await dialog.confirm("Restore this backup?", detail: detail, accept: "Replace") {
    return
  }

  // With no delivery to compare it with, the page can't tell that a backup is an old one.
  is_unchecked = not slots.can_read_deliveries
  if handlers.restore(saved) {
    toasts.show("The backup was restored.", kind: :success)
    if is_unchecked and saved.ledger.delivered.last() is some(last) {
      toasts.show(
        "That backup ends with delivery {last.delivery}, at {saved.ledger.numbering.stamp(last.volume.last())}. Any numbers delivered since then would be given out again, so check that it's your latest.",
        kind: :warning,
        duration: 0s,
      )
    }
  } else {
    toasts.show(
      "That backup lacks numbers that were locked here, so it wasn't restored.",
      kind: :error,
      duration: 0s,
    )
  }
}

pub action start_over() {
  skip if running

  detail = if sample.has_own_work and slots.is_damaged {
    "What can still be read will be downloaded as an incomplete backup, and the matter will be erased from this browser."
  } else if sample.has_own_work {
    "This matter will be downloaded as a backup, and erased from this browser. The next one starts its own numbers, so give it another prefix."
  } else {
    "What's here will be erased from this browser."
  }

  if not await dialog.confirm(
    "Start a new matter?",
    detail: detail,
    accept: "Erase and start",
    is_destructive: true,
  ) {
    return
  }

  if handlers.is_behind() {
    toasts.show(
      "Nothing was erased, because this browser has saved work that this tab doesn't show. Reload, and try again.",
      kind: :error,
      duration: 0s,
    )
    return
  }

  if sample.has_own_work { back_up() }
  slots.erase()
}

pub view Unsaved() {
  <p class="alert danger unsaved" role="alert">
    <span>
      <strong>"Some of what's shown hasn't been saved."</strong>
      " A reload will lose it, so download a backup now. This browser's storage may be full."
    </span>
  </p>
}

pub view Damaged() {
  <main class="flow narrow">
    <h1>"This matter can't be read"</h1>
    <p role="alert">
      "What this browser saved has been damaged, so it isn't safe to give out more numbers. Restore the backup from your latest delivery, or start a new matter."
    </p>
  </main>
}
