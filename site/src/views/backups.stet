// Moves a whole matter to a file and back, or closes it to begin another.
import browser
import json
import widgets/dialog
import widgets/toasts
import ../matter

pub fn back_up() {
  name = "PRIVATE-{matter.ledger.numbering.prefix}-backup-{matter.ledger.delivery_count()}.json"
  Files.download(File([json.encode(matter.backup())], name))
}

pub action restore(files: List<File>) {
  skip if running

  text = await Files.read_text(files.first() else return)
  saved = json.try_decode<matter.Backup>(text else "") else {
    toasts.show("That file isn't a backup from this page, or it has been damaged.", kind: :error)
    return
  }

  detail = "Its export, rulings and private marks will replace the ones here. Fields that have been hidden in a locked delivery stay hidden."
  if not matter.is_empty
      and not await dialog.confirm("Restore this backup?", detail: detail, accept: "Replace") {
    return
  }

  if matter.restore(saved) {
    toasts.show("The backup was restored.", kind: :success)
  } else {
    toasts.show(
      "That backup lacks numbers that were locked here, so it wasn't restored.",
      kind: :error,
      duration: 0s,
    )
  }
}

pub action start_over() {
  skip if running

  detail = if matter.has_own_work {
    "This matter will be downloaded as a backup, and erased from this browser. The next one starts its own numbers, so give it another prefix."
  } else {
    "What's here will be erased from this browser."
  }

  if not await dialog.confirm(
    "Start a new matter?",
    detail: detail,
    accept: "Erase and start",
    is_destructive: true,
  ) {
    return
  }

  if matter.has_own_work { back_up() }
  matter.erase()
}

pub view Unsaved() {
  <p class="alert danger unsaved" role="alert">
    <span>
      <strong>"Some of what's shown hasn't been saved."</strong>
      " A reload will lose it, so download a backup now. This browser's storage may be full."
    </span>
  </p>
}

pub view Damaged() {
  <main class="flow narrow">
    <h1>"This matter can't be read"</h1>
    <p role="alert">
      "What this browser saved has been damaged, so it isn't safe to give out more numbers. Restore the backup from your latest delivery, or start a new matter."
    </p>
  </main>
}
