import widgets/dialog
import widgets/toasts
import widgets/tooltips
import ./rules/descriptions
import ./rules/items
import ./state/handlers
import ./state/matter
import ./state/slots
import ./views/backups { Damaged, Unsaved }
import ./views/stages { Stages }
import ./views/top_bar { TopBar }
import ./views/welcome { Welcome }

// Neither of these can be taken back, so each needs a yes.
claim before handlers.lock_delivery(_) { dialog.confirm returned true }
claim before slots.erase() { dialog.confirm returned true }

// A tab can't erase deliveries or hidden fields that it doesn't have, and so can't back up.
claim before slots.erase() { handlers.is_behind returned false }

// Nothing else writes to storage, so a new handler has to go through these.
claim never uses Storage.set except [
  // Whoever calls these, they lose nothing that has been delivered or hidden.
  slots.change_ledger, slots.record_hidden, slots.save_the_rest,
  // These could, so `erase` needs a yes, and each of the others has just one caller.
  slots.erase, slots.change_work, slots.replace_work, slots.take_back_if_unsaved, slots.untick,
]

claim never uses slots.change_work except [handlers.update]
claim never uses slots.replace_work except [handlers.restore]
claim never uses slots.take_back_if_unsaved except [handlers.lock_delivery]
claim never uses slots.untick except [handlers.set_private]

// What an export and the choices hide is recorded before they're replaced.
claim before slots.change_work(_, _) { handlers.record_marks called }

claim before slots.replace_work(_, _) {
  slots.change_ledger returned true and slots.record_hidden called
}

// Only a delivery that was made in this same step can be taken back.
claim before slots.take_back_if_unsaved(_) { slots.change_ledger returned true }

// An item knows only the marks that it was locked with, so no view may ask it what to show.
claim never uses items.Item.shown except [descriptions.describe]

view Page() {
  <TopBar/>
  if slots.is_unsaved { <Unsaved/> }
  if slots.is_damaged { <Damaged/> } else if matter.is_empty { <Welcome/> } else { <Stages/> }
  <dialog.ConfirmDialog/>
  <toasts.ToastList/>
  <tooltips.Tooltips/>
}
