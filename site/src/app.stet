import widgets/dialog
import widgets/toasts
import widgets/tooltips
import ./matter
import ./rules/descriptions
import ./rules/items
import ./views/backups { Damaged, Unsaved }
import ./views/stages { Stages }
import ./views/top_bar { TopBar }
import ./views/welcome { Welcome }

// Neither of these can be taken back, so each needs a yes.
claim before matter.lock_delivery(_) { dialog.confirm returned true }
claim before matter.erase() { dialog.confirm returned true }

// A tab can't erase deliveries or hidden fields that it doesn't have, and so can't back up.
claim before matter.erase() { matter.is_behind returned false }

// Nothing else writes to storage, so a new handler has to go through these.
claim never uses Storage.set except [
  // Whoever calls these, they lose nothing that has been delivered or hidden.
  matter.change_ledger, matter.record_hidden, matter.save_the_rest,
  // These could, so `erase` needs a yes, and each of the others has just one caller.
  matter.erase, matter.change_work, matter.replace_work, matter.take_back_if_unsaved, matter.untick,
]

claim never uses matter.change_work except [matter.update]
claim never uses matter.replace_work except [matter.restore]
claim never uses matter.take_back_if_unsaved except [matter.lock_delivery]
claim never uses matter.untick except [matter.set_private]

// What an export and the choices hide is recorded before they're replaced.
claim before matter.change_work(_, _) { matter.record_marks called }

claim before matter.replace_work(_, _) {
  matter.change_ledger returned true and matter.record_hidden called
}

// Only a delivery that was made in this same step can be taken back.
claim before matter.take_back_if_unsaved(_) { matter.change_ledger returned true }

// An item knows only the marks that it was locked with, so no view may ask it what to show.
claim never uses items.Item.shown except [descriptions.describe]

view Page() {
  <TopBar/>
  if matter.is_unsaved { <Unsaved/> }
  if matter.is_damaged { <Damaged/> } else if matter.is_empty { <Welcome/> } else { <Stages/> }
  <dialog.ConfirmDialog/>
  <toasts.ToastList/>
  <tooltips.Tooltips/>
}
