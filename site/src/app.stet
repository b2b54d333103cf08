import widgets/dialog
import widgets/toasts
import widgets/tooltips
import ./matter
import ./views/backups { Damaged, Unsaved }
import ./views/stages { Stages }
import ./views/top_bar { TopBar }
import ./views/welcome { Welcome }

// Neither of these can be taken back, so each needs a yes.
claim before matter.lock_delivery(_) { dialog.confirm returned true }
claim before matter.erase() { dialog.confirm returned true }

view Page() {
  <TopBar/>
  if matter.is_unsaved { <Unsaved/> }
  if matter.is_damaged { <Damaged/> } else if matter.is_empty { <Welcome/> } else { <Stages/> }
  <dialog.ConfirmDialog/>
  <toasts.ToastList/>
  <tooltips.Tooltips/>
}
