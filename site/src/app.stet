import widgets/dialog
import widgets/toasts
import widgets/tooltips
import ./matter
import ./views/stages { Stages }
import ./views/top_bar { TopBar }
import ./views/welcome { Welcome }

// Numbers can't be taken back, so they're locked only after a yes.
claim before matter.lock_delivery(_) { dialog.confirm returned true }

view Page() {
  <TopBar/>
  if matter.is_empty { <Welcome/> } else { <Stages/> }
  <dialog.ConfirmDialog/>
  <toasts.ToastList/>
  <tooltips.Tooltips/>
}
