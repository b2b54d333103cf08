import widgets/toasts
import widgets/tooltips
import ./matter
import ./views/stages { Stages }
import ./views/top_bar { TopBar }
import ./views/welcome { Welcome }

view Page() {
  <TopBar/>
  if matter.is_empty { <Welcome/> } else { <Stages/> }
  <toasts.ToastList/>
  <tooltips.Tooltips/>
}
