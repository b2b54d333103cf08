// The bar along the top, with what applies to the whole matter.
import icons { Icon }
import uploads
import widgets/dialog
import widgets/toasts
import ../state/matter
import ../state/slots
import ./backups
import ./paste { PasteForm }

pub view TopBar() {
  var is_pasting = false

  fn finish_pasting() {
    @is_pasting = false
    toasts.show("Read {matter.review.list.pages.size.with_noun("page", "pages")}.", kind: :success)
  }

  <header>
    <strong><Icon name={icons.stamp}/>"Review Pages to Production"</strong>
    if not matter.is_empty and not slots.is_damaged {
      <button class="ghost" on.click={@is_pasting = true}>
        <Icon name={icons.clipboard_paste}/>"New export"
      </button>
      <button class="ghost" on.click={backups.back_up()}><Icon name={icons.save}/>"Back up"</button>
    }
    <uploads.FileButton
      class="ghost"
      accept=".json"
      multiple={false}
      on.files={backups.restore(value)}
    >
      <Icon name={icons.archive_restore}/>"Restore"
    </uploads.FileButton>
    if not matter.is_empty or slots.is_damaged {
      <button class="ghost" on.click={backups.start_over()}>
        <Icon name={icons.folder_plus}/>"New matter"
      </button>
    }
  </header>
  if @is_pasting {
    <dialog.AlertDialog class="wide-dialog" aria-label="New export" on.close={@is_pasting = false}>
      <h2>"Replace the export"</h2>
      <p>
        "Paste the whole review as it stands now. Delivered numbers and your rulings are kept, and pages that have already gone are recognized."
      </p>
      if matter.is_sample {
        <p class="alert warning">
          "This is the sample matter. For real work, cancel and choose New matter."
        </p>
      }
      <PasteForm on.loaded={finish_pasting()}>
        <button type="button" class="ghost end" on.click={@is_pasting = false}>"Cancel"</button>
      </PasteForm>
    </dialog.AlertDialog>
  }
}
