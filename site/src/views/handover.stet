// Stage 7 locks the draft delivery, and gives out the files of those that are locked.
import browser
import icons { Icon }
import widgets/dialog
import widgets/toasts
import ../rules/placeholder_sheets
import ../rules/reports { Reports }
import ../rules/warnings { Sources }
import ../state/handlers
import ../state/matter
import ./backups
import ./page_list { ColumnNotes }
import ./report_tables { ReportTables }

pub view Handover() {
  var chosen: Int? = none
  live latest = matter.draft.delivery_count()
  live delivery = min(@chosen else @latest, @latest)
  live is_draft = @delivery == matter.next_delivery
  live tables = Reports.of(matter.draft, @delivery, matter.history, matter.hidden)

  if @latest == 0 {
    <p class="empty">"No family is ready to deliver yet."</p>
    return
  }
  if @latest > 1 {
    <div class="row" role="group" aria-label="Deliveries">
      for number in 1..=@latest {
        <button class="outlined" aria-pressed={number == @delivery} on.click={@chosen = number}>
          <Icon name={if number == matter.next_delivery { icons.pencil } else { icons.lock }}/>
          "Delivery {number}"
        </button>
      }
    </div>
  }
  <div class="panel docket">
    <Summary delivery={@delivery} tables={@tables} is_draft={@is_draft}/>
    if @is_draft {
      <Lock delivery={@delivery} tables={@tables}/>
    } else {
      <Downloads delivery={@delivery} tables={@tables}/>
    }
  </div>
  <ReportTables key={@delivery} tables={@tables}/>
}

view Summary(delivery: Int, tables: Reports, is_draft: Bool) {
  <div class="summary">
    <h2>"Delivery {delivery}"</h2>
    <span class="seal" class.draft={is_draft}>
      if is_draft { "Draft" } else { "Locked" }
    </span>
    <p class="stamp">{tables.range()}</p>
    <dl>
      for (label, count) in [
        ("Volumes", tables.volume_count()),
        ("Documents", tables.index.size),
        ("Pages", tables.sheet_count()),
        ("Withheld", tables.log.size),
      ]
          key label {
        <div><dt>{label}</dt><dd>{count.with_commas()}</dd></div>
      }
      if not tables.redactions.is_empty() {
        <div><dt>"Redacted"</dt><dd>{tables.redactions.size.with_commas()}</dd></div>
      }
    </dl>
  </div>
}

action confirm_and_lock(delivery: Int, range: Text) {
  skip if running

  approved = matter.draft
  detail = "{range} will be fixed for good, and later deliveries will carry on from there."
  if not await dialog.confirm("Lock delivery {delivery}?", detail: detail, accept: "Lock") {
    return
  }

  match handlers.lock_delivery(approved) {
    :locked => toasts.show("Delivery {delivery} is locked. Its files are ready.", kind: :success)
    :out_of_date => toasts.show(
      "Nothing was locked, because another tab has changed this matter. Check the delivery again.",
      kind: :error,
      duration: 0s,
    )
    :not_saved => toasts.show(
      "Nothing was locked, because this browser couldn't save the numbers. Its storage may be full.",
      kind: :error,
      duration: 0s,
    )
  }
}

view Warnings(delivery: Int, tables: Reports) {
  live found = warnings.for_delivery(matter.draft, delivery, tables, Sources {
    cases: matter.cases,
    versions: matter.versions,
    history: matter.history,
    hidden: matter.hidden,
  })

  if not @found.is_empty() {
    <ul class="alert danger leaks">
      for warning in @found { <li>{warning}</li> }
    </ul>
  }
  <ColumnNotes/>
}

view Lock(delivery: Int, tables: Reports) {
  <div class="actions">
    <Warnings delivery={delivery} tables={tables}/>
    if matter.held_count > 0 {
      <p class="alert warning">
        "{matter.held_count.with_noun("family is", "families are")} held back, and won't be in this delivery."
      </p>
    }
    <p class="muted">
      "These numbers move as you settle conflicts. Once they're locked, they never change."
    </p>
    <div class="row">
      <button class="primary" on.click={confirm_and_lock(delivery, tables.range())}>
        <Icon name={icons.stamp}/>"Lock the numbers"
      </button>
    </div>
  </div>
}

view Downloads(delivery: Int, tables: Reports) {
  name = "{matter.ledger.numbering.prefix}-delivery-{delivery}"

  <div class="actions">
    <Warnings delivery={delivery} tables={tables}/>
    <h3>"For the other side"</h3>
    <div class="row">
      <Download
        label="Index"
        on.click={save("{name}-index.csv", reports.to_csv(tables.index, reports.index_headings))}
      />
      <Download
        label="Log"
        on.click={save("{name}-withheld-log.csv", reports.to_csv(tables.log, reports.log_headings))}
      />
      if not tables.redactions.is_empty() {
        <Download
          label="Redaction log"
          on.click={save(
            "{name}-redaction-log.csv",
            reports.to_csv(tables.redactions, reports.redaction_headings),
          )}
        />
      }
      if not tables.log.is_empty() {
        <Download
          label="Placeholder sheets"
          on.click={save("{name}-placeholders.html", placeholder_sheets.printable(tables.log))}
        />
      }
    </div>
    <h3>"For your side only"</h3>
    <div class="row">
      <Download
        label="Old and new numbers"
        on.click={save(
          "PRIVATE-{name}-numbers.csv",
          reports.to_csv(tables.links, reports.link_headings),
        )}
      />
      <Download label="Backup of the matter" on.click={backups.back_up()}/>
    </div>
  </div>
}

view Download(label: Str, on.click) {
  <button class="outlined" on.click={on.click()}><Icon name={icons.download}/>{label}</button>
}

fn save(name: Str, text: Str) { Files.download(File([text], name)) }
