// A delivery's tables, with the same rows and columns as its files.
import extra/data_table { Column, DataTable }
import widgets/tabs
import ../rules/items { private_mark }
import ../rules/reports { Heading, Reports }

table Report | label: Str       | note: Str {
  index      | "Delivery index" | "One row for each document. This goes to the other side."
  log        | "Withheld log"   | "One row for each placeholder. This goes to the other side."
  redactions | "Redaction log"  | "One row for each redacted document. This goes to the other side."
  links      | "Private table"  | "One row for each review page, with its new number. Keep this on your side."
}

table cell_class(field: Str) -> Literal {
  "first" or "last" or "number" => "stamp"
  "parent" or "family_first" or "family_last" or "replaces" or "review_number" => "review-number"
  "redacted"                    => "stamps"
  "title"                       => "roomy"
  else                          => "unbroken"
}

fn columns_for(headings: [Heading]) -> List<Column> {
  headings.map(
    it => data_table.column(
      it.field,
      it.label,
      filter: it.field is "status" | "volume" | "reason",
      numeric: it.field == "pages",
      cell_class: "{cell_class(it.field)}",
    )
  )
}

pub view ReportTables(tables: Reports) {
  var chosen = Report.index
  live offered = Report.all.filter(it => it != :redactions or not tables.redactions.is_empty())

  // A draft may have lost its redactions since their log was chosen.
  live report = if @offered.has(@chosen) { @chosen } else { Report.index }
  live index = data_table.table(tables.index, row => row.first, columns_for(reports.index_headings))
  live log = data_table.table(tables.log, row => row.number, columns_for(reports.log_headings))
  live redactions =
    data_table.table(tables.redactions, row => row.first, columns_for(reports.redaction_headings))
  live links =
    data_table.table(tables.links, row => row.review_number, columns_for(reports.link_headings))

  <div class="panel">
    <tabs.Tabs
      id="reports"
      aria-label="Tables"
      items={@offered}
      selected={@report}
      on.select={@chosen = value}
    >
      view label(item) { {item.label} }
    </tabs.Tabs>
    <tabs.Panel id="reports" class="stack">
      <p class="muted" style.margin-top="0.75rem">{@report.note}</p>
      match @report {
        :index => <DataTable table={@index} label="Delivery index" class="pin-first">
          view cell(row, field) { <Cell text={@index.cell_text(row, field)}/> }
        </DataTable>
        :log => <DataTable
          table={@log}
          label="Withheld log"
          empty="Nothing is withheld from this delivery."
        >
          view cell(row, field) { <Cell text={@log.cell_text(row, field)}/> }
        </DataTable>
        :redactions => <DataTable table={@redactions} label="Redaction log">
          view cell(row, field) { <Cell text={@redactions.cell_text(row, field)}/> }
        </DataTable>
        :links => <DataTable table={@links} label="Private table"/>
      }
    </tabs.Panel>
  </div>
}

view Cell(text: Str) {
  <span class.redacted={text == private_mark}>{text}</span>
}
