// Stage 2 lists the documents that were rebuilt.
import fields { Fields }
import extra/data_table { DataTable, column }
import ../state/matter
import ./thumbnails { Thumbnails }

data DocumentRow is Fields {
  position: Int,
  range: Text,
  title: Text,
  pages: Int,
  date: Text,
  from: Text,
  custodian: Text,
}

fn row_at(position: Int) -> DocumentRow {
  document = matter.review.documents[position]
  details = document.details()
  DocumentRow {
    position,
    range: document.range(),
    title: document.title(),
    pages: document.pages.size,
    date: details.date,
    from: details.from,
    custodian: details.custodian,
  }
}

pub view DocumentList() {
  live rows = List.filled_by(matter.review.documents.size, position => row_at(position))
  live columns = [
    column("range", "Review numbers", cell_class: "review-number"),
    column("title", "Title"),
    column("pages", "Pages", searchable: false),
    column("date", "Date"),
    column("from", "From"),
    column("custodian", "Custodian", filter: true),
  ]
  live table = data_table.table(@rows, row => row.range, @columns)

  <div class="panel">
    <DataTable table={@table} label="Documents">
      view cell(row, field) {
        if field == "pages" and matter.review.documents.get(row.position) is some(document) {
          <Thumbnails pages={document.pages}/>
          <span class="count">{row.pages.with_commas()}</span>
        } else {
          "{@table.cell_text(row, field)}"
        }
      }
    </DataTable>
  </div>
}
