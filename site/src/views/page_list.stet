// Stage 1 shows the export as it was read.
import fields { Fields }
import extra/data_table { DataTable, column }
import ../rules/pages { Page }
import ../state/matter
import ./thumbnails { Legend, Thumbnails }

data PageRow is Fields {
  line: Int,
  page: Text,
  starts: Text,
  parent: Text,
  decision: Text,
  reviewer: Text,
  title: Text,
}

fn row_of(page: Page) -> PageRow {
  decisions = page.votes.map(vote => Text(vote.decision.label))
  PageRow {
    line: page.line,
    page: page.id,
    starts: if page.starts_document { "Y" } else { "" },
    parent: page.parent else "",
    decision: if decisions.is_empty() { "None" } else { decisions.join(", ") },
    reviewer: page.votes.map(vote => vote.reviewer).join(", "),
    title: page.details.title,
  }
}

pub view PageList() {
  live rows = matter.review.list.pages.map(row_of)
  live columns = [
    column("line", "Line", numeric: true, searchable: false),
    column("page", "Page", cell_class: "review-number"),
    column("starts", "Break"),
    column("parent", "Parent", cell_class: "review-number"),
    column("decision", "Decision", filter: true),
    column("reviewer", "Reviewer", filter: true),
    column("title", "Title"),
  ]
  live table = data_table.table(@rows, row => row.page, @columns)

  <ColumnNotes/>
  <div class="panel stack" style.--sheet="20px">
    <Thumbnails pages={matter.review.list.pages} limit={400}/>
    <Legend/>
  </div>
  <div class="panel"><DataTable table={@table} label="Pages"/></div>
}

// A column whose name wasn't recognized could be the one that has the links or the private marks.
pub view ColumnNotes() {
  if matter.review.list.pages.is_empty() { return }

  header = matter.review.list.header
  ignored = header.ignored()

  if not header.has(:private) {
    <p class="alert warning">
      "There's no Private column, so the reviewers have marked no field private."
    </p>
  }
  if not header.has(:parent) {
    <p class="alert warning">"There's no Parent column, so no document is an attachment."</p>
  }
  if not ignored.is_empty() {
    <p class="alert">"These columns were ignored: {ignored.join(", ")}."</p>
  }
}
