// Stage 1 reads the pasted text as a list of pages.
import csv
import unicode
import ./columns { Column, Decision }
import ./details { Details, Field }
import ./problems { Fault, Problem, Refused }

// What one reviewer said about one page.
pub data Vote { reviewer: Text = "", decision: Decision, reason: Text = "" }

// Whether the reviewer wants all or part of the page kept from the other side.
pub fn Vote.objects(self) -> Bool { @decision is :withhold | :redact }

pub data Page {
  id: Text,
  line: Int = 0,
  starts_document: Bool = false,
  parent: Text? = none,
  votes: List<Vote> = [],
  details: Details = Details {},
  private: List<Field> = [],
}

// A page with no decision has none from all of its reviewers.
pub fn Page.all_say(self, decision: Decision) -> Bool {
  not @votes.is_empty() and @votes.all(vote => vote.decision == decision)
}

pub data PageList { pages: List<Page>, header: Header }

// The export's first row, in which a name that means nothing here has no column.
pub data Header { names: List<Text> = [], columns: List<Column?> = [] }

pub fn Header.has(self, column: Column) -> Bool { @columns.has(some(column)) }

pub fn Header.ignored(self) -> List<Text> {
  @names.filter(name => not name.is_blank() and columns.column_named(name) is none)
}

fn Header.cell(self, row: [Text], column: Column) -> Text {
  position = @columns.find(some(column)) else return ""
  unicode.trim(row[position])
}

data Row { line: Int, cells: List<Text> }

// Two stray quotation marks make one cell of all that's between them. Nothing tells that for sure
// from a cell that's quoted properly, so this goes by the separators alone.
fn Row.could_be_two(self, header: Header, separator: csv.Separator) -> Bool {
  if not @cells.any(cell => cell.has('\n') or cell.has('\r')) { return false }
  separators = @cells.size - 1 + @cells.sum(cell => cell.bytes.count(byte => byte == separator))
  separators >= 2 * (header.names.size - 1)
}

pub spec fn has_distinct_ids(pages: [Page]) -> Bool {
  every later in 0..pages.size {
    every earlier in 0..later { pages[earlier].id != pages[later].id }
  }
}

pub fn read_pages(text: Str) -> PageList fails Refused {
  claim if succeeds { has_distinct_ids(result.pages) }

  separator = csv.guess_separator(text)
  rows = read_rows(text, separator)
  header = read_header(rows.first() else fail Refused.at(1, :no_pages))
  if rows.first_where(row => row.could_be_two(header, separator)) is some(row) {
    fail Refused.at(row.line, :joined_rows)
  }

  if rows.size == 1 { fail Refused.at(rows[0].line, :no_pages) }

  var pages = Map<Text, Page>(), filled_on = Map<(Text, Field), Int>(), found = List<Problem>()
  for row in rows[1..] {
    invariant every id, page in pages { page.id == id }

    add_page(edit pages, edit filled_on, read_page(header, row)) catch fault {
      found.push(Problem { line: row.line, fault })
    }
  }

  if found.is_empty() { found = strays(rows[1..], header, pages) }
  if not found.is_empty() { fail Refused { problems: found } }
  PageList { pages: pages.values(), header }
}

// A new page without a break joins the newest document. If the row above it is a second review of
// an older one, it could belong to either.
fn strays(rows: [Row], header: Header, pages: Map<Text, Page>) -> List<Problem> {
  var found = List<Problem>(), newest_break = 0
  for at, row in rows {
    page = pages[header.cell(row.cells, :page)]
    if page.line != row.line { continue }
    if page.starts_document {
      newest_break = row.line
    } else if at > 0 {
      above = pages[header.cell(rows[at - 1].cells, :page)]
      if above.line < newest_break {
        found.push(Problem { line: row.line, fault: :stray(page.id, above.id) })
      }
    }
  }

  found
}

fn read_rows(text: Str, separator: csv.Separator) -> List<Row> fails Refused {
  repaired = csv.repair(text, separator, csv.Leniency { quotes: :allow_stray })
  var reader = csv.reader(repaired, separator), rows = List<Row>()
  while (reader.next() catch e { fail Refused.at(e.line, :bad_quotes) }) {
    if reader.row.all(cell => cell.is_blank()) { continue }
    rows.push(Row { line: reader.line, cells: reader.row })
  }

  rows
}

fn read_header(row: Row) -> Header fails Refused {
  names = row.cells.map(name => Text(unicode.trim(name)))
  header = Header { names, columns: names.map(name => columns.column_named(name)) }

  var faults = List<Fault>()
  for column in [Column.page, :starts, :decision] {
    if not header.has(column) { faults.push(:missing_column(column)) }
  }

  for position, found in header.columns {
    column = found else continue
    if header.columns[..position].has(found) { faults.push(:repeated_column(column)) }
  }

  if faults.is_empty() { return header }
  fail Refused { problems: faults.map(fault => Problem { line: row.line, fault }) }
}

fn read_page(header: Header, row: Row) -> Page fails Fault {
  // A stray comma would shift private text into a column that isn't private.
  if row.cells.size != header.names.size {
    fail Fault.cell_count(row.cells.size, header.names.size)
  }

  id = header.cell(row.cells, :page)
  starts = header.cell(row.cells, :starts)
  parent = header.cell(row.cells, :parent)
  private = header.cell(row.cells, :private)
  if id.is_empty() { fail Fault.no_number }

  Page {
    id,
    line: row.line,
    starts_document: columns.read_break(starts) else fail Fault.unknown_break(starts),
    parent: if parent.is_empty() { none } else { parent },
    votes: read_votes(header, row.cells),
    details: Details.by(field => header.cell(row.cells, :detail(field))),
    private: columns.read_private(private) else fail Fault.unknown_private(private),
  }
}

fn read_votes(header: Header, cells: [Text]) -> List<Vote> fails Fault {
  word = header.cell(cells, :decision)
  if word.is_empty() { return [] }
  decision = columns.read_decision(word) else fail Fault.unknown_decision(word)
  [Vote { reviewer: header.cell(cells, :reviewer), decision, reason: header.cell(cells, :reason) }]
}

// A page that's listed again has had another review, which adds to the first. `filled_on` has the
// line of each detail that a later review supplied.
fn add_page(edit pages: Map<Text, Page>, edit filled_on: Map<(Text, Field), Int>, take page: Page)
    fails Fault {
  // No review of a page loses another's private marks or decisions.
  claim if succeeds {
    pages.get(old page.id) is some(both)
      and both.private == ((old pages).get(old page.id)?.private else []) + old page.private
      and both.votes == ((old pages).get(old page.id)?.votes else []) + old page.votes
  }

  // Nor does it lose the text of another's details.
  claim if succeeds {
    pages.get(old page.id) is some(both) and every field: Field {
      earlier = (old pages).get(old page.id)?.details.get(field) else ""
      every text in [earlier, (old page).details.get(field)] {
        text == "" or text == both.details.get(field)
      }
    }
  }

  claim every id, other in old pages { id == old page.id or pages.get(id) == other }

  edit first = pages.get(page.id) else {
    pages[page.id] = page
    return
  }

  if first.details.clash_with(page.details) is some(field) {
    fail Fault.differs(page.id, field, filled_on.get((page.id, field)) else first.line)
  }

  adds_break = page.starts_document and not first.starts_document
  moves = page.parent is not none and page.parent != first.parent
  if adds_break or moves { fail Fault.contradicts(page.id, first.line) }

  for field in Field.all {
    if first.details.get(field).is_empty() and not page.details.get(field).is_empty() {
      filled_on[(page.id, field)] = page.line
    }
  }

  first.votes.extend(page.votes)
  first.private.extend(page.private)
  first.details = first.details.filled_from(page.details)
}
