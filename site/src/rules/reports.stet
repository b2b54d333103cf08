// The three tables of a delivery. They're written from the ledger, so a later export can't change
// them, except to hide a field that has become private since.
import csv
import fields { Fields }
import ./details { Details, Field }
import ./hidden { Hidden }
import ./history { History }
import ./items { private_mark }
import ./ledger { Ledger, Numbering }
import ./seats { Seat, seats_in }
import ./volumes { Entry }

// The delivery index has a row for each document.
pub data IndexRow is Fields {
  first: Text,
  last: Text,
  pages: Int,
  status: Text,
  title: Text,
  date: Text,
  from: Text,
  to: Text,
  custodian: Text,
  parent: Text,
  family_first: Text,
  family_last: Text,
  volume: Text,
  replaces: Text,
}

// The log has a row for each withheld document, and `pages` is how many were withheld.
pub data LogRow is Fields {
  number: Text,
  reason: Text,
  pages: Int,
  title: Text,
  date: Text,
  from: Text,
  to: Text,
  custodian: Text,
  parent: Text,
}

// The private table has a row for each review page.
pub data LinkRow is Fields { review_number: Text, number: Text, status: Text, volume: Text }

pub data Reports { index: List<IndexRow> = [], log: List<LogRow> = [], links: List<LinkRow> = [] }

// A column's field and its heading, for both the screen and the file.
pub data Heading { field: Text, label: Text }

fn headings(pairs: [(Str, Str)]) -> List<Heading> {
  pairs.map(((field, label)) => Heading { field, label })
}

const detail_headings = Field.all.map(field => Heading { field: field.name, label: field.label })

pub const index_headings = headings([
  ("first", "First page"), ("last", "Last page"), ("pages", "Pages"), ("status", "Status"),
])
  + detail_headings
  + headings([
    ("parent", "Attached to"), ("family_first", "Family begins"), ("family_last", "Family ends"),
    ("volume", "Volume"), ("replaces", "Replaces"),
  ])

pub const log_headings = headings([
  ("number", "Placeholder"), ("reason", "Reason"), ("pages", "Pages withheld"),
])
  + detail_headings
  + headings([("parent", "Attached to")])

pub const link_headings = headings([
  ("review_number", "Review number"), ("number", "New number"), ("status", "Status"),
  ("volume", "Volume"),
])

pub fn volume_name(position: Int) -> Text { "VOL{(position + 1).zero_pad(3)}" }

pub fn stated(reason: Str) -> Str {
  if reason.is_empty() { "Not stated" } else { reason }
}

pub fn Reports.of(ledger: Ledger, delivery: Int, history: History, hidden: Hidden) -> Reports {
  var reports = Reports {}
  for seat in seats_in(ledger, delivery) {
    entry = seat.entry
    row = index_row(seat, ledger.numbering, hidden_in(entry, history, hidden))
    reports.links.extend(link_rows(seat, ledger.numbering))
    if entry.item.placeholder is some(sheet) {
      reports.log.push(log_row(row, sheet.reason, entry.item.pages.size))
    }

    reports.index.push(row)
  }

  reports
}

pub fn Reports.sheet_count(self) -> Int { @index.sum(row => row.pages) }

pub fn Reports.volume_count(self) -> Int { @index.chunks_by(row => row.volume[..]).size }

pub fn Reports.range(self) -> Text {
  first = @index.first() else return ""
  last = @index[@index.size - 1].last
  if first.first == last { last } else { "{first.first} – {last}" }
}

fn parent_stamp(seat: Seat, numbering: Numbering) -> Text {
  id = seat.entry.item.parent else return ""
  parent = seat.family.first_where(other => other.item.id() == id)
    else panic("a parent is in its attachment's family")
  numbering.stamp(parent.first)
}

// The fields that a later delivery had as private, or that have been hidden since this one.
fn hidden_in(entry: Entry, history: History, hidden: Hidden) -> List<Field> {
  claim every field: Field {
    result.has(field) == any page in entry.item.pages {
      history.private.hides(page, field, entry.first)
        or hidden.fixed.hides(page, field, entry.first)
        or hidden.own.hides(page, field, entry.first)
    }
  }

  Field.all.filter(
    field => entry.item.pages.any(
      page => history.private.hides(page, field, entry.first)
        or hidden.hides(page, field, entry.first)
    )
  )
}

spec fn IndexRow.cell(self, field: Field) -> Str {
  match field {
    :title => @title
    :date => @date
    :from => @from
    :to => @to
    :custodian => @custodian
  }
}

fn index_row(seat: Seat, numbering: Numbering, hidden: [Field]) -> IndexRow {
  claim every field: Field {
    result.cell(field)
      == if seat.entry.item.is_private(field) or hidden.has(field) {
        "[Private]"
      } else {
        seat.entry.item.details.get(field)
      }
  }

  (entry, item, family) = (seat.entry, seat.entry.item, seat.family)
  shown = Details.by(field => if hidden.has(field) { private_mark } else { item.shown(field) })
  IndexRow {
    first: numbering.stamp(entry.first),
    last: numbering.stamp(entry.last()),
    pages: item.sheet_count(),
    status: status(entry),
    title: shown.title,
    date: shown.date,
    from: shown.from,
    to: shown.to,
    custodian: shown.custodian,
    parent: parent_stamp(seat, numbering),
    family_first: numbering.stamp(family[0].first),
    family_last: numbering.stamp(family[family.size - 1].last()),
    volume: volume_name(seat.volume),
    replaces: seat.replaces.map(number => numbering.stamp(number)).join("; "),
  }
}

// The log goes to the other side too, so it takes its details from the index.
fn log_row(row: IndexRow, reason: Str, pages: Int) -> LogRow {
  LogRow {
    number: row.first,
    reason: stated(reason),
    pages,
    title: row.title,
    date: row.date,
    from: row.from,
    to: row.to,
    custodian: row.custodian,
    parent: row.parent,
  }
}

// Every page of a withheld document links to its one placeholder.
fn link_rows(seat: Seat, numbering: Numbering) -> List<LinkRow> {
  (entry, volume) = (seat.entry, volume_name(seat.volume))
  List.filled_by(entry.item.pages.size, offset => LinkRow {
    review_number: entry.item.pages[offset],
    number: numbering.stamp(
      if entry.item.is_withheld() { entry.first } else { entry.first + offset }
    ),
    status: status(entry),
    volume,
  })
}

fn status(entry: Entry) -> Str {
  if entry.item.is_withheld() { "Withheld" } else { "Produced" }
}

// The file is for a spreadsheet, so it has the mark that Excel needs, and no cell runs as a
// formula.
pub fn to_csv<T: Fields>(rows: [T], columns: [Heading]) -> Text {
  var writer = csv.Writer.for_people(',')
  writer.write_row(columns.map(column => column.label))
  for row in rows {
    cells = Map.of(fields.values(row), cell => (cell.name, cell.text))
    writer.write_row(columns.map(column => cells[column.field]))
  }

  "\u{feff}{writer.take_text()}"
}
