// The tables of a delivery. They're written from the ledger, so a later export can't change
// them, except to hide a field that has become private since, and a reason that repeats it.
import csv
import fields { Fields }
import ./descriptions { Description, describe_all }
import ./details { Details, Field }
import ./hidden { Hidden }
import ./history { History }
import ./items { Item, private_mark }
import ./ledger { Ledger, Numbering, a_delivery_runs_on }
import ./row_rules {
  Rows, called_redacted, follows, has_details, has_numbers, has_own_details, has_place, has_seat,
  links, lists, logs, logs_redaction, names_parent, redacted_numbers, redacted_stamps,
}
import ./seats { Seat, seats_in }
import ./volumes { Entry }

// The delivery index has a row for each document.
pub data IndexRow is Fields {
  first: Text,
  last: Text,
  pages: Int,
  status: Text,
  title: Text,
  date: Text,
  from: Text,
  to: Text,
  custodian: Text,
  parent: Text,
  family_first: Text,
  family_last: Text,
  volume: Text,
  replaces: Text,
}

// The log has a row for each withheld document, and `pages` is how many were withheld.
pub data LogRow is Fields {
  number: Text,
  reason: Text,
  pages: Int,
  title: Text,
  date: Text,
  from: Text,
  to: Text,
  custodian: Text,
  parent: Text,
}

// The redaction log has a row for each redacted document, with its redacted pages' new numbers.
pub data RedactionRow is Fields {
  first: Text,
  last: Text,
  redacted: Text,
  reason: Text,
  title: Text,
  date: Text,
  from: Text,
  to: Text,
  custodian: Text,
  parent: Text,
}

// The private table has a row for each review page.
pub data LinkRow is Fields { review_number: Text, number: Text, status: Text, volume: Text }

pub data Reports {
  index: List<IndexRow> = [],
  log: List<LogRow> = [],
  redactions: List<RedactionRow> = [],
  links: List<LinkRow> = [],
}

// A column's field and its heading, for both the screen and the file.
pub data Heading { field: Text, label: Text }

fn headings(pairs: [(Str, Str)]) -> List<Heading> {
  pairs.map(((field, label)) => Heading { field, label })
}

const detail_headings = Field.all.map(field => Heading { field: field.name, label: field.label })

pub const index_headings = headings([
  ("first", "First page"), ("last", "Last page"), ("pages", "Pages"), ("status", "Status"),
])
  + detail_headings
  + headings([
    ("parent", "Attached to"), ("family_first", "Family begins"), ("family_last", "Family ends"),
    ("volume", "Volume"), ("replaces", "Replaces"),
  ])

pub const log_headings = headings([
  ("number", "Placeholder"), ("reason", "Reason"), ("pages", "Pages withheld"),
])
  + detail_headings
  + headings([("parent", "Attached to")])

pub const redaction_headings = headings([
  ("first", "First page"), ("last", "Last page"), ("redacted", "Redacted pages"),
  ("reason", "Reason"),
])
  + detail_headings
  + headings([("parent", "Attached to")])

pub const link_headings = headings([
  ("review_number", "Review number"), ("number", "New number"), ("status", "Status"),
  ("volume", "Volume"),
])

pub fn volume_name(position: Int) -> Text { "VOL{(position + 1).zero_pad(3)}" }

pub fn stated(reason: Str) -> Str {
  if reason.is_empty() { "Not stated" } else { reason }
}

pub fn Reports.of(ledger: Ledger, delivery: Int, history: History, hidden: Hidden) -> Reports {
  spec entries = ledger.entries_in(delivery)
  spec rows = Rows { entries, fills_blanks: ledger.fills_blanks(delivery), history, hidden }

  // The index has a row for each document of the delivery, in order, and no others.
  claim result.index.size == entries.size
  claim every i, entry in entries {
    has_numbers(result.index[i], entry, ledger.numbering)
      and has_details(result.index[i], rows, i)
      and has_place(result.index[i], entry, ledger, delivery)
  }

  // Filling changes no cell that would have had something in it.
  claim every i, entry in entries { has_own_details(result.index[i], entry, rows) }

  // The other side finds no gap or repeat between one row and the next.
  claim every i in 1..result.index.size {
    follows(result.index[i].first, result.index[i - 1].last, ledger.numbering)
  }

  // The log has a row for each of those that's withheld, in order.
  spec withheld = range_list(0, entries.size).filter(i => entries[i].item.placeholder is not none)
  claim result.log.size == withheld.size
  claim every at, i in withheld {
    tells = rows.tells_hidden(entries[i].item.reason(), i)
    logs(result.log[at], entries[i], result.index[i], tells)
  }

  // The redaction log has a row for each of those that's redacted, in order.
  spec redacted = range_list(0, entries.size).filter(i => entries[i].item.redaction is not none)
  claim result.redactions.size == redacted.size
  claim every at, i in redacted {
    tells = rows.tells_hidden(entries[i].item.reason(), i)
    logs_redaction(result.redactions[at], entries[i], result.index[i], ledger.numbering, tells)
  }

  // The private table has a row for each of their review pages, in order.
  claim result.links.map(link => link.review_number) == entries.flat_map(entry => entry.item.pages)
  claim every link in result.links {
    any i, entry in entries { links(link, entry, result.index[i], ledger.numbering) }
  }

  // It calls redacted just the pages that the redaction log lists, and the ledger alone says which.
  claim called_redacted(result.links)
    == entries.flat_map(entry => redacted_stamps(entry, ledger.numbering))

  seats = seats_in(ledger, delivery)
  descriptions =
    describe_all(seats.map(seat => seat.entry), ledger.fills_blanks(delivery), history, hidden)
  index = index_of(seats, descriptions, ledger.numbering)
  prove seats.map(seat => seat.entry) == entries
  prove every i, seat in seats {
    is_telling(seat, descriptions[i]) == rows.tells_hidden(entries[i].item.reason(), i)
  }

  proof {
    a_delivery_runs_on(ledger, delivery, ledger.delivered.size)
    filter_same(
      range_list(0, seats.size),
      i => seats[i].entry.item.placeholder is not none,
      i => entries[i].item.placeholder is not none,
    )
    filter_same(
      range_list(0, seats.size),
      i => seats[i].entry.item.redaction is not none,
      i => entries[i].item.redaction is not none,
    )
    flat_map_same(seats, seat => seat.entry.item.pages, entries, entry => entry.item.pages)
    flat_map_same(
      seats,
      seat => redacted_stamps(seat.entry, ledger.numbering),
      entries,
      entry => redacted_stamps(entry, ledger.numbering),
    )
  }

  Reports {
    log: log_of(seats, index, descriptions),
    redactions: redactions_of(seats, index, descriptions, ledger.numbering),
    links: links_of(seats, index, ledger.numbering),
    index,
  }
}

pub fn Reports.sheet_count(self) -> Int { @index.sum(row => row.pages) }

pub fn Reports.volume_count(self) -> Int { @index.chunks_by(row => row.volume[..]).size }

pub fn Reports.range(self) -> Text {
  first = @index.first() else return ""
  last = @index[@index.size - 1].last
  if first.first == last { last } else { "{first.first} – {last}" }
}

pub spec fn IndexRow.cell(self, field: Field) -> Str {
  match field {
    :title => @title
    :date => @date
    :from => @from
    :to => @to
    :custodian => @custodian
  }
}

fn index_of(seats: [Seat], descriptions: [Description], numbering: Numbering) -> List<IndexRow> {
  proved require descriptions.size == seats.size
  claim result.size == seats.size
  claim every i, seat in seats {
    has_numbers(result[i], seat.entry, numbering)
      and has_seat(result[i], seat, numbering)
      and every field: Field { result[i].cell(field) == descriptions[i].shown.get(field) }
  }

  List.filled_by(seats.size, i => index_row(seats[i], numbering, descriptions[i].shown))
}

fn index_row(seat: Seat, numbering: Numbering, shown: Details) -> IndexRow {
  claim has_numbers(result, seat.entry, numbering) and has_seat(result, seat, numbering)
  claim every field: Field { result.cell(field) == shown.get(field) }

  (entry, item, family) = (seat.entry, seat.entry.item, seat.family)
  IndexRow {
    first: numbering.stamp(entry.first),
    last: numbering.stamp(entry.last()),
    pages: item.sheet_count(),
    status: status(item, item.is_redacted()),
    title: shown.title,
    date: shown.date,
    from: shown.from,
    to: shown.to,
    custodian: shown.custodian,
    parent: parent_stamp(seat, numbering),
    family_first: numbering.stamp(family[0].first),
    family_last: numbering.stamp(family[family.size - 1].last()),
    volume: volume_name(seat.volume),
    replaces: stamps(seat.replaces, numbering),
  }
}

// The status of a document, or of one of its pages.
fn status(item: Item, is_redacted: Bool) -> Str {
  if item.is_withheld() { "Withheld" } else if is_redacted { "Redacted" } else { "Produced" }
}

fn parent_stamp(seat: Seat, numbering: Numbering) -> Text {
  claim names_parent(result, seat.entry, seat.family, numbering)

  id = seat.entry.item.parent else return ""
  parent = seat.family.first_where(other => other.item.id() == id)
    else panic("a parent is in its attachment's family")
  numbering.stamp(parent.first)
}

fn stamps(numbers: [Int], numbering: Numbering) -> Text {
  claim lists(result, numbers, numbering)

  numbers.map(number => numbering.stamp(number)).join("; ")
}

fn log_of(seats: [Seat], index: [IndexRow], descriptions: [Description]) -> List<LogRow> {
  proved require index.size == seats.size and descriptions.size == seats.size
  spec withheld = range_list(0, seats.size).filter(i => seats[i].entry.item.placeholder is not none)
  claim result.size == withheld.size
  claim every at, i in withheld {
    logs(result[at], seats[i].entry, index[i], is_telling(seats[i], descriptions[i]))
  }

  var log = List<LogRow>()
  for i, seat in seats {
    spec so_far = range_list(0, i).filter(j => seats[j].entry.item.placeholder is not none)

    invariant log.size == so_far.size
    invariant every at, j in so_far {
      logs(log[at], seats[j].entry, index[j], is_telling(seats[j], descriptions[j]))
    }

    if seat.entry.item.is_withheld() {
      reason = shown_reason(seat.entry.item.reason(), descriptions[i])
      log.push(log_row(index[i], reason, seat.entry.item.pages.size))
    }
  }

  log
}

// A locked reason can't be reworded, so all of it goes if it repeats a field that's hidden since.
fn shown_reason(reason: Str, description: Description) -> Text {
  if description.is_told_by(reason) { private_mark } else { reason }
}

spec fn is_telling(seat: Seat, description: Description) -> Bool {
  description.is_repeated_in(seat.entry.item.reason())
}

fn log_row(row: IndexRow, reason: Str, pages: Int) -> LogRow {
  LogRow {
    number: row.first,
    reason: stated(reason),
    pages,
    title: row.title,
    date: row.date,
    from: row.from,
    to: row.to,
    custodian: row.custodian,
    parent: row.parent,
  }
}

fn redactions_of(
  seats: [Seat],
  index: [IndexRow],
  descriptions: [Description],
  numbering: Numbering,
) -> List<RedactionRow> {
  proved require index.size == seats.size and descriptions.size == seats.size
  spec redacted = range_list(0, seats.size).filter(i => seats[i].entry.item.redaction is not none)
  claim result.size == redacted.size
  claim every at, i in redacted {
    logs_redaction(
      result[at],
      seats[i].entry,
      index[i],
      numbering,
      is_telling(seats[i], descriptions[i]),
    )
  }

  var log = List<RedactionRow>()
  for i, seat in seats {
    spec so_far = range_list(0, i).filter(j => seats[j].entry.item.redaction is not none)

    invariant log.size == so_far.size
    invariant every at, j in so_far {
      logs_redaction(
        log[at],
        seats[j].entry,
        index[j],
        numbering,
        is_telling(seats[j], descriptions[j]),
      )
    }

    if seat.entry.item.is_redacted() {
      reason = shown_reason(seat.entry.item.reason(), descriptions[i])
      log.push(redaction_row(index[i], reason, stamps(numbers_to_redact(seat.entry), numbering)))
    }
  }

  log
}

fn numbers_to_redact(entry: Entry) -> List<Int> {
  claim result == redacted_numbers(entry)

  var numbers = List<Int>()
  for offset in 0..entry.item.pages.size {
    if entry.item.redacts(offset) { numbers.push(entry.first + offset) }
  }

  numbers
}

fn redaction_row(row: IndexRow, reason: Str, redacted: Str) -> RedactionRow {
  RedactionRow {
    first: row.first,
    last: row.last,
    redacted,
    reason: stated(reason),
    title: row.title,
    date: row.date,
    from: row.from,
    to: row.to,
    custodian: row.custodian,
    parent: row.parent,
  }
}

fn links_of(seats: [Seat], index: [IndexRow], numbering: Numbering) -> List<LinkRow> {
  proved require index.size == seats.size
  claim result.map(link => link.review_number) == seats.flat_map(seat => seat.entry.item.pages)
  claim every link in result {
    any i, seat in seats { links(link, seat.entry, index[i], numbering) }
  }

  claim called_redacted(result) == seats.flat_map(seat => redacted_stamps(seat.entry, numbering))

  var found = List<LinkRow>()
  for i, seat in seats { found.append(link_rows(seat.entry, index[i], numbering)) }

  found
}

fn link_rows(entry: Entry, row: IndexRow, numbering: Numbering) -> List<LinkRow> {
  claim result.map(link => link.review_number) == entry.item.pages
  claim every link in result { links(link, entry, row, numbering) }
  claim called_redacted(result) == redacted_stamps(entry, numbering)

  rows = List.filled_by(entry.item.pages.size, offset => LinkRow {
    review_number: entry.item.pages[offset],
    number: numbering.stamp(
      if entry.item.is_withheld() { entry.first } else { entry.first + offset }
    ),
    status: status(entry.item, entry.item.redacts(offset)),
    volume: row.volume,
  })

  proof names_redacted_pages(rows, entry, numbering, rows.size)
  rows
}

proof fn names_redacted_pages(rows: [LinkRow], entry: Entry, numbering: Numbering, count: Int) {
  require 0 <= count <= rows.size and rows.size == entry.item.pages.size
  require every offset, link in rows {
    (link.status == "Redacted") == entry.item.redacts(offset)
      and if entry.item.redacts(offset) { link.number == numbering.written(entry.first + offset) }
  }

  claim called_redacted(rows[..count])
    == range_list(0, count)
      .filter(offset => entry.item.redacts(offset))
      .map(offset => entry.first + offset)
      .map(number => numbering.written(number))
  decreases count

  if count > 0 { names_redacted_pages(rows, entry, numbering, count - 1) }
}

// The file is for a spreadsheet, so it has the mark that Excel needs, and no cell runs as a
// formula.
pub fn to_csv<T: Fields>(rows: [T], columns: [Heading]) -> Text {
  var writer = csv.Writer.for_people(',')
  writer.write_row(columns.map(column => column.label))
  for row in rows {
    cells = Map.of(fields.values(row), cell => (cell.name, cell.text))
    writer.write_row(columns.map(column => cells[column.field]))
  }

  "\u{feff}{writer.take_text()}"
}
