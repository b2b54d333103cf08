// What each row of a delivery's tables has to say. This is for the claims in reports.stet, and is
// kept apart from the code that writes the rows so that one slip can't change both.
import unicode
import ./details { Field }
import ./hidden { Hidden }
import ./history { History }
import ./ledger { Ledger, Numbering, entries_of }
import ./reports { IndexRow, LinkRow, LogRow, RedactionRow }
import ./seats { Seat, replaced_by }
import ./volumes { Entry }

// How many numbers follow a document's first. A withheld one takes just the one.
spec fn span(entry: Entry) -> Int {
  if entry.item.placeholder is none { entry.item.pages.size - 1 } else { 0 }
}

pub spec fn has_numbers(row: IndexRow, entry: Entry, numbering: Numbering) -> Bool {
  row.first == numbering.written(entry.first)
    and row.last == numbering.written(entry.first + span(entry))
    and row.pages == span(entry) + 1
    and row.status == match (entry.item.placeholder, entry.item.redaction) {
      (none, none) => "Produced"
      (none, some(_)) => "Redacted"
      (some(_), _) => "Withheld"
    }
}

// Whether a mark on any of the document's pages reaches its row.
pub spec fn is_covered(entry: Entry, field: Field, history: History, hidden: Hidden) -> Bool {
  any page in entry.item.pages {
    history.private.hides(page, field, entry.first)
      or hidden.fixed.hides(page, field, entry.first)
      or hidden.own.hides(page, field, entry.first)
  }
}

// A delivery's documents, with all else that the details in their rows depend on.
pub spec data Rows { entries: [Entry], fills_blanks: Bool, history: History, hidden: Hidden }

// The document that fills this one's field, if that's blank and is to be filled. A field that was
// locked as private doesn't count as blank.
pub spec fn Rows.giver(self, at: Int, field: Field) -> Int? {
  require 0 <= at < @entries.size
  claim if result is some(parent) { 0 <= parent < at }

  item = @entries[at].item
  is_blank = item.details.get(field) == "" and not item.is_private(field)
  if not @fills_blanks or field == :title or not is_blank { return none }
  @entries[..at].find_last_where(other => other.item.is_parent_of(item))
}

pub spec fn Rows.cell(self, at: Int, field: Field) -> Str {
  require 0 <= at < @entries.size
  decreases at

  entry = @entries[at]
  if entry.item.is_private(field) or is_covered(entry, field, @history, @hidden) {
    "[Private]"
  } else if @giver(at, field) is some(parent) {
    @cell(parent, field)
  } else {
    entry.item.details.get(field)
  }
}

pub spec fn has_details(row: IndexRow, rows: Rows, at: Int) -> Bool {
  require 0 <= at < rows.entries.size

  every field: Field { row.cell(field) == rows.cell(at, field) }
}

// Each cell has the document's own field, unless it's an attachment's blank that's to be filled.
pub spec fn has_own_details(row: IndexRow, entry: Entry, rows: Rows) -> Bool {
  every field: Field {
    own = entry.item.details.get(field)
    if entry.item.is_private(field) or is_covered(entry, field, rows.history, rows.hidden) {
      row.cell(field) == "[Private]"
    } else if own != "" or not rows.fills_blanks or field == :title or entry.item.parent is none {
      row.cell(field) == own
    }
  }
}

// The row names the document's volume, its family, its parent and the documents that it replaces.
pub spec fn has_place(row: IndexRow, entry: Entry, ledger: Ledger, delivery: Int) -> Bool {
  any position, box in ledger.delivered {
    box.delivery == delivery
      and row.volume == "VOL" + zero_padded(position + 1, 3)
      and lists(
        row.replaces,
        replaced_by(entry, entries_of(ledger.delivered[..position])),
        ledger.numbering,
      )
      and any family in box.volume.runs() {
        family.has(entry) and has_family(row, entry, family, ledger.numbering)
      }
  }
}

pub spec fn lists(cell: Str, numbers: [Int], numbering: Numbering) -> Bool {
  cell == numbers.map(number => numbering.written(number)).join("; ")
}

spec fn has_family(row: IndexRow, entry: Entry, family: [Entry], numbering: Numbering) -> Bool {
  last = family.last() else return false
  row.family_first == numbering.written(family[0].first)
    and row.family_last == numbering.written(last.first + span(last))
    and names_parent(row.parent, entry, family, numbering)
}

pub spec fn names_parent(cell: Str, entry: Entry, family: [Entry], numbering: Numbering) -> Bool {
  id = entry.item.parent else return cell == ""
  any parent in family {
    parent.item.pages[0] == id and cell == numbering.written(parent.first)
  }
}

pub spec fn has_seat(row: IndexRow, seat: Seat, numbering: Numbering) -> Bool {
  row.volume == "VOL" + zero_padded(seat.volume + 1, 3)
    and lists(row.replaces, seat.replaces, numbering)
    and has_family(row, seat.entry, seat.family, numbering)
}

// The document whose field the row was locked showing, which is its own unless it was filled.
pub spec fn Rows.source(self, at: Int, field: Field) -> Int {
  require 0 <= at < @entries.size
  claim 0 <= result <= at
  decreases at

  parent = @giver(at, field) else return at
  @source(parent, field)
}

pub spec fn Rows.locked_text(self, at: Int, field: Field) -> Str {
  require 0 <= at < @entries.size

  @entries[@source(at, field)].item.details.get(field)
}

// Whether a mark reaches the row's field, or one that it was filled from or through.
pub spec fn Rows.is_reached(self, at: Int, field: Field) -> Bool {
  require 0 <= at < @entries.size
  decreases at

  is_covered(@entries[at], field, @history, @hidden)
    or (@giver(at, field) is some(parent) and @is_reached(parent, field))
}

// The reason contains, in any case, a field that the row was locked showing and that's hidden now.
pub spec fn Rows.tells_hidden(self, reason: Str, at: Int) -> Bool {
  opaque

  require 0 <= at < @entries.size

  any field: Field {
    @is_reached(at, field)
      and @locked_text(at, field) != ""
      and unicode.fold_full(reason).contains(unicode.fold_full(@locked_text(at, field)))
  }
}

// What a log says for the reason that a document was locked with.
spec fn logged_reason(reason: Str, is_telling: Bool) -> Str {
  if is_telling { "[Private]" } else if reason == "" { "Not stated" } else { reason }
}

// The log goes to the other side too, so it has no details but those of the index's row.
pub spec fn logs(logged: LogRow, entry: Entry, row: IndexRow, is_telling: Bool) -> Bool {
  sheet = entry.item.placeholder else return false
  logged.number == row.first
    and logged.reason == logged_reason(sheet.reason, is_telling)
    and logged.pages == entry.item.pages.size
    and (logged.title, logged.date, logged.from, logged.to, logged.custodian, logged.parent)
      == (row.title, row.date, row.from, row.to, row.custodian, row.parent)
}

// The new numbers of a document's redacted pages, in order.
pub spec fn redacted_numbers(entry: Entry) -> [Int] {
  range_list(0, entry.item.pages.size)
    .filter(offset => entry.item.redacts(offset))
    .map(offset => entry.first + offset)
}

pub spec fn redacted_stamps(entry: Entry, numbering: Numbering) -> [[u8]] {
  redacted_numbers(entry).map(number => numbering.written(number))
}

// The numbers of the pages that these rows of the private table call redacted.
pub spec fn called_redacted(rows: [LinkRow]) -> [[u8]] {
  rows.filter(link => link.status == "Redacted").map(link => link.number.bytes)
}

// The redaction log lists those numbers, and it too has no details but the index's.
pub spec fn logs_redaction(
  logged: RedactionRow,
  entry: Entry,
  row: IndexRow,
  numbering: Numbering,
  is_telling: Bool,
) -> Bool {
  cuts = entry.item.redaction else return false
  (logged.first, logged.last) == (row.first, row.last)
    and lists(logged.redacted, redacted_numbers(entry), numbering)
    and logged.reason == logged_reason(cuts.grounds.value.reason, is_telling)
    and (logged.title, logged.date, logged.from, logged.to, logged.custodian, logged.parent)
      == (row.title, row.date, row.from, row.to, row.custodian, row.parent)
}

spec fn page_status(entry: Entry, offset: Int) -> Str {
  require 0 <= offset < entry.item.pages.size

  if entry.item.placeholder is not none { return "Withheld" }
  if entry.item.redaction is some(cuts) and cuts.covers[offset] { "Redacted" } else { "Produced" }
}

// A page that goes has its own number, and every page of a withheld document has its placeholder's.
pub spec fn links(link: LinkRow, entry: Entry, row: IndexRow, numbering: Numbering) -> Bool {
  link.volume == row.volume and any offset, page in entry.item.pages {
    link.review_number == page
      and link.status == page_status(entry, offset)
      and link.number == numbering.written(entry.first + min(offset, span(entry)))
  }
}

// Whether someone who reads these two stamps finds that the second is the next number.
pub spec fn follows(stamp: Str, before: Str, numbering: Numbering) -> Bool {
  size = numbering.prefix.size
  stamp.size >= size
    and before.size >= size
    and parsed_int(before[size..]) is some(number)
    and parsed_int(stamp[size..]) == some(number + 1)
}
