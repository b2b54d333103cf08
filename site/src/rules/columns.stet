// The columns of a review export, and the words that may be written in them.
import json { Json }
import unicode
import ./details { Field }

pub type Column = page | starts | parent | decision | reviewer | reason | private | detail(Field)

pub table Decision | label: Str {
  produce          | "Produce"
  redact           | "Redact"
  withhold         | "Withhold"
  leave_out        | "Leave out"
}

pub Decision is Json

pub fn Column.label(self) -> Str {
  match self {
    :page => "Page"
    :starts => "Break"
    :parent => "Parent"
    :decision => "Decision"
    :reviewer => "Reviewer"
    :reason => "Reason"
    :private => "Private"
    :detail(field) => field.label
  }
}

// Review tools spell the same word in many ways, so "Doc_Break" is read as "docbreak".
fn plain(word: Str) -> Text {
  unicode.lower(word).replace(" ", "").replace("_", "").replace("-", "")
}

pub fn column_named(name: Str) -> Column? {
  match plain(name) {
    "page" | "pageid" | "controlnumber" | "reviewnumber" => :page
    "break" | "docbreak" | "documentbreak" => :starts
    "parent" | "parentid" | "attachedto" => :parent
    "decision" | "coding" => :decision
    "reviewer" | "reviewedby" => :reviewer
    "reason" | "basis" => :reason
    "private" | "privatefields" => :private
    else => :detail(try field_named(name))
  }
}

fn field_named(name: Str) -> Field? {
  match plain(name) {
    "title" | "subject" => :title
    "date" | "sent" => :date
    "from" | "author" => :from
    "to" | "recipients" => :to
    "custodian" => :custodian
    else => none
  }
}

pub fn read_break(cell: Str) -> Bool? {
  match plain(cell) {
    "y" | "yes" | "x" | "1" | "true" => true
    "" | "n" | "no" | "0" | "false" => false
    else => none
  }
}

pub fn read_decision(cell: Str) -> Decision? {
  match plain(cell) {
    "produce" | "responsive" | "relevant" => :produce
    "redact" | "redacted" | "partlyprivileged" => :redact
    "withhold" | "withheld" | "privileged" => :withhold
    "leaveout" | "notrelevant" | "notresponsive" | "nonresponsive" => :leave_out
    else => none
  }
}

// Reads a list such as "title; to". One unknown name spoils it, since skipping a misspelled name
// would let that field out.
pub fn read_private(cell: Str) -> List<Field>? {
  var fields = List<Field>()
  for name in cell.replace(";", " ").replace(",", " ").replace("|", " ").words() {
    if plain(name) == "all" { fields.extend(Field.all) } else { fields.push(try field_named(name)) }
  }

  fields
}
