// Why an export can't be read. One that has any problem is refused whole, since a page that was
// skipped or guessed at could end up in the wrong hands.
import ./columns { Column }
import ./details { Field }

pub type Fault =
  | no_pages
  | bad_quotes
  | joined_rows
  | missing_column(Column)
  | repeated_column(Column)
  | cell_count(found: Int, wanted: Int)
  | no_number
  | unknown_break(Text)
  | unknown_decision(Text)
  | unknown_private(Text)
  | contradicts(page: Text, line: Int)
  | differs(page: Text, field: Field, line: Int)
  | stray(page: Text, above: Text)
  | no_first_break
  | two_parents(first: Text, second: Text)
  | endless_links(page: Text)

pub data Problem { line: Int, fault: Fault }
pub data Refused { problems: List<Problem> }

pub fn Refused.at(line: Int, take fault: Fault) -> Refused {
  Refused { problems: [Problem { line, fault }] }
}

pub fn Fault.message(self) -> Text {
  match self {
    :no_pages => "There are no pages. Paste a row of column names, and then a row for each page."
    :bad_quotes => "A quotation mark or a line break is out of place."
    :joined_rows => "This row runs over several lines, and has enough separators for two rows. Close its quotation mark, or take the line breaks out of its cells."
    :missing_column(column) => "The first row needs a column called {column.label()}."
    :repeated_column(column) => "Two columns could be the {column.label()} column. Rename one."
    :cell_count(found, wanted) =>
      "This row has {found.with_noun("cell", "cells")}, but there are {wanted} columns."
    :no_number => "This row has no page number."
    :unknown_break(cell) => "“{cell}” isn't a document break. Write Y, or leave it blank."
    :unknown_decision(cell) =>
      "“{cell}” isn't a decision. Write Produce, Redact, Withhold or Leave out."
    :unknown_private(cell) =>
      "“{cell}” names an unknown field. Write Title, Date, From, To, Custodian or All."
    :contradicts(page, line) => "{page} is on line {line} too, with another break or parent."
    :differs(page, field, line) => "{page} is on line {line} too, with other text in {field.label}. If they're two pages, give each its own number."
    :stray(page, above) => "{page} is new, but follows a second review of {above}. Move it beside its document's first review."
    :no_first_break => "The first page has no document break, so its document may be cut off."
    :two_parents(first, second) => "This document is attached to both {first} and {second}."
    :endless_links(page) => "The links from {page} go round in a circle."
  }
}
