// What the coordinator has decided. It's kept by review number, so it outlasts a new export.
import json { Json }
import ./details { Field }
import ./documents { Document }
import ./rulings { Ruling }

pub type Capacity = Int where it >= 1, "A volume holds at least one page."

pub data Choices {
  // The latest ruling on each document, and the lapsed ones that those replaced, oldest first.
  rulings: Map<Text, Ruling> = Map(),
  replaced: List<Ruling> = [],
  // These two are by page, so that they survive if a document's breaks are corrected.
  private: Map<Text, List<Field>> = Map(),
  reasons: Map<Text, Text> = Map(),
  // The families that may go without their missing parent, and those to deliver afresh.
  standalone: Set<Text> = Set(),
  reissues: Set<Text> = Set(),
  capacity: Capacity = 500,
  // Whether the next delivery fills its attachments' blank details from their emails.
  fills_blanks: Bool = false,
}

pub Choices is Json

pub fn Choices.is_private(self, document: Document, field: Field) -> Bool {
  document.pages.any(page => @private.get(page.id) is some(fields) and fields.has(field))
}

pub spec fn Choices.has_tick(self, page: Str, field: Field) -> Bool {
  @private.get(page) is some(fields) and fields.has(field)
}

pub fn Choices.set_private(edit self, pages: [Text], field: Field, is_private: Bool) {
  // It changes that field on each of those pages, and no other tick.
  claim every page: Text, named: Field {
    @has_tick(page, named)
      == if pages.has(page) and named == field {
        is_private
      } else {
        (old self).has_tick(page, named)
      }
  }

  for done, page in pages {
    invariant every other: Text, named: Field {
      @has_tick(other, named)
        == if pages[..done].has(other) and named == field {
          is_private
        } else {
          (old self).has_tick(other, named)
        }
    }

    edit fields = @private.get_or_insert(page, [])
    fields.retain(other => other != field)
    if is_private { fields.push(field) }
  }
}

pub fn Choices.reason_for(self, document: Document) -> read Text? {
  from self

  page = try document.pages.first_where(it => @reasons.has(it.id))
  @reasons.get(page.id)
}

// An empty reason goes back to the reviewers' own.
pub fn Choices.set_reason(edit self, pages: [Text], reason: Str) {
  for page in pages {
    if reason.is_empty() { _ = @reasons.swap_remove(page) } else { @reasons[page] = reason }
  }
}
