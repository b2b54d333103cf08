// Stage 5 turns each document into an item to hand over: its own pages, some of which may be
// redacted, or one placeholder sheet. Everything that leaves the page is written from items, and an
// item never holds private text.
import json { Json }
import ./details { Details, Field }
import ./documents { Document }
import ./families { Member }

pub const private_mark = "[Private]"

pub data Placeholder { reason: Text, private: List<Field> }

// `covers` says, for each of the item's pages, whether it has something blacked out.
pub data Redaction { covers: List<Bool>, reason: Text, private: List<Field> }

// `pages`, `family` and `parent` are review numbers, which stay on our side.
pub type Item {
  pub readonly pages: List<Text>,
  pub readonly family: Text,
  pub readonly parent: Text?,
  pub readonly details: Details,
  pub readonly placeholder: Placeholder?,
  pub readonly redaction: Redaction? = none,
} where pages.size > 0
  claim if @placeholder is some(sheet) {
    every field in sheet.private { @details.get(field).is_empty() }
  }
  claim if @redaction is some(cuts) {
    @placeholder is none
      and cuts.covers.size == @pages.size
      and cuts.covers.has(true)
      and every field in cuts.private { @details.get(field).is_empty() }
  }

pub Item is Json

pub fn Item.produced(member: Member, family: Str) -> Item {
  claim result.placeholder is none and result.redaction is none
  claim result.pages == member.document.page_ids()

  document = member.document
  Item {
    pages: document.page_ids(),
    family,
    parent: member.parent,
    details: document.details(),
    placeholder: none,
  }
}

// `also_private` adds to the reviewers' marks, and nothing can take one of theirs away.
pub fn Item.withheld(member: Member, family: Str, reason: Str, also_private: [Field]) -> Item {
  claim result.placeholder is not none and result.pages == member.document.page_ids()
  claim every field: Field {
    result.is_private(field)
      == (also_private.has(field) or any page in member.document.pages { page.private.has(field) })
  }

  claim every field: Field {
    result.details.get(field)
      == if result.is_private(field) { "" } else { member.document.details().get(field) }
  }

  document = member.document
  private = private_of(document, also_private)
  Item {
    pages: document.page_ids(),
    family,
    parent: member.parent,
    details: document.details().without(private),
    placeholder: Placeholder { reason, private },
  }
}

// Every page goes, and those in `pages` are redacted. The fields are kept as a withheld item's are.
pub fn Item.redacted(
  member: Member,
  family: Str,
  pages: [Text],
  reason: Str,
  also_private: [Field],
) -> Item {
  require any page in member.document.pages { pages.has(page.id) }
  claim result.redaction is not none and result.pages == member.document.page_ids()
  claim every offset, page in result.pages { result.redacts(offset) == pages.has(page) }
  claim every field: Field {
    result.is_private(field)
      == (also_private.has(field) or any page in member.document.pages { page.private.has(field) })
  }

  claim every field: Field {
    result.details.get(field)
      == if result.is_private(field) { "" } else { member.document.details().get(field) }
  }

  document = member.document
  private = private_of(document, also_private)
  wanted = Set.of(pages)
  Item {
    pages: document.page_ids(),
    family,
    parent: member.parent,
    details: document.details().without(private),
    placeholder: none,
    redaction: Redaction {
      covers: document.pages.map(page => wanted.has(page.id)),
      reason,
      private,
    },
  }
}

fn private_of(document: Document, also_private: [Field]) -> List<Field> {
  Field.all.filter(field => document.is_marked_private(field) or also_private.has(field))
}

pub fn Item.id(self) -> Str { @pages[0] }

pub fn Item.is_withheld(self) -> Bool { @placeholder is not none }

pub fn Item.is_redacted(self) -> Bool { @redaction is not none }

// Only such an item has a reason or private fields.
pub fn Item.keeps_back(self) -> Bool { @is_withheld() or @is_redacted() }

// Whether the page at this offset in `pages` is redacted.
pub fn Item.redacts(self, offset: Int) -> Bool {
  require 0 <= offset < @pages.size

  @redaction is some(cuts) and cuts.covers[offset]
}

pub fn Item.reason(self) -> Str {
  if @placeholder is some(sheet) { return sheet.reason }
  if @redaction is some(cuts) { cuts.reason } else { "" }
}

pub fn Item.heads_family(self) -> Bool { @id() == @family }

pub fn Item.is_parent_of(self, other: Item) -> Bool {
  other.parent == @id() and other.family == @family
}

pub fn Item.is_private(self, field: Field) -> Bool {
  (@placeholder is some(sheet) and sheet.private.has(field))
    or (@redaction is some(cuts) and cuts.private.has(field))
}

// How many new numbers it takes.
pub fn Item.sheet_count(self) -> Size {
  if @is_withheld() { 1 } else { @pages.size }
}

// What the other side reads for a field.
pub fn Item.shown(self, field: Field) -> Str {
  if @is_private(field) { private_mark } else { @details.get(field) }
}

// A family's items, which are numbered and boxed as one.
pub data Bundle { items: List<Item>, missing_parent: Text? = none }
  where items.size > 0
    and items[0].heads_family()
    and items.all(item => item.family == items[0].family)
    and items.all(item => item.parent is none or items.any(other => other.is_parent_of(item)))

pub fn Bundle.sheet_count(self) -> Int { @items.sum(item => item.sheet_count()) }

// The reasons that reviewers gave for withholding or redacting a document, each of them once.
pub fn reviewers_reason(document: Document) -> Text {
  var reasons = List<Text>()
  for vote in document.votes() {
    if vote.keeps_back() and not vote.reason.is_empty() and not reasons.has(vote.reason) {
      reasons.push(vote.reason)
    }
  }

  reasons.join("; ")
}
