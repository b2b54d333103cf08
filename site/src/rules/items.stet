// Stage 5 turns each document into an item to hand over: its own pages, or one placeholder sheet.
// Everything that leaves the page is written from items, and an item never holds private text.
import json { Json }
import ./details { Details, Field }
import ./documents { Document }
import ./families { Member }

pub const private_mark = "[Private]"

pub data Placeholder { reason: Text, private: List<Field> }

// `pages`, `family` and `parent` are review numbers, which stay on our side.
pub type Item {
  pub readonly pages: List<Text>,
  pub readonly family: Text,
  pub readonly parent: Text?,
  pub readonly details: Details,
  pub readonly placeholder: Placeholder?,
} where pages.size > 0
  claim if @placeholder is some(sheet) {
    every field in sheet.private { @details.get(field).is_empty() }
  }

pub Item is Json

pub fn Item.produced(member: Member, family: Str) -> Item {
  claim result.placeholder is none and result.pages == member.document.page_ids()

  document = member.document
  Item {
    pages: document.page_ids(),
    family,
    parent: member.parent,
    details: document.details(),
    placeholder: none,
  }
}

// `also_private` adds to the reviewers' marks, and nothing can take one of theirs away.
pub fn Item.withheld(member: Member, family: Str, reason: Str, also_private: [Field]) -> Item {
  claim result.placeholder is not none and result.pages == member.document.page_ids()
  claim every field: Field {
    result.is_private(field)
      == (also_private.has(field) or any page in member.document.pages { page.private.has(field) })
  }

  claim every field: Field {
    result.details.get(field)
      == if result.is_private(field) { "" } else { member.document.details().get(field) }
  }

  document = member.document
  private = Field.all.filter(field => document.is_marked_private(field) or also_private.has(field))
  known = document.details()
  Item {
    pages: document.page_ids(),
    family,
    parent: member.parent,
    details: Details.by(field => if private.has(field) { "" } else { known.get(field) }),
    placeholder: Placeholder { reason, private },
  }
}

pub fn Item.id(self) -> Str { @pages[0] }

pub fn Item.is_withheld(self) -> Bool { @placeholder is not none }

pub fn Item.heads_family(self) -> Bool { @id() == @family }

pub fn Item.is_parent_of(self, other: Item) -> Bool {
  other.parent == @id() and other.family == @family
}

pub fn Item.is_private(self, field: Field) -> Bool {
  @placeholder is some(sheet) and sheet.private.has(field)
}

// How many new numbers it takes.
pub fn Item.sheet_count(self) -> Size {
  if @is_withheld() { 1 } else { @pages.size }
}

// What the other side reads for a field.
pub fn Item.shown(self, field: Field) -> Str {
  if @is_private(field) { private_mark } else { @details.get(field) }
}

// A family's items, which are numbered and boxed as one.
pub data Bundle { items: List<Item>, missing_parent: Text? = none }
  where items.size > 0
    and items[0].heads_family()
    and items.all(item => item.family == items[0].family)
    and items.all(item => item.parent is none or items.any(other => other.is_parent_of(item)))

pub fn Bundle.sheet_count(self) -> Int { @items.sum(item => item.sheet_count()) }

// The reasons that reviewers gave for withholding a document, each of them once.
pub fn reviewers_reason(document: Document) -> Text {
  var reasons = List<Text>()
  for vote in document.votes() {
    if vote.decision == :withhold and not vote.reason.is_empty() and not reasons.has(vote.reason) {
      reasons.push(vote.reason)
    }
  }

  reasons.join("; ")
}
