// Stage 5 turns each document into an item to hand over: its own pages, some of which may be
// redacted, or one placeholder sheet. Everything that leaves the page is written from items, and an
// item never holds private text.
import format { Flat }
import json { Json }
import ./details { Details, Field }
import ./documents { Document }
import ./families { Member }

pub const private_mark = "[Private]"

// A document that's withheld or redacted is "kept back". Either way, it has a reason and may have
// private fields.
pub data Grounds { reason: Text, private: List<Field> }

// `covers` says, for each of the item's pages, whether it has something blacked out. The grounds
// are saved inline, as fields beside it.
pub data Redaction { covers: List<Bool>, grounds: Flat<Grounds> }

// `pages`, `family` and `parent` are review numbers, which stay on our side.
pub type Item {
  pub readonly pages: List<Text>,
  pub readonly family: Text,
  pub readonly parent: Text?,
  pub readonly details: Details,
  pub readonly placeholder: Grounds?,
  pub readonly redaction: Redaction? = none,
} where pages.size > 0
  claim if @placeholder is some(sheet) {
    every field in sheet.private { @details.get(field).is_empty() }
  }
  claim if @redaction is some(cuts) {
    @placeholder is none
      and cuts.covers.size == @pages.size
      and cuts.covers.has(true)
      and every field in cuts.grounds.value.private { @details.get(field).is_empty() }
  }

pub Item is Json

pub fn Item.produced(member: Member, family: Str) -> Item {
  claim result.placeholder is none and result.redaction is none
  claim result.pages == member.document.page_ids()

  document = member.document
  Item {
    pages: document.page_ids(),
    family,
    parent: member.parent,
    details: document.details(),
    placeholder: none,
  }
}

// A document is kept back whole, behind a placeholder, or goes with these pages redacted.
pub type Extent = whole | pages(List<Text>)

// `also_private` adds to the reviewers' marks, and nothing can take one of theirs away.
pub fn Item.kept_back(
  member: Member,
  family: Str,
  extent: Extent,
  reason: Str,
  also_private: [Field],
) -> Item {
  require extent is not :pages(ids) or any page in member.document.pages { ids.has(page.id) }
  claim result.pages == member.document.page_ids()
  claim match extent {
    :whole => result.placeholder is not none
    :pages(ids) => result.redaction is not none
      and every offset, page in result.pages { result.redacts(offset) == ids.has(page) }
  }

  claim every field: Field {
    result.is_private(field)
      == (also_private.has(field) or any page in member.document.pages { page.private.has(field) })
  }

  claim every field: Field {
    result.details.get(field)
      == if result.is_private(field) { "" } else { member.document.details().get(field) }
  }

  document = member.document
  private = Field.all.filter(field => document.is_marked_private(field) or also_private.has(field))
  grounds = Grounds { reason, private }
  (placeholder, redaction): (Grounds?, Redaction?) = match extent {
    :whole => (grounds, none)
    :pages(ids) => (none, Redaction { covers: covers_of(document, ids), grounds: Flat(grounds) })
  }

  Item {
    pages: document.page_ids(),
    family,
    parent: member.parent,
    details: document.details().without(private),
    placeholder,
    redaction,
  }
}

fn covers_of(document: Document, redacted: [Text]) -> List<Bool> {
  wanted = Set.of(redacted)
  document.pages.map(page => wanted.has(page.id))
}

pub fn Item.id(self) -> Str { @pages[0] }

pub fn Item.is_withheld(self) -> Bool { @placeholder is not none }

pub fn Item.is_redacted(self) -> Bool { @redaction is not none }

pub fn Item.is_kept_back(self) -> Bool { @grounds() is not none }

// A withheld item's and a redacted one's are saved under different names, so look them up here.
pub fn Item.grounds(self) -> read Grounds? {
  if @redaction is some(cuts) { cuts.grounds.value } else { @placeholder }
}

// Whether the page at this offset in `pages` is redacted.
pub fn Item.redacts(self, offset: Int) -> Bool {
  require 0 <= offset < @pages.size

  @redaction is some(cuts) and cuts.covers[offset]
}

pub fn Item.reason(self) -> Str {
  if @grounds() is some(grounds) { grounds.reason } else { "" }
}

pub fn Item.heads_family(self) -> Bool { @id() == @family }

pub fn Item.is_parent_of(self, other: Item) -> Bool {
  other.parent == @id() and other.family == @family
}

pub fn Item.is_private(self, field: Field) -> Bool {
  @grounds() is some(grounds) and grounds.private.has(field)
}

// How many new numbers it takes.
pub fn Item.sheet_count(self) -> Size {
  if @is_withheld() { 1 } else { @pages.size }
}

// What the other side reads for a field.
pub fn Item.shown(self, field: Field) -> Str {
  if @is_private(field) { private_mark } else { @details.get(field) }
}

// A family's items, which are numbered and boxed as one.
pub data Bundle { items: List<Item>, missing_parent: Text? = none }
  where items.size > 0
    and items[0].heads_family()
    and items.all(item => item.family == items[0].family)
    and items.all(item => item.parent is none or items.any(other => other.is_parent_of(item)))

pub fn Bundle.sheet_count(self) -> Int { @items.sum(item => item.sheet_count()) }

// The reasons that reviewers gave for withholding or redacting a document, each of them once.
pub fn reviewers_reason(document: Document) -> Text {
  var reasons = List<Text>()
  for vote in document.votes() {
    if vote.objects() and not vote.reason.is_empty() and not reasons.has(vote.reason) {
      reasons.push(vote.reason)
    }
  }

  reasons.join("; ")
}
