// Says how a document differs from what was delivered, and which of its numbers to ask for back.
import ./conflicts { pages_to_redact }
import ./details { Field }
import ./documents { Document }
import ./history { History }
import ./items { Item }
import ./ruling_rules { went_as_reviewed_spec }
import ./volumes { Entry }

pub table Change | text: Str                                      | is_exposure: Bool {
  added          | "is new to this family"                        | false
  withheld       | "was produced, but is now withheld"            | true
  recalled       | "was produced, but is now left out"            | true
  redacted       | "showed in full a page that's now redacted"    | true
  rest_withheld  | "was redacted, but is now withheld"            | true
  rest_recalled  | "was redacted, but is now left out"            | true
  dropped        | "had a placeholder, but is now left out"       | false
  made_private   | "has a delivered field that's now private"     | true
  released       | "was withheld, but is now to be produced"      | false
  part_released  | "was withheld, but is now to be redacted"      | false
  unredacted     | "had a redaction that's now lifted"            | false
  repaged        | "has other pages than it had"                  | false
  moved          | "has another parent than it had"               | false
  redescribed    | "has other details than it had"                | false
  left_behind    | "was left behind when its family was reissued" | false
}

// `now` is none for a document that's left out.
pub fn change_between(was: read Item?, now: Item?) -> Change? {
  claim (result is none) == (was == now)

  if was == now { return none }
  before = was else return :added
  after = now else {
    if before.is_withheld() { return :dropped }
    return if before.is_redacted() { :rest_recalled } else { :recalled }
  }

  if not before.is_withheld() {
    if after.is_withheld() {
      return if before.is_redacted() { :rest_withheld } else { :withheld }
    }

    if uncovers(before, after) { return :redacted }
  }

  if Field.all.any(field => after.is_private(field) and not before.details.get(field).is_empty()) {
    return :made_private
  }

  if before.is_withheld() and not after.is_withheld() {
    return if after.is_redacted() { :part_released } else { :released }
  }

  if before.pages != after.pages { return :repaged }
  if uncovers(after, before) { return :unredacted }
  if before.parent != after.parent or before.family != after.family { :moved } else { :redescribed }
}

spec fn has_redacted(item: Item, page: Str) -> Bool {
  any offset, own in item.pages { own == page and item.redacts(offset) }
}

fn redacted_pages(item: Item) -> Set<Text> {
  claim every page: Text { result.has(page) == has_redacted(item, page) }

  var found = Set<Text>()
  for offset, page in item.pages {
    if item.redacts(offset) { found.add(page) }
  }

  found
}

// Whether `item` has a page that `other` redacts, and that it doesn't.
fn uncovers(item: Item, other: Item) -> Bool {
  if not other.is_redacted() { return false }
  (ours, theirs) = (redacted_pages(item), redacted_pages(other))
  item.pages.any(page => theirs.has(page) and not ours.has(page))
}

// From the least grave to the most.
type Gravity = unchanged | harmless | exposure

fn gravity(was: Item, now: Item?) -> Gravity {
  change = change_between(was, now) else return :unchanged
  if change.is_exposure { :exposure } else { :harmless }
}

// A document's pages may have gone out in several. This is the one that differs most gravely from
// what they are `now`.
pub fn gravest_entry(history: History, pages: [Text], now: Item?) -> read Entry? {
  from history
  claim (result is none) == every page in pages { not history.has(page) }
  claim result is none or any page in pages { history.entry_of(page) == result }
  claim every page in pages {
    if history.entry_of(page) is some(entry) and result is some(found) {
      Int(gravity(found.item, now)) >= Int(gravity(entry.item, now))
    }
  }

  entries = history.latest_entries(pages)
  entries[try entries.find_max_by(entry => Int(gravity(entry.item, now)))]
}

// The numbers of all the delivered documents that give away something of these pages, as they're
// to be `now`.
pub fn to_ask_back(history: History, pages: [Text], now: Item?) -> List<Int> {
  claim every number: Int {
    result.has(number) == any family in history.families { is_exposed(number, family, pages, now) }
  }

  wanted = Set.of(pages)
  var numbers = List<Int>()
  for family in history.families {
    spec before = numbers
    for at, entry in family {
      invariant every number: Int {
        numbers.has(number) == (before.has(number) or is_exposed(number, family[..at], pages, now))
      }

      if entry.item.pages.any(page => wanted.has(page)) and gives_away(entry.item, now) {
        numbers.push(entry.first)
      }
    }
  }

  numbers
}

spec fn is_exposed(number: Int, entries: [Entry], pages: [Text], now: Item?) -> Bool {
  any entry in entries {
    entry.first == number
      and gives_away(entry.item, now)
      and any page in entry.item.pages { pages.has(page) }
  }
}

// Whether it showed more of its pages than is to go now, or a field that's now private.
fn gives_away(was: Item, now: Item?) -> Bool {
  claim result
    == if now is some(item) {
      (not was.is_withheld()
          and (item.is_withheld()
            or any page in was.pages { has_redacted(item, page) and not has_redacted(was, page) }))
        or any field: Field { item.is_private(field) and was.details.get(field) != "" }
    } else {
      not was.is_withheld()
    }

  change_between(was, now) is some(change) and change.is_exposure
}

// Whether following the reviewers would send the document just as it last went.
pub fn went_as_reviewed(history: History, document: Document) -> Bool {
  claim result == went_as_reviewed_spec(history, document)

  pages = document.page_ids()
  objected = Set.of(pages_to_redact(document))
  pages.all(page => history.has(page)) and history.latest_entries(pages).all(entry => {
    item = entry.item
    not item.is_withheld()
      and item.pages == pages
      and List.filled_by(pages.size, offset => item.redacts(offset))
        == pages.map(page => objected.has(page))
  })
}
