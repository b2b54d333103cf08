// Looks up what was last delivered for a review page, and says how an item differs from that.
import ./conflicts { is_objected_to, pages_to_redact }
import ./details { Field }
import ./documents { Document }
import ./hidden { Marks }
import ./items { Item }
import ./ledger { Ledger, entries_of }
import ./volumes { Entry }

pub type History {
  pub readonly families: List<List<Entry>> = [],
  places: Map<Text, (Int, Int)> = Map(),
  // The fields that any delivery had as private when it was locked.
  pub readonly private: Marks = Marks(),
}
  claim every page, place in @places {
    0 <= place.0 < @families.size
      and 0 <= place.1 < @families[place.0].size
      and @families[place.0][place.1].item.pages.has(page)
  }

// The last of these documents that has the page.
pub spec fn latest(entries: [Entry], page: Str) -> Entry? {
  claim (result is none) == every entry in entries { not entry.item.pages.has(page) }
  claim if result is some(entry) { entries.has(entry) and entry.item.pages.has(page) }

  last = entries.last() else return none
  if last.item.pages.has(page) { last } else { latest(entries[..entries.size - 1], page) }
}

// Whether the page's field was private in one of these documents, at this number or a later one.
pub spec fn went_private(entries: [Entry], page: Str, field: Field, number: Int) -> Bool {
  any entry in entries {
    entry.item.pages.has(page) and entry.item.is_private(field) and number <= entry.first
  }
}

// Each lookup gives what a search of these documents would.
pub spec fn History.tells_of(self, entries: [Entry]) -> Bool {
  (every page: Text { @entry_of(page) == latest(entries, page) })
    and every page: Text, field: Field, number: Int {
      @private.hides(page, field, number) == went_private(entries, page, field, number)
    }
}

pub fn History.of(ledger: Ledger) -> History {
  claim result.tells_of(entries_of(ledger.delivered))
  claim result.families == ledger.delivered.flat_map(box => box.volume.runs())

  var history = History {}
  for done, box in ledger.delivered {
    spec before = ledger.delivered[..done]

    invariant history.tells_of(entries_of(before))
    invariant history.families == before.flat_map(it => it.volume.runs())

    families = box.volume.families()
    for count, family in families {
      invariant history.tells_of(entries_of(before) + families[..count].flat_map(run => run))
      invariant history.families == before.flat_map(it => it.volume.runs()) + families[..count]

      spec earlier = entries_of(before) + families[..count].flat_map(run => run)
      spec was = history
      history.add(family)
      proof goes_on(was, history, earlier, family)
    }
  }

  history
}

spec fn has_added(before: History, after: History, more: [Entry]) -> Bool {
  (every page: Text {
    after.entry_of(page)
      == if latest(more, page) is some(entry) { some(entry) } else { before.entry_of(page) }
  })
    and every page: Text, field: Field, number: Int {
      after.private.hides(page, field, number)
        == (before.private.hides(page, field, number) or went_private(more, page, field, number))
    }
}

proof fn latest_of_both(earlier: [Entry], more: [Entry], page: Str) {
  claim latest(earlier + more, page)
    == if latest(more, page) is some(entry) { some(entry) } else { latest(earlier, page) }
  decreases more.size

  if more.size > 0 { latest_of_both(earlier, more[..more.size - 1], page) }
}

proof fn goes_on(before: History, after: History, earlier: [Entry], more: [Entry]) {
  require before.tells_of(earlier) and has_added(before, after, more)
  claim after.tells_of(earlier + more)

  prove every page: Text { after.entry_of(page) == latest(earlier + more, page) } by {
    latest_of_both(earlier, more, page)
  }
}

fn History.add(edit self, family: [Entry]) {
  claim @families == old @families + [family]
  claim has_added(old self, self, family)

  @families.push(family.list())
  for position, entry in family {
    invariant has_added(old self, self, family[..position])

    @note(entry, position)
  }
}

// Notes an entry of the last family as the latest for each of its pages.
fn History.note(edit self, entry: Entry, position: Int) {
  proved require @families.size > 0 and @families[@families.size - 1].get(position) == entry
  claim @families == old @families
  claim every page: Text {
    @entry_of(page)
      == if entry.item.pages.has(page) { some(entry) } else { (old self).entry_of(page) }
  }

  claim every page: Text, field: Field, number: Int {
    @private.hides(page, field, number)
      == ((old @private).hides(page, field, number)
        or (entry.item.pages.has(page) and entry.item.is_private(field) and number <= entry.first))
  }

  for page in entry.item.pages { @places[page] = (@families.size - 1, position) }
  if entry.item.placeholder is some(sheet) {
    @private.add_all(entry.item.pages, sheet.private, entry.first)
  } else if entry.item.redaction is some(cuts) {
    @private.add_all(entry.item.pages, cuts.private, entry.first)
  }
}

pub fn History.has(self, page: Str) -> Bool {
  claim result == (@entry_of(page) is not none)

  @places.has(page)
}

pub fn History.entry_of(self, page: Str) -> read Entry? {
  (family, position) = try @places.get(page)
  @families[family][position]
}

// The documents that these pages last went out in, each of them once.
fn History.latest_entries(self, pages: [Text]) -> List<read Entry> {
  from self
  claim every entry in result {
    any page in pages { @entry_of(page) == entry }
  }

  claim every page in pages {
    if @entry_of(page) is some(entry) { result.has(entry) }
  }

  var seen = Set<(Int, Int)>(), found = List<read Entry>()
  for done, page in pages {
    invariant every other in pages[..done] {
      if @entry_of(other) is some(entry) { found.has(entry) }
    }

    invariant every _, place in @places {
      if seen.has(place) { found.has(@families[place.0][place.1]) }
    }

    place = @places.get(page) else continue
    if seen.add(place) { found.push(@families[place.0][place.1]) }
  }

  found
}

// The document last went out with just these pages, and with just those redacted on which a
// reviewer now says Redact or Withhold.
pub spec fn History.has_as_reviewed(self, document: Document) -> Bool {
  every page in document.pages {
    @entry_of(page.id) is some(entry)
      and entry.item.placeholder is none
      and entry.item.pages == document.page_ids()
      and every offset, own in entry.item.pages {
        entry.item.redacts(offset) == is_objected_to(document, own)
      }
  }
}

pub fn History.went_as_reviewed(self, document: Document) -> Bool {
  claim result == @has_as_reviewed(document)

  pages = document.page_ids()
  objected = Set.of(pages_to_redact(document))
  pages.all(page => @has(page)) and @latest_entries(pages).all(entry => {
    item = entry.item
    not item.is_withheld()
      and item.pages == pages
      and List.filled_by(pages.size, offset => item.redacts(offset))
        == pages.map(page => objected.has(page))
  })
}

// A document's pages may have gone out in several. This is the one that differs most gravely from
// what they are `now`.
pub fn History.gravest_entry(self, pages: [Text], now: Item?) -> read Entry? {
  from self
  claim (result is none) == every page in pages { not @has(page) }
  claim result is none or any page in pages { @entry_of(page) == result }
  claim every page in pages {
    if @entry_of(page) is some(entry) and result is some(found) {
      gravity(found.item, now) >= gravity(entry.item, now)
    }
  }

  entries = @latest_entries(pages)
  entries[try entries.find_max_by(entry => gravity(entry.item, now))]
}

pub fn gravity(was: Item, now: Item?) -> Int {
  change = change_between(was, now) else return 0
  if change.is_exposure { 2 } else { 1 }
}

// The numbers of all the delivered documents that give away something of these pages, as they're
// to be `now`.
pub fn History.to_ask_back(self, pages: [Text], now: Item?) -> List<Int> {
  claim every number: Int {
    result.has(number) == any family in @families { is_exposed(number, family, pages, now) }
  }

  wanted = Set.of(pages)
  var numbers = List<Int>()
  for family in @families {
    spec before = numbers
    for at, entry in family {
      invariant every number: Int {
        numbers.has(number) == (before.has(number) or is_exposed(number, family[..at], pages, now))
      }

      if entry.item.pages.any(page => wanted.has(page)) and gives_away(entry.item, now) {
        numbers.push(entry.first)
      }
    }
  }

  numbers
}

spec fn is_exposed(number: Int, entries: [Entry], pages: [Text], now: Item?) -> Bool {
  any entry in entries {
    entry.first == number
      and gives_away(entry.item, now)
      and any page in entry.item.pages { pages.has(page) }
  }
}

spec fn has_redacted(item: Item, page: Str) -> Bool {
  any offset, own in item.pages { own == page and item.redacts(offset) }
}

fn redacted_pages(item: Item) -> Set<Text> {
  claim every page: Text { result.has(page) == has_redacted(item, page) }

  var found = Set<Text>()
  for offset, page in item.pages {
    if item.redacts(offset) { found.add(page) }
  }

  found
}

// Whether `item` has a page that `other` redacts, and that it doesn't.
fn uncovers(item: Item, other: Item) -> Bool {
  if not other.is_redacted() { return false }
  (ours, theirs) = (redacted_pages(item), redacted_pages(other))
  item.pages.any(page => theirs.has(page) and not ours.has(page))
}

// Whether it showed more of its pages than is to go now, or a field that's now private.
fn gives_away(was: Item, now: Item?) -> Bool {
  claim result
    == if now is some(item) {
      (not was.is_withheld()
          and (item.is_withheld()
            or any page in was.pages { has_redacted(item, page) and not has_redacted(was, page) }))
        or any field: Field { item.is_private(field) and was.details.get(field) != "" }
    } else {
      not was.is_withheld()
    }

  change_between(was, now) is some(change) and change.is_exposure
}

pub fn History.was_private(self, document: Document, field: Field) -> Bool {
  claim every page in document.pages {
    every number: Int {
      if @private.hides(page.id, field, number) { result }
    }
  }

  @private.covers(document, field)
}

// The position in `families` of the one that the page last went out in.
pub fn History.family_of(self, page: Str) -> Int? {
  claim (result is none) == (@entry_of(page) is none)
  claim if result is some(family) and @entry_of(page) is some(entry) {
    0 <= family < @families.size and @families[family].has(entry)
  }

  @places.get(page)?.0
}

// Every page that went out in a family with one of these.
pub fn History.relatives(self, pages: [Text]) -> List<Text> {
  claim every other: Text {
    result.has(other) == any page in pages {
      @family_of(page) is some(family) and has_page(@families[family], other)
    }
  }

  found = Set.of(pages.filter_map(page => @family_of(page)))
  var relatives = List<Text>()
  for family in found {
    invariant every other: Text {
      relatives.has(other)
        == any done in found { not _rest.has(done) and has_page(@families[done], other) }
    }

    relatives.extend(pages_of(@families[family]))
  }

  relatives
}

pub spec fn has_page(entries: [Entry], page: Str) -> Bool {
  any entry in entries { entry.item.pages.has(page) }
}

fn pages_of(family: [Entry]) -> List<Text> {
  claim every page: Text { result.has(page) == has_page(family, page) }

  family.flat_map(entry => entry.item.pages)
}

// An attachment that went out without its parent, by its review number and its delivered one.
pub data SentAhead { id: Text, number: Int }

// The attachment that the page last went out in, if that was ahead of a parent that has yet to go.
pub spec fn History.sent_ahead(self, page: Str, parent: Str) -> SentAhead? {
  entry = @entry_of(page) else return none
  if entry.missing_parent != parent or @entry_of(parent) is not none { return none }
  SentAhead { id: entry.item.pages[0], number: entry.first }
}

// For each page that has yet to go, the attachments that last went out ahead of it, and that the
// export doesn't have in full.
pub fn History.awaited(self, exported: Set<Text>) -> Map<Text, Set<SentAhead>> {
  claim every parent: Text, sent: SentAhead {
    (result.get(parent) is some(all) and all.has(sent))
      == any page: Text { not exported.has(page) and @sent_ahead(page, parent) == sent }
  }

  var found = Map<Text, Set<SentAhead>>()
  for page, place in @places {
    invariant every parent: Text, sent: SentAhead {
      (found.get(parent) is some(all) and all.has(sent)) == any done: Text {
        not _rest.has(done) and not exported.has(done) and @sent_ahead(done, parent) == sent
      }
    }

    entry = @families[place.0][place.1]
    if entry.missing_parent is some(parent) and not @has(parent) and not exported.has(page) {
      found.get_or_insert(parent, Set()).add(SentAhead { id: entry.item.id(), number: entry.first })
    }
  }

  found
}

pub table Change | text: Str                                      | is_exposure: Bool {
  added          | "is new to this family"                        | false
  withheld       | "was produced, but is now withheld"            | true
  recalled       | "was produced, but is now left out"            | true
  redacted       | "showed in full a page that's now redacted"    | true
  rest_withheld  | "was redacted, but is now withheld"            | true
  rest_recalled  | "was redacted, but is now left out"            | true
  dropped        | "had a placeholder, but is now left out"       | false
  made_private   | "has a delivered field that's now private"     | true
  released       | "was withheld, but is now to be produced"      | false
  part_released  | "was withheld, but is now to be redacted"      | false
  unredacted     | "had a redaction that's now lifted"            | false
  repaged        | "has other pages than it had"                  | false
  moved          | "has another parent than it had"               | false
  redescribed    | "has other details than it had"                | false
  left_behind    | "was left behind when its family was reissued" | false
}

// `now` is none for a document that's left out.
pub fn change_between(was: read Item?, now: Item?) -> Change? {
  claim (result is none) == (was == now)

  if was == now { return none }
  before = was else return :added
  after = now else {
    if before.is_withheld() { return :dropped }
    return if before.is_redacted() { :rest_recalled } else { :recalled }
  }

  if not before.is_withheld() {
    if after.is_withheld() {
      return if before.is_redacted() { :rest_withheld } else { :withheld }
    }

    if uncovers(before, after) { return :redacted }
  }

  if Field.all.any(field => after.is_private(field) and not before.details.get(field).is_empty()) {
    return :made_private
  }

  if before.is_withheld() and not after.is_withheld() {
    return if after.is_redacted() { :part_released } else { :released }
  }

  if before.pages != after.pages { return :repaged }
  if uncovers(after, before) { return :unredacted }
  if before.parent != after.parent or before.family != after.family { :moved } else { :redescribed }
}
