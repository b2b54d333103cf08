// Looks up what was last delivered for a review page.
import ./details { Field }
import ./documents { Document }
import ./hidden { Marks }
import ./ledger { Ledger, entries_of }
import ./volumes { Entry }

pub type History {
  pub readonly families: List<List<Entry>> = [],
  // For each page, the family that it last went out in, and its position there.
  pub readonly places: Map<Text, (Int, Int)> = Map(),
  // The fields that any delivery had as private when it was locked.
  pub readonly private: Marks = Marks(),
}
  claim every page, place in @places {
    0 <= place.0 < @families.size
      and 0 <= place.1 < @families[place.0].size
      and @families[place.0][place.1].item.pages.has(page)
  }

// The last of these documents that has the page.
pub spec fn latest(entries: [Entry], page: Str) -> Entry? {
  claim (result is none) == every entry in entries { not entry.item.pages.has(page) }
  claim if result is some(entry) { entries.has(entry) and entry.item.pages.has(page) }

  last = entries.last() else return none
  if last.item.pages.has(page) { last } else { latest(entries[..entries.size - 1], page) }
}

// Whether the page's field was private in one of these documents, at this number or a later one.
pub spec fn went_private(entries: [Entry], page: Str, field: Field, number: Int) -> Bool {
  any entry in entries {
    entry.item.pages.has(page) and entry.item.is_private(field) and number <= entry.first
  }
}

// Each lookup gives what a search of these documents would.
pub spec fn History.tells_of(self, entries: [Entry]) -> Bool {
  (every page: Text { @entry_of(page) == latest(entries, page) })
    and every page: Text, field: Field, number: Int {
      @private.hides(page, field, number) == went_private(entries, page, field, number)
    }
}

pub fn History.of(ledger: Ledger) -> History {
  claim result.tells_of(entries_of(ledger.delivered))
  claim result.families == ledger.delivered.flat_map(box => box.volume.runs())

  var history = History {}
  for done, box in ledger.delivered {
    spec before = ledger.delivered[..done]

    invariant history.tells_of(entries_of(before))
    invariant history.families == before.flat_map(it => it.volume.runs())

    families = box.volume.families()
    for count, family in families {
      invariant history.tells_of(entries_of(before) + families[..count].flat_map(run => run))
      invariant history.families == before.flat_map(it => it.volume.runs()) + families[..count]

      spec earlier = entries_of(before) + families[..count].flat_map(run => run)
      spec was = history
      history.add(family)
      proof goes_on(was, history, earlier, family)
    }
  }

  history
}

spec fn has_added(before: History, after: History, more: [Entry]) -> Bool {
  (every page: Text {
    after.entry_of(page)
      == if latest(more, page) is some(entry) { some(entry) } else { before.entry_of(page) }
  })
    and every page: Text, field: Field, number: Int {
      after.private.hides(page, field, number)
        == (before.private.hides(page, field, number) or went_private(more, page, field, number))
    }
}

proof fn latest_of_both(earlier: [Entry], more: [Entry], page: Str) {
  claim latest(earlier + more, page)
    == if latest(more, page) is some(entry) { some(entry) } else { latest(earlier, page) }
  decreases more.size

  if more.size > 0 { latest_of_both(earlier, more[..more.size - 1], page) }
}

proof fn goes_on(before: History, after: History, earlier: [Entry], more: [Entry]) {
  require before.tells_of(earlier) and has_added(before, after, more)
  claim after.tells_of(earlier + more)

  prove every page: Text { after.entry_of(page) == latest(earlier + more, page) } by {
    latest_of_both(earlier, more, page)
  }
}

fn History.add(edit self, family: [Entry]) {
  claim @families == old @families + [family]
  claim has_added(old self, self, family)

  @families.push(family.list())
  for position, entry in family {
    invariant has_added(old self, self, family[..position])

    @note(entry, position)
  }
}

// Notes an entry of the last family as the latest for each of its pages.
fn History.note(edit self, entry: Entry, position: Int) {
  proved require @families.size > 0 and @families[@families.size - 1].get(position) == entry
  claim @families == old @families
  claim every page: Text {
    @entry_of(page)
      == if entry.item.pages.has(page) { some(entry) } else { (old self).entry_of(page) }
  }

  claim every page: Text, field: Field, number: Int {
    @private.hides(page, field, number)
      == ((old @private).hides(page, field, number)
        or (entry.item.pages.has(page) and entry.item.is_private(field) and number <= entry.first))
  }

  for page in entry.item.pages { @places[page] = (@families.size - 1, position) }
  if entry.item.grounds() is some(grounds) {
    @private.add_all(entry.item.pages, grounds.private, entry.first)
  }
}

pub fn History.has(self, page: Str) -> Bool {
  claim result == (@entry_of(page) is not none)

  @places.has(page)
}

pub fn History.entry_of(self, page: Str) -> read Entry? {
  (family, position) = try @places.get(page)
  @families[family][position]
}

// The documents that these pages last went out in, each of them once.
pub fn History.latest_entries(self, pages: [Text]) -> List<read Entry> {
  from self
  claim every entry in result {
    any page in pages { @entry_of(page) == entry }
  }

  claim every page in pages {
    if @entry_of(page) is some(entry) { result.has(entry) }
  }

  var seen = Set<(Int, Int)>(), found = List<read Entry>()
  for done, page in pages {
    invariant every other in pages[..done] {
      if @entry_of(other) is some(entry) { found.has(entry) }
    }

    invariant every _, place in @places {
      if seen.has(place) { found.has(@families[place.0][place.1]) }
    }

    place = @places.get(page) else continue
    if seen.add(place) { found.push(@families[place.0][place.1]) }
  }

  found
}

pub fn History.was_private(self, document: Document, field: Field) -> Bool {
  claim every page in document.pages {
    every number: Int {
      if @private.hides(page.id, field, number) { result }
    }
  }

  @private.covers(document, field)
}

// The position in `families` of the one that the page last went out in.
pub fn History.family_of(self, page: Str) -> Int? {
  claim (result is none) == (@entry_of(page) is none)
  claim if result is some(family) and @entry_of(page) is some(entry) {
    0 <= family < @families.size and @families[family].has(entry)
  }

  @places.get(page)?.0
}

// Every page that went out in a family with one of these.
pub fn History.relatives(self, pages: [Text]) -> List<Text> {
  claim every other: Text {
    result.has(other) == any page in pages {
      @family_of(page) is some(family) and has_page(@families[family], other)
    }
  }

  found = Set.of(pages.filter_map(page => @family_of(page)))
  var relatives = List<Text>()
  for family in found {
    invariant every other: Text {
      relatives.has(other)
        == any done in found { not _rest.has(done) and has_page(@families[done], other) }
    }

    relatives.extend(pages_of(@families[family]))
  }

  relatives
}

pub spec fn has_page(entries: [Entry], page: Str) -> Bool {
  any entry in entries { entry.item.pages.has(page) }
}

fn pages_of(family: [Entry]) -> List<Text> {
  claim every page: Text { result.has(page) == has_page(family, page) }

  family.flat_map(entry => entry.item.pages)
}
