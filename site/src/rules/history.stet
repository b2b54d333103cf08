// Looks up what was last delivered for a review page, and says how an item differs from that.
import ./details { Field }
import ./documents { Document }
import ./hidden { Marks }
import ./items { Item }
import ./ledger { Ledger }
import ./volumes { Entry }

pub type History {
  families: List<List<Entry>> = [],
  places: Map<Text, (Int, Int)> = Map(),
  // The fields that any delivery had as private when it was locked.
  pub readonly private: Marks = Marks(),
}

pub fn History.of(ledger: Ledger) -> History {
  var history = History {}
  for box in ledger.delivered {
    for family in box.volume.families() {
      for position, entry in family {
        for page in entry.item.pages {
          history.places[page] = (history.families.size, position)
          if entry.item.placeholder is some(sheet) {
            for field in sheet.private { history.private.add(page, field, entry.first) }
          }
        }
      }

      history.families.push(family.list())
    }
  }

  history
}

pub fn History.has(self, page: Str) -> Bool { @places.has(page) }

pub fn History.entry_of(self, page: Str) -> read Entry? {
  (family, position) = try @places.get(page)
  @families[family][position]
}

// The entry for the first of these pages that has been delivered.
pub fn History.first_entry(self, pages: [Text]) -> read Entry? {
  @entry_of(try pages.first_where(page => @has(page)))
}

pub fn History.was_private(self, document: Document, field: Field) -> Bool {
  @private.covers(document, field)
}

// Every page that went out in a family with one of these.
pub fn History.relatives(self, pages: [Text]) -> List<Text> {
  var relatives = List<Text>()
  for family in Set.of(pages.filter_map(page => @places.get(page)?.0)) {
    for entry in @families[family] { relatives.extend(entry.item.pages) }
  }

  relatives
}

pub table Change | text: Str                                  | is_exposure: Bool {
  added          | "is new to this family"                    | false
  withheld       | "was produced, but is now withheld"        | true
  recalled       | "was produced, but is now left out"        | true
  dropped        | "had a placeholder, but is now left out"   | false
  made_private   | "has a delivered field that's now private" | true
  released       | "was withheld, but is now to be produced"  | false
  repaged        | "has other pages than it had"              | false
  moved          | "has another parent than it had"           | false
  redescribed    | "has other details than it had"            | false
}

// `now` is none for a document that's left out.
pub fn change_between(was: Item?, now: Item?) -> Change? {
  claim (result is none) == (was == now)

  if was == now { return none }
  before = was else return :added
  after = now else return if before.is_withheld() { :dropped } else { :recalled }
  if after.is_withheld() and not before.is_withheld() { return :withheld }
  if Field.all.any(field => after.is_private(field) and not before.details.get(field).is_empty()) {
    return :made_private
  }

  if before.is_withheld() and not after.is_withheld() { return :released }
  if before.pages != after.pages { return :repaged }
  if before.parent != after.parent or before.family != after.family { :moved } else { :redescribed }
}
