// Lists the documents that are withheld, whole or in part, and haven't gone yet. It looks for their
// private text in places that no mark covers. That's only a warning, since the coordinator may mean
// it to be there.
import unicode
import ./details { Field }
import ./documents { Document }
import ./hidden { Hidden, keeps }
import ./history { History }
import ./items { Item, private_mark }
import ./ledger { Ledger }
import ./plan { Case, Outcome }
import ./reasons { Versions }
import ./reports { Reports }
import ./volumes { Entry }

// `family` is the position of its case.
pub data Withheld { document: Document, item: Item, family: Int, title_warnings: List<Text> }

pub fn list_withheld(cases: [Case]) -> List<Withheld> {
  titles = public_titles(cases)
  var found = List<Withheld>()
  for family, case in cases {
    if case.standing is :delivered | :changed { continue }
    for outcome in case.outcomes {
      if outcome.item is some(item) and item.keeps_back() {
        document = outcome.member.document
        found.push(Withheld {
          document,
          item,
          family,
          title_warnings: title_warnings(document, item, titles),
        })
      }
    }
  }

  found
}

// This searches the whole family, so it's done only for the cards that are drawn.
pub fn Withheld.warnings(self, cases: [Case], versions: Versions) -> List<Text> {
  @title_warnings + reasons.item_warnings(@item, cases[@family], versions)
}

// The same warnings for a delivery's tables, which may also give away the title of a document that
// isn't in them. A locked delivery has its own reasons, whatever the export says now.
pub fn delivery_warnings(
  ledger: Ledger,
  delivery: Int,
  tables: Reports,
  cases: [Case],
  versions: Versions,
  history: History,
  hidden: Hidden,
) -> List<Text> {
  var families = List<[Entry]>()
  for box in ledger.delivered {
    if box.delivery == delivery { families.append(box.volume.families()) }
  }

  titles = titles_in(tables)
  var repeats = reasons.row_warnings(families, reasons_in(tables), cases, versions, history, hidden)
  var found = List<Text>()
  for case in cases {
    for outcome in case.outcomes {
      document = outcome.member.document
      if outcome.item is some(item) { found.extend(title_warnings(document, item, titles)) }
      if edit repeats.get(document.id()) is some(own) {
        found.append(replace(edit own, Set()).keys())
      }
    }
  }

  found + repeats.values().flat_map(rest => rest.keys())
}

// The first review page under each new number.
fn first_pages(tables: Reports) -> Map<Text, Text> {
  var pages = Map<Text, Text>()
  for link in tables.links { _ = pages.get_or_insert(link.number, link.review_number) }
  pages
}

// Each title in the index, with the review number of the first document that shows it.
fn titles_in(tables: Reports) -> Map<Text, Text> {
  pages = first_pages(tables)
  var titles = Map<Text, Text>()
  for row in tables.index {
    _ = titles.get_or_insert(subject(row.title), pages[row.first])
  }

  titles
}

// The reasons that either log states, by their documents' review numbers.
fn reasons_in(tables: Reports) -> Map<Text, Text> {
  pages = first_pages(tables)
  var given = Map.of(tables.log, row => (pages[row.number], row.reason))
  for row in tables.redactions { given[pages[row.first]] = row.reason }
  given.retain((_, reason) => reason != reports.stated("") and reason != private_mark)
  given
}

// Adds today's marks to what has been hidden. A delivery that was locked before a mark was made may
// not have been sent yet, so its files have to respect the mark too.
pub fn hidden_now(earlier: Hidden, cases: [Case], history: History) -> Hidden {
  claim keeps(earlier.fixed, result.fixed) and keeps(earlier.own, result.own)
  claim every case in cases {
    every outcome in case.outcomes { is_recorded(outcome, history, result) }
  }

  var now = earlier
  for case in cases {
    for outcome in case.outcomes { record(edit now, outcome, history, earlier) }
  }

  now
}

pub spec fn is_recorded(outcome: Outcome, history: History, hidden: Hidden) -> Bool {
  every field: Field {
    if outcome.delivered_as is not none and is_marked(outcome, field) {
      every page in outcome.member.document.pages { is_hidden(page.id, field, history, hidden) }
    }
  }
}

// The field is hidden in the page's latest row, and so in all of them.
pub spec fn is_hidden(page: Str, field: Field, history: History, hidden: Hidden) -> Bool {
  entry = history.entry_of(page) else return true
  history.private.hides(page, field, entry.first) or hidden.hides(page, field, entry.first)
}

fn record(edit now: Hidden, outcome: Outcome, history: History, earlier: Hidden) {
  claim keeps((old now).fixed, now.fixed) and keeps((old now).own, now.own)
  claim is_recorded(outcome, history, now)

  if outcome.delivered_as is none { return }
  document = outcome.member.document
  for done, field in Field.all {
    invariant every other in Field.all[..done] {
      if is_marked(outcome, other) {
        every page in document.pages { is_hidden(page.id, other, history, now) }
      }
    }

    if is_marked(outcome, field) {
      is_own = not plan.is_fixed(document, field, history, earlier)
      record_field(edit now, document, field, is_own, history)
    }
  }
}

fn record_field(
  edit now: Hidden,
  document: Document,
  field: Field,
  is_own: Bool,
  history: History,
) {
  claim keeps((old now).fixed, now.fixed) and keeps((old now).own, now.own)
  claim every page in document.pages { is_hidden(page.id, field, history, now) }

  for page in document.pages {
    last = history.entry_of(page.id)?.first else continue

    // Most marks are in the ledger already, and storage is scarce.
    if not history.private.hides(page.id, field, last) { now.add(page.id, field, last, is_own) }
  }
}

// A mark on a document that's to be produced hides nothing.
fn is_marked(outcome: Outcome, field: Field) -> Bool {
  if outcome.verdict.decision() == some(:produce) { return false }
  outcome.member.document.is_marked_private(field)
    or (outcome.item is some(item) and item.is_private(field))
}

// Each title that the other side gets, with the first document that shows it.
fn public_titles(cases: [Case]) -> Map<Text, Text> {
  var titles = Map<Text, Text>()
  for case in cases {
    for outcome in case.outcomes {
      if outcome.item is some(item) {
        _ = titles.get_or_insert(subject(item.details.title), item.id())
      }
    }
  }

  titles
}

// A title without its case, or the marks of replies and forwards.
fn subject(title: Str) -> Text {
  var rest = unicode.lower(title)
  while rest.cut(':') is ("re" | "fw" | "fwd", some(after)) { rest = after.trim() }
  rest
}

fn title_warnings(document: Document, item: Item, titles: Map<Text, Text>) -> List<Text> {
  secret = subject(document.details().title)
  if not item.is_private(:title) or secret.is_empty() { return [] }
  other = titles.get(secret) else return []
  ["{other} shows the private title of {item.id()}."]
}
