// Lists the documents that are withheld, whole or in part, and haven't gone yet. It looks for their
// private text in places that no mark covers. That's only a warning, since the coordinator may mean
// it to be there.
import unicode
import ./documents { Document }
import ./hidden { Hidden }
import ./history { History }
import ./items { Item, private_mark }
import ./ledger { Ledger }
import ./plan { Case }
import ./reasons { Versions }
import ./reports { Reports }
import ./volumes { Entry }

// `family` is the position of its case.
pub data Withheld { document: Document, item: Item, family: Int, title_warnings: List<Text> }

pub fn list_withheld(cases: [Case]) -> List<Withheld> {
  titles = public_titles(cases)
  var found = List<Withheld>()
  for family, case in cases {
    if case.standing is :delivered | :changed { continue }
    for outcome in case.outcomes {
      if outcome.item is some(item) and item.keeps_back() {
        document = outcome.member.document
        found.push(Withheld {
          document,
          item,
          family,
          title_warnings: title_warnings(document, item, titles),
        })
      }
    }
  }

  found
}

// This searches the whole family, so it's done only for the cards that are drawn.
pub fn Withheld.warnings(self, cases: [Case], versions: Versions) -> List<Text> {
  @title_warnings + reasons.item_warnings(@item, cases[@family], versions)
}

// The same warnings for a delivery's tables, which may also give away the title of a document that
// isn't in them. A locked delivery has its own reasons, whatever the export says now.
pub fn delivery_warnings(
  ledger: Ledger,
  delivery: Int,
  tables: Reports,
  cases: [Case],
  versions: Versions,
  history: History,
  hidden: Hidden,
) -> List<Text> {
  var families = List<[Entry]>()
  for box in ledger.delivered {
    if box.delivery == delivery { families.append(box.volume.families()) }
  }

  titles = titles_in(tables)
  var repeats = reasons.row_warnings(families, reasons_in(tables), cases, versions, history, hidden)
  var found = List<Text>()
  for case in cases {
    for outcome in case.outcomes {
      document = outcome.member.document
      if outcome.item is some(item) { found.extend(title_warnings(document, item, titles)) }
      if edit repeats.get(document.id()) is some(own) {
        found.append(replace(edit own, Set()).keys())
      }
    }
  }

  found + repeats.values().flat_map(rest => rest.keys())
}

// The first review page under each new number.
fn first_pages(tables: Reports) -> Map<Text, Text> {
  var pages = Map<Text, Text>()
  for link in tables.links { _ = pages.get_or_insert(link.number, link.review_number) }
  pages
}

// Each title in the index, with the review number of the first document that shows it.
fn titles_in(tables: Reports) -> Map<Text, Text> {
  pages = first_pages(tables)
  var titles = Map<Text, Text>()
  for row in tables.index {
    _ = titles.get_or_insert(subject(row.title), pages[row.first])
  }

  titles
}

// The reasons that either log states, by their documents' review numbers.
fn reasons_in(tables: Reports) -> Map<Text, Text> {
  pages = first_pages(tables)
  var given = Map.of(tables.log, row => (pages[row.number], row.reason))
  for row in tables.redactions { given[pages[row.first]] = row.reason }
  given.retain((_, reason) => reason != reports.stated("") and reason != private_mark)
  given
}

// Each title that the other side gets, with the first document that shows it.
fn public_titles(cases: [Case]) -> Map<Text, Text> {
  var titles = Map<Text, Text>()
  for case in cases {
    for outcome in case.outcomes {
      if outcome.item is some(item) {
        _ = titles.get_or_insert(subject(item.details.title), item.id())
      }
    }
  }

  titles
}

// A title without its case, or the marks of replies and forwards.
fn subject(title: Str) -> Text {
  var rest = unicode.lower(title)
  while rest.cut(':') is ("re" | "fw" | "fwd", some(after)) { rest = after.trim() }
  rest
}

fn title_warnings(document: Document, item: Item, titles: Map<Text, Text>) -> List<Text> {
  secret = subject(document.details().title)
  if not item.is_private(:title) or secret.is_empty() { return [] }
  other = titles.get(secret) else return []
  ["{other} shows the private title of {item.id()}."]
}
