// Looks for private text in two places that no mark covers: another document's title, and a reason.
// These are only warnings, since the coordinator may mean the text to be there.
import unicode
import ./descriptions { hidden_in }
import ./details { Field }
import ./documents { Document }
import ./hidden { Hidden }
import ./history { History }
import ./items { Item, private_mark }
import ./kept_back { KeptBack }
import ./ledger { Ledger }
import ./plan { Case }
import ./reports { Reports }
import ./versions { Versions }
import ./volumes { Entry }

// A large family may share a private sender, and naming every document for every reason would take
// millions of lines.
const others_named = 10

// What says which fields are private, and what text they have had.
pub data Sources {
  cases: [Case],
  versions: read Versions,
  history: read History,
  hidden: read Hidden,
}

// The warnings at Placeholders. This searches a whole family, so it's only for a card that's drawn.
pub fn for_card(card: KeptBack, titles: Titles, cases: [Case], versions: Versions) -> List<Text> {
  secrets = secrets_in(cases[card.family], versions)
  repeats = search(card.item, card.item.reason(), Set.of([Text(card.item.id())]), [secrets[..]])
  titles.warnings(card.document, card.item) + repeats.map(warning => warning.text)
}

// The warnings at Handover, about the `tables` of one delivery in the ledger. They're in the order
// of the export's documents, and those about documents that it lacks come last.
pub fn for_delivery(
  ledger: Ledger,
  delivery: Int,
  tables: Reports,
  sources: Sources,
) -> List<Text> {
  families = rows_by_family(ledger, delivery, tables)
  titles = Titles.in_delivery(families)
  repeats = search_rows(families, sources)

  var found = List<Text>(), listed = Set<Text>()
  for case in sources.cases {
    for outcome in case.outcomes {
      document = outcome.member.document
      if outcome.item is some(item) { found.extend(titles.warnings(document, item)) }
      if repeats.get(document.id()) is some(texts) {
        found.extend(texts.keys())
        listed.add(document.id())
      }
    }
  }

  for id, texts in repeats {
    if not listed.has(id) { found.extend(texts.keys()) }
  }

  found
}

// A document of a delivery, with the title that the index shows and any reason that a log states.
// Those are what the other side reads, whatever the export says now.
data Row { entry: read Entry, title: Text, reason: Text? }

fn rows_by_family(ledger: Ledger, delivery: Int, tables: Reports) -> List<List<Row>> {
  from ledger

  var reasons = Map.of(tables.log, row => (row.number, row.reason))
  for row in tables.redactions { reasons[row.first] = row.reason }
  reasons.retain((_, reason) => reason != reports.stated("") and reason != private_mark)

  // The index has a row for each document of the delivery, in order.
  var families = List<List<Row>>(), next = 0
  for box in ledger.delivered {
    if box.delivery != delivery { continue }
    for family in box.volume.families() {
      var rows = List<Row>()
      for entry in family {
        shown = tables.index[next]
        rows.push(Row { entry, title: shown.title, reason: reasons.get(shown.first) })
        next += 1
      }

      families.push(rows)
    }
  }

  families
}

// Titles that the other side gets, each with the review number of the first document to show it.
pub type Titles { shown_by: Map<Text, Text> = Map() }

// A card is checked against the whole export, since a family that's held back may go later.
pub fn Titles.in_export(cases: [Case]) -> Titles {
  var titles = Titles {}
  for case in cases {
    for outcome in case.outcomes {
      if outcome.item is some(item) { titles.add(item.details.title, item) }
    }
  }

  titles
}

// A delivery is checked against its own index, though the private title may not be in it.
fn Titles.in_delivery(families: [List<Row>]) -> Titles {
  var titles = Titles {}
  for rows in families {
    for row in rows { titles.add(row.title, row.entry.item) }
  }

  titles
}

fn Titles.add(edit self, title: Str, item: Item) {
  _ = @shown_by.get_or_insert(subject(title), item.id())
}

fn Titles.warnings(self, document: Document, item: Item) -> List<Text> {
  secret = subject(document.details().title)
  if not item.is_private(:title) or secret.is_empty() { return [] }
  other = @shown_by.get(secret) else return []
  ["{other} shows the private title of {item.id()}."]
}

// A title without its case, or the marks of replies and forwards.
fn subject(title: Str) -> Text {
  var rest = unicode.lower(title)
  while rest.cut(':') is ("re" | "fw" | "fwd", some(after)) { rest = after.trim() }
  rest
}

// A document's private field, with each text that it has had. Their case is folded.
data Secret { owner: Text, field: Field, texts: List<Text> }

fn secrets_of(item: Item, fields: [Field], versions: Versions) -> List<Secret> {
  if fields.is_empty() { return [] }
  found = versions.with_any(item.pages)
  fields.map(field => {
    texts = Set.of(found.map(details => Text(details.get(field)))).keys()
    Secret {
      owner: item.id(),
      field,
      texts: texts.filter(text => not text.is_empty()).map(text => unicode.fold_full(text)),
    }
  })
}

fn secrets_in(case: Case, versions: Versions) -> List<Secret> {
  case.outcomes.flat_map(outcome => {
    item = outcome.item else return []
    secrets_of(item, Field.all.filter(field => item.is_private(field)), versions)
  })
}

// `about` is the review number of the document whose reason it is.
data Warning { about: Text, text: Text }

// `owners` are the documents that have a page of `item`, so their secrets are its own.
fn search(item: Item, reason: Str, owners: Set<Text>, secrets: [[Secret]]) -> List<Warning> {
  folded = unicode.fold_full(reason)
  var repeated = List<read Secret>()
  for group in secrets {
    for secret in group {
      if secret.texts.any(text => folded.contains(text)) { repeated.push(secret) }
    }
  }

  var own = List<Warning>(), others = List<Warning>(), count = 0
  for secret in repeated {
    (owner, label) = (secret.owner[..], secret.field.label)
    if owners.has(owner) {
      own.push(repetition(owner, "its private {label} field"))
    } else {
      count += 1
      if count <= others_named {
        others.push(repetition(item.id(), "the private {label} field of {owner}"))
      }
    }
  }

  if count > others_named {
    more = (count - others_named).with_noun("more private field", "more private fields")
    others.push(repetition(item.id(), "{more} of its family"))
  }

  own + others
}

fn repetition(id: Str, what: Str) -> Warning {
  Warning { about: id, text: "The reason for {id} repeats {what}." }
}

// Where a page's document is among the export's cases.
data Place { case: Int, outcome: Int }

fn places_in(cases: [Case]) -> Map<Text, Place> {
  var places = Map<Text, Place>()
  for at, case in cases {
    for position, outcome in case.outcomes {
      for page in outcome.member.document.pages {
        places[page.id] = Place { case: at, outcome: position }
      }
    }
  }

  places
}

// The warnings about a delivery's reasons, by the document that they're about. A family may have
// changed since it went, or have left the export, so what's private in its rows counts as well as
// what's private in the export.
fn search_rows(families: [List<Row>], sources: Sources) -> Map<Text, Set<Text>> {
  places = places_in(sources.cases)
  exported = sources.cases.map(case => secrets_in(case, sources.versions))
  var found = Map<Text, Set<Text>>()
  for rows in families {
    if rows.all(row => row.reason is none) { continue }
    var locked = List<Secret>(), relatives = Set<Int>(), owners = List<Set<Text>>()
    for row in rows {
      item = row.entry.item
      var fields = hidden_in(row.entry, sources.history, sources.hidden)
      var ids = Set.of([Text(item.id())])
      for place in Set.of(item.pages.filter_map(page => places.get(page))) {
        relatives.add(place.case)
        if sources.cases[place.case].outcomes[place.outcome].item is some(now) {
          // A field that's private in the export is among its secrets already.
          fields.retain(field => not now.is_private(field))
          ids.add(now.id())
        }
      }

      locked.append(secrets_of(item, fields, sources.versions))
      owners.push(ids)
    }

    secrets = relatives.keys().map(at => exported[at][..]) + [locked[..]]
    for at, row in rows {
      reason = row.reason else continue
      for warning in search(row.entry.item, reason, owners[at], secrets) {
        found.get_or_insert(warning.about, Set()).add(warning.text)
      }
    }
  }

  found
}
