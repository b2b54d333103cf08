// Takes generated exports through every stage, for several deliveries in a row, and checks the
// brief's rules on the tables that come out.
import ./choices { Choices }
import ./columns { Decision }
import ./conflicts { Ruling }
import ./details { Field }
import ./helpers
import ./hidden { Hidden }
import ./history { History }
import ./ledger { Ledger, Numbering }
import ./plan
import ./reports { IndexRow, Reports }
import ./withheld

type Small = Int where 1 <= it <= 4

// Document n has the pages "dn.0", "dn.1" and so on. Its parent is `back` documents before it.
data Sketch {
  pages: Small,
  back: Small?,
  decision: Decision,
  dissent: Decision?,
  private: Field?,
  ruling: Decision?,
}

data Round { documents: List<Sketch>, capacity: Small, reissues: Bool }

fn parent_of(round: Round, n: Int) -> Int? {
  back = try round.documents[n].back
  if back > n { none } else { n - back }
}

fn export_of(round: Round) -> Text {
  var text = "Page,Break,Parent,Decision,Private,Title,Date,From,To,Custodian\n"
  for n, sketch in round.documents {
    parent = parent_of(round, n).map(it => "d{it}.0") else ""
    details = Field.all.map(field => "<{field.name} {n}>").join(",")
    for page in 0..sketch.pages {
      text.add("d{n}.{page},{page == 0},{parent},{sketch.decision.label},,{details}\n")
    }

    last = "d{n}.{sketch.pages - 1}"
    if sketch.dissent is some(other) { text.add("{last},,,{other.label},,,,,,\n") }
    if sketch.private is some(field) { text.add("{last},,,,{field.name},,,,,\n") }
  }

  text
}

fn deliver(edit ledger: Ledger, round: Round) -> Reports {
  review = Review.of(export_of(round))
  var choices = Choices {}
  for n, document in review.documents {
    if round.documents[n].ruling is some(it) {
      choices.rulings[document.id()] = Ruling.on(document, it)
    }

    if round.reissues { choices.reissues.add(document.id()) }
  }

  history = History.of(ledger)
  cases = plan.examine_all(review.families, choices, history, Hidden())
  delivery = ledger.delivery_count() + 1
  ledger.deliver(plan.ready_bundles(cases), round.capacity * 2, helpers.day)
  Reports.of(ledger, delivery, history, withheld.hidden_now(Hidden(), cases, history))
}

fn number(stamp: Str) -> Int {
  stamp[1..].to_int() else panic("a stamp is a letter and a number")
}

// The index's row for document n, found by way of the private table.
fn row_of(tables: Reports, n: Int) -> IndexRow? {
  link = try tables.links.first_where(it => it.review_number == "d{n}.0")
  tables.index.first_where(row => row.first == link.number)
    else panic("a linked page is in the index")
}

fn check_document(round: Round, n: Int, tables: Reports) {
  sketch = round.documents[n]
  parent = parent_of(round, n).map(it => row_of(tables, it))
  row = row_of(tables, n) else {
    expect parent is not some(some(_))
    return
  }

  if parent is some(found) {
    above = found else panic("an attachment went without its parent")
    expect row.parent == above.first
      and row.volume == above.volume
      and row.family_first == above.family_first
    expect number(above.last) < number(row.first)
  } else {
    expect row.family_first == row.first and row.parent == ""
  }

  if row.status == "Produced" {
    expect row.pages == sketch.pages
    expect (sketch.ruling else sketch.decision) == :produce
    expect sketch.ruling is not none or sketch.dissent is none | some(:produce)
  } else if sketch.private is some(field) {
    files = reports.to_csv(tables.index, reports.index_headings)
      + reports.to_csv(tables.log, reports.log_headings)
    expect row.pages == 1 and not files.contains("<{field.name} {n}>")
  }
}

test "the rules hold through any series of exports" (rounds: List<Round>) {
  var ledger = Ledger(), next = 1, sent = Set<Text>()
  ledger.renumber(Numbering { prefix: "N" })
  for round in rounds[..min(rounds.size, 4)] {
    if round.documents.is_empty() { continue }
    before = copy ledger.delivered
    tables = deliver(edit ledger, round)
    expect ledger.delivered.starts_with(before)

    for row in tables.index {
      expect number(row.first) == next and number(row.last) == next + row.pages - 1
      next += row.pages
    }

    // A family's rows are one unbroken run, from its first number to its last.
    for family in tables.index.chunks_by(row => row.family_first[..]) {
      expect family[0].first == family[0].family_first
        and family.last()?.last == family[0].family_last
    }

    for n in 0..round.documents.size { check_document(round, n, tables) }
    for link in tables.links { expect sent.add(link.review_number) or round.reissues }
  }
}

test "an export that everyone agrees on goes out whole, and only once" (round: Round) {
  if round.documents.is_empty() { return }
  agreed = Round {
    ..round,
    documents: round.documents.map(it => Sketch {
      ..it,
      decision: :produce,
      dissent: none,
      ruling: none,
    }),
  }

  var ledger = Ledger()
  expect deliver(edit ledger, agreed).links.size == agreed.documents.sum(it => Int(it.pages))
  expect deliver(edit ledger, agreed).links.is_empty()
}
