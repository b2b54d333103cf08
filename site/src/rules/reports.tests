import ./choices { Choices }
import ./helpers
import ./items { Bundle }
import ./placeholder_sheets
import ./plan

const rows: List<Text> = [
  "m1,Y,,Produce,,\"Fees, May\",3 May,Ann,Bo,Ann,",
  "m2,,,Produce,,,,,,,",
  "z1,Y,m2,Produce,,=1+1,,,,,title",
  "w1,Y,z1,Withhold,<Advice>,We will lose,2 May,Counsel,Board,Cy,title",
  "w2,,,Withhold,,,,,,,to",
  "n1,Y,,Withhold,,Notes,,,,,",
]

fn deliver(edit ledger: Ledger, export: [Text], choices: Choices = Choices {}) {
  families = helpers.families_of(
    "Page,Break,Parent,Decision,Reason,Title,Date,From,To,Custodian,Private",
    export,
  )
  ledger.deliver(
    plan.ready_bundles(plan.examine_all(families, choices, History.of(ledger), Hidden())),
    4,
    helpers.day,
  )
}

fn first_delivery() -> Ledger {
  var ledger = Ledger()
  ledger.renumber(Numbering { prefix: "A", start: 8, digits: 2 })
  deliver(edit ledger, rows)
  ledger
}

fn tables(ledger: Ledger, delivery: Int) -> Reports {
  Reports.of(ledger, delivery, History.of(ledger), Hidden())
}

fn cells(file: Str) -> List<Text> {
  expect file.starts_with("\u{feff}")
  csv.rows(file, ',').map(row => row.join("|"))
}

test "the index has each document's numbers, family and public details" {
  expect cells(to_csv(tables(first_delivery(), 1).index, index_headings)) == [
    "First page|Last page|Pages|Status|Title|Date|From|To|Custodian|Attached to|Family begins|Family ends|Volume|Replaces",
    "A08|A09|2|Produced|Fees, May|3 May|Ann|Bo|Ann||A08|A11|VOL001|",
    "A10|A10|1|Produced|'=1+1|||||A08|A08|A11|VOL001|",
    "A11|A11|1|Withheld|[Private]|2 May|Counsel|[Private]|Cy|A10|A08|A11|VOL001|",
    "A12|A12|1|Withheld|Notes||||||A12|A12|VOL002|",
  ]
}

test "the log has each withheld document's reason and length" {
  expect cells(to_csv(tables(first_delivery(), 1).log, log_headings)) == [
    "Placeholder|Reason|Pages withheld|Title|Date|From|To|Custodian|Attached to",
    "A11|<Advice>|2|[Private]|2 May|Counsel|[Private]|Cy|A10",
    "A12|Not stated|1|Notes|||||",
  ]
}

test "the private table links every review page to its new number" {
  expect cells(to_csv(tables(first_delivery(), 1).links, link_headings))[1..] == [
    "m1|A08|Produced|VOL001",
    "m2|A09|Produced|VOL001",
    "z1|A10|Produced|VOL001",
    "w1|A11|Withheld|VOL001",
    "w2|A11|Withheld|VOL001",
    "n1|A12|Withheld|VOL002",
  ]
}

test "a reissue says what it replaces, and leaves the first delivery's tables as they were" {
  var ledger = first_delivery()
  deliver(edit ledger, rows + ["n2,Y,n1,Withhold,,,,,,,"], choices: Choices {
    reissues: Set.of([Text("n1")]),
  })

  expect tables(ledger, 1) == tables(first_delivery(), 1)
  expect tables(ledger, 2).index.map(row => "{row.first} {row.volume} {row.replaces}")
    == ["A13 VOL003 A12", "A14 VOL003 "]
}

test "there's a printable sheet for each placeholder" {
  file = placeholder_sheets.printable(tables(first_delivery(), 1).log)
  expect file.contains("<p>Reason: &lt;Advice&gt;</p><footer>A11</footer>")
  expect file.contains("<p>Reason: Not stated</p><footer>A12</footer>")
}

// A produced email, and an attachment whose first and last pages are redacted.
fn with_redactions() -> Reports {
  members = helpers.families_of("Page,Break,Parent,Decision,Title,Date,From,To,Custodian", [
    "m,Y,,,Mail,,,,",
    "r1,Y,m,,Minutes,2 May,Ann,Board,Cy",
    "r2,,,,,,,,",
    "r3,,,,,,,,",
  ])[0].members
  sent = [
    Item.produced(members[0], "m"),
    Item.kept_back(members[1], "m", :pages(["r3", "r1"]), "", [:to]),
  ]
  var ledger = Ledger()
  ledger.renumber(Numbering { prefix: "A", start: 8, digits: 2 })
  ledger.deliver([Bundle { items: sent }], 4, helpers.day)
  tables(ledger, 1)
}

test "a redacted document is in the index and the redaction log, and not in the withheld log" {
  found = with_redactions()
  expect cells(to_csv(found.index, index_headings))[2]
    == "A09|A11|3|Redacted|Minutes|2 May|Ann|[Private]|Cy|A08|A08|A11|VOL001|"
  expect cells(to_csv(found.redactions, redaction_headings)) == [
    "First page|Last page|Redacted pages|Reason|Title|Date|From|To|Custodian|Attached to",
    "A09|A11|A09; A11|Not stated|Minutes|2 May|Ann|[Private]|Cy|A08",
  ]
  expect found.log.is_empty()
}

test "the private table says which of a document's pages are redacted" {
  expect with_redactions().links.map(link => "{link.review_number} {link.number} {link.status}")
    == ["m A08 Produced", "r1 A09 Redacted", "r2 A10 Produced", "r3 A11 Redacted"]
}
