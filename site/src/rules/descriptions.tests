import ./helpers
import ./items { Bundle, Item }
import ./ledger { Ledger }
import ./reports { Reports }

const header = "Page,Break,Parent,Decision,Private,Title,Date,From,To,Custodian"

// Locks the rows with their blanks filled. A document with a Private cell is withheld.
fn filled(rows: [Text], reason: Str = "") -> Ledger {
  bundles = helpers.families_of(header, rows).map(family => Bundle {
    items: family.members.map(member => {
      if member.document.pages[0].private.is_empty() {
        Item.produced(member, family.id())
      } else {
        Item.kept_back(member, family.id(), :whole, reason, [])
      }
    }),
  })

  Ledger().with_delivery(bundles, 500, helpers.day, fills_blanks: true)
}

fn details_in(ledger: Ledger, hidden: Hidden = Hidden()) -> List<Text> {
  Reports.of(ledger, 1, History.of(ledger), hidden).index
    .map(row => "{row.title},{row.date},{row.from},{row.to},{row.custodian}")
}

test "each blank but the title is filled from the nearest document above it that has it" {
  expect details_in(filled([
    "e,Y,,,,Mail,1 May,Ann,Bo,",
    "f,Y,e,,,Forward,,Cy,,",
    "g,Y,f,,,,,,,Di",
    "h,Y,e,,,Photo,,,,",
    "n,Y,,,,Note,,,,",
  ]))
    == [
      "Mail,1 May,Ann,Bo,",
      "Forward,1 May,Cy,Bo,",
      ",1 May,Cy,Bo,Di",
      "Photo,1 May,Ann,Bo,",
      "Note,,,,",
    ]
}

test "a private field isn't filled, and passes down as private even if it was blank" {
  expect details_in(filled([
    "e,Y,,,,Mail,1 May,Ann,Bo,Ed",
    "w,Y,e,,Title;From;To,Advice,,Counsel,,",
    "a,Y,w,,,,,,,",
    "b,Y,w,,,Own,,Cy,Di,",
    "c,Y,b,,,Inner,,,,",
  ]))[1..]
    == [
      "[Private],1 May,[Private],[Private],Ed",
      ",1 May,[Private],[Private],Ed",
      "Own,1 May,Cy,Di,Ed",
      "Inner,1 May,Cy,Di,Ed",
    ]
}

test "a field that's hidden later is hidden in each cell that was filled from it or through it" {
  ledger = filled([
    "e,Y,,,,Mail,,Ann,Bo,",
    "f,Y,e,,,Forward,,,,",
    "g,Y,f,,,Inner,,,,",
    "h,Y,e,,,Photo,,Cy,,",
  ])
  var hidden = Hidden()
  hidden.add("e", :from, 1, false)
  hidden.add("f", :to, 2, false)
  expect details_in(ledger, hidden: hidden) == [
    "Mail,,[Private],Bo,",
    "Forward,,[Private],[Private],",
    "Inner,,[Private],[Private],",
    "Photo,,Cy,Bo,",
  ]
}

test "a reason is hidden if it repeats a filled cell that's hidden later, and not otherwise" {
  (marked, field, reasons) = each(
    ("e", Field.from, "[Private] / From ANN / From ANN / [Private]"),
    ("w", Field.from, "[Private] / From ANN / From ANN / [Private]"),
    ("z", Field.from, "From ANN / From ANN / From ANN / [Private]"),
    ("e", Field.to, "From ANN / From ANN / From ANN / From ANN"),
  )

  // Only w and z were locked showing Ann, since x has its own sender and y's is private.
  ledger = filled(
    [
      "e,Y,,,,Mail,,Ann,Bo,",
      "w,Y,e,,Title,,,,,",
      "x,Y,w,,Title,,,Cy,,",
      "y,Y,w,,From,,,,,",
      "z,Y,w,,Title,,,,,",
    ],
    reason: "From ANN",
  )
  var hidden = Hidden()
  hidden.add(marked, field, 5, false)
  log = Reports.of(ledger, 1, History.of(ledger), hidden).log
  expect log.map(row => row.reason).join(" / ") == reasons
}
