// Lists the documents that are kept back, which is to say withheld or redacted, and have yet to go.
// Each has a card at Placeholders.
import ./documents { Document }
import ./items { Item }
import ./plan { Case }

// `family` is the position of its case.
pub data KeptBack { document: Document, item: Item, family: Int }

pub fn list_kept_back(cases: [Case]) -> List<KeptBack> {
  var found = List<KeptBack>()
  for family, case in cases {
    if case.standing is :delivered | :changed { continue }
    for outcome in case.outcomes {
      if outcome.item is some(item) and item.is_kept_back() {
        found.push(KeptBack { document: outcome.member.document, item, family })
      }
    }
  }

  found
}
