// Every text that a page's details have had. A field may be blank in the export by the time that
// it's marked, so a warning has to know what it said in earlier deliveries too.
import ./descriptions { locked_details }
import ./details { Details }
import ./documents { Document }
import ./ledger { Ledger }

// The details of each page's document in the export, and in every row that has been locked.
pub type Versions { details: List<Details> = [], by_page: Map<Text, List<Int>> = Map() }

pub fn Versions.of(documents: [Document], ledger: Ledger) -> Versions {
  var versions = Versions {}
  for document in documents { versions.add(document.page_ids(), document.details()) }
  for box in ledger.delivered {
    for at, locked in locked_details(box) {
      versions.add(box.volume.entries[at].item.pages, locked)
    }
  }

  versions
}

fn Versions.add(edit self, pages: [Text], details: Details) {
  for page in pages { @by_page.get_or_insert(page, []).push(@details.size) }
  @details.push(details)
}

// The details of each document that has had one of these pages.
pub fn Versions.with_any(self, pages: [Text]) -> List<read Details> {
  from self

  var found = List<read Details>()
  for at in Set.of(pages.flat_map(page => @by_page.get(page) else [])) { found.push(@details[at]) }
  found
}
