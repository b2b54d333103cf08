import ./documents
import ./families { Family }
import ./pages

// Reads rows under a header, as far as their families.
pub fn families_of(header: Str, rows: [Text]) -> List<Family> {
  families.gather(documents.rebuild(pages.read_pages("{header}\n{rows.join("\n")}").pages))
}
