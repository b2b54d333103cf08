// An export, taken through the first three stages. They depend on nothing but its text.
import ./documents { Document, rebuild }
import ./families { Family, gather }
import ./pages { PageList }
import ./problems { Refused }

pub data Review {
  list: PageList = PageList { pages: [], header: pages.Header {} },
  documents: List<Document> = [],
  families: List<Family> = [],
}

pub fn Review.of(text: Str) -> Review fails Refused {
  list = pages.read_pages(text)
  documents = rebuild(list.pages)
  families = gather(documents)
  Review { list, documents, families }
}
