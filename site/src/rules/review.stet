// An export, taken through the first three stages. They depend on nothing but its text.
import ./documents
import ./families { Family, gather }
import ./pages { PageList }
import ./problems { Refused }

pub data Review {
  list: PageList = PageList { pages: [], header: pages.Header {} },
  families: List<Family> = [],
}

pub fn Review.of(text: Str) -> Review fails Refused {
  list = pages.read_pages(text)
  families = gather(documents.rebuild(list.pages))
  Review { list, families }
}
