// An export, taken through the first three stages. They depend on nothing but its text.
import ./documents { Document, distinct_pages_are_not_shared, rebuild }
import ./families { Family, gather, has_each_once, is_linked }
import ./pages { PageList }
import ./problems { Refused }

pub data Review {
  list: PageList = PageList { pages: [], header: pages.Header {} },
  documents: List<Document> = [],
  families: List<Family> = [],
}

pub fn Review.of(text: Str) -> Review fails Refused {
  // Every page that was read is in one family, which is as the Parent column has it.
  claim if succeeds {
    result.documents.flat_map(document => document.pages) == result.list.pages
      and has_each_once(result.families, result.documents)
      and every family in result.families {
        every at in 0..family.members.size { is_linked(family, at, result.documents) }
      }
  }

  list = pages.read_pages(text)
  documents = rebuild(list.pages)
  proof distinct_pages_are_not_shared(documents)
  families = gather(documents)
  Review { list, documents, families }
}
