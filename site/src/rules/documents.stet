// Stage 2 rebuilds documents from the breaks between their pages.
import ./details { Details, Field }
import ./pages { Page, Vote, has_distinct_ids }
import ./problems { Refused }

pub data Document { pages: List<Page> } where pages.size > 0

// A document goes by the review number of its first page.
pub fn Document.id(self) -> Str { @pages[0].id }

pub fn Document.page_ids(self) -> List<Text> { @pages.map(page => page.id) }

pub fn Document.votes(self) -> List<Vote> { @pages.flat_map(page => page.votes) }

// Each field comes from the first page that has it.
pub fn Document.details(self) -> Details {
  claim every field: Field {
    result.get(field)
      == (@pages.first_where(page => page.details.get(field) != "")?.details.get(field) else "")
  }

  var details = Details {}
  for done, page in @pages {
    invariant every field: Field {
      details.get(field)
        == (@pages[..done].first_where(it => it.details.get(field) != "")?.details.get(field)
          else "")
    }

    details = details.filled_from(page.details)
  }

  details
}

pub fn Document.title(self) -> Text {
  title = @details().title
  if title.is_empty() { "Untitled" } else { title }
}

// Its first and last review numbers.
pub fn Document.range(self) -> Text {
  if @pages.size == 1 { @id() } else { "{@id()} – {@pages[@pages.size - 1].id}" }
}

// A mark on any one page covers the whole document.
pub fn Document.is_marked_private(self, field: Field) -> Bool {
  @pages.any(page => page.private.has(field))
}

pub spec fn Document.has_page(self, id: Str) -> Bool {
  any page in @pages { page.id == id }
}

pub spec fn share_no_page(documents: [Document]) -> Bool {
  every later, document in documents {
    every earlier in 0..later {
      every page in document.pages { not documents[earlier].has_page(page.id) }
    }
  }
}

pub proof fn distinct_pages_are_not_shared(documents: [Document]) {
  require has_distinct_ids(documents.flat_map(document => document.pages))
  claim share_no_page(documents)
  decreases documents.size

  if documents.last() is some(last) {
    rest = documents[..documents.size - 1]
    distinct_pages_are_not_shared(rest)
  }
}

pub fn rebuild(pages: [Page]) -> List<Document> fails Refused {
  claim fails == (pages.size > 0 and not pages[0].starts_document)

  // Every page is in one document, in its order, and documents begin exactly at the breaks.
  claim if succeeds { result.flat_map(document => document.pages) == pages }
  claim if succeeds {
    every document in result {
      every position, page in document.pages { page.starts_document == (position == 0) }
    }
  }

  var documents = List<Document>()
  for position, page in pages {
    invariant documents.flat_map(document => document.pages) == pages[..position]

    if page.starts_document {
      documents.push(Document { pages: [page] })
    } else {
      edit current = documents.last() else fail Refused.at(page.line, :no_first_break)
      current.pages.push(page)
    }
  }

  documents
}
