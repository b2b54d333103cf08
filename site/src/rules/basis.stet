// Records the reviews that a ruling was made on, and says whether a document still has them.
import ./columns { Decision }
import ./documents { Document }
import ./pages { Page }

// `reviewers` has a name for each decision, unless the ruling was saved before they were recorded.
pub data Opinions { page: Text, decisions: List<Decision>, reviewers: List<Text>? = none }

pub fn basis_of(document: Document) -> List<Opinions> {
  claim result.size == document.pages.size
  claim every i, page in document.pages {
    result[i].page == page.id
      and result[i].decisions == page.votes.map(vote => vote.decision)
      and result[i].reviewers == page.votes.map(vote => vote.reviewer)
  }

  document.pages.map(page => Opinions {
    page: page.id,
    decisions: page.votes.map(vote => vote.decision),
    reviewers: page.votes.map(vote => vote.reviewer),
  })
}

// The page has the same decisions from the same reviewers as it had then, in any order.
spec fn has_same_votes(page: Page, then: Opinions) -> Bool {
  names = then.reviewers else return then.decisions == page.votes.map(vote => vote.decision)
  names.size == then.decisions.size
    and is_permutation(
      range_list(0, names.size).map(i => (names[i], then.decisions[i])),
      page.votes.map(vote => (vote.reviewer, vote.decision)),
    )
}

fn Opinions.are_still_on(self, page: Page) -> Bool {
  claim result == has_same_votes(page, self)

  names = @reviewers else return @decisions == page.votes.map(vote => vote.decision)
  if names.size != @decisions.size { return false }
  then = List.filled_by(names.size, i => (names[i], @decisions[i]))
  prove then == range_list(0, names.size).map(i => (names[i], @decisions[i]))
  tally(then) == tally(page.votes.map(vote => (vote.reviewer, vote.decision)))
}

fn tally(votes: [(Text, Decision)]) -> Map<(Text, Decision), Int> {
  claim every vote: (Text, Decision) {
    result.get(vote) == if votes.has(vote) { some(votes.count_of(vote)) } else { none }
  }

  var counts = Map<(Text, Decision), Int>()
  for vote in votes { counts.get_or_insert(vote, 0) += 1 }
  counts
}

// The document has the pages that were ruled on, each with the same votes. Their order matters only
// to a ruling that was saved without its reviewers.
pub spec fn has_same_reviews(document: Document, basis: [Opinions]) -> Bool {
  opaque
  document.pages.size == basis.size and every at, page in document.pages {
    basis.last_where(it => it.page == page.id) is some(then)
      and has_same_votes(page, then)
      and (then.reviewers is not none or basis[at].page == page.id)
  }
}

pub fn still_fits(basis: [Opinions], document: Document) -> Bool {
  claim result == has_same_reviews(document, basis)

  if basis.size != document.pages.size { return false }
  var by_page = Map<Text, Opinions>()
  for done, then in basis {
    invariant every id: Text {
      by_page.get(id) == basis[..done].last_where(it => it.page == id)
    }

    by_page[then.page] = then
  }

  for at, page in document.pages {
    then = by_page.get(page.id) else return false
    if then.reviewers is none and basis[at].page != page.id { return false }
    if not then.are_still_on(page) { return false }
  }

  true
}
