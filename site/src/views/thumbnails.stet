// Draws review pages as thumbnails, colored by what the reviewers said.
import ../rules/pages { Page }

table Mark  | label: Str {
  produce   | "Produce"
  redact    | "Redact"
  withhold  | "Withhold"
  leave_out | "Leave out"
  undecided | "No decision, or two"
}

fn mark_of(page: Page) -> Mark {
  first = page.votes.first() else return :undecided
  if page.votes.any(vote => vote.decision != first.decision) { return :undecided }
  match first.decision {
    :produce => :produce
    :redact => :redact
    :withhold => :withhold
    :leave_out => :leave_out
  }
}

pub view Thumbnails(pages: [Page], limit: Size = 14) {
  <span class="sheets" role="img" aria-label={pages.size.with_noun("page", "pages")}>
    for page in pages[..min(pages.size, limit)] key page.id {
      mark = mark_of(page)
      <i class="sheet" data-mark={mark.name} title="{page.id}: {mark.label}"></i>
    }
    if pages.size > limit { <small>"+{(pages.size - limit).with_commas()}"</small> }
  </span>
}

pub view Legend() {
  <div class="row muted" style.--gap="0.25rem 1.25rem">
    for mark in Mark.all {
      <small class="sheets" style.gap="0.4rem">
        <i class="sheet" data-mark={mark.name}></i>{mark.label}
      </small>
    }
  </div>
}
