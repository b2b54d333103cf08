// A family drawn as a folder, with a line for each of its documents.
import icons { Icon }
import ../rules/plan { Case, Outcome, Standing }
import ./thumbnails { Thumbnails }

table tone(standing: Standing) -> Literal {
  :ready     => "success"
  :in_conflict or :orphaned or :awaiting or :changed => "warning"
  :delivered => "primary"
  :left_out  => "muted"
}

// `notice` is drawn above the documents, and `below` under each of them, given its position.
pub view FamilyCard(case: Case, notice: view(), below: view(Int)) {
  pages = case.outcomes.sum(outcome => outcome.member.document.pages.size)

  <article aria-label="Family {case.id}">
    <header>
      <span class="size">
        "{case.outcomes.size.with_noun("document", "documents")}, {pages.with_noun("page", "pages")}"
      </span>
      <span class="badge {tone(case.standing)}">{case.standing.label}</span>
    </header>
    <div class="contents">
      notice()
      <ul>
        for position, outcome in case.outcomes key outcome.member.document.id() {
          <li style.padding-left="{(min(outcome.member.depth, 6) * 18)}px">
            <DocumentLine outcome={outcome} has_attachments={case.outcomes.size > 1}/>
            below(position)
          </li>
        }
      </ul>
    </div>
  </article>
}

view DocumentLine(outcome: Outcome, has_attachments: Bool) {
  document = outcome.member.document
  icon = if outcome.member.depth > 0 {
    icons.paperclip
  } else if has_attachments {
    icons.mail
  } else {
    icons.file_text
  }

  <div class="line">
    <Icon name={icon}/>
    <span class="title">{document.title()}</span>
    <span class="under">
      <span class="review-number">{document.id()}</span><Thumbnails pages={document.pages}/>
    </span>
  </div>
}
