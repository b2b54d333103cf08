// Stage 4 asks the coordinator about each family that's held back, and shows their rulings.
import icons { Icon }
import locale
import ../rules/conflicts
import ../rules/documents { Document }
import ../rules/plan { Case }
import ../state/handlers
import ../state/matter
import ./changes { ChangeNote, Reissue }
import ./family_card { FamilyCard }
import ./paged { Paged }
import ./stamps { stamp }

pub view ConflictList() {
  live flagged = plan.flagged(matter.cases)

  if matter.held_count == 0 {
    <p class="alert success"><Icon name={icons.circle_check}/>"No family is held back."</p>
  }
  <Paged count={@flagged.size}>
    view cards(from, to) {
      <div class="tiles" style.--tile="25rem">
        for case in @flagged[from..to] {
          <FamilyCard case={case}>
            view notice() {
              if case.standing != :delivered and case.missing_parent is some(parent) {
                <MissingParent case={case} parent={parent}/>
              }
              if case.standing == :awaiting { <MissingAttachments case={case}/> }
              if case.was_delivered() and case.standing is :changed | :ready {
                <Reissue case={case}/>
              }
            }
            view below(position) {
              if case.was_delivered() { <ChangeNote outcome={case.outcomes[position]}/> }
              <Question case={case} position={position}/>
            }
          </FamilyCard>
        }
      </div>
    }
  </Paged>
}

// A question's title, and the advice under it.
fn wording(question: conflicts.Question) -> (Text, Text) {
  match question {
    :disagreement => ("The reviewers disagree", "It needs one ruling for the whole document.")
    :unreviewed => ("Not fully reviewed", "At least one page has no decision.")
    :splits_family => (
      "Would split a family",
      "The rest of its family is going, so it needs a place or a placeholder.",
    )
    :parent_withheld =>
      ("Its parent is withheld", "Check that it doesn't give away what its parent says.")
    :lapsed(ruled) => (
      "Your ruling has lapsed",
      "You had ruled {locale.list(ruled.map(it => Text(it.label)))}, but the reviewers now agree to send it.",
    )
  }
}

// Who said what about a document, as in "Reyes: withhold 2 pages (Legal advice)".
fn opinions_in_words(document: Document) -> List<Text> {
  var lines = document.votes().group_by(vote => vote).map((vote, same) => {
    who = if vote.reviewer.is_empty() { "Reviewer" } else { vote.reviewer[..] }
    why = if vote.reason.is_empty() { "" } else { " ({vote.reason})" }
    "{who}: {vote.decision.label.lower_ascii()} {same.size.with_noun("page", "pages")}{why}"
  })

  undecided = document.pages.count(page => page.votes.is_empty())
  if undecided > 0 {
    lines.push("No decision on {undecided.with_noun("page", "pages")}")
  }

  lines
}

view Question(case: Case, position: Int) {
  verdict = case.outcomes[position].verdict
  ruling = case.outcomes[position].ruling
  document = case.outcomes[position].member.document

  if verdict is :agreed(_) { return }

  to_redact = conflicts.pages_to_redact(document)
  covers = if verdict == :ruled(:redact) { "covers" } else { "would cover" }

  <div class="question" class.settled={verdict is :ruled(_)}>
    if verdict is :open(question) {
      (title, advice) = wording(question)
      <p><strong>{title}</strong>" {advice}"</p>
      if ruling is some(decision) { <p>"You had ruled {decision.label}."</p> }
    } else {
      <p><strong>"You've ruled on this"</strong></p>
    }
    <ul>
      for i, line in opinions_in_words(document) key i { <li>{line}</li> }
    </ul>
    if not to_redact.is_empty() {
      <p class="covered">"Redact {covers} {locale.list(to_redact)}."</p>
    }
    <div class="row">
      for decision in conflicts.options(
        document,
        case.outcomes.map(outcome => outcome.verdict),
        position,
      ) {
        <button
          class="small outlined"
          aria-label="{decision.label} {document.id()}"
          aria-pressed={verdict == :ruled(decision)}
          on.click={handlers.rule(case.id, case.outcomes[position].member, decision)}
        >
          {decision.label}
        </button>
      }
      if ruling is not none {
        <button
          class="small ghost end"
          aria-label="Undo the ruling on {document.id()}"
          on.click={handlers.undo_ruling(document)}
        >
          "Undo"
        </button>
      }
    </div>
  </div>
}

view MissingParent(case: Case, parent: Str) {
  <div class="question" class.settled={case.standing != :orphaned}>
    if matter.history.entry_of(parent) is some(entry) {
      <p>
        <strong>"Its parent has been delivered"</strong>
        " {parent} went out as {stamp(entry.first)}. To keep the two together, add that family to the export and reissue it."
      </p>
    } else {
      <p>
        <strong>"Its parent is missing"</strong>
        " It's attached to {parent}, which isn't in the export."
      </p>
      <label>
        <input
          type="checkbox"
          checked={matter.choices.standalone.has(case.id)}
          on.change={handlers.set_standalone(case.id, checked)}
        />
        "Send {case.id} without its parent"
      </label>
    }
  </div>
}

view MissingAttachments(case: Case) {
  <div class="question">
    <p>
      <strong>"An attachment was sent ahead of it"</strong>
      " To keep the two together, paste both in one export, with all their pages, and reissue the family."
    </p>
    <ul>
      for sent in case.sent_ahead.sorted_by(it => it.number) key sent.number {
        <li>"{sent.id} went out as {stamp(sent.number)}."</li>
      }
    </ul>
  </div>
}
