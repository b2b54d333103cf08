// Tells the coordinator how a family differs from what was delivered, and offers to reissue it.
import ../rules/differences { to_ask_back }
import ../rules/plan { Case, Outcome }
import ../state/handlers
import ../state/matter
import ./stamps { stamp }

pub view Reissue(case: Case) {
  <div class="question" class.settled={case.standing == :ready}>
    <p>
      <strong>"It has changed since it was delivered"</strong>
      " The numbers that have gone stay as they are."
    </p>
    if case.can_reissue {
      <label>
        <input
          type="checkbox"
          checked={case.standing == :ready}
          on.change={handlers.set_reissue(case.id, checked)}
        />
        "Reissue the family of {case.id} under new numbers"
      </label>
    } else if case.outcomes.all(outcome => outcome.item is none) {
      <p>"It's all left out now, so there's nothing to reissue."</p>
    } else {
      <p>"To reissue it, paste an export that has every page that went out with it."</p>
    }
  </div>
}

pub view ChangeNote(outcome: Outcome) {
  change = outcome.change else return
  exposed = to_ask_back(matter.history, outcome.member.document.page_ids(), outcome.item)
  others =
    exposed.filter(number => number != outcome.delivered_as).map(number => stamp(number)).join(", ")

  <p class="change" class.danger={change.is_exposure}>
    if outcome.delivered_as is some(number) {
      <span class="stamp">{stamp(number)}</span>
    } else {
      "This"
    }
    " {change.text}."
    if change.is_exposure {
      " The other side already has it, so ask for it back."
      if not others.is_empty() { " Ask for {others} too." }
    }
  </p>
  if not change.is_exposure and not others.is_empty() {
    <p class="change danger">
      "The other side was given more of it as {others}, so ask for that back."
    </p>
  }
}
