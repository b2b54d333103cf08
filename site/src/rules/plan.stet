// Works out where each family stands, and so which of them go into the next delivery.
import ./choices { Choices }
import ./columns { Decision }
import ./conflicts { Judgment, Verdict }
import ./details { Field }
import ./differences { Change, change_between, gravest_entry }
import ./families { Family, Member }
import ./documents { Document }
import ./hidden { Hidden }
import ./history { History }
import ./items { Bundle, Extent, Item }
import ./plan_rules {
  follows_verdict, has_mark, has_outcomes, has_standing, is_as_delivered, is_going, is_relative,
  is_unsent, stands_for, went_ahead,
}
import ./rulings { Rulings }
import ./sent_ahead { SentAhead, find_awaited }

pub table Standing | label: Str {
  ready            | "Ready"
  in_conflict      | "In conflict"
  orphaned         | "Parent missing"
  awaiting         | "Attachment missing"
  changed          | "Changed since delivery"
  left_out         | "Left out"
  delivered        | "Delivered"
}

pub fn Standing.is_held(self) -> Bool { self is :in_conflict | :orphaned | :awaiting | :changed }

// What becomes of one document. It has an item once it's known to be going.
pub data Outcome {
  member: Member,
  verdict: Verdict,
  // The coordinator's ruling, if one counts.
  ruling: Decision?,
  item: Item?,
  delivered_as: Int?,
  change: Change?,
}

pub data Case {
  key id: Text,
  outcomes: List<Outcome>,
  standing: Standing,
  missing_parent: Text?,
  // The attachments that the export has to have before this family can follow them.
  sent_ahead: List<SentAhead>,
  // Whether the export has everything that went out with this family, as a reissue needs.
  can_reissue: Bool,
}

pub fn Case.was_delivered(self) -> Bool {
  @outcomes.any(outcome => outcome.delivered_as is not none)
}

// Whether a family needs the coordinator, or has had a decision that can still be taken back.
fn Case.is_flagged(self) -> Bool {
  @standing.is_held()
    or @outcomes.any(outcome => outcome.ruling is not none)
    or (@standing == :ready and (@missing_parent is not none or @was_delivered()))
}

// The families that have a card at Conflicts, with those that have been delivered last.
pub fn flagged(cases: [Case]) -> List<Case> {
  cases.filter(case => case.is_flagged() and case.standing != :delivered)
    + cases.filter(case => case.is_flagged() and case.standing == :delivered)
}

pub fn examine_all(
  families: [Family],
  choices: Choices,
  history: History,
  hidden: Hidden,
) -> List<Case> {
  claim result.size == families.size
  claim every i, family in families {
    has_outcomes(result[i], family, choices, history, hidden)
      and has_standing(result[i], family, choices, history)
  }

  // A reissue needs every page that went out with the family to be in the export.
  claim every i, family in families {
    result[i].can_reissue
      == (is_going(result[i]) and every page: Text {
        if is_relative(page, family, history) {
          any other in families { other.page_ids().has(page) }
        }
      })
  }

  // A family waits for just those attachments that went ahead of it, and that the export lacks.
  claim every i, family in families {
    every sent: SentAhead {
      result[i].sent_ahead.has(sent) == any page: Text {
        went_ahead(page, sent, family, history)
          and every other in families { not other.page_ids().has(page) }
      }
    }
  }

  var exported = Set<Text>()
  for done, family in families {
    invariant every page: Text {
      exported.has(page) == any other in families[..done] { other.page_ids().has(page) }
    }

    for page in family.page_ids() { exported.add(page) }
  }

  awaited = find_awaited(history, exported)
  rulings = Rulings.of(choices)
  families.map(family => examine(family, rulings, history, hidden, exported, awaited))
}

pub fn ready_bundles(cases: [Case]) -> List<Bundle> {
  // Each family that's ready goes, in order, with an item for each of its documents. No other does.
  spec ready = cases.filter(case => case.standing == :ready)
  claim result.size == ready.size
  claim every i, case in ready {
    result[i].items.map(item => some(item)) == case.outcomes.map(outcome => outcome.item)
      and result[i].missing_parent == case.missing_parent
  }

  cases.filter_map(case => {
    if case.standing != :ready { return none }
    Bundle {
      items: case.outcomes.map(outcome => outcome.item else panic("a ready family goes whole")),
      missing_parent: case.missing_parent,
    }
  })
}

fn examine(
  family: Family,
  rulings: Rulings,
  history: History,
  hidden: Hidden,
  exported: Set<Text>,
  awaited: Map<Text, Set<SentAhead>>,
) -> Case {
  // A family goes whole or not at all, and goes a second time only if the coordinator asks.
  claim result.outcomes.map(outcome => outcome.member) == family.members
  claim if result.standing == :ready {
    every outcome in result.outcomes { outcome.item is not none }
  }

  claim if result.standing == :ready and not rulings.choices.reissues.has(family.id()) {
    every member in family.members {
      every page in member.document.pages { not history.has(page.id) }
    }
  }

  // What goes out for each document is what its verdict says, and it stands for all of its pages.
  claim every i, outcome in result.outcomes {
    outcome.verdict == conflicts.judge(family, rulings, history)[i].verdict
      and follows_verdict(outcome)
  }

  // Nothing is held back without a cause.
  claim has_outcomes(result, family, rulings.choices, history, hidden)
  claim has_standing(result, family, rulings.choices, history)
  claim result.can_reissue
    == (is_going(result) and every page: Text {
      if is_relative(page, family, history) { exported.has(page) }
    })

  claim every sent: SentAhead {
    result.sent_ahead.has(sent)
      == any page in family.page_ids() { awaited.get(page) is some(all) and all.has(sent) }
  }

  choices = rulings.choices
  judgments = conflicts.judge(family, rulings, history)
  outcomes = List.filled_by(
    judgments.size,
    i => outcome_of(family.members[i], family.id(), judgments[i], choices, history, hidden),
  )
  can_reissue = outcomes.all(outcome => outcome.item is not none)
    and history.relatives(family.page_ids()).all(page => exported.has(page))
  is_new = family.members.all(member => member.document.pages.all(page => not history.has(page.id)))
  sent_ahead = awaited_by(family.page_ids(), awaited)

  standing: Standing = if judgments.all(it => it.verdict.decision() == some(:leave_out)) {
    if is_new { :left_out } else { :changed }
  } else if is_orphaned(family, choices, history) {
    :orphaned
  } else if outcomes.any(outcome => outcome.item is none) {
    :in_conflict
  } else if not is_new and outcomes.all(outcome => outcome.change is none) {
    :delivered
  } else if not sent_ahead.is_empty() {
    :awaiting
  } else if is_new or (can_reissue and choices.reissues.has(family.id())) {
    :ready
  } else {
    :changed
  }

  Case {
    id: family.id(),
    outcomes,
    standing,
    missing_parent: family.missing_parent,
    sent_ahead,
    can_reissue,
  }
}

fn awaited_by(pages: [Text], awaited: Map<Text, Set<SentAhead>>) -> List<SentAhead> {
  claim every sent: SentAhead {
    result.has(sent) == any page in pages { awaited.get(page) is some(all) and all.has(sent) }
  }

  var found = List<SentAhead>()
  for done, page in pages {
    invariant every sent: SentAhead {
      found.has(sent)
        == any other in pages[..done] { awaited.get(other) is some(all) and all.has(sent) }
    }

    if awaited.get(page) is some(all) { found.extend(all.keys()) }
  }

  found
}

// An attachment can't go by itself if its email has gone already, since they'd end up apart.
fn is_orphaned(family: Family, choices: Choices, history: History) -> Bool {
  parent = family.missing_parent else return false
  history.has(parent) or not choices.standalone.has(family.id())
}

fn outcome_of(
  member: Member,
  family: Str,
  judgment: Judgment,
  choices: Choices,
  history: History,
  hidden: Hidden,
) -> Outcome {
  claim result.member == member
    and result.verdict == judgment.verdict
    and result.ruling == judgment.ruling
  claim follows_verdict(result)
  claim if result.item is some(item) { stands_for(item, member, family, choices, history, hidden) }
  claim (result.delivered_as is none) == is_unsent(member.document, history)
  claim if result.item is not none {
    (result.change is none) == is_as_delivered(result, family, history)
  }

  (verdict, ruling) = (judgment.verdict, judgment.ruling)
  item = item_of(member, family, verdict.decision(), choices, history, hidden)
  pages = member.document.page_ids()
  earlier = gravest_entry(history, pages, item)
  change: Change? = if verdict is :open(_) {
    none
  } else if change_between(earlier?.item, item) is some(difference) {
    difference
  } else if item is not none and not went_with(pages, family, history) {
    :left_behind
  } else {
    none
  }

  Outcome { member, verdict, ruling, item, delivered_as: earlier?.first, change }
}

// Whether these pages last went out in the same family as the email did.
fn went_with(pages: [Text], email: Str, history: History) -> Bool {
  pages.all(page => history.family_of(page) == history.family_of(email))
}

fn item_of(
  member: Member,
  family: Str,
  decision: Decision?,
  choices: Choices,
  history: History,
  hidden: Hidden,
) -> Item? {
  // A withheld or redacted item has no text for a field that a reviewer or the coordinator has
  // marked private, or that a delivery has kept private or has hidden since.
  claim if result is some(item) and (item.is_withheld() or item.is_redacted()) {
    every field: Field {
      if member.document.is_marked_private(field)
          or choices.is_private(member.document, field)
          or history.was_private(member.document, field)
          or hidden.fixed.covers(member.document, field)
          or hidden.own.covers(member.document, field) {
        item.is_private(field) and item.details.get(field).is_empty()
      }
    }
  }

  claim if result is some(item) { stands_for(item, member, family, choices, history, hidden) }

  document = member.document
  match try decision {
    :leave_out => none
    :produce => Item.produced(member, family)
    :withhold | :redact => {
      reason = choices.reason_for(document) else items.reviewers_reason(document)
      private =
        Field.all.filter(field => must_be_private(document, field, choices, history, hidden))
      extent: Extent = if decision == some(:redact) {
        :pages(conflicts.pages_to_redact(document))
      } else {
        :whole
      }

      Item.kept_back(member, family, extent, reason, private)
    }
  }
}

// Whether a field is private if its document is kept back, by a mark of any kind.
fn must_be_private(
  document: Document,
  field: Field,
  choices: Choices,
  history: History,
  hidden: Hidden,
) -> Bool {
  claim result == has_mark(document, field, choices, history, hidden)

  is_fixed(document, field, history, hidden)
    or choices.is_private(document, field)
    or hidden.own.covers(document, field)
}

// Whether a withheld or redacted document's field is private whatever the coordinator ticks.
pub fn is_fixed(document: Document, field: Field, history: History, hidden: Hidden) -> Bool {
  document.is_marked_private(field)
    or history.was_private(document, field)
    or hidden.fixed.covers(document, field)
}
