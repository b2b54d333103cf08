// Finds the coordinator's last ruling on each page. A ruling to keep a page back still matters once
// it has lapsed, even if the page is in another document by then.
import ./basis { Opinions }
import ./choices { Choices }
import ./columns { Decision }
import ./conflicts { Ruling }

pub data LastRuling { turn: Int, decision: Decision }

// Every ruling that hasn't been changed or undone.
pub spec fn all_rulings(choices: Choices) -> [Ruling] {
  choices.replaced + choices.rulings.values()
}

spec fn is_on(ruling: Ruling, page: Str) -> Bool {
  ruling.could_be_chosen() and any opinions in ruling.basis { opinions.page == page }
}

// The ruling keeps the page back, and none has been made on that page since.
pub spec fn keeps_back(ruling: Ruling, page: Str, rulings: [Ruling]) -> Bool {
  ruling.decision != :produce
    and is_on(ruling, page)
    and every other in rulings { not is_on(other, page) or other.turn <= ruling.turn }
}

// The map has the last of these rulings on each page. If their order isn't known, it has one that
// keeps the page back.
pub spec fn has_last(last: Map<Text, LastRuling>, rulings: [Ruling]) -> Bool {
  (every page, found in last {
    any ruling in rulings {
      is_on(ruling, page) and ruling.turn == found.turn and ruling.decision == found.decision
    }
  })
    and every ruling in rulings {
      every page: Text {
        if is_on(ruling, page) {
          last.get(page) is some(found) and not outranks(ruling, found)
        }
      }
    }
}

fn outranks(ruling: Ruling, other: LastRuling) -> Bool {
  ruling.turn > other.turn
    or (ruling.turn == other.turn and ruling.decision != :produce and other.decision == :produce)
}

pub fn last_rulings(choices: Choices) -> Map<Text, LastRuling> {
  claim has_last(result, all_rulings(choices))

  var last = Map<Text, LastRuling>()
  rulings = choices.replaced + choices.rulings.values()
  for done, ruling in rulings {
    invariant has_last(last, rulings[..done])

    if ruling.could_be_chosen() { note(edit last, ruling) }
  }

  last
}

fn note(edit last: Map<Text, LastRuling>, ruling: Ruling) {
  claim every page: Text {
    last.get(page) == noted(old last, ruling, ruling.basis, page)
  }

  for done, opinions in ruling.basis {
    invariant every page: Text {
      last.get(page) == noted(old last, ruling, ruling.basis[..done], page)
    }

    if last.get(opinions.page) is some(other) and not outranks(ruling, other) { continue }
    last[opinions.page] = LastRuling { turn: ruling.turn, decision: ruling.decision }
  }
}

spec fn noted(
  before: Map<Text, LastRuling>,
  ruling: Ruling,
  basis: [Opinions],
  page: Str,
) -> LastRuling? {
  is_later = not (before.get(page) is some(other) and not outranks(ruling, other))
  if is_later and any opinions in basis { opinions.page == page } {
    LastRuling { turn: ruling.turn, decision: ruling.decision }
  } else {
    before.get(page)
  }
}
