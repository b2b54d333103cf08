// Finds the attachments that went out without their email, which the email then has to wait for.
import ./history { History }

// An attachment that went out without its parent, by its review number and its delivered one.
pub data SentAhead { id: Text, number: Int }

// The attachment that the page last went out in, if that was ahead of a parent that has yet to go.
pub spec fn ahead_of(history: History, page: Str, parent: Str) -> SentAhead? {
  entry = history.entry_of(page) else return none
  if entry.missing_parent != parent or history.entry_of(parent) is not none { return none }
  SentAhead { id: entry.item.pages[0], number: entry.first }
}

// For each page that has yet to go, the attachments that last went out ahead of it, and that the
// export doesn't have in full.
pub fn find_awaited(history: History, exported: Set<Text>) -> Map<Text, Set<SentAhead>> {
  claim every parent: Text, sent: SentAhead {
    (result.get(parent) is some(all) and all.has(sent)) == any page: Text {
      not exported.has(page) and ahead_of(history, page, parent) == sent
    }
  }

  var found = Map<Text, Set<SentAhead>>()
  for page, place in history.places {
    invariant every parent: Text, sent: SentAhead {
      (found.get(parent) is some(all) and all.has(sent)) == any done: Text {
        not _rest.has(done) and not exported.has(done) and ahead_of(history, done, parent) == sent
      }
    }

    entry = history.families[place.0][place.1]
    if entry.missing_parent is some(parent) and not history.has(parent) and not exported.has(page) {
      found.get_or_insert(parent, Set()).add(SentAhead { id: entry.item.id(), number: entry.first })
    }
  }

  found
}
