// Works out the details that the other side reads of each delivered document. An attachment's
// blanks are filled here, and never in the ledger, so that hiding a field hides every copy of it.
import unicode
import ./details { Details, Field }
import ./hidden { Hidden }
import ./history { History }
import ./items { Item, private_mark }
import ./ledger { Delivered, Ledger }
import ./row_rules { Rows, is_covered }
import ./volumes { Entry }

// `locked` has the text that the row was locked showing, and `covered` the fields hidden since.
pub type Description { pub readonly shown: Details, locked: Details, covered: List<Field> }

// Whether the reason repeats a field that has been hidden since the row was locked.
pub spec fn Description.is_repeated_in(self, reason: Str) -> Bool {
  opaque
  any field: Field {
    @covered.has(field)
      and @locked.get(field) != ""
      and unicode.fold_full(reason).contains(unicode.fold_full(@locked.get(field)))
  }
}

pub fn Description.is_told_by(self, reason: Str) -> Bool {
  claim result == @is_repeated_in(reason)

  @covered.any(field => {
    text = @locked.get(field)
    not text.is_empty() and unicode.fold_full(reason).contains(unicode.fold_full(text))
  })
}

// The fields that a later delivery had as private, or that have been hidden since this one.
pub fn hidden_in(entry: Entry, history: History, hidden: Hidden) -> List<Field> {
  claim every field: Field {
    result.has(field) == is_covered(entry, field, history, hidden)
  }

  Field.all.filter(
    field => entry.item.pages.any(
      page => history.private.hides(page, field, entry.first)
        or hidden.hides(page, field, entry.first)
    )
  )
}

// A delivered document by itself, with no blank filled.
pub fn describe(entry: Entry, history: History, hidden: Hidden) -> Description {
  claim every field: Field {
    result.shown.get(field)
      == if entry.item.is_private(field) or is_covered(entry, field, history, hidden) {
        "[Private]"
      } else {
        entry.item.details.get(field)
      }
  }

  covered = hidden_in(entry, history, hidden)
  shown =
    Details.by(field => if covered.has(field) { private_mark } else { entry.item.shown(field) })
  Description { shown, locked: entry.item.details, covered }
}

fn Description.filled_from(self, parent: Description, item: Item) -> Description {
  kept = Field.all.filter(
    field => field == :title or item.is_private(field) or not item.details.get(field).is_empty()
  )

  Description {
    shown: @shown.filled_from(parent.shown.without(kept)),
    locked: @locked.filled_from(parent.locked.without(kept)),
    covered: Field.all.filter(
      field => @covered.has(field) or (parent.covered.has(field) and not kept.has(field))
    ),
  }
}

spec fn describes(description: Description, rows: Rows, at: Int) -> Bool {
  require 0 <= at < rows.entries.size

  every field: Field {
    description.shown.get(field) == rows.cell(at, field)
      and description.locked.get(field) == rows.locked_text(at, field)
      and description.covered.has(field) == rows.is_reached(at, field)
  }
}

// A parent comes before its attachments, so it has been filled by the time that they take from it.
pub fn describe_all(
  entries: [Entry],
  fills_blanks: Bool,
  history: History,
  hidden: Hidden,
) -> List<Description> {
  spec rows = Rows { entries, fills_blanks, history, hidden }
  claim result.size == entries.size
  claim every at, description in result {
    every field: Field { description.shown.get(field) == rows.cell(at, field) }
  }

  claim every at, description in result {
    reason = entries[at].item.reason()
    description.is_repeated_in(reason) == rows.tells_hidden(reason, at)
  }

  var found = List<Description>(), positions = Map<(Text, Text), Int>()
  for at, entry in entries {
    invariant found.size == at and every i, done in found { describes(done, rows, i) }
    invariant if fills_blanks {
      every family: Text, id: Text {
        positions.get((family, id)) == rows.entries[..at].find_last_where(
          it => it.item.family == family and it.item.id() == id
        )
      }
    }

    item = entry.item
    var description = describe(entry, history, hidden)
    if fills_blanks {
      if item.parent is some(id) and positions.get((item.family, id)) is some(parent) {
        description = description.filled_from(found[parent], item)
      }

      positions[(item.family, item.id())] = at
    }

    found.push(description)
  }

  found
}

// What each row of a volume was locked showing, whatever has been hidden since. That's only to
// search for, and never to show.
pub fn locked_details(box: Delivered) -> List<Details> {
  describe_all(box.volume.entries, box.fills_blanks, History.of(Ledger()), Hidden())
    .map(it => it.locked)
}
