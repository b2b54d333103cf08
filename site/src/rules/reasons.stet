// Searches a reason for the private fields of its family.
import unicode
import ./descriptions { hidden_in, locked_details }
import ./details { Details, Field }
import ./documents { Document }
import ./hidden { Hidden }
import ./history { History }
import ./items { Item }
import ./ledger { Ledger }
import ./plan { Case }
import ./volumes { Entry }

// A large family may share a private sender, and naming every document for every reason would take
// millions of lines.
const others_named = 10

// The details of each page's document in the export, and in every row that has been locked.
pub type Versions { details: List<Details> = [], by_page: Map<Text, List<Int>> = Map() }

pub fn Versions.of(documents: [Document], ledger: Ledger) -> Versions {
  var versions = Versions {}
  for document in documents { versions.add(document.page_ids(), document.details()) }
  for box in ledger.delivered {
    for at, locked in locked_details(box) {
      versions.add(box.volume.entries[at].item.pages, locked)
    }
  }

  versions
}

fn Versions.add(edit self, pages: [Text], details: Details) {
  for page in pages { @by_page.get_or_insert(page, []).push(@details.size) }
  @details.push(details)
}

// A document's private field, with each text that it has had. Their case is folded.
data Secret { owner: Text, field: Field, texts: List<Text> }

fn Versions.secrets(self, item: Item, fields: [Field]) -> List<Secret> {
  if fields.is_empty() { return [] }
  found = Set.of(item.pages.flat_map(page => @by_page.get(page) else [])).keys()
  fields.map(field => {
    texts = Set.of(found.map(at => Text(@details[at].get(field)))).keys()
    Secret {
      owner: item.id(),
      field,
      texts: texts.filter(text => not text.is_empty()).map(text => unicode.fold_full(text)),
    }
  })
}

fn secrets_of(case: Case, versions: Versions) -> List<Secret> {
  case.outcomes.flat_map(outcome => {
    item = outcome.item else return []
    versions.secrets(item, Field.all.filter(field => item.is_private(field)))
  })
}

// Each warning, with the document that it's about. `owners` are those that have a page of `item`.
fn search(item: Item, reason: Str, owners: Set<Text>, secrets: [[Secret]]) -> List<(Text, Text)> {
  folded = unicode.fold_full(reason)
  var repeated = List<read Secret>()
  for group in secrets {
    for secret in group {
      if secret.texts.any(text => folded.contains(text)) { repeated.push(secret) }
    }
  }

  var own = List<(Text, Text)>(), others = List<(Text, Text)>(), count = 0
  for secret in repeated {
    (owner, label) = (secret.owner[..], secret.field.label)
    if owners.has(owner) {
      own.push((owner, "The reason for {owner} repeats its private {label} field."))
    } else {
      count += 1
      if count <= others_named {
        others.push(
          (item.id(), "The reason for {item.id()} repeats the private {label} field of {owner}.")
        )
      }
    }
  }

  if count > others_named {
    more = (count - others_named).with_noun("more private field", "more private fields")
    others.push((item.id(), "The reason for {item.id()} repeats {more} of its family."))
  }

  own + others
}

// The warnings about the reason that an item of this family is to go with.
pub fn item_warnings(item: Item, case: Case, versions: Versions) -> List<Text> {
  owners = Set.of([Text(item.id())])
  search(item, item.reason(), owners, [secrets_of(case, versions)[..]]).map(warning => warning.1)
}

// The warnings about the reasons that a delivery shows, by the document that they're about.
// `reasons` is by each row's first review number. A family may have changed since it went, or have
// left the export, so what's private in its rows counts as well as what's private in the export.
pub fn row_warnings(
  families: [[Entry]],
  reasons: Map<Text, Text>,
  cases: [Case],
  versions: Versions,
  history: History,
  hidden: Hidden,
) -> Map<Text, Set<Text>> {
  var places = Map<Text, (Int, Int)>()
  for at, case in cases {
    for position, outcome in case.outcomes {
      for page in outcome.member.document.pages { places[page.id] = (at, position) }
    }
  }

  exported = cases.map(case => secrets_of(case, versions))
  var found = Map<Text, Set<Text>>()
  for family in families {
    if not family.any(entry => reasons.has(entry.item.id())) { continue }
    var locked = List<Secret>(), relatives = Set<Int>(), owners = List<Set<Text>>()
    for entry in family {
      var fields = hidden_in(entry, history, hidden), ids = Set.of([Text(entry.item.id())])
      for (at, position) in Set.of(entry.item.pages.filter_map(page => places.get(page))) {
        relatives.add(at)
        if cases[at].outcomes[position].item is some(item) {
          fields.retain(field => not item.is_private(field))
          ids.add(item.id())
        }
      }

      locked.append(versions.secrets(entry.item, fields))
      owners.push(ids)
    }

    secrets = relatives.keys().map(at => exported[at][..]) + [locked[..]]
    for at, entry in family {
      reason = reasons.get(entry.item.id()) else continue
      for (id, warning) in search(entry.item, reason, owners[at], secrets) {
        found.get_or_insert(id, Set()).add(warning)
      }
    }
  }

  found
}
