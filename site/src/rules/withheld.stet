// Lists the withheld documents that haven't gone yet, and looks for their private text in places
// that no mark covers. That's only a warning, since the coordinator may mean it to be there.
import unicode
import ./details { Field }
import ./documents { Document }
import ./items { Item }
import ./plan { Case }

pub data Withheld { document: Document, item: Item, warnings: List<Text> }

pub fn list_withheld(cases: [Case]) -> List<Withheld> {
  titles = public_titles(cases)
  var found = List<Withheld>()
  for case in cases {
    if case.standing is :delivered | :changed { continue }
    for outcome in case.outcomes {
      if outcome.item is some(item) and item.is_withheld() {
        document = outcome.member.document
        found.push(Withheld { document, item, warnings: warnings(document, item, titles) })
      }
    }
  }

  found
}

// Each title that the other side gets, with the first document that shows it.
fn public_titles(cases: [Case]) -> Map<Text, Text> {
  var titles = Map<Text, Text>()
  for case in cases {
    for outcome in case.outcomes {
      if outcome.item is some(item) {
        _ = titles.get_or_insert(subject(item.details.title), item.id())
      }
    }
  }

  titles
}

// A title without its case, or the marks of replies and forwards.
fn subject(title: Str) -> Text {
  var rest = unicode.lower(title)
  while rest.cut(':') is ("re" | "fw" | "fwd", some(after)) { rest = after.trim() }
  rest
}

fn warnings(document: Document, item: Item, titles: Map<Text, Text>) -> List<Text> {
  reason = unicode.lower(item.placeholder?.reason else "")
  details = document.details()
  var found = List<Text>()
  for field in Field.all {
    secret = details.get(field)
    if not item.is_private(field) or secret.is_empty() { continue }
    if reason.contains(unicode.lower(secret)) {
      found.push("The reason repeats the private {field.label} field.")
    }

    if field == :title and titles.get(subject(secret)) is some(other) {
      found.push("{other} shows this same title.")
    }
  }

  found
}
