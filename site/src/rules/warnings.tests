// Drawn exports of three documents are delivered in turn, and the warnings about their reasons are
// compared with a plain search of what the tables have shown.
import ./reports { IndexRow }
import ./series { Matter }

table Word | text: Str {
  blank    | ""
  owl      | "Owl"
  street   | "Straße"
  fox      | "Fox"
}

table Why    | text: Str          | words: List<Word> {
  none_given | ""                 | []
  plain      | "Advice"           | []
  owl        | "On the OWLS"      | [:owl]
  both       | "fox in STRASSE 5" | [:fox, :street]
}

type Coding = produce | redact | withhold | omitted
type Parent = no | first | previous

data Note { coding: Coding, parent: Parent, title: Word, from: Word, marks: (Bool, Bool), why: Why }
data Round { notes: (Note, Note, Note), fills_blanks: Bool }
type Rounds = List<Round> where 2 <= it.size <= 4

const ids: List<Text> = ["e", "a", "b"]
const fields = [Field.title, :from]

fn Round.export(self) -> Text {
  var text = "Page,Break,Parent,Decision,Reason,Private,Title,From\nz,Y,,,,,,"
  for at, note in [@notes.0, @notes.1, @notes.2] {
    if note.coding == :omitted { continue }
    parent = if at == 0 or note.parent == :no {
      ""
    } else {
      ids[if note.parent == :first { 0 } else { at - 1 }][..]
    }

    marks = "{if note.marks.0 { "Title" } else { "" }} {if note.marks.1 { "From" } else { "" }}"
    text.add(
      "\n{ids[at]},Y,{parent},{note.coding.name},{note.why.text},{marks},{note.title.text},{note.from.text}"
    )
  }

  text
}

fn cell(row: IndexRow, field: Field) -> Str {
  if field == :title { row.title } else { row.from }
}

// Each document has one page, so the private table has a row for each of the index's.
fn id_of(tables: Reports, number: Str) -> Text {
  tables.links.first_where(it => it.number == number)?.review_number else panic("it's linked")
}

// `known` has each text that a field has in the export, or that a delivery was locked showing.
fn expected(
  id: Str,
  reason: Str,
  private: [(Text, Field)],
  known: Set<(Text, Field, Text)>,
) -> List<Text> {
  words = Why.all.first_where(it => it.text == reason)?.words else []
  private
    .filter(((owner, field)) => words.any(word => known.has((owner, field, word.text))))
    .map(((owner, field)) => if owner == id {
      "The reason for {id} repeats its private {field.label} field."
    } else {
      "The reason for {id} repeats the private {field.label} field of {owner}."
    })
}

// The private fields of each family of the export that has one of these documents.
fn private_in_export(matter: Matter, among: [Text]) -> List<(Text, Field)> {
  matter.cases()
    .filter(case => case.outcomes.any(it => among.has(it.member.document.id())))
    .flat_map(case => case.outcomes.filter_map(it => it.item))
    .flat_map(item => fields.filter(it => item.is_private(it)).map(it => (Text(item.id()), it)))
}

fn versions_in(matter: Matter) -> Versions { Versions.of(matter.review.documents, matter.ledger) }

fn about_reasons(warnings: [Text]) -> List<Text> {
  warnings.filter(it => it.starts_with("The reason")).sorted()
}

fn check_placeholders(matter: Matter, known: Set<(Text, Field, Text)>) {
  for card in kept_back.list_kept_back(matter.cases()) {
    id = Text(card.item.id())
    shown = for_card(card, Titles.in_export(matter.cases()), matter.cases(), versions_in(matter))
    expect about_reasons(shown)
      == expected(id, card.item.reason(), private_in_export(matter, [id]), known).sorted()
  }
}

// `unfilled` has the same deliveries without the box, so its "[Private]" cells are the rows' own.
fn check_handover(matter: Matter, unfilled: Matter, known: Set<(Text, Field, Text)>) {
  for done, tables in matter.tables() {
    index = unfilled.tables()[done].index
    var warnings = List<Text>()
    for (number, reason) in tables.log.map(it => (it.number, it.reason))
        + tables.redactions.map(it => (it.first, it.reason)) {
      family = index.filter(it => it.family_first <= number <= it.family_last)
      private = private_in_export(matter, family.map(it => id_of(tables, it.first)))
        + family.flat_map(
          row => fields
            .filter(it => cell(row, it) == "[Private]")
            .map(it => (id_of(tables, row.first), it))
        )
      warnings.extend(expected(id_of(tables, number), reason, Set.of(private).keys(), known))
    }

    shown = for_delivery(matter.ledger, done + 1, tables, Sources {
      cases: matter.cases(),
      versions: versions_in(matter),
      history: History.of(matter.ledger),
      hidden: matter.hidden,
    })

    expect about_reasons(shown) == warnings.sorted()
  }
}

// Everything that can go does, as its reviewers have it.
fn prepare(edit matter: Matter, round: Round) {
  matter.read_text(round.export())
  for document in copy matter.review.documents {
    if document.votes().first() is some(vote) { matter.rule(document.id(), vote.decision) }
    matter.choices.standalone.add(document.id())
    matter.choices.reissues.add(document.id())
  }
}

test "a reason has a warning for just the private fields of its family that it repeats" (
  rounds: Rounds,
) {
  var matter = Matter(), unfilled = Matter(), locked = Set<(Text, Field, Text)>()
  for round in rounds {
    prepare(edit matter, round)
    prepare(edit unfilled, round)
    exported = matter.review.documents.flat_map(
      document => fields.map(it => (Text(document.id()), it, Text(document.details().get(it))))
    )

    check_placeholders(matter, Set.of(locked.keys() + exported))
    tables = matter.lock(10, fills_blanks: round.fills_blanks)
    _ = unfilled.lock(10)
    for row in tables.index {
      for field in fields {
        locked.add((id_of(tables, row.first), field, cell(row, field)))
      }
    }

    check_handover(matter, unfilled, Set.of(locked.keys() + exported))
  }
}
