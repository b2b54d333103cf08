// What each word that the reader accepts has to mean, written out apart from the reader.

const field_words: List<(Text, Field)> = [
  ("Title", :title), ("Subject", :title), ("Date", :date), ("Sent", :date), ("From", :from),
  ("Author", :from), ("To", :to), ("Recipients", :to), ("Custodian", :custodian),
]

const column_words: List<(Text, Column)> = [
  ("Page", :page), ("Page ID", :page), ("Control Number", :page), ("Review Number", :page),
  ("Break", :starts), ("Doc Break", :starts), ("Document Break", :starts),
  ("Parent", :parent), ("Parent ID", :parent), ("Attached To", :parent),
  ("Decision", :decision), ("Coding", :decision),
  ("Reviewer", :reviewer), ("Reviewed By", :reviewer),
  ("Reason", :reason), ("Basis", :reason),
  ("Private", :private), ("Private Fields", :private),
]

const decision_words: List<(Text, Decision)> = [
  ("Produce", :produce), ("Responsive", :produce), ("Relevant", :produce),
  ("Redact", :redact), ("Redacted", :redact), ("Partly privileged", :redact),
  ("Withhold", :withhold), ("Withheld", :withhold), ("Privileged", :withhold),
  ("Leave out", :leave_out), ("Not relevant", :leave_out), ("Not responsive", :leave_out),
  ("Non-responsive", :leave_out),
]

const break_words: List<(Text, Bool)> = [
  ("Y", true), ("Yes", true), ("X", true), ("1", true), ("True", true),
  ("", false), ("N", false), ("No", false), ("0", false), ("False", false),
]

fn spellings(word: Str) -> List<Text> {
  [word, word.upper_ascii().replace(" ", "_"), word.lower_ascii().replace(" ", "-")]
}

test "each column's name means that column" {
  for (word, column) in column_words {
    for name in spellings(word) { expect column_named(name) == column }
  }
}

test "each field's name means that field, as a column and as a private mark" {
  for (word, field) in field_words {
    for name in spellings(word) {
      expect column_named(name) == Column.detail(field)
      expect read_private(name) == some([field])
    }
  }

  for name in spellings("All") { expect read_private(name) == Field.all }
}

test "each decision's word means that decision" {
  for (word, decision) in decision_words {
    for cell in spellings(word) { expect read_decision(cell) == decision }
  }
}

test "each break's word means yes or no" {
  for (word, is_break) in break_words {
    for cell in spellings(word) { expect read_break(cell) == is_break }
  }
}

fn lists<T>(words: [(Text, T)], word: Str) -> Bool { words.any(it => plain(it.0) == plain(word)) }

const reader: Str = embed "columns.stet"

// A word that's added to the reader has to be given its meaning above.
test "the reader accepts no other word that it quotes" {
  for word in reader.split('"') {
    is_field = lists(field_words, word)
    expect (field_named(word) is not none) == is_field
    expect (column_named(word) is not none) == (is_field or lists(column_words, word))
    expect (read_decision(word) is not none) == lists(decision_words, word)
    expect (read_break(word) is not none) == lists(break_words, word)
  }
}
