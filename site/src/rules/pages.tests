import ./documents

fn complaints(text: Str) -> List<Text> {
  _ = read_pages(text) catch refused {
    return refused.problems.map(problem => "{problem.line}: {problem.fault.message()}")
  }

  []
}

test "each column is found by any of its names, in any order" {
  list = read_pages("""
    Subject,Doc_Break,Control Number,Attached To,Coding,Reviewed By,Basis,Private Fields,MD5
    "Fees, again", y , R1 ,R0,Privileged,Ann,Advice,subject; To,9f
    """)

  expect list.header.ignored() == ["MD5"]
  expect list.pages == [
    Page {
      id: "R1",
      line: 2,
      starts_document: true,
      parent: "R0",
      votes: [Vote { reviewer: "Ann", decision: :withhold, reason: "Advice" }],
      details: Details { title: "Fees, again" },
      private: [:title, :to],
    },
  ]
}

test "cells pasted from a spreadsheet are read, and blank rows are skipped" {
  list = read_pages(
    "Page\tBreak\tDecision\tTitle\r\nR1\tY\tProduce\t5\" pipe, bent\r\n\t\t\t\r\nR2\t\t\t\r\n"
  )
  expect list.pages.map(page => (page.id, page.line, page.votes.size))
    == [("R1", 2, 1), ("R2", 4, 0)]
  expect list.pages[0].details.title == "5\" pipe, bent"
}

test "a page that's listed twice keeps both reviews, and both reviewers' private marks" {
  list = read_pages("Page,Break,Decision,Private\nR1,Y,Produce,date\nR2,,Produce,\nR1,,Withhold,to")
  expect list.pages.map(page => page.id) == ["R1", "R2"]
  expect list.pages[0].votes.map(vote => vote.decision) == [:produce, :withhold]
  expect list.pages[0].private == [:date, :to]
}

test "All marks every field private" {
  expect read_pages("Page,Break,Decision,Private\nR1,Y,Withhold,ALL").pages[0].private == Field.all
}

test "every bad row is reported with its line" {
  text = """
    Page,Break,Decision,Parent,Private
    R1,Y,Produce,,
    R2,,Produce,,
    ,,Produce,,
    R3,perhaps,Produce,,
    R4,,Shred,,
    R5,,Withhold,,title; tilte
    R6,,Produce
    R7,,Produce,,,
    R2,Y,Produce,,
    R1,Y,Produce,R9,
    """

  expect complaints(text) == [
    "4: This row has no page number.",
    "5: “perhaps” isn't a document break. Write Y, or leave it blank.",
    "6: “Shred” isn't a decision. Write Produce, Redact, Withhold or Leave out.",
    "7: “title; tilte” names an unknown field. Write Title, Date, From, To, Custodian or All.",
    "8: This row has 3 cells, but there are 5 columns.",
    "9: This row has 6 cells, but there are 5 columns.",
    "10: R2 is on line 3 too, with another break or parent.",
    "11: R1 is on line 2 too, with another break or parent.",
  ]
}

test "a header needs three columns, and none of them twice" {
  expect complaints("Page,Title,Subject\nR1,a,b") == [
    "1: The first row needs a column called Break.",
    "1: The first row needs a column called Decision.",
    "1: Two columns could be the Title column. Rename one.",
  ]
}

expect read_pages("") fails Refused.at(1, :no_pages)
expect read_pages("Page,Break,Decision\n") fails Refused.at(1, :no_pages)

expect complaints("Page,Break,Decision\nR1,Y,\"Produce")
  == ["2: A quotation mark or a line break is out of place."]

test "any text is read or refused, without a panic" (text: Text) {
  _ = complaints(text)
  _ = complaints("Page,Break,Decision\n{text}")
}

const joined_rows = "2: This row runs over several lines, and has enough separators for two rows. Close its quotation mark, or take the line breaks out of its cells."

test "a quotation mark that isn't closed doesn't take the next rows into a title" {
  rows: List<Text> = [
    "Page\tBreak\tDecision\tPrivate\tTitle",
    "a\tY\tProduce\t\t\"Urgent request",
    "b\tY\tWithhold\tTitle\tSecret",
    "c\tY\tProduce\t\tPipe 5\"",
  ]
  expect complaints(rows.join("\n")) == [joined_rows]
}

test "two stray quotation marks don't join two rows that have a quoted comma" {
  text = """
    Page,Title,To,Break,Decision,Private
    a,"Project Owl,Cy,Y,Withhold,Title
    b,Pipe 12","Roe, Ann",Y,Produce,
    """

  expect complaints(text) == [joined_rows]
}

test "a row that's quoted properly may have several lines or two rows' commas, but not both" {
  top = "Page,To,Break,Decision"
  expect read_pages("{top}\na,\"Roe, Ann\nPoe, Cy\",Y,Produce").pages.size == 1
  expect complaints("{top}\na,\"Roe, Ann; Doe, Bo\nPoe, Cy\",Y,Produce") == [joined_rows]
  expect read_pages("{top}\na,\"Roe, Ann; Doe, Bo Poe, Cy\",Y,Produce").pages.size == 1
}

test "with six columns, a row of several lines is refused at ten separators, and named by its first" {
  (separator, line_break) = (each(",", ";", "\t"), each("\n", "\r\n", "\r"))
  (in_title, in_to) = (each(0..6), each(0..6))
  to = "Ann{line_break}Bo{"{separator}Cy".repeat(in_to)}"
  rows: List<List<Text>> = [
    ["Page", "Break", "Decision", "Title", "To", "MD5"],
    ["R1", "Y", "Produce", "\"Two\nlines\"", "", ""],
    ["R2", "Y", "Produce", "\"{separator.repeat(in_title)}\"", "\"{to}\"", ""],
  ]

  text = rows.map(row => row.join(separator)).join("\n")
  if 5 + in_title + in_to < 10 {
    expect read_pages(text).pages[1].details.to == to
  } else {
    expect read_pages(text) fails Refused.at(4, :joined_rows)
  }
}

table Wording | text: Str {
  plain       | "Hello"
  opening     | "\"Urgent"
  closing     | "Pipe 5\""
  ditto       | "\""
  inside      | "\"Chef\" knife"
  listed      | "Ann, Bo;\tCy"
  two_lines   | "Ann,\nBo"
}

// A row for each wording, with the Title column at `place`.
fn rows_with(titles: [Wording], place: Int) -> List<List<Text>> {
  var rows: List<List<Text>> = [["Page", "Break", "Decision"]]
  for n in 0..titles.size { rows.push(["R{n}", "Y", "Withhold"]) }
  for n, edit row in rows {
    row.insert(place, if n == 0 { "Title" } else { titles[n - 1].text })
  }

  rows
}

test "however its quotation marks fall, an export is refused or has a page for each row" (
  titles: List<Wording>,
) {
  (separator, ending) = (each(",", "\t"), each("\n", "\r\n", "\r"))
  text = rows_with(titles, each(0..4)).map(row => row.join(separator)).join(ending)
  list = read_pages(text) catch _ { return }
  expect list.pages.map(page => page.id) == List.filled_by(titles.size, n => Text("R{n}"))
}

// A cell as someone might type it, with quotation marks that may not pair up.
table Typed | text: Str {
  blank     | ""
  opening   | "\"Owl"
  closing   | "Pipe 12\""
  ditto     | "\""
  quoted    | "\"Roe, Ann\""
  doubled   | "\"12\"\", bent\""
}

// Two columns of free text can be anywhere among the others.
test "stray quotation marks never make one page out of two whole rows" {
  (separator, ending) = each((",", "\n"), (",", "\r"), (";", "\r\n"), ("\t", "\n"))
  (title_at, to_at) = (each(0..4), each(0..5))
  between = each(0, 1)
  pairs = Typed.all.flat_map(title => Typed.all.map(to => (title.text, to.text)))
  for first in pairs {
    for last in pairs {
      typed = [("Title", "To"), first] + List.filled(between, ("Memo", "Cy")) + [last]
      var rows: List<List<Text>> = [["Page", "Break", "Decision"]]
      for n in 1..typed.size { rows.push(["R{n}", "Y", "Withhold"]) }
      for n, edit row in rows {
        row.insert(title_at, typed[n].0.replace(",", separator))
        row.insert(to_at, typed[n].1.replace(",", separator))
      }

      list = read_pages(rows.map(row => row.join(separator)).join(ending)) catch _ { continue }
      expect list.pages.map(page => page.id) == List.filled_by(rows.size - 1, n => Text("R{n + 1}"))
    }
  }
}

test "an export that's quoted properly is read as it was written" (titles: List<Wording>) {
  if titles.is_empty() { return }
  var writer = if each(true, false) {
    csv.Writer.for_programs(',')
  } else {
    csv.Writer.for_programs('\t')
  }

  for row in rows_with(titles, each(0..4)) { writer.write_row(row) }
  expect read_pages(writer.take_text()).pages.map(page => page.details.title)
    == titles.map(title => Text(title.text))
}

test "a page that only a second review lists doesn't join another document" {
  text = """
    Page,Break,Decision,Private,Title
    a,Y,Withhold,,Secret
    b,Y,Withhold,,Other
    a,Y,Withhold,,Secret
    a2,,Withhold,Title,Secret
    """

  expect complaints(text) == [
    "5: a2 is new, but follows a second review of a. Move it beside its document's first review.",
  ]
}

type Few = Int where 0 <= it <= 2

// A review names a document, and the last of its pages that it lists.
test "in any order of reviews, an export is refused or each page is in its own document" (
  reviews: List<(Few, Few)>,
) {
  var text = "Page,Break,Decision", seen = Set<(Int, Int)>(), newest = 0, is_plain = true
  for (document, last) in reviews {
    for page in 0..=last {
      text.add("\n{document}.{page},{page == 0},Produce")
      if not seen.add((document, page)) { continue }
      if page == 0 { newest = document }
      if document != newest { is_plain = false }
    }
  }

  list = read_pages(text) catch _ {
    expect reviews.is_empty() or not is_plain
    return
  }

  expect list.pages.size == seen.size
  for document in documents.rebuild(list.pages) {
    expect document.pages.all(page => page.id[0] == document.id()[0])
  }
}

table Cell | text: Str {
  blank    | " "
  memo     | "Memo"
  padded   | " Memo "
  capitals | "MEMO"
}

// Each row is of one of three pages, and has one detail.
test "an export is refused just when two rows of a page differ, and both are named" (
  rows: List<(Few, Field, Cell)>,
) {
  if rows.is_empty() { return }
  var text = "Page,Break,Decision,Title,Date,From,To,Custodian", expected = List<Text>()
  for at, (page, field, cell) in rows {
    text.add(
      "\nR{page},Y,Produce,{Field.all.map(it => if it == field { cell.text } else { "" }).join(",")}"
    )
    first =
      rows[..at].find_where(it => it.0 == page and it.1 == field and it.2 != :blank) else continue
    if cell != :blank and cell.text.trim() != rows[first].2.text.trim() {
      expected.push(
        "{at + 2}: R{page} is on line {first + 2} too, with other text in {field.label}"
      )
    }
  }

  expect complaints(text).map(it => Text(it.cut('.').0)) == expected
}
