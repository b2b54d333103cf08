import ./helpers

// Each row gives a page, its break and its parent.
fn gathered(rows: [Text]) -> List<Family> {
  helpers.families_of("Page,Break,Parent,Decision", rows.map(row => "{row},"))
}

// Writes each family on a line, with a dot for each level of attachment.
fn sketch(rows: [Text]) -> List<Text> {
  gathered(rows).map(family => {
    family.members.map(it => ".".repeat(it.depth) + it.document.page_ids().join("+")).join(" ")
  })
}

test "a document runs from one break to the next" {
  expect sketch(["a,Y,", "b,,", "c,,", "d,Y,", "e,Y,", "f,,"]) == ["a+b+c", "d", "e+f"]
}

test "attachments join their email from anywhere in the export, and nested ones follow their own parent" {
  rows: List<Text> = [
    "early,Y,mail2", "memo,Y,", "mail,Y,", "mail2,,", "other,Y,", "late,Y,mail", "inner,Y,early",
  ]
  expect sketch(rows) == ["memo", "mail+mail2 .early ..inner .late", "other"]
  expect gathered(rows)[1].members.map(it => it.parent else "-") == ["-", "mail", "early", "mail"]
}

test "a link may be on any page, and an email that names itself stands alone" {
  expect sketch(["a,Y,a", "b,,a", "c,Y,", "d,,b", "e,,a"]) == ["a+b .c+d+e"]
}

test "a document whose parent isn't in the export heads a family that says so" {
  expect gathered(["a,Y,gone", "b,Y,a", "c,Y,"]).map(it => it.missing_parent else "-")
    == ["gone", "-"]
}

expect gathered(["a,,", "b,Y,"]) fails Refused.at(2, :no_first_break)
expect gathered(["a,Y,", "b,Y,c", "c,Y,b"]) fails Refused.at(3, :endless_links("b"))
expect gathered(["a,Y,", "b,Y,", "c,Y,a", "d,,b"]) fails Refused.at(5, :two_parents("a", "b"))

test "attachments nest to any depth" {
  chain = List.filled_by(200, n => if n == 0 { Text("p0,Y,") } else { "p{n},Y,p{n - 1}" })
  expect gathered(chain.reversed())[0].members.map(it => it.depth) == List.filled_by(200, n => n)
}

type Nearby = Int where 0 <= it <= 7

fn walk(parents: [Nearby?], position: Int, depth: Int) -> List<Text> {
  var lines: List<Text> = ["{".".repeat(depth)}p{position}"]
  for child, parent in parents {
    if child != position and parent is some(it) and it == position {
      lines.extend(walk(parents, child, depth + 1))
    }
  }

  lines
}

test "families match a plain walk down from each email" (parents: List<Nearby?>) {
  if parents.is_empty() { return }
  var rows = List<Text>(), walks = List<List<Text>>()
  for position, parent in parents {
    rows.push("p{position},Y,{parent.map(it => "p{it}") else ""}")
    if parent is not some(it) or it == position or it >= parents.size {
      walks.push(walk(parents, position, 0))
    }
  }

  if walks.sum(it => it.size) == parents.size {
    expect sketch(rows) == walks.map(it => it.join(" "))
  } else {
    expect sketch(rows) fails Refused { .. }
  }
}
