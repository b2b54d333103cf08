import ./helpers

fn family(rows: [Text]) -> Family { helpers.families_of("Page,Break,Parent,Decision", rows)[0] }

fn judged(rows: [Text]) -> List<Verdict> { verdicts(family(rows), Map()) }

fn ruling(on: Family, position: Int, decision: Decision) -> Map<Text, Ruling> {
  member = on.members[position]
  Map.of_pairs([(Text(member.document.id()), Ruling.on(member, decision, on, Map()))])
}

expect judged(["a,Y,,Produce", "b,,,Produce", "c,Y,a,Withhold"])
  == [:agreed(:produce), :agreed(:withhold)]

expect judged(["a,Y,,Leave out", "b,Y,a,Not relevant"])
  == [:agreed(:leave_out), :agreed(:leave_out)]

test "two pages of a document disagree, or two reviewers of a page" {
  expect judged(["a,Y,,Produce", "b,,,Withhold"]) == [:open(:disagreement)]
  expect judged(["a,Y,,Produce", "a,,,Withhold"]) == [:open(:disagreement)]
}

test "a page without a decision holds up its document" {
  expect judged(["a,Y,,Produce", "b,,,"]) == [:open(:unreviewed)]
}

test "neither an email nor its attachment is left out by itself" {
  expect judged(["a,Y,,Produce", "b,Y,a,Leave out"]) == [:agreed(:produce), :open(:splits_family)]
  expect judged(["a,Y,,Leave out", "b,Y,a,Withhold"]) == [:open(:splits_family), :agreed(:withhold)]
}

test "an attachment of a withheld email is produced only by a ruling" {
  mail = family(["a,Y,,Withhold", "b,Y,a,Produce"])
  expect verdicts(mail, Map()) == [:agreed(:withhold), :open(:parent_withheld)]
  expect verdicts(mail, ruling(mail, 1, :produce)) == [:agreed(:withhold), :ruled(:produce)]
}

test "one ruling can raise a question about another member" {
  mail = family(["a,Y,,", "b,Y,a,Produce"])
  expect verdicts(mail, ruling(mail, 0, :withhold)) == [:ruled(:withhold), :open(:parent_withheld)]
}

test "a ruling lapses when the reviews or the pages change" {
  rulings = ruling(family(["a,Y,,Produce", "b,,,"]), 0, :produce)
  expect verdicts(family(["a,Y,,Produce", "b,,,"]), rulings) == [:ruled(:produce)]
  expect verdicts(family(["a,Y,,Produce", "b,,,Withhold"]), rulings) == [:open(:disagreement)]
  expect verdicts(family(["a,Y,,Produce", "b,,,", "c,,,"]), rulings) == [:open(:unreviewed)]
}

test "a ruling that an earlier version of the page saved still stands" {
  saved = json.decode<Map<Text, Ruling>>(
    `{"b":{"decision":"produce","basis":[{"page":"b","decisions":["produce"]}]}}`
  )
  expect verdicts(family(["a,Y,,Withhold", "b,Y,a,Produce"]), saved)[1] == :ruled(:produce)
}

test "leaving out is offered only while no other member is going" {
  expect options([:ruled(:produce), :agreed(:leave_out)], 0) == Decision.all
  expect options([:agreed(:withhold), :open(:unreviewed)], 1) == [:produce, :withhold]
  expect options([:open(:unreviewed), :agreed(:produce)], 0) == [:produce, :withhold]
}
