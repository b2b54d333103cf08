import json
import ./choices { Choices }
import ./helpers
import ./ledger { Ledger }

fn family(rows: [Text]) -> Family { helpers.families_of("Page,Break,Parent,Decision", rows)[0] }

fn verdicts(on: Family, choices: Choices) -> List<Verdict> {
  judge(on, Rulings.of(choices), History.of(Ledger())).map(judgment => judgment.verdict)
}

fn judged(rows: [Text]) -> List<Verdict> { verdicts(family(rows), Choices {}) }

fn ruling(on: Family, position: Int, decision: Decision) -> Choices {
  var choices = Choices {}
  rulings.rule(edit choices, on.members[position], decision, on)
  choices
}

expect judged(["a,Y,,Produce", "b,,,Produce", "c,Y,a,Withhold"])
  == [:agreed(:produce), :agreed(:withhold)]

expect judged(["a,Y,,Leave out", "b,Y,a,Not relevant"])
  == [:agreed(:leave_out), :agreed(:leave_out)]

test "two pages of a document disagree, or two reviewers of a page" {
  expect judged(["a,Y,,Produce", "b,,,Withhold"]) == [:open(:disagreement)]
  expect judged(["a,Y,,Produce", "a,,,Withhold"]) == [:open(:disagreement)]
}

test "a page without a decision holds up its document" {
  expect judged(["a,Y,,Produce", "b,,,"]) == [:open(:unreviewed)]
}

test "neither an email nor its attachment is left out by itself" {
  expect judged(["a,Y,,Produce", "b,Y,a,Leave out"]) == [:agreed(:produce), :open(:splits_family)]
  expect judged(["a,Y,,Leave out", "b,Y,a,Withhold"]) == [:open(:splits_family), :agreed(:withhold)]
}

test "an attachment of a withheld email is produced only by a ruling" {
  mail = family(["a,Y,,Withhold", "b,Y,a,Produce"])
  expect verdicts(mail, Choices {}) == [:agreed(:withhold), :open(:parent_withheld)]
  expect verdicts(mail, ruling(mail, 1, :produce)) == [:agreed(:withhold), :ruled(:produce)]
}

test "one ruling can raise a question about another member" {
  mail = family(["a,Y,,", "b,Y,a,Produce"])
  expect verdicts(mail, ruling(mail, 0, :withhold)) == [:ruled(:withhold), :open(:parent_withheld)]
}

test "a ruling lapses when the reviews or the pages change" {
  choices = ruling(family(["a,Y,,Produce", "b,,,"]), 0, :produce)
  expect verdicts(family(["a,Y,,Produce", "b,,,"]), choices) == [:ruled(:produce)]
  expect verdicts(family(["a,Y,,Produce", "b,,,Withhold"]), choices) == [:open(:disagreement)]
  expect verdicts(family(["a,Y,,Produce", "b,,,", "c,,,"]), choices) == [:open(:unreviewed)]
}

test "a ruling that an earlier version of the page saved still stands" {
  saved = json.decode<Choices>(
    `{"rulings":{"b":{"decision":"produce","basis":[{"page":"b","decisions":["produce"]}]}}}`
  )
  expect verdicts(family(["a,Y,,Withhold", "b,Y,a,Produce"]), saved)[1] == :ruled(:produce)
}

test "leaving out is offered only while no other member is going" {
  memo = family(["a,Y,,"]).members[0].document
  expect options(memo, [:ruled(:produce), :agreed(:leave_out)], 0)
    == [:produce, :withhold, :leave_out]
  expect options(memo, [:agreed(:withhold), :open(:unreviewed)], 1) == [:produce, :withhold]
  expect options(memo, [:open(:unreviewed), :agreed(:produce)], 0) == [:produce, :withhold]
  expect options(memo, [:open(:unreviewed), :agreed(:redact)], 0) == [:produce, :withhold]
}

test "a document is redacted with no question if each page is agreed as Produce or Redact" {
  expect judged(["a,Y,,Redact"]) == [:agreed(:redact)]
  expect judged(["a,Y,,Produce", "b,,,Redact", "b,,,Partly privileged"]) == [:agreed(:redact)]
  expect judged(["a,Y,,Redact", "b,,,Produce", "b,,,Produce"]) == [:agreed(:redact)]
}

test "any other mix with Redact is a conflict" {
  for other in ["a,,,Produce", "a,,,Withhold", "a,,,Leave out", "b,,,Withhold", "b,,,Leave out"] {
    expect judged(["a,Y,,Redact", other]) == [:open(:disagreement)]
  }

  expect judged(["a,Y,,Redact", "b,,,"]) == [:open(:unreviewed)]
}

test "in its family, a redacted document counts as a produced one does" {
  expect judged(["a,Y,,Redact", "b,Y,a,Produce"]) == [:agreed(:redact), :agreed(:produce)]
  expect judged(["a,Y,,Redact", "b,Y,a,Leave out"]) == [:agreed(:redact), :open(:splits_family)]
  mail = family(["a,Y,,Withhold", "b,Y,a,Redact"])
  expect verdicts(mail, Choices {})[1] == :open(:parent_withheld)
  expect verdicts(mail, ruling(mail, 1, :redact))[1] == :ruled(:redact)

  // This ruling was made before the parent was withheld.
  earlier = ruling(family(["a,Y,,Produce", "b,Y,a,Redact"]), 1, :redact)
  expect verdicts(mail, earlier)[1] == :open(:parent_withheld)
}

test "Redact needs an objection, Produce can't override a page's reviewers, and no other counts" {
  choices: List<(List<Text>, List<Decision>)> = [
    (["a,Y,,Produce", "b,,,Leave out", "c,,,"], [:produce, :withhold, :leave_out]),
    (["a,Y,,Produce", "b,,,Withhold"], Decision.all),
    (["a,Y,,Redact", "a,,,Withhold", "b,,,"], Decision.all),
    (["a,Y,,", "b,,,Redact", "b,,,Redact"], [:redact, :withhold, :leave_out]),
  ]

  for (rows, offered) in choices {
    alone = family(rows)
    expect options(alone.members[0].document, judged(rows), 0) == offered
    for decision in Decision.all {
      expect verdicts(alone, ruling(alone, 0, decision))
        == if offered.has(decision) { [:ruled(decision)] } else { judged(rows) }
    }
  }
}

test "the pages to redact are those on which any reviewer said Redact or Withhold" {
  rows: List<Text> = [
    "a,Y,,Produce", "b,,,Withhold", "c,,,Produce", "c,,,Redact", "d,,,", "e,,,Leave out",
  ]
  expect pages_to_redact(family(rows).members[0].document) == ["b", "c"]
}

test "a ruling to produce doesn't come back once one of its pages has been ruled back" {
  whole = family(["a,Y,,Produce", "b,,,"])
  part = family(["b,Y,,"])
  later = Decision.all[each(0, 2, 3)]
  var choices = ruling(whole, 0, :produce)
  rulings.rule(edit choices, part.members[0], later, part)
  expect verdicts(whole, choices)
    == [if later == :produce { :ruled(:produce) } else { :open(:unreviewed) }]
  rulings.undo(edit choices, part.members[0].document)
  expect verdicts(whole, choices) == [:ruled(:produce)]
}

test "an undo puts back the ruling that had lapsed, and a second one, as from another tab, leaves it" {
  (before, after) = (family(["a,Y,,"]), family(["a,Y,,Produce"]))
  var choices = ruling(before, 0, :withhold)
  for answer in [Decision.leave_out, :produce] {
    rulings.rule(edit choices, after.members[0], answer, after)
  }

  for _ in 0..2 {
    rulings.undo(edit choices, after.members[0].document)
    expect verdicts(after, choices) == [:open(:lapsed([:withhold]))]
    expect verdicts(before, choices) == [:ruled(:withhold)]
  }
}

test "of two rulings that were saved in no known order, the one that kept a page back is asked about" {
  whole =
    `"a":{"decision":"produce","basis":[{"page":"a","decisions":[]},{"page":"b","decisions":[]}]}`
  part = `"b":{"decision":"withhold","basis":[{"page":"b","decisions":[]}]}`
  saved = json.decode<Choices>("\{\"rulings\":\{{each(whole + "," + part, part + "," + whole)}\}\}")
  expect verdicts(family(["a,Y,,", "b,,,"]), saved) == [:ruled(:produce)]
  expect verdicts(family(["a,Y,,Produce", "b,,,Produce"]), saved) == [:open(:lapsed([:withhold]))]
}
