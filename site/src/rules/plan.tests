import ./helpers
import ./ledger { Ledger }

fn cases_for(rows: [Text], ledger: Ledger, choices: Choices = Choices {}) -> List<Case> {
  families = helpers.families_of("Page,Break,Parent,Decision,Title,Private", rows)
  examine_all(families, choices, History.of(ledger), Hidden())
}

fn standings(rows: [Text], ledger: Ledger, choices: Choices = Choices {}) -> List<Standing> {
  cases_for(rows, ledger, choices: choices).map(case => case.standing)
}

fn changes(rows: [Text], ledger: Ledger) -> List<Change> {
  cases_for(rows, ledger).flat_map(case => case.outcomes.filter_map(outcome => outcome.change))
}

fn delivered(rows: [Text]) -> Ledger {
  var ledger = Ledger()
  ledger.deliver(ready_bundles(cases_for(rows, ledger)), 10, helpers.day)
  ledger
}

const mail: List<Text> = ["a,Y,,Produce,Hello,", "b,Y,a,Withhold,Advice,"]
const reissue = Choices { reissues: Set.of([Text("a")]) }

test "only the settled families are ready, and only until they're delivered" {
  rows = mail + ["c,Y,,Produce,,", "d,Y,c,,,", "e,Y,,Leave out,,", "f,Y,gone,Produce,,"]
  expect standings(rows, Ledger()) == [:ready, :in_conflict, :left_out, :orphaned]
  expect standings(rows, delivered(rows), choices: reissue)
    == [:delivered, :in_conflict, :left_out, :orphaned]
}

test "an orphan may go alone, but not if its email has been delivered" {
  alone = Choices { standalone: Set.of([Text("z")]) }
  expect standings(["z,Y,a,Produce,,"], Ledger(), choices: alone) == [:ready]
  expect standings(["z,Y,a,Produce,,"], delivered(mail), choices: alone) == [:orphaned]
}

test "a late attachment waits until its whole family is reissued" {
  rows = mail + ["z,Y,a,Produce,,"]
  var ledger = delivered(mail)
  expect standings(rows, ledger) == [:changed] and changes(rows, ledger) == [:added]

  ledger.deliver(ready_bundles(cases_for(rows, ledger, choices: reissue)), 10, helpers.day)
  expect ledger.delivered[1].volume.entries.map(it => "{it.item.id()}:{it.first}")
    == ["a:3", "b:4", "z:5"]
  expect standings(rows, ledger, choices: reissue) == [:delivered]
}

test "a family isn't reissued from an export that has only part of it" {
  expect standings([mail[0], "z,Y,a,Produce,,"], delivered(mail), choices: reissue) == [:changed]
}

test "each kind of change is named" {
  ledger = delivered(mail)
  expect changes(mail, ledger).is_empty()
  expect changes(["a,Y,,Withhold,Hello,", mail[1]], ledger) == [:withheld]
  expect changes([mail[0], "b,Y,a,Produce,Advice,"], ledger) == [:released]
  expect changes(["a,Y,,Leave out,,", "b,Y,a,Leave out,,"], ledger) == [:recalled, :dropped]
  expect changes([mail[0], "b,Y,a,Withhold,Advice,title"], ledger) == [:made_private]
  expect changes([mail[0], "a2,,,Produce,,", mail[1]], ledger) == [:repaged]
  expect changes([mail[0], "b,Y,,Withhold,Advice,"], ledger) == [:moved]
  expect changes(["a,Y,,Produce,Hi,", mail[1]], ledger) == [:redescribed]
}

test "a field that was delivered as private stays so, if a later export forgets the mark" {
  ledger = delivered([mail[0], "b,Y,a,Withhold,Advice,title"])
  bundles = ready_bundles(cases_for(mail + ["z,Y,a,Produce,,"], ledger, choices: reissue))
  expect bundles[0].items[1].shown(:title) == "[Private]"
}

test "the coordinator's mark survives when a document is split in two" {
  var choices = Choices {}
  choices.set_private(["a", "b"], :title, true)
  bundles = ready_bundles(
    cases_for(["a,Y,,Withhold,One,", "b,Y,,Withhold,Two,"], Ledger(), choices: choices)
  )
  expect bundles.map(it => Text(it.items[0].shown(:title))) == ["[Private]", "[Private]"]
}

// Delivers `first`, and then reissues just one family from `second`.
fn reissued(first: [Text], second: [Text], family: Text) -> Ledger {
  var ledger = delivered(first)
  cases = cases_for(second, ledger, choices: Choices { reissues: Set.of([family]) })
  ledger.deliver(ready_bundles(cases), 10, helpers.day)
  ledger
}

test "an attachment that missed its email's reissue isn't taken as delivered with it" {
  late = "z,Y,a,Produce,,"
  ledger = reissued(mail, [mail[0], "b,Y,,Leave out,,", late], "a")
  rows = mail + [late]
  expect standings(rows, ledger) == [:changed] and changes(rows, ledger) == [:left_behind]
  expect ready_bundles(cases_for(rows, ledger, choices: reissue))[0].items.size == 3
}

test "a withheld document isn't taken as delivered once one of its pages has been produced" {
  whole: List<Text> = ["a,Y,,Withhold,Advice,", "a2,,,Withhold,,"]
  ledger = reissued(whole, [whole[0], "a2,Y,,Produce,,"], "a2")
  expect standings(whole, ledger) == [:changed] and changes(whole, ledger) == [:withheld]
}

test "two documents that become one withheld document are an exposure if either was produced" {
  (first, second) = each(("Withhold", "Produce"), ("Produce", "Withhold"))
  ledger = delivered(["a,Y,,{first},,", "b,Y,,{second},,"])
  expect changes(["a,Y,,Withhold,,", "b,,,Withhold,,"], ledger) == [:withheld]
}
