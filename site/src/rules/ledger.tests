import ./helpers { Length, Shape, bundle, day }

fn plain(name: Str, lengths: [Length]) -> Bundle {
  bundle(name, lengths.map(pages => Shape { pages }))
}

fn sketch(ledger: Ledger) -> List<Text> {
  ledger.delivered.map(
    box => box.volume.entries.map(it => "{it.item.id()}:{it.first}-{it.last()}").join(" ")
  )
}

test "a volume is filled to its limit, and a family that doesn't fit moves on whole" {
  var ledger = Ledger()
  ledger.deliver([plain("a", [2, 1]), plain("b", [2]), plain("c", [3]), plain("d", [1, 2])], 5, day)
  expect sketch(ledger) == ["a:1-2 a.1:3-3 b:4-5", "c:6-8", "d:9-9 d.1:10-11"]
}

test "a family that's over the limit gets a volume to itself" {
  var ledger = Ledger()
  ledger.deliver([plain("a", [1]), plain("b", [4, 4]), plain("c", [1])], 5, day)
  expect sketch(ledger) == ["a:1-1", "b:2-5 b.1:6-9", "c:10-10"]
}

test "a placeholder takes one number, and a later delivery begins a new volume" {
  var ledger = Ledger()
  ledger.renumber(Numbering { start: 100 })
  ledger.deliver(
    [bundle("a", [Shape { pages: 5, is_withheld: true }, Shape { pages: 2 }])],
    50,
    day,
  )
  ledger.deliver([], 50, day)
  ledger.renumber(Numbering { start: 1 })
  ledger.deliver([plain("b", [1])], 50, day)
  expect sketch(ledger) == ["a:100-100 a.1:101-102", "b:103-103"]
  expect ledger.delivered.map(box => box.delivery) == [1, 2]
}

test "each delivery keeps its own setting for filling blanks, and one saved without any has it off" {
  var ledger = Ledger()
  for (name, fills_blanks) in [("a", false), ("b", true), ("c", false)] {
    ledger.deliver([plain(name, [1]), plain("{name}2", [1])], 1, day, fills_blanks: fills_blanks)
  }

  expect [1, 2, 3].map(delivery => ledger.fills_blanks(delivery)) == [false, true, false]
  older = json.encode(ledger).replace(`,"fills_blanks":false`, "")
  expect older != json.encode(ledger) and json.try_decode<Ledger>(older) == ledger
}

test "a backup is taken only if it has everything that was delivered" {
  var first = Ledger(), other = Ledger(), fresh = Ledger()
  first.deliver([plain("a", [2])], 5, day)
  other.deliver([plain("z", [2])], 5, day)
  var second = copy first
  second.deliver([plain("b", [1])], 5, day)

  expect not second.restore(first) and not second.restore(other) and not second.restore(fresh)
  expect fresh.restore(first) and fresh.restore(second) and fresh == second
}

test "a change that would set the ledger outright is refused, and a delivery isn't" {
  var ledger = Ledger()
  ledger.deliver([plain("a", [2])], 5, day)
  later = ledger.with_delivery([plain("b", [1])], 5, day)
  for (next, is_taken) in [(Ledger(), false), (later, true)] {
    before = copy ledger
    was_taken = ledger.attempt(it => {
      it = next
      true
    })

    expect was_taken == is_taken and ledger == if is_taken { next } else { before }
  }
}

test "a saved ledger with a gap, a repeat or a stray attachment isn't loaded" {
  var ledger = Ledger()
  ledger.deliver([plain("a", [2, 1]), plain("b", [3])], 3, day)
  saved = json.encode(ledger)
  expect json.try_decode<Ledger>(saved) == ledger
  expect json.try_decode<Ledger>(saved.replace(`"first":4`, `"first":5`)) is none
  expect json.try_decode<Ledger>(saved.replace(`"first":4`, `"first":3`)) is none
  expect json.try_decode<Ledger>(saved.replace(`"first":3`, `"first":2`)) is none
  expect json.try_decode<Ledger>(saved.replace(`"family":"b"`, `"family":"a"`)) is none
}

test "a saved ledger whose deliveries don't count up from 1 isn't loaded" {
  var ledger = Ledger()
  for name in ["a", "b", "c"] { ledger.deliver([plain(name, [1])], 3, day) }
  saved = json.encode(ledger)
  expect json.try_decode<Ledger>(saved) == ledger
  for (right, wrong) in [(1, 2), (3, 1), (3, 4)] {
    damaged = saved.replace("\"delivery\":{right}", "\"delivery\":{wrong}")
    expect json.try_decode<Ledger>(damaged) is none
  }
}

expect Numbering { prefix: "AB-", digits: 3 }.stamp(7) == "AB-007"
expect Numbering { prefix: "AB-", digits: 3 }.stamp(1000) == "AB-1000"
