// Finds where each document of a delivery sits in the ledger, which is what its rows are made from.
import ./history { latest }
import ./ledger { Ledger, entries_of }
import ./volumes { Entry, Volume }

// `volume` is a position in the ledger, and `replaces` has the numbers of the documents that this
// one's pages last went out in.
pub data Seat { entry: read Entry, family: [Entry], volume: Int, replaces: List<Int> }

// Each number once, in the order that they first come.
spec fn without_repeats(numbers: [Int]) -> [Int] {
  claim every number: Int { result.has(number) == numbers.has(number) }

  last = numbers.last() else return []
  before = without_repeats(numbers[..numbers.size - 1])
  if before.has(last) { before } else { before + [last] }
}

pub spec fn replaced_by(entry: Entry, earlier: [Entry]) -> [Int] {
  without_repeats(entry.item.pages.filter_map(page => latest(earlier, page)?.first))
}

pub spec fn is_seated(seat: Seat, ledger: Ledger, delivery: Int) -> Bool {
  0 <= seat.volume < ledger.delivered.size
    and ledger.delivered[seat.volume].delivery == delivery
    and ledger.delivered[seat.volume].volume.runs().has(seat.family)
    and seat.family.has(seat.entry)
    and seat.replaces == replaced_by(seat.entry, entries_of(ledger.delivered[..seat.volume]))
}

// The map has the number of the last of these documents that has each page.
spec fn has_latest(numbers: Map<Text, Int>, entries: [Entry]) -> Bool {
  every page: Text { numbers.get(page) == latest(entries, page)?.first }
}

pub fn seats_in(ledger: Ledger, delivery: Int) -> List<Seat> {
  claim result.map(seat => seat.entry) == ledger.entries_in(delivery)
  claim every seat in result { is_seated(seat, ledger, delivery) }

  var seats = List<Seat>(), earlier = Map<Text, Int>()
  for position, box in ledger.delivered {
    spec before = ledger.delivered[..position]

    invariant has_latest(earlier, entries_of(before))
    invariant seats.map(seat => seat.entry)
      == entries_of(before.filter(it => it.delivery == delivery))
    invariant every seat in seats { is_seated(seat, ledger, delivery) }

    if box.delivery == delivery { seats.append(seats_of(box.volume, position, earlier)) }
    for done, entry in box.volume.entries {
      invariant has_latest(earlier, entries_of(before) + box.volume.entries[..done])

      note(edit earlier, entry)
    }
  }

  seats
}

fn seats_of(volume: Volume, position: Int, earlier: Map<Text, Int>) -> List<Seat> {
  from volume

  claim result.map(seat => seat.entry) == volume.entries
  claim every seat in result { is_in(seat, volume, position, earlier) }

  var seats = List<Seat>()
  families = volume.families()
  for done, family in families {
    invariant seats.map(seat => seat.entry) == families[..done].flat_map(run => run)

    for count, entry in family {
      invariant seats.map(seat => seat.entry)
        == families[..done].flat_map(run => run) + family[..count]
      invariant every seat in seats { is_in(seat, volume, position, earlier) }

      replaces = distinct(entry.item.pages.filter_map(page => earlier.get(page)))
      seats.push(Seat { entry, family, volume: position, replaces })
    }
  }

  seats
}

spec fn is_in(seat: Seat, volume: Volume, position: Int, earlier: Map<Text, Int>) -> Bool {
  seat.volume == position
    and volume.runs().has(seat.family)
    and seat.family.has(seat.entry)
    and seat.replaces
      == without_repeats(seat.entry.item.pages.filter_map(page => earlier.get(page)))
}

fn note(edit numbers: Map<Text, Int>, entry: Entry) {
  claim every page: Text {
    numbers.get(page)
      == if entry.item.pages.has(page) { some(entry.first) } else { (old numbers).get(page) }
  }

  for page in entry.item.pages { numbers[page] = entry.first }
}

fn distinct(numbers: [Int]) -> List<Int> {
  claim result == without_repeats(numbers)

  var seen = Set<Int>(), found = List<Int>()
  for done, number in numbers {
    invariant found == without_repeats(numbers[..done])
    invariant every other: Int { seen.has(other) == found.has(other) }

    if seen.add(number) { found.push(number) }
  }

  found
}
