// The record of what has been delivered. It can grow, but nothing in it can change.
import json { Json }
import time
import ./items { Bundle }
import ./volumes { Volume }

const letters = ascii_set_where(c => c is 'A'..='Z' | 'a'..='z')

// A prefix begins with a letter, so that a spreadsheet doesn't take a stamp for a number.
pub type Prefix = Text
  where 1 <= it.size <= 20
      and letters.has(it[0])
      and it.bytes.all(c => letters.has(c) or c is '0'..='9' | '-' | '_'),
    "Begin with a letter, and use up to 20 letters, digits, - or _."

pub type Start = Int where 1 <= it <= 999_999_999, "Start from 1 to 999,999,999."
pub type Digits = Int where 1 <= it <= 10, "Use 1 to 10 digits."

pub data Numbering { prefix: Prefix = "PROD", start: Start = 1, digits: Digits = 6 }

// A number as it's stamped on its page. One that has outgrown the digits just gets longer.
pub fn Numbering.stamp(self, number: Int) -> Text { "{@prefix}{number.zero_pad(@digits)}" }

// A volume that has been handed over. Volumes that went together share a `delivery`, from 1 up.
pub data Delivered { volume: Volume, delivery: Int, date: time.Date }

pub type Ledger {
  pub readonly numbering: Numbering = Numbering {},
  pub readonly delivered: List<Delivered> = [],
}
  // Each volume's numbers carry on from the last one's, across all deliveries.
  claim every i, box in @delivered {
    box.volume.entries[0].first
      == if i == 0 { @numbering.start } else { end_of(@delivered[i - 1].volume) }
  }
  claim every method { keeps(old self, self) }

pub Ledger is Json

// Every volume that had been delivered is as it was, and so is the form of its numbers.
spec fn keeps(before: Ledger, after: Ledger) -> Bool {
  after.delivered.size >= before.delivered.size and every i, box in before.delivered {
    after.delivered[i] == box and after.numbering == before.numbering
  }
}

// The number that follows a volume's last.
spec fn end_of(volume: Volume) -> Int {
  last = volume.entries[volume.entries.size - 1]
  last.first + if last.item.placeholder is none { last.item.pages.size } else { 1 }
}

pub fn Ledger.new() -> Ledger { Ledger {} }

// Whether everything that `earlier` had delivered is here too, under the same stamps.
fn Ledger.continues(self, earlier: Ledger) -> Bool {
  earlier.delivered.is_empty()
    or (@numbering == earlier.numbering and @delivered.starts_with(earlier.delivered))
}

pub fn Ledger.next_number(self) -> Int {
  if @delivered.last() is some(box) { box.volume.last() + 1 } else { @numbering.start }
}

pub fn Ledger.delivery_count(self) -> Int { @delivered.last()?.delivery else 0 }

// The first number of each document in one delivery, by the document's review number.
pub fn Ledger.numbers_in(self, delivery: Int) -> Map<Text, Int> {
  var numbers = Map<Text, Int>()
  for box in @delivered {
    if box.delivery != delivery { continue }
    for entry in box.volume.entries { numbers[entry.item.id()] = entry.first }
  }

  numbers
}

// The numbering is fixed by the first delivery.
pub fn Ledger.renumber(edit self, numbering: Numbering) {
  if @delivered.is_empty() { @numbering = numbering }
}

// Numbers these families from where the last delivery stopped, in new volumes.
pub fn Ledger.deliver(edit self, bundles: [Bundle], capacity: Int, date: time.Date) {
  spec boxes = volumes.divide(bundles, capacity)
  spec before = old @delivered.size
  claim @delivered.size == before + boxes.size
  claim every i, box in boxes {
    @delivered[before + i].volume.entries.map(entry => entry.item)
      == box.flat_map(bundle => bundle.items)
  }

  delivery = @delivery_count() + 1
  for box in volumes.divide(bundles, capacity) {
    @delivered.push(Delivered { volume: Volume.numbered(box, @next_number()), delivery, date })
  }
}

// Takes on a backup's record, unless that would lose or change anything that has been delivered.
pub fn Ledger.restore(edit self, backup: Ledger) -> Bool {
  claim result == keeps(old self, backup)
  claim if result { self == backup }

  if not backup.continues(self) { return false }
  self = backup
  true
}
