// The record of what has been delivered. It can grow, but nothing in it can change.
import json { Json }
import time
import ./items { Bundle }
import ./volumes { Entry, Volume, missing_parents }

const letters = ascii_set_where(c => c is 'A'..='Z' | 'a'..='z')

// A prefix begins with a letter, so that a spreadsheet doesn't take a stamp for a number.
pub type Prefix = Text
  where 1 <= it.size <= 20
      and letters.has(it[0])
      and it.bytes.all(c => letters.has(c) or c is '0'..='9' | '-' | '_'),
    "Begin with a letter, and use up to 20 letters, digits, - or _."

pub type Start = Int where 1 <= it <= 999_999_999, "Start from 1 to 999,999,999."
pub type Digits = Int where 1 <= it <= 10, "Use 1 to 10 digits."

pub data Numbering { prefix: Prefix = "PROD", start: Start = 1, digits: Digits = 6 }

pub spec fn Numbering.written(self, number: Int) -> [u8] { @prefix + zero_padded(number, @digits) }

// A number as it's stamped on its page. One that has outgrown the digits just gets longer.
pub fn Numbering.stamp(self, number: Int) -> Text {
  claim result == @written(number)

  // It reads back as that number, so no two numbers share a stamp.
  claim parsed_int(result[@prefix.size..]) == some(number)

  "{@prefix}{number.zero_pad(@digits)}"
}

// A volume that has been handed over. Volumes that went together share a `delivery`, from 1 up.
// Its items have only their own details, and `fills_blanks` says how its tables are to be written.
pub data Delivered { volume: Volume, delivery: Int, date: time.Date, fills_blanks: Bool = false }

pub type Ledger {
  pub readonly numbering: Numbering = Numbering {},
  pub readonly delivered: List<Delivered> = [],
}
  // Each volume's numbers carry on from the last one's, across all deliveries.
  claim every i, box in @delivered {
    box.volume.entries[0].first
      == if i == 0 { @numbering.start } else { end_of(@delivered[i - 1].volume) }
  }
  // A delivery's volumes are together, and the deliveries count up from 1.
  claim every i, box in @delivered {
    if i == 0 {
      box.delivery == 1
    } else {
      @delivered[i - 1].delivery <= box.delivery <= @delivered[i - 1].delivery + 1
    }
  }
  claim every method { keeps(old self, self) }

pub Ledger is Json

// Every volume that had been delivered is as it was, and so is the form of its numbers.
spec fn keeps(before: Ledger, after: Ledger) -> Bool {
  after.delivered.size >= before.delivered.size and every i, box in before.delivered {
    after.delivered[i] == box and after.numbering == before.numbering
  }
}

// The number that follows a volume's last.
spec fn end_of(volume: Volume) -> Int {
  last = volume.entries[volume.entries.size - 1]
  last.first + if last.item.placeholder is none { last.item.pages.size } else { 1 }
}

// Every document in these volumes, in order.
pub spec fn entries_of(boxes: [Delivered]) -> [Entry] { boxes.flat_map(box => box.volume.entries) }

pub spec fn Ledger.entries_in(self, delivery: Int) -> [Entry] {
  entries_of(@delivered.filter(box => box.delivery == delivery))
}

// Each document's numbers begin right after those of the one before.
pub spec fn runs_on(entries: [Entry]) -> Bool {
  every i in 1..entries.size {
    entries[i].first == entries[i - 1].first + entries[i - 1].item.sheet_count()
  }
}

proof fn first_volumes_run_on(ledger: Ledger, count: Int) {
  require 0 <= count <= ledger.delivered.size

  spec entries = entries_of(ledger.delivered[..count])
  claim runs_on(entries)
  claim if count > 0 {
    entries.size > 0
      and entries[0].first == ledger.numbering.start
      and entries.last() == ledger.delivered[count - 1].volume.entries.last()
  }

  decreases count

  if count > 0 { first_volumes_run_on(ledger, count - 1) }
}

pub proof fn a_delivery_runs_on(ledger: Ledger, delivery: Int, count: Int) {
  require 0 <= count <= ledger.delivered.size

  spec entries = entries_of(ledger.delivered[..count].filter(box => box.delivery == delivery))
  claim runs_on(entries)
  claim if entries.size > 0 {
    last = ledger.delivered[count - 1]
    last.delivery > delivery
      or (last.delivery == delivery and entries.last() == last.volume.entries.last())
  }

  decreases count

  if count > 0 { a_delivery_runs_on(ledger, delivery, count - 1) }
}

// The whole ledger is one run from its starting number, in which no number comes twice.
pub proof fn numbers_run_on(ledger: Ledger) {
  spec entries = entries_of(ledger.delivered)
  claim runs_on(entries) and (entries.size == 0 or entries[0].first == ledger.numbering.start)
  claim every later in 0..entries.size {
    every earlier in 0..later { entries[earlier].first < entries[later].first }
  }

  first_volumes_run_on(ledger, ledger.delivered.size)
}

pub fn Ledger.new() -> Ledger { Ledger {} }

// Whether everything that `earlier` had delivered is here too, under the same stamps.
pub fn Ledger.continues(self, earlier: Ledger) -> Bool {
  earlier.delivered.is_empty()
    or (@numbering == earlier.numbering and @delivered.starts_with(earlier.delivered))
}

pub fn Ledger.next_number(self) -> Int {
  if @delivered.last() is some(box) { box.volume.last() + 1 } else { @numbering.start }
}

pub fn Ledger.delivery_count(self) -> Int {
  claim every box in @delivered { 1 <= box.delivery <= result }

  @delivered.last()?.delivery else 0
}

// Whether the delivery was locked with its attachments' blanks to be filled.
pub fn Ledger.fills_blanks(self, delivery: Int) -> Bool {
  @delivered.any(box => box.delivery == delivery and box.fills_blanks)
}

// The first number of each document in one delivery, by the document's review number.
pub fn Ledger.numbers_in(self, delivery: Int) -> Map<Text, Int> {
  var numbers = Map<Text, Int>()
  for box in @delivered {
    if box.delivery != delivery { continue }
    for entry in box.volume.entries { numbers[entry.item.id()] = entry.first }
  }

  numbers
}

// The numbering is fixed by the first delivery.
pub fn Ledger.renumber(edit self, numbering: Numbering) {
  if @delivered.is_empty() { @numbering = numbering }
}

// Numbers these families from where the last delivery stopped, in new volumes.
pub fn Ledger.deliver(
  edit self,
  bundles: [Bundle],
  capacity: Int,
  date: time.Date,
  fills_blanks: Bool = false,
) {
  spec boxes = volumes.divide(bundles, capacity)
  spec before = old @delivered.size
  claim @delivered.size == before + boxes.size
  claim every i, box in boxes {
    @delivered[before + i].volume.entries.map(entry => entry.item)
      == box.flat_map(bundle => bundle.items)
  }

  // They're the next delivery, and every other delivery has just what it had.
  spec next = (old self).delivery_count() + 1
  claim @entries_in(next).map(entry => entry.item) == bundles.flat_map(bundle => bundle.items)
  claim @entries_in(next).map(entry => entry.missing_parent) == missing_parents(bundles)
  claim every other: Int {
    other == next or @entries_in(other) == (old self).entries_in(other)
  }

  claim @numbering == old @numbering
  claim bundles.is_empty() or @entries_in(next)[0].first == (old self).next_number()

  // It alone takes the setting.
  claim bundles.is_empty() or @fills_blanks(next) == fills_blanks
  claim every other: Int {
    other == next or @fills_blanks(other) == (old self).fills_blanks(other)
  }

  spec start = @next_number()
  delivery = @delivery_count() + 1
  for done, box in volumes.divide(bundles, capacity) {
    invariant @entries_in(delivery).map(entry => entry.item)
      == boxes[..done].flat_map(full => full).flat_map(bundle => bundle.items)
    invariant @entries_in(delivery).map(entry => entry.missing_parent)
      == missing_parents(boxes[..done].flat_map(full => full))
    invariant @entries_in(delivery).first()?.first == if done > 0 { some(start) } else { none }
    invariant done > 0 or @delivered == old @delivered
    invariant every i in before..@delivered.size {
      @delivered[i].delivery == delivery and @delivered[i].fills_blanks == fills_blanks
    }

    volume = Volume.numbered(box, @next_number())
    @delivered.push(Delivered { volume, delivery, date, fills_blanks })
  }
}

// The ledger as it would be if these families were delivered.
pub fn Ledger.with_delivery(
  self,
  bundles: [Bundle],
  capacity: Int,
  date: time.Date,
  fills_blanks: Bool = false,
) -> Ledger {
  spec next = @delivery_count() + 1
  claim result.entries_in(next).map(entry => entry.item) == bundles.flat_map(bundle => bundle.items)
  claim every other: Int {
    other == next or result.entries_in(other) == @entries_in(other)
  }

  claim result.numbering == @numbering
  claim bundles.is_empty() or result.entries_in(next)[0].first == @next_number()
  claim bundles.is_empty() or result.fills_blanks(next) == fills_blanks
  claim every other: Int {
    other == next or result.fills_blanks(other) == @fills_blanks(other)
  }

  var draft = copy self
  draft.deliver(bundles, capacity, date, fills_blanks: fills_blanks)
  draft
}

// Takes on a backup's record, unless that would lose or change anything that has been delivered.
pub fn Ledger.restore(edit self, backup: Ledger) -> Bool {
  claim result == keeps(old self, backup)
  claim if result { self == backup }

  if not backup.continues(self) { return false }
  self = backup
  true
}

// Makes any change that loses nothing, even one that goes around the methods here. It returns
// false, and changes nothing, for any other, or if `make_change` does.
pub fn Ledger.attempt(edit self, make_change: pure fn(edit Ledger) -> Bool) -> Bool {
  claim result or self == old self

  var changed = copy self
  make_change(edit changed) and @restore(changed)
}
