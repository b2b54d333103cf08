// Stage 6 divides the families into volumes, and gives every sheet its running number.
import json { Json }
import ./items { Bundle, Item }

// An item and the number of its first sheet. An attachment that went without its parent has the
// page that it was attached to. That's no part of the item, since the other side never sees it, and
// so a change to it calls for no reissue.
pub data Entry { item: Item, first: Int, missing_parent: Text? = none }

pub fn Entry.last(self) -> Int { @first + @item.sheet_count() - 1 }

pub type Volume { pub readonly entries: List<Entry> } where entries.size > 0
  // The numbers run without gaps or repeats.
  claim every i in 1..@entries.size {
    @entries[i].first == @entries[i - 1].first + @entries[i - 1].item.sheet_count()
  }
  // Going back from any attachment leads through its own family to its email, in this same volume.
  claim every i, entry in @entries {
    entry.item.heads_family() or (i > 0 and @entries[i - 1].item.family == entry.item.family)
  }
  // Its parent is here too.
  // allow(slow-guard): A browser's storage keeps a volume to some thousands of documents.
  claim every entry in @entries {
    entry.item.parent is none or any other in @entries { other.item.is_parent_of(entry.item) }
  }

pub Volume is Json

pub fn Volume.first(self) -> Int { @entries[0].first }

pub fn Volume.last(self) -> Int { @entries[@entries.size - 1].last() }

pub fn Volume.sheet_count(self) -> Int { @last() - @first() + 1 }

// The longest runs of neighbors that belong to one family.
pub spec fn Volume.runs(self) -> List<List<Entry>> {
  @entries.chunks_by(entry => entry.item.family)
}

pub fn Volume.families(self) -> List<[Entry]> {
  claim result == @runs()
  claim result.flat_map(family => family) == @entries
  claim every family in result {
    family.size > 0 and every entry in family { entry.item.family == family[0].item.family }
  }

  claim every i in 1..result.size { result[i - 1][0].item.family != result[i][0].item.family }

  @entries.chunks_by(entry => entry.item.family[..])
}

// For each item, the page that it goes without. Only the head of a family can have one.
pub spec fn missing_parents(bundles: [Bundle]) -> [Text?] {
  bundles.flat_map(bundle => bundle.items.map(item => if item.pages[0] == item.family {
    bundle.missing_parent
  } else {
    none
  }))
}

pub fn Volume.numbered(bundles: [Bundle], first: Int) -> Volume {
  require bundles.size > 0
  claim result.first() == first
  claim result.entries.map(entry => entry.item) == bundles.flat_map(bundle => bundle.items)
  claim result.entries.map(entry => entry.missing_parent) == missing_parents(bundles)

  items = items_of(bundles)
  parents = missing_parents_of(bundles)
  var entries = List<Entry>(), next = first
  for at, item in items {
    invariant if entries.last() is some(last) {
      entries[0].first == first and next == last.first + last.item.sheet_count()
    } else {
      next == first
    }

    invariant entries.map(entry => entry.missing_parent) == parents[..at]

    entries.push(Entry { item, first: next, missing_parent: parents[at] })
    next += item.sheet_count()
  }

  Volume { entries }
}

fn items_of(bundles: [Bundle]) -> List<Item> {
  claim result == bundles.flat_map(bundle => bundle.items) and result.size >= bundles.size
  claim every i, item in result {
    item.heads_family() or (i > 0 and result[i - 1].family == item.family)
  }

  claim every item in result {
    item.parent is none or any other in result { other.is_parent_of(item) }
  }

  var items = List<Item>()
  for bundle in bundles { items.extend(bundle.items) }
  items
}

fn missing_parents_of(bundles: [Bundle]) -> List<Text?> {
  claim result == missing_parents(bundles)
  claim result.size == bundles.flat_map(bundle => bundle.items).size

  var parents = List<Text?>()
  for bundle in bundles {
    parents.extend(bundle.items.map(item => if item.heads_family() {
      bundle.missing_parent
    } else {
      none
    }))
  }

  parents
}

spec fn sheets(bundles: [Bundle]) -> Int {
  bundles.sum(bundle => bundle.items.sum(item => item.sheet_count()))
}

// Fills one volume after another, keeping the families whole and in order.
pub fn divide(bundles: [Bundle], capacity: Int) -> List<List<Bundle>> {
  claim result.flat_map(box => box) == bundles

  // A volume is over the limit only if it's a single family.
  claim every box in result { box.size > 0 and (box.size == 1 or sheets(box) <= capacity) }

  // A new volume is begun only for a family that doesn't fit in the last.
  claim every i in 1..result.size { sheets(result[i - 1]) + sheets(result[i][..1]) > capacity }

  var boxes = List<List<Bundle>>(), box = List<Bundle>(), filled = 0
  for done, bundle in bundles {
    invariant boxes.flat_map(full => full) + box == bundles[..done]
    invariant filled == sheets(box) and (box.size <= 1 or filled <= capacity)

    invariant if boxes.last() is some(full) {
      box.size > 0 and sheets(full) + sheets(box[..1]) > capacity
    }

    if not box.is_empty() and filled + bundle.sheet_count() > capacity {
      boxes.push(replace(edit box, []))
      filled = 0
    }

    box.push(bundle)
    filled += bundle.sheet_count()
  }

  if not box.is_empty() { boxes.push(box) }
  boxes
}
