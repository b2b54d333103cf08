// Groups documents by their attachment links. A document here is just its position in the export.

// For each document, the position of the one that it's attached to.
pub data Links { parents: List<Int?> }
  where parents.all(parent => parent is not some(position) or 0 <= position < parents.size)

// The links from this document go round in a circle.
pub data Endless { position: Int }

// The chain of documents from the top of a family down to this one. A chain that has more links
// than there are documents must be a circle.
fn Links.lineage(self, position: Int) -> List<Int>? {
  require 0 <= position < @parents.size
  claim if result is some(chain) { chain.size > 0 and chain[0] == @top(position, @parents.size) }

  var chain: List<Int> = [position], current = position
  for step in 0..@parents.size {
    invariant 0 <= current < @parents.size and chain.last() == current
    invariant @top(current, @parents.size - step) == @top(position, @parents.size)

    current = @parents[current] else return chain.reversed()
    chain.push(current)
  }

  none
}

// Where the links from a document end, if that takes at most `room` of them.
spec fn Links.top(self, position: Int, room: Int) -> Int? {
  require 0 <= position < @parents.size
  claim if result is some(top) { 0 <= top < @parents.size and @parents[top] is none }
  decreases room

  parent = @parents[position] else return position
  if room <= 0 { none } else { @top(parent, room - 1) }
}

proof fn more_room(links: Links, position: Int, room: Int) {
  require 0 <= position < links.parents.size
  claim if links.top(position, room) is some(top) { links.top(position, room + 1) == top }
  decreases room

  if room > 0 and links.parents[position] is some(parent) { more_room(links, parent, room - 1) }
}

// Each document's lineage, whose first item names its family.
fn Links.lineages(self) -> List<List<Int>> fails Endless {
  claim if succeeds {
    result.size == @parents.size and every chain in result { chain.size > 0 }
  }

  // An attachment is in its parent's family, and any other document heads a family of its own.
  claim if succeeds {
    every position, chain in result {
      chain[0] == if @parents[position] is some(parent) { result[parent][0] } else { position }
    }
  }

  var found = List<List<Int>>()
  for position in 0..@parents.size {
    invariant every done, chain in found {
      chain.size > 0 and @top(done, @parents.size) == chain[0]
    }

    found.push(@lineage(position) else fail Endless { position })
  }

  prove every position in 0..@parents.size {
    if @top(position, @parents.size - 1) is some(top) { @top(position, @parents.size) == top }
  } by {
    more_room(self, position, @parents.size - 1)
  }

  found
}

// Each family's documents, with an attachment straight after its parent or its elder siblings.
pub fn Links.families(self) -> List<List<Int>> fails Endless {
  // Every document is in exactly one family, and that's the one that has its parent.
  claim if succeeds { has_no_repeats(result) }
  claim if succeeds {
    every position in 0..@parents.size {
      any family in result { family.has(position) }
    }
  }

  claim if succeeds {
    every family in result {
      every position in family {
        if @parents[position] is some(parent) { family.has(parent) }
      }
    }
  }

  // Two emails are never taken for one family.
  claim if succeeds {
    every family in result {
      every a in family {
        every b in family { a == b or @parents[a] is not none or @parents[b] is not none }
      }
    }
  }

  lineages = @lineages()
  tops = lineages.map(chain => chain[0])
  order = List.filled_by(tops.size, position => position)
  group(order.sorted_by(position => lineages[position][..]), tops)
}

spec fn has_no_repeats(families: [List<Int>]) -> Bool {
  every index, family in families {
    every position in family {
      family.count_of(position) == 1
        and every earlier in 0..index { not families[earlier].has(position) }
    }
  }
}

fn group(order: [Int], tops: [Int]) -> List<List<Int>> {
  proved require is_permutation(order, range_list(0, tops.size))
  claim has_no_repeats(result)
  claim every position in 0..tops.size {
    any family in result { family.has(position) }
  }

  claim every family in result {
    every position in family {
      0 <= position < tops.size
        and every other in 0..tops.size { family.has(other) == (tops[other] == tops[position]) }
    }
  }

  prove every position in order { 0 <= position < tops.size }
  prove every position in 0..tops.size { order.has(position) }
  groups = order.group_by(position => tops.get(position))
  groups.values()
}
