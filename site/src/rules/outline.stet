// Groups documents by their attachment links. A document here is just its position in the export.

// For each document, the position of the one that it's attached to.
pub data Links { parents: List<Int?> }
  where parents.all(parent => parent is not some(position) or 0 <= position < parents.size)

// The links from this document go round in a circle.
pub data Endless { position: Int }

// The chain of documents from the top of a family down to this one. A chain that has more links
// than there are documents must be a circle.
fn Links.lineage(self, position: Int) -> List<Int>? {
  require 0 <= position < @parents.size
  claim if result is some(chain) { chain.size > 0 and chain[0] == @top(position, @parents.size) }
  claim if result is some(chain) { chain == @descent(position, @parents.size) }

  var chain: List<Int> = [position], current = position
  for step in 0..@parents.size {
    invariant 0 <= current < @parents.size and chain.last() == current
    invariant @descent(current, @parents.size - step) + chain[..chain.size - 1].reversed()
      == @descent(position, @parents.size)

    current = @parents[current] else return chain.reversed()
    chain.push(current)
  }

  none
}

// Where the links from a document end, if that takes at most `room` of them.
spec fn Links.top(self, position: Int, room: Int) -> Int? {
  require 0 <= position < @parents.size
  claim if result is some(top) { 0 <= top < @parents.size and @parents[top] is none }
  decreases room

  parent = @parents[position] else return position
  if room <= 0 { none } else { @top(parent, room - 1) }
}

// The documents that those links pass through, from the top down.
spec fn Links.descent(self, position: Int, room: Int) -> [Int] {
  require 0 <= position < @parents.size
  decreases room

  if room > 0 and @parents[position] is some(parent) {
    @descent(parent, room - 1) + [position]
  } else {
    [position]
  }
}

proof fn more_room(links: Links, position: Int, room: Int) {
  require 0 <= position < links.parents.size
  claim if links.top(position, room) is some(top) { links.top(position, room + 1) == top }
  claim if links.top(position, room) is not none {
    links.descent(position, room + 1) == links.descent(position, room)
  }

  decreases room

  if room > 0 and links.parents[position] is some(parent) { more_room(links, parent, room - 1) }
}

// Each document's lineage, whose first item names its family.
fn Links.lineages(self) -> List<List<Int>> fails Endless {
  claim if succeeds {
    result.size == @parents.size and every chain in result { chain.size > 0 }
  }

  // An attachment is in its parent's family, and any other document heads a family of its own.
  claim if succeeds {
    every position, chain in result {
      chain[0] == if @parents[position] is some(parent) { result[parent][0] } else { position }
    }
  }

  claim if succeeds {
    every position, chain in result {
      if @parents[position] is some(parent) { chain == result[parent] + [position] }
    }
  }

  var found = List<List<Int>>()
  for position in 0..@parents.size {
    invariant every done, chain in found {
      chain.size > 0
        and @top(done, @parents.size) == chain[0]
        and chain == @descent(done, @parents.size)
    }

    found.push(@lineage(position) else fail Endless { position })
  }

  prove every position in 0..@parents.size {
    if @top(position, @parents.size - 1) is some(top) {
      @top(position, @parents.size) == top
        and @descent(position, @parents.size) == @descent(position, @parents.size - 1)
    }
  } by {
    more_room(self, position, @parents.size - 1)
  }

  found
}

// Each family's documents, with an attachment straight after its parent or its elder siblings.
pub fn Links.families(self) -> List<List<Int>> fails Endless {
  // Every document is in exactly one family, and that's the one that has its parent.
  claim if succeeds { has_no_repeats(result) }
  claim if succeeds {
    every position in 0..@parents.size {
      any family in result { family.has(position) }
    }
  }

  claim if succeeds {
    every family in result {
      every position in family {
        if @parents[position] is some(parent) { family.has(parent) }
      }
    }
  }

  // Two emails are never taken for one family.
  claim if succeeds {
    every family in result {
      every a in family {
        every b in family { a == b or @parents[a] is not none or @parents[b] is not none }
      }
    }
  }

  // An attachment comes after its parent.
  claim if succeeds {
    every family in result {
      family.size > 0 and every at, position in family {
        if @parents[position] is some(parent) { family[..at].has(parent) }
      }
    }
  }

  lineages = @lineages()
  tops = lineages.map(chain => chain[0])
  order = List.filled_by(tops.size, position => position)
  sorted = order.sorted_by(position => lineages[position][..])

  // A parent's lineage is the start of its attachment's, and so it sorts first.
  prove every position in 0..@parents.size {
    if @parents[position] is some(parent) { lineages[parent] < lineages[position] }
  }

  prove every later in 0..sorted.size {
    every earlier in 0..later { not (lineages[sorted[later]] < lineages[sorted[earlier]]) }
  }

  families = group(sorted, tops)
  prove every family in families { never_precedes_parent(family, @parents) } by {
    top = tops.get(family[0])
    filter_keeps_order(sorted, @parents, other => tops.get(other) == top)
  }

  families
}

spec fn never_precedes_parent(order: [Int], parents: [Int?]) -> Bool {
  every later in 0..order.size {
    every earlier in 0..=later { parents.get(order[earlier]) != some(some(order[later])) }
  }
}

proof fn filter_keeps_order(order: [Int], parents: [Int?], keeps: fn(Int) -> Bool) {
  require never_precedes_parent(order, parents)
  claim never_precedes_parent(order.filter(keeps), parents)
  decreases order.size

  if order.size > 0 { filter_keeps_order(order[..order.size - 1], parents, keeps) }
}

pub spec fn has_no_repeats(families: [List<Int>]) -> Bool {
  every index, family in families {
    every position in family {
      family.count_of(position) == 1
        and every earlier in 0..index { not families[earlier].has(position) }
    }
  }
}

fn group(order: [Int], tops: [Int]) -> List<List<Int>> {
  proved require is_permutation(order, range_list(0, tops.size))
  claim has_no_repeats(result)
  claim every position in 0..tops.size {
    any family in result { family.has(position) }
  }

  claim every family in result {
    every position in family {
      0 <= position < tops.size
        and every other in 0..tops.size { family.has(other) == (tops[other] == tops[position]) }
    }
  }

  claim every family in result {
    family.size > 0 and family == order.filter(other => tops.get(other) == tops.get(family[0]))
  }

  prove every position in order { 0 <= position < tops.size }
  prove every position in 0..tops.size { order.has(position) }
  groups = order.group_by(position => tops.get(position))
  groups.values()
}
