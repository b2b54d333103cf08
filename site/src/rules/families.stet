// Stage 3 gathers each email with its attachments, and theirs in turn. Together they're a family.
import ./documents { Document, share_no_page }
import ./outline { Links, has_no_repeats }
import ./pages { Page }
import ./problems { Refused }

pub data Member { document: Document, parent: Text? = none, depth: Int = 0 }

// The first member is the email, or a document that stands alone. If it's said to be attached to a
// page that the export doesn't have, that page is the `missing_parent`.
pub data Family { members: List<Member>, missing_parent: Text? = none } where members.size > 0

pub fn Family.id(self) -> Str { @members[0].document.id() }

pub fn Family.page_ids(self) -> List<Text> {
  @members.flat_map(member => member.document.page_ids())
}

// Each document is in exactly one family, once, and the families have no others.
pub spec fn has_each_once(families: [Family], documents: [Document]) -> Bool {
  (every document in documents {
    any family in families {
      any member in family.members { member.document == document }
    }
  })
    and (every family in families {
      every member in family.members { documents.has(member.document) }
    })
    and every f, family in families {
      every g, other in families {
        every m, member in family.members {
          every n, twin in other.members { twin.document != member.document or (f == g and m == n) }
        }
      }
    }
}

// What this page of the document has in the Parent column, unless that's the document itself.
pub spec fn named_by(page: Page, document: Document) -> Text? {
  named = page.parent else return none
  if document.has_page(named) { none } else { named }
}

// The member is placed just as the Parent column says.
pub spec fn is_linked(family: Family, at: Int, documents: [Document]) -> Bool {
  require 0 <= at < family.members.size

  member = family.members[at]
  document = member.document
  is_attached = at > 0 or family.missing_parent is not none
  (member.parent is none) == (at == 0)
    and is_attached == (any page in document.pages { named_by(page, document) is not none })
    and every page in document.pages {
      if named_by(page, document) is some(named) {
        if at == 0 {
          family.missing_parent == named and every other in documents { not other.has_page(named) }
        } else {
          any earlier in family.members[..at] {
            earlier.document.has_page(named) and member.parent == earlier.document.id()
          }
        }
      }
    }
}

type Link = found(position: Int) | missing(page: Text)

pub fn gather(documents: [Document]) -> List<Family> fails Refused {
  proved require share_no_page(documents)
  claim if succeeds { has_each_once(result, documents) }
  claim if succeeds {
    every family in result {
      every at in 0..family.members.size { is_linked(family, at, documents) }
    }
  }

  owners = owners_of(documents)
  links = documents.map(document => link_of(document, owners))
  prove every position, link in links { is_link(link, documents[position], documents) }
  parents = links.map(link => if link is some(:found(position)) { some(position) } else { none })
  groups = Links { parents }.families() catch endless {
    first_page = documents[endless.position].pages[0]
    fail Refused.at(first_page.line, :endless_links(first_page.id))
  }

  // A group's first document is the only one without a parent.
  prove every group in groups { parents[group[0]] is none }
  prove every group in groups {
    every at in 1..group.size { parents[group[at]] is not none }
  } by {
    prove group == group[..1] + group[1..]
    prove group[..1].has(group[0]) and group[1..].has(group[at])
    prove group.count_of(group[0]) == group[..1].count_of(group[0]) + group[1..].count_of(group[0])
  }

  families = groups.map(positions => Family {
    members: positions.map(position => member_at(position, documents, parents)),
    missing_parent: if links[positions[0]] is some(:missing(page)) { page } else { none },
  })

  prove every f, family in families { is_made_from(family, groups[f], documents, links) }
  proof each_comes_once(families, groups, documents, links)
  prove every f, family in families {
    every at in 0..family.members.size { is_linked(family, at, documents) }
  } by {
    follows_its_link(family, at, groups[f], documents, links)
  }

  families
}

// The family has the documents at these positions, and each is placed as its link says.
spec fn is_made_from(
  family: Family,
  positions: [Int],
  documents: [Document],
  links: [Link?],
) -> Bool {
  family.members.size == positions.size
    and links.size == documents.size
    and every at, position in positions {
      member = family.members[at]
      0 <= position < documents.size
        and member.document == documents[position]
        and match links[position] {
          some(:found(parent)) => positions[..at].has(parent)
            and documents.get(parent) is some(above)
            and member.parent == above.id()
          some(:missing(page)) =>
            at == 0 and member.parent is none and family.missing_parent == page
          none => at == 0 and member.parent is none and family.missing_parent is none
        }
    }
}

proof fn follows_its_link(
  family: Family,
  at: Int,
  positions: [Int],
  documents: [Document],
  links: [Link?],
) {
  require 0 <= at < family.members.size and is_made_from(family, positions, documents, links)
  require is_link(links[positions[at]], documents[positions[at]], documents)
  claim is_linked(family, at, documents)
}

proof fn each_comes_once(
  families: [Family],
  groups: [List<Int>],
  documents: [Document],
  links: [Link?],
) {
  require share_no_page(documents) and has_no_repeats(groups) and families.size == groups.size
  require every f, family in families { is_made_from(family, groups[f], documents, links) }
  require every position in 0..documents.size {
    any group in groups { group.has(position) }
  }

  claim has_each_once(families, documents)

  prove every later, document in documents {
    every earlier in 0..later {
      documents[earlier].has_page(documents[earlier].pages[0].id) and documents[earlier] != document
    }
  }

  prove every group in groups {
    every m in 0..group.size {
      every n in 0..m { group[n] != group[m] }
    }
  } by {
    prove group.count_of(group[m]) == group[..m].count_of(group[m]) + group[m..].count_of(group[m])
  }
}

// The position of the document that has each page.
fn owners_of(documents: [Document]) -> Map<Text, Int> {
  proved require share_no_page(documents)
  claim every id, position in result {
    0 <= position < documents.size and documents[position].has_page(id)
  }

  claim every position, document in documents {
    every page in document.pages { result.get(page.id) == position }
  }

  var owners = Map<Text, Int>()
  for position, document in documents {
    for page in document.pages { owners[page.id] = position }
  }

  owners
}

// The link is what the document's Parent cells say.
spec fn is_link(link: Link?, document: Document, documents: [Document]) -> Bool {
  (link is not none) == (any page in document.pages { named_by(page, document) is not none })
    and every page in document.pages {
      if named_by(page, document) is some(named) {
        match link {
          some(:found(position)) =>
            documents.get(position) is some(parent) and parent.has_page(named)
          some(:missing(id)) => id == named
            and every other in documents { not other.has_page(named) }
          none => false
        }
      }
    }
}

spec fn link_on(page: Page, owners: Map<Text, Int>) -> Link? {
  named = page.parent else return none
  if owners.get(named) == owners.get(page.id) { return none }
  if owners.get(named) is some(position) { :found(position) } else { :missing(named) }
}

// Any page of a document may name any page of its parent. Some tools have an email name itself,
// which isn't a link.
fn link_of(document: Document, owners: Map<Text, Int>) -> Link? fails Refused {
  claim if succeeds {
    every page in document.pages {
      link_on(page, owners) is none or link_on(page, owners) == result
    }
  }

  claim if succeeds {
    result is none or any page in document.pages { link_on(page, owners) == result }
  }

  var first: (Text, Link)? = none
  for page in document.pages {
    named = page.parent else continue
    if owners.get(named) == owners.get(page.id) { continue }
    link: Link = if owners.get(named) is some(position) {
      :found(position)
    } else {
      :missing(named)
    }

    if first is some((earlier, earlier_link)) and earlier_link != link {
      fail Refused.at(page.line, :two_parents(earlier, named))
    }

    first = (named, link)
  }

  (try first).1
}

fn member_at(position: Int, documents: [Document], parents: [Int?]) -> Member {
  require 0 <= position < documents.size and parents.size == documents.size
  claim result.document == documents[position]
  claim if parents[position] is some(parent) {
    documents.get(parent) is some(above) and result.parent == above.id()
  } else {
    result.parent is none
  }

  var depth = 0, current = position
  while parents[current] is some(parent) {
    depth += 1
    current = parent
  }

  Member {
    document: documents[position],
    parent: parents[position].map(it => Text(documents[it].id())),
    depth,
  }
}
