// Stage 3 gathers each email with its attachments, and theirs in turn. Together they're a family.
import ./documents { Document }
import ./outline { Links }
import ./problems { Refused }

pub data Member { document: Document, parent: Text? = none, depth: Int = 0 }

// The first member is the email, or a document that stands alone. If it's said to be attached to a
// page that the export doesn't have, that page is the `missing_parent`.
pub data Family { members: List<Member>, missing_parent: Text? = none } where members.size > 0

pub fn Family.id(self) -> Str { @members[0].document.id() }

pub fn Family.page_ids(self) -> List<Text> {
  @members.flat_map(member => member.document.page_ids())
}

type Link = found(position: Int) | missing(page: Text)

pub fn gather(documents: [Document]) -> List<Family> fails Refused {
  var owners = Map<Text, Int>()
  for position, document in documents {
    for page in document.pages { owners[page.id] = position }
  }

  links = documents.map(document => link_of(document, owners))
  parents = links.map(link => if link is some(:found(position)) { some(position) } else { none })
  groups = Links { parents }.families() catch endless {
    first_page = documents[endless.position].pages[0]
    fail Refused.at(first_page.line, :endless_links(first_page.id))
  }

  groups.map(positions => Family {
    members: positions.map(position => member_at(position, documents, parents)),
    missing_parent: if links[positions[0]] is some(:missing(page)) { page } else { none },
  })
}

// Any page of a document may name any page of its parent. Some tools have an email name itself,
// which isn't a link.
fn link_of(document: Document, owners: Map<Text, Int>) -> Link? fails Refused {
  var first: (Text, Link)? = none
  for page in document.pages {
    named = page.parent else continue
    if owners.get(named) == owners.get(page.id) { continue }
    link: Link = if owners.get(named) is some(position) {
      :found(position)
    } else {
      :missing(named)
    }

    if first is some((earlier, earlier_link)) and earlier_link != link {
      fail Refused.at(page.line, :two_parents(earlier, named))
    }

    first = (named, link)
  }

  (try first).1
}

fn member_at(position: Int, documents: [Document], parents: [Int?]) -> Member {
  var depth = 0, current = position
  while parents[current] is some(parent) {
    depth += 1
    current = parent
  }

  Member {
    document: documents[position],
    parent: parents[position].map(it => Text(documents[it].id())),
    depth,
  }
}
