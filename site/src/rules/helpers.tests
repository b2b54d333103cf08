import time
import ./documents
import ./families { Family }
import ./items { Bundle, Item }
import ./pages

pub const day = time.Date.of(2027, 1, 8) else panic("that's a date")

// Reads rows under a header, as far as their families.
pub fn families_of(header: Str, rows: [Text]) -> List<Family> {
  families.gather(documents.rebuild(pages.read_pages("{header}\n{rows.join("\n")}").pages))
}

pub type Length = Int where 1 <= it <= 5
pub data Shape { pages: Length, is_withheld: Bool = false }

// A family whose first document has the review number `name`, and has the others attached.
pub fn bundle(name: Str, shapes: [Shape]) -> Bundle {
  var rows = List<Text>()
  for position, shape in shapes {
    rows.push(if position == 0 { "{name},Y,," } else { "{name}.{position},Y,{name}," })
    for page in 1..shape.pages { rows.push("{name}.{position}.{page},,,") }
  }

  members = families_of("Page,Break,Parent,Decision", rows)[0].members
  Bundle {
    items: List.filled_by(shapes.size, i => {
      if shapes[i].is_withheld {
        Item.kept_back(members[i], name, :whole, "", [])
      } else {
        Item.produced(members[i], name)
      }
    }),
  }
}
