// Writes a running number as this matter stamps it.
import ../state/matter

pub fn stamp(number: Int) -> Text { matter.ledger.numbering.stamp(number) }

pub fn stamp_range(first: Int, last: Int) -> Text {
  if first == last { stamp(first) } else { "{stamp(first)} – {stamp(last)}" }
}
