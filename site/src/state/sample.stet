// The sample matter, which comes with a first export and the next week's.
import ../rules/choices { Choices }
import ../rules/ledger { Numbering }
import ./handlers
import ./matter
import ./slots { Source }

const first_sample: Str = embed "sample/first.csv"
const later_rows: Str = embed "sample/later.csv"

// A saved matter may have the sample as it was before two of its pages were redacted.
const first_samples: List<Text> = [
  first_sample,
  first_sample.replace("Redact,Okafor,Personal data,From", "Produce,Okafor,,"),
]

pub fn load() {
  sample = Source { text: first_sample, is_sample: true }
  handlers.update(it => it = Choices { capacity: 25 }, source: sample)
  handlers.renumber(Numbering { prefix: "SKERRY" })
}

// Someone may have pasted a real export into the sample matter.
pub live has_own_work = not matter.is_empty
  and first_samples.all(it => matter.export_text != it and matter.export_text != it + later_rows)

pub live has_later =
  first_samples.has(matter.export_text) and not matter.ledger.delivered.is_empty()

pub fn load_later() {
  handlers.load_export(matter.export_text + later_rows) catch _ { panic("the sample can be read") }
}
