// The fields that describe a document, any of which can be marked private.
import json { Json }

pub table Field | label: Str {
  title         | "Title"
  date          | "Date"
  from          | "From"
  to            | "To"
  custodian     | "Custodian"
}

pub Field is Json

pub data Details {
  title: Text = "",
  date: Text = "",
  from: Text = "",
  to: Text = "",
  custodian: Text = "",
}

pub Details is Json

// Builds the details from what `value` gives for each field.
pub fn Details.by(value: fn(Field) -> Text) -> Details {
  Details {
    title: value(:title),
    date: value(:date),
    from: value(:from),
    to: value(:to),
    custodian: value(:custodian),
  }
}

pub fn Details.get(self, field: Field) -> Str {
  match field {
    :title => @title
    :date => @date
    :from => @from
    :to => @to
    :custodian => @custodian
  }
}

// Keeps every field that has a value, and takes the blank ones from `other`.
pub fn Details.filled_from(self, other: Details) -> Details {
  Details.by(field => if @get(field).is_empty() { other.get(field) } else { @get(field) })
}

pub fn Details.without(self, fields: [Field]) -> Details {
  Details.by(field => if fields.has(field) { "" } else { @get(field) })
}

// The first field for which the two have different text. A blank one agrees with anything.
pub fn Details.clash_with(self, other: Details) -> Field? {
  Field.all.first_where(field => {
    (ours, theirs) = (@get(field), other.get(field))
    not ours.is_empty() and not theirs.is_empty() and ours != theirs
  })
}
