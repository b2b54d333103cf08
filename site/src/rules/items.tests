import ./helpers

fn advice() -> Member {
  helpers.families_of("Page,Break,Decision,Reason,Title,From,To,Private", [
    "a,Y,Withhold,Legal advice,Our weak case,Counsel,,",
    "b,,Withhold,Work product,Page two,,Board,title",
    "c,,Withhold,Legal advice,,,,",
    "c,,Produce,Harmless,,,,",
  ])[0].members[0]
}

fn shown_fields(item: Item) -> List<Text> { Field.all.map(field => Text(item.shown(field))) }

test "a produced document keeps its pages, and takes each field from the first page that has it" {
  item = Item.produced(advice(), "a")
  expect item.sheet_count() == 3
  expect shown_fields(item) == ["Our weak case", "", "Counsel", "Board", ""]
}

test "a withheld document is one sheet, without the fields that anyone marked private" {
  item = Item.kept_back(advice(), "a", :whole, "Legal advice", [:to])
  expect item.sheet_count() == 1
  expect shown_fields(item) == ["[Private]", "", "Counsel", "[Private]", ""]
  expect not json.encode(item).contains("weak") and not json.encode(item).contains("Board")
}

test "a saved item that holds a private field isn't loaded" {
  saved = json.encode(Item.kept_back(advice(), "a", :whole, "", []))
  expect json.try_decode<Item>(saved) is not none
  expect json.try_decode<Item>(saved.replace(`"title":""`, `"title":"Our weak case"`)) is none
}

test "a redacted document keeps its pages, without the fields that anyone marked private" {
  item = Item.kept_back(advice(), "a", :pages(["b"]), "Legal advice", [:to])
  expect item.sheet_count() == 3
    and List.filled_by(3, at => item.redacts(at)) == [false, true, false]
  expect shown_fields(item) == ["[Private]", "", "Counsel", "[Private]", ""]
  expect not json.encode(item).contains("weak") and not json.encode(item).contains("Board")
}

test "a saved redacted item isn't loaded with a private field, a sheet or a lost redaction" {
  item = Item.kept_back(advice(), "a", :pages(["b"]), "", [])
  saved = json.encode(item)
  expect json.try_decode<Item>(saved) == item
  for (right, wrong) in [
    (`"title":""`, `"title":"Our weak case"`),
    (`"redaction":`, `"placeholder":{"reason":"","private":[]},"redaction":`),
    (`[false,true,false]`, `[false,false,false]`),
    (`[false,true,false]`, `[false,true]`),
  ] {
    expect json.try_decode<Item>(saved.replace(right, wrong)) is none
  }
}

test "a redaction's reason and private fields are saved beside its pages" {
  saved = json.encode(Item.kept_back(advice(), "a", :pages(["b"]), "Advice", []))
  expect saved.ends_with(
    `"redaction":{"covers":[false,true,false],"reason":"Advice","private":["title"]}}`
  )
}

test "an item with nothing redacted is saved as it always was" {
  for item in [Item.produced(advice(), "a"), Item.kept_back(advice(), "a", :whole, "", [])] {
    expect not json.encode(item).contains("redact")
  }
}

expect reviewers_reason(advice().document) == "Legal advice; Work product"
