fn hidden_with(last: Int, is_own: Bool) -> Hidden {
  var hidden = Hidden()
  hidden.add("a", :title, last, is_own)
  hidden
}

test "a mark hides one field of one page, up to its number" {
  hidden = hidden_with(5, each(false, true))
  expect [1, 5, 6].map(number => hidden.hides("a", :title, number)) == [true, true, false]
  expect not hidden.hides("a", :date, 5) and not hidden.hides("b", :title, 5)
  expect json.try_decode<Hidden>(json.encode(hidden)) == hidden
}

test "merging keeps the longer reach, whichever side has it" {
  (here, there) = each((2, 7), (7, 2))
  var hidden = hidden_with(here, false)
  hidden.merge(hidden_with(there, false))
  expect hidden == hidden_with(7, false)
}

test "unticking takes back only the coordinator's own mark" {
  var hidden = hidden_with(2, false)
  hidden.add("a", :title, 7, true)
  hidden.untick(["a"], :title)
  expect hidden.hides("a", :title, 2) and not hidden.hides("a", :title, 7)
}
