// The record of the fields that have been hidden in a delivery since it was locked. It's kept apart
// from the export and the choices, since those are replaced.
import json { Json }
import ./details { Field }
import ./documents { Document }

// A mark on a review page's field reaches up to a running number. It hides that field in the page's
// rows that begin there or earlier, and so not in a later reissue that produces the page.
pub type Marks { reaches: Map<Text, Map<Field, Int>> = Map() }

pub Marks is Json

pub fn Marks.new() -> Marks { Marks {} }

pub fn Marks.reach(self, page: Str, field: Field) -> Int? { (try @reaches.get(page)).get(field) }

pub fn Marks.hides(self, page: Str, field: Field, number: Int) -> Bool {
  @reach(page, field) is some(last) and number <= last
}

pub fn Marks.covers(self, document: Document, field: Field) -> Bool {
  document.pages.any(page => @reach(page.id, field) is not none)
}

pub fn Marks.add(edit self, page: Str, field: Field, last: Int) {
  claim every other: Text, named: Field, number: Int {
    @hides(other, named, number)
      == ((old self).hides(other, named, number)
        or (other == page and named == field and number <= last))
  }

  if not @hides(page, field, last) { @reaches.get_or_insert(page, Map())[field] = last }
}

pub fn Marks.add_all(edit self, pages: [Text], fields: [Field], last: Int) {
  claim every page: Text, field: Field, number: Int {
    @hides(page, field, number)
      == ((old self).hides(page, field, number)
        or (pages.has(page) and fields.has(field) and number <= last))
  }

  for page in pages {
    for field in Field.all {
      if fields.has(field) { @add(page, field, last) }
    }
  }
}

pub fn Marks.merge(edit self, more: Marks) {
  claim every page: Text, field: Field, number: Int {
    @hides(page, field, number)
      == ((old self).hides(page, field, number) or more.hides(page, field, number))
  }

  for page, fields in more.reaches {
    invariant every other: Text, named: Field, number: Int {
      @hides(other, named, number)
        == ((old self).hides(other, named, number)
          or (not _rest.has(other) and more.hides(other, named, number)))
    }

    for field in Field.all {
      if fields.get(field) is some(last) { @add(page, field, last) }
    }
  }
}

fn Marks.remove(edit self, page: Str, field: Field) {
  if edit @reaches.get(page) is some(fields) { _ = fields.swap_remove(field) }
}

// `own` has what only the coordinator's tick has hidden, and `fixed` has the rest.
pub type Hidden { pub readonly fixed: Marks = Marks {}, pub readonly own: Marks = Marks {} }
  claim every method { keeps((old self).fixed, @fixed) }

pub Hidden is Json

// Whatever was hidden still is.
pub spec fn keeps(before: Marks, after: Marks) -> Bool {
  every page: Text, field: Field, number: Int {
    if before.hides(page, field, number) { after.hides(page, field, number) }
  }
}

pub fn Hidden.new() -> Hidden { Hidden {} }

pub fn Hidden.hides(self, page: Str, field: Field, number: Int) -> Bool {
  @fixed.hides(page, field, number) or @own.hides(page, field, number)
}

pub fn Hidden.add(edit self, page: Str, field: Field, last: Int, is_own: Bool) {
  claim keeps(old @own, @own) and @hides(page, field, last)
  claim is_own or @fixed.hides(page, field, last)

  if is_own { @own.add(page, field, last) } else { @fixed.add(page, field, last) }
}

pub fn Hidden.merge(edit self, more: Hidden) {
  claim keeps(old @own, @own) and keeps(more.own, @own) and keeps(more.fixed, @fixed)

  @fixed.merge(more.fixed)
  @own.merge(more.own)
}

// The only way for a field to come back.
pub fn Hidden.untick(edit self, pages: [Text], field: Field) {
  claim every page: Text, named: Field {
    @own.reach(page, named)
      == if pages.has(page) and named == field { none } else { (old @own).reach(page, named) }
  }

  for page in pages { @own.remove(page, field) }
}
