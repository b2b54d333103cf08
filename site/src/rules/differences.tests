import ./families { Member }
import ./helpers

fn memo(pages: [Text]) -> Member {
  rows = pages.map(page => Text("{page},{page == pages[0]},,Memo"))
  helpers.families_of("Page,Break,Decision,Title", rows)[0].members[0]
}

fn produced() -> Item { Item.produced(memo(["a", "b"]), "a") }

fn withheld() -> Item { Item.kept_back(memo(["a", "b"]), "a", :whole, "", []) }

fn redacted(pages: [Text], private: [Field] = [], reason: Str = "") -> Item {
  Item.kept_back(memo(["a", "b"]), "a", :pages(pages), reason, private)
}

// The change, and whether the delivered document has to be asked for back.
fn noted(was: Item, now: Item?) -> (Change?, Bool) {
  (change_between(was, now), gives_away(was, now))
}

test "a document is asked for back if it showed in full a page that's now redacted" {
  for was in [produced(), redacted(["a"])] {
    for now in [redacted(["b"]), redacted(["a", "b"])] {
      expect noted(was, now) == (some(:redacted), true)
    }
  }
}

test "a redacted document is asked for back if it's now withheld or left out" {
  for was in [redacted(["a"]), redacted(["a", "b"])] {
    expect noted(was, withheld()) == (some(:rest_withheld), true)
    expect noted(was, none) == (some(:rest_recalled), true)
  }
}

test "lifting a redaction, or going from withheld to redacted, is no cause to ask" {
  expect noted(redacted(["a", "b"]), redacted(["a"])) == (some(:unredacted), false)
  expect noted(redacted(["a"]), produced()) == (some(:unredacted), false)
  expect noted(withheld(), redacted(["a"])) == (some(:part_released), false)
}

test "nor is a new reason, or a redacted page that the delivered document didn't have" {
  expect noted(redacted(["a"]), redacted(["a"])) == (none, false)
  expect noted(redacted(["a"]), redacted(["a"], reason: "Advice")) == (some(:redescribed), false)
  expect noted(produced(), Item.kept_back(memo(["a", "b", "c"]), "a", :pages(["c"]), "", []))
    == (some(:repaged), false)
}

test "a field that was shown, and is private now that its document is redacted, is a cause" {
  for was in [withheld(), redacted(["a"]), redacted(["a", "b"])] {
    expect noted(was, redacted(["a"], private: [:title])) == (some(:made_private), true)
  }
}
