// Stage 3 shows every family, and where it stands.
import text_search
import ../rules/plan { Case, Standing }
import ../state/matter
import ./family_card { FamilyCard }
import ./paged { Paged }

fn mentions(case: Case, search: Str) -> Bool {
  search.is_empty() or case.outcomes.any(outcome => {
    document = outcome.member.document
    text_search.contains(document.title(), search)
      or document.pages.any(page => text_search.contains(page.id, search))
  })
}

pub view FamilyList() {
  var search = ""
  var only: Standing? = none
  live shown = matter.cases.filter(
    case => (@only is none or @only == case.standing) and mentions(case, @search.trim())
  )

  <div class="row">
    <input
      type="search"
      aria-label="Find a family"
      placeholder="Title or review number"
      style.width="18rem"
      value={edit @search}
    />
    <button class="small outlined" aria-pressed={@only is none} on.click={@only = none}>
      "All {matter.cases.size.with_commas()}"
    </button>
    for standing in Standing.all {
      count = matter.cases.count(case => case.standing == standing)
      if count > 0 or @only == standing {
        <button class="small outlined" aria-pressed={@only == standing} on.click={@only = standing}>
          "{standing.label} {count.with_commas()}"
        </button>
      }
    }
  </div>
  if @shown.is_empty() { <p class="empty">"No family matches."</p> }
  <Paged count={@shown.size}>
    view cards(from, to) {
      <div class="tiles">
        for case in @shown[from..to] { <FamilyCard case={case}/> }
      </div>
    }
  </Paged>
}
