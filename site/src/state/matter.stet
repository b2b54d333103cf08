// The matter that's open. Its export, the coordinator's choices, the ledger and the fields that
// have been hidden in it come from slots.stet, and everything else is worked out from them here.
import json { Json }
import locale
import time
import ../rules/choices { Choices }
import ../rules/hidden { Hidden }
import ../rules/history { History }
import ../rules/kept_back { list_kept_back }
import ../rules/late_marks { hidden_now }
import ../rules/ledger { Ledger }
import ../rules/plan
import ../rules/problems { Problem }
import ../rules/review { Review }
import ../rules/versions { Versions }
import ../rules/warnings { Titles }
import ./slots { Source }

// A matter as a file. That of a damaged matter is incomplete, with a blank for what was lost.
pub data Backup {
  source: Source,
  choices: Choices,
  ledger: Ledger,
  hidden: Hidden = Hidden(),
  is_incomplete: Bool = false,
}

pub Backup is Json { is_saved = true }

pub live export_text = slots.source.text
pub live is_sample = slots.source.is_sample
pub live choices = slots.choices
pub live ledger = slots.ledger

pub live review = Review.of(@export_text) catch _ { Review {} }

// An export that's refused may have come from a backup, or from an earlier version of the page.
pub live export_problems = if @review.families.is_empty() { problems_in(@export_text) } else { [] }

pub live history = History.of(@ledger)
pub live cases = plan.examine_all(@review.families, @choices, @history, slots.hidden)
pub live hidden = hidden_now(slots.hidden, @cases, @history)
pub live held_count = @cases.count(case => case.standing.is_held())
pub live kept_back = list_kept_back(@cases)
pub live titles = Titles.in_export(@cases)
pub live versions = Versions.of(@review.documents, @ledger)

pub live is_empty =
  @export_text.is_empty() and @choices == Choices {} and @ledger.delivered.is_empty()

pub live next_delivery = @ledger.delivery_count() + 1
pub live bundles = plan.ready_bundles(@cases)

var opened_on = today()

// The ledger as it would be if the families that are ready were delivered now.
pub live draft = @ledger.with_delivery(
  @bundles,
  @choices.capacity,
  @opened_on,
  fills_blanks: @choices.fills_blanks,
)

pub live new_volumes = @draft.delivered[@ledger.delivered.size..].map(box => box.volume)

internal fn today() -> time.Date { locale.local_date(Clock.now()) else time.date(Clock.now()) }

fn problems_in(text: Str) -> List<Problem> {
  if text.is_empty() { return [] }
  _ = Review.of(text) catch refused { return refused.problems }
  []
}

pub fn backup() -> Backup {
  Backup {
    source: slots.source,
    choices: @choices,
    ledger: @ledger,
    hidden: @hidden,
    is_incomplete: slots.is_damaged,
  }
}
