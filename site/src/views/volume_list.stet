// Stage 6 draws each volume as a box of numbered sheets, with the new volumes first.
import icons { Icon }
import locale
import ../rules/descriptions { describe }
import ../rules/ledger { Delivered }
import ../rules/reports
import ../rules/volumes { Entry }
import ../state/matter
import ./paged { Paged }
import ./stamps { stamp, stamp_range }
import ./volume_settings { VolumeSettings }

// A real volume has too many sheets to draw, so long runs are cut short.
const most_sheets = 14
const most_documents = 20
const first_families = 8

pub view VolumeList() {
  live locked = matter.ledger.delivered.size

  <VolumeSettings/>
  if matter.new_volumes.is_empty() { <p class="empty">"No family is ready for a new volume."</p> }
  <Shelf from={@locked} to={matter.draft.delivered.size} is_locked={false}/>
  if @locked > 0 {
    <h2>"Already delivered"</h2>
    <Shelf from={0} to={@locked} is_locked={true}/>
  }
}

view Shelf(from: Int, to: Int, is_locked: Bool) {
  <Paged count={to - from} per_page={12}>
    view cards(first, last) {
      <div class="tiles" style.--tile="24rem">
        for position in from + first..from + last {
          if matter.draft.delivered.get(position) is some(box) {
            <Box box={box} name={reports.volume_name(position)} is_locked={is_locked}/>
          }
        }
      </div>
    }
  </Paged>
}

view Box(box: Delivered, name: Str, is_locked: Bool) {
  var is_open = false

  (volume, capacity) = (box.volume, matter.choices.capacity)
  families = volume.families()
  drawn = if @is_open { families.size } else { min(families.size, first_families) }

  <article class.locked={is_locked} aria-label={name}>
    <header>
      <h3>{name}</h3>
      <span class="stamp">{stamp_range(volume.first(), volume.last())}</span>
    </header>
    <div class="contents">
      for family in families[..drawn] key family[0].first {
        <FamilyRun entries={family}/>
      }
      if drawn < families.size {
        <button class="small outlined" on.click={@is_open = true}>
          "Show {(families.size - drawn).with_commas()} more"
        </button>
      }
    </div>
    <footer>
      if is_locked {
        <Icon name={icons.lock}/>
        <span class="fill">
          "{volume.sheet_count().with_noun("page", "pages")}, delivered {locale.date(box.date)}"
        </span>
      } else if volume.sheet_count() > capacity {
        <Icon name={icons.triangle_alert} class="warning"/>
        <span class="fill">
          "{volume.sheet_count().with_commas()} pages: over the limit, to keep a family whole"
        </span>
      } else {
        <progress
          aria-label="How full {name} is"
          max={capacity}
          value={volume.sheet_count()}
        ></progress>
        <span class="fill">
          "{volume.sheet_count().with_commas()} of {capacity.with_noun("page", "pages")}"
        </span>
      }
    </footer>
  </article>
}

view FamilyRun(entries: [Entry]) {
  <div class="family">
    for entry in entries[..min(entries.size, most_documents)] key entry.first {
      <DocumentRun entry={entry}/>
    }
    if entries.size > most_documents {
      <small>"+{(entries.size - most_documents).with_noun("attachment", "attachments")}"</small>
    }
  </div>
}

view DocumentRun(entry: Entry) {
  item = entry.item
  title = Text(describe(entry, matter.history, matter.hidden).shown.title)
  is_long = item.sheet_count() > most_sheets

  if not item.heads_family() { <Icon name={icons.paperclip}/> }
  for number in entry.first..=entry.last()
      if not is_long or number < entry.first + 3 or number == entry.last() {
    if is_long and number == entry.last() { <small>"…"</small> }
    <span
      class="leaf"
      class.placeholder={item.is_withheld()}
      class.blacked-out={item.redacts(number - entry.first)}
      data-tip="{stamp(number)} {title}"
    >
      "{number}"
    </span>
  }
}
