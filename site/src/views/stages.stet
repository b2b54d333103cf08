// The stages as a row of tabs, each with its count, above the one that's open.
import icons { Icon }
import widgets/tabs
import ../state/matter
import ../state/sample
import ./backups
import ./conflict_list { ConflictList }
import ./document_list { DocumentList }
import ./family_list { FamilyList }
import ./handover { Handover }
import ./page_list { PageList }
import ./paste { Problems }
import ./placeholder_list { PlaceholderList }
import ./volume_list { VolumeList }

table Stage    | label: Str     | heading: Str                                     | summary: Str {
  pages        | "Pages"        | "The export, page by page"                       | "Each sheet is one reviewed page, in the order that it was pasted."
  documents    | "Documents"    | "Pages become documents"                         | "A document runs from one break to the next."
  families     | "Families"     | "Emails gather their attachments"                | "A family is numbered as one run, and goes into one volume."
  conflicts    | "Conflicts"    | "Settle what conflicts"                          | "A family is held back until it's settled. The others can go without it."
  placeholders | "Placeholders" | "One sheet stands in for each withheld document" | "Tick a field of a withheld or redacted document to keep it out of the index and the logs."
  volumes      | "Volumes"      | "Every page gets its number"                     | "Families fill the volumes in order, and none is ever split."
  handover     | "Handover"     | "Lock the numbers, and hand over"                | "A delivery's files can be downloaded once its numbers are locked."
}

// The figure on a stage's tab, and the word that follows it.
fn tally(of: Stage) -> (Int, Str) {
  match of {
    :pages => (matter.review.list.pages.size, "read")
    :documents => (matter.review.documents.size, "rebuilt")
    :families => (matter.cases.size, "gathered")
    :conflicts => (matter.held_count, "held back")
    :placeholders => (matter.kept_back.count(it => it.item.is_withheld()), "to insert")
    :volumes => (matter.new_volumes.size, "to deliver")
    :handover => (matter.ledger.delivery_count(), "locked")
  }
}

pub view Stages() {
  var stage = Stage.pages

  <main id="stage-top">
    if matter.is_sample { <SampleNote on.advance={@stage = :conflicts}/> }
    if not matter.export_problems.is_empty() {
      <Problems
        heading="The saved export can't be read. Correct it under New export."
        problems={matter.export_problems}
      />
    } else if matter.export_text.is_empty() {
      <p class="alert warning">
        "This browser doesn't have the export. Paste it again under New export."
      </p>
    }
    <tabs.Tabs
      id="stages"
      class="pipeline"
      aria-label="Stages"
      items={Stage.all}
      selected={@stage}
      on.select={@stage = value}
    >
      view label(item) { <StageLabel stage={item}/> }
    </tabs.Tabs>
    <tabs.Panel id="stages" class="stage">
      <header>
        <hgroup><h1>{@stage.heading}</h1><p>{@stage.summary}</p></hgroup>
        if Stage.all.get(Int(@stage) + 1) is some(next) {
          <button class="outlined" on.click={@stage = next}>
            "Next: {next.label}"<Icon name={icons.arrow_right}/>
          </button>
        }
      </header>
      match @stage {
        :pages => <PageList/>
        :documents => <DocumentList/>
        :families => <FamilyList/>
        :conflicts => <ConflictList/>
        :placeholders => <PlaceholderList/>
        :volumes => <VolumeList/>
        :handover => <Handover/>
      }
    </tabs.Panel>
  </main>
}

view SampleNote(on.advance) {
  <aside>
    <span>
      <b>"Sample matter: "</b>
      "a ferry's refit has gone wrong, and the shipyard has asked for your documents."
    </span>
    if sample.has_later {
      <button
        class="link"
        on.click={
          sample.load_later()
          on.advance()
        }
      >
        "See next week's export"
      </button>
    }
    <button class="link" on.click={backups.start_over()}>"Start your own"</button>
  </aside>
}

view StageLabel(stage: Stage) {
  (count, unit) = tally(stage)

  <span class="name">{stage.label}</span>
  <span class="tally" class.attention={stage == :conflicts and count > 0}>
    <b>{count.with_commas()}</b>" {unit}"
  </span>
}
