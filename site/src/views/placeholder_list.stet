// Stage 5 shows each placeholder sheet and each redacted document, beside what the other side will
// learn of it.
import ../rules/details { Field }
import ../rules/documents { Document }
import ../rules/items { Item, Redaction }
import ../rules/kept_back { KeptBack }
import ../rules/plan
import ../rules/reports
import ../rules/warnings
import ../state/handlers
import ../state/matter
import ./paged { Paged }
import ./stamps { stamp }

pub view PlaceholderList() {
  live numbers = matter.draft.numbers_in(matter.next_delivery)

  if matter.kept_back.is_empty() {
    <p class="empty">"No withheld document is waiting for a placeholder."</p>
  }
  <Paged count={matter.kept_back.size}>
    view cards(from, to) {
      <div class="tiles" style.--tile="33rem">
        for card in matter.kept_back[from..to] key card.item.id() {
          <Card card={card} number={@numbers.get(card.item.id())}/>
        }
      </div>
    }
  </Paged>
}

view Card(card: KeptBack, number: Int?) {
  (document, item) = (card.document, card.item)
  kind = if item.is_withheld() { "Placeholder" } else { "Redactions" }

  <article class="panel" aria-label="{kind} for {document.id()}">
    if item.redaction is some(cuts) {
      <RedactedPages item={item} cuts={cuts} number={number}/>
    } else {
      <Slip item={item} number={number}/>
    }
    <div class="fields">
      for field in Field.all {
        <FieldRow document={document} field={field} is_private={item.is_private(field)}/>
      }
      <label class="why">
        "Reason"
        <input
          aria-label="Reason for {document.id()}"
          placeholder="Not stated"
          value={Text(item.reason())}
          on.change={handlers.set_reason(document, value)}
        />
      </label>
      for warning in warnings.for_card(card, matter.titles, matter.cases, matter.versions) {
        <p class="alert warning">{warning}</p>
      }
    </div>
  </article>
}

view Slip(item: Item, number: Int?) {
  <figure>
    <div class="slip">
      <b>"Document withheld"</b>
      <span class="reason">"Reason: {reports.stated(item.reason())}"</span>
      <Stamp number={number}/>
    </div>
    <figcaption>
      "In place of {item.pages.size.with_noun("page", "pages")}"
      <span class="review-number">{item.id()}</span>
    </figcaption>
  </figure>
}

view RedactedPages(item: Item, cuts: Redaction, number: Int?) {
  count = cuts.covers.count(is_covered => is_covered)

  <figure>
    <div class="blacked-out">
      <b>"Redacted"</b>
      <span class="bars"></span>
      <Stamp number={number}/>
    </div>
    <figcaption>
      "{count.with_commas()} of {item.pages.size.with_noun("page", "pages")} redacted, with no placeholder"
      <span class="review-number">{item.id()}</span>
    </figcaption>
  </figure>
}

view Stamp(number: Int?) {
  <code>
    if number is some(first) { {stamp(first)} } else { "Held back" }
  </code>
}

view FieldRow(document: Document, field: Field, is_private: Bool) {
  text = Text(document.details().get(field))
  is_fixed = plan.is_fixed(document, field, matter.history, matter.hidden)

  <label class="field" class.private={is_private}>
    <input
      type="checkbox"
      aria-label="Keep {field.label} of {document.id()} private"
      checked={is_private}
      disabled={is_fixed}
      on.change={handlers.set_private(document, field, checked)}
    />
    <span class="label">{field.label}</span>
    <span class="value">
      <span class.redacted={is_private}>
        if text.is_empty() { "—" } else { {text} }
      </span>
      if is_fixed {
        <small>
          if document.is_marked_private(field) {
            "Marked in review"
          } else if matter.history.was_private(document, field) {
            "Delivered as private"
          } else {
            "Hidden since delivery"
          }
        </small>
      }
    </span>
  </label>
}
