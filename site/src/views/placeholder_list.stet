// Stage 5 shows each placeholder sheet, beside what the other side will learn of its document.
import ../matter
import ../rules/details { Field }
import ../rules/documents { Document }
import ../rules/plan
import ../rules/reports
import ../rules/withheld { Withheld }
import ./paged { Paged }

pub view PlaceholderList() {
  live numbers = matter.draft.numbers_in(matter.next_delivery)

  if matter.withheld.is_empty() {
    <p class="empty">"No withheld document is waiting for a placeholder."</p>
  }
  <Paged count={matter.withheld.size}>
    view cards(from, to) {
      <div class="tiles" style.--tile="33rem">
        for withheld in matter.withheld[from..to] key withheld.item.id() {
          <Card withheld={withheld} number={@numbers.get(withheld.item.id())}/>
        }
      </div>
    }
  </Paged>
}

view Card(withheld: Withheld, number: Int?) {
  document = withheld.document
  reason = withheld.item.placeholder?.reason else ""

  <article class="panel" aria-label="Placeholder for {document.id()}">
    <figure>
      <div class="slip">
        <b>"Document withheld"</b>
        <span class="reason">"Reason: {reports.stated(reason)}"</span>
        <code>
          if number is some(first) { {matter.stamp(first)} } else { "Held back" }
        </code>
      </div>
      <figcaption>
        "In place of {document.pages.size.with_noun("page", "pages")}"
        <span class="review-number">{document.id()}</span>
      </figcaption>
    </figure>
    <div class="fields">
      for field in Field.all {
        <FieldRow document={document} field={field} is_private={withheld.item.is_private(field)}/>
      }
      <label class="why">
        "Reason"
        <input
          aria-label="Reason for {document.id()}"
          placeholder="Not stated"
          value={reason}
          on.change={matter.set_reason(document, value)}
        />
      </label>
      for warning in withheld.warnings { <p class="alert warning">{warning}</p> }
    </div>
  </article>
}

view FieldRow(document: Document, field: Field, is_private: Bool) {
  text = Text(document.details().get(field))
  is_fixed = plan.is_fixed(document, field, matter.history, matter.hidden)

  <label class="field" class.private={is_private}>
    <input
      type="checkbox"
      aria-label="Keep {field.label} of {document.id()} private"
      checked={is_private}
      disabled={is_fixed}
      on.change={matter.set_private(document, field, checked)}
    />
    <span class="label">{field.label}</span>
    <span class="value">
      <span class.redacted={is_private}>
        if text.is_empty() { "—" } else { {text} }
      </span>
      if is_fixed {
        <small>
          if document.is_marked_private(field) {
            "Marked in review"
          } else if matter.history.was_private(document, field) {
            "Delivered as private"
          } else {
            "Hidden since delivery"
          }
        </small>
      }
    </span>
  </label>
}
