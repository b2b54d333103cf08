// The size of a volume, the form of the numbers, and whether attachments' blanks are filled.
import icons { Icon }
import ../rules/ledger { Numbering }
import ../state/handlers
import ../state/matter
import ./stamps { stamp }

pub view VolumeSettings() {
  numbering = matter.ledger.numbering
  is_fixed = not matter.ledger.delivered.is_empty()

  <div class="panel settings">
    <label>
      "Most pages in a volume"
      <input
        type="number"
        min="1"
        value={matter.choices.capacity}
        on.change={handlers.set_capacity(value)}
      />
    </label>
    <label>
      "Prefix"
      <input
        disabled={is_fixed}
        value={numbering.prefix}
        on.change={handlers.renumber(Numbering { ..matter.ledger.numbering, prefix: value })}
      />
    </label>
    <label>
      "First number"
      <input
        type="number"
        min="1"
        disabled={is_fixed}
        value={numbering.start}
        on.change={handlers.renumber(Numbering { ..matter.ledger.numbering, start: value })}
      />
    </label>
    <label>
      "Digits"
      <input
        type="number"
        min="1"
        max="10"
        disabled={is_fixed}
        value={numbering.digits}
        on.change={handlers.renumber(Numbering { ..matter.ledger.numbering, digits: value })}
      />
    </label>
    <p class="next">
      <small>
        if is_fixed {
          <Icon name={icons.lock}/>"The numbering is fixed. Next comes"
        } else {
          "The first page will be"
        }
      </small>
      <span class="stamp">{stamp(matter.ledger.next_number())}</span>
    </p>
    <label class="filling">
      <input
        type="checkbox"
        checked={matter.choices.fills_blanks}
        on.change={handlers.set_fills_blanks(checked)}
      />
      "Fill attachments' blanks from their emails"
    </label>
    <small class="hint muted">
      "This fills Date, From, To and Custodian in the index and the logs. A locked delivery keeps the setting that it had."
    </small>
  </div>
}
