// The alternatives of each pair of brackets. Holding one sifts the ranking down to its wordings.
import icons { Icon }
import ../rules/brackets { Alternative, Slot }
import ../rules/ranking { Candidate, best_cost_with, with_held }

pub view Choices(slots: [Slot], ranked: [Candidate], edit held: List<Int>) {
  fn toggle(id: Int) {
    @held = if @held.has(id) {
      @held.filter(other => other != id)
    } else {
      with_held(ranked, @held, id)
    }
  }

  <div class="choices">
    for at, slot in slots key at {
      <div class="slot" role="group" aria-label="Choice {at + 1}">
        for alternative in slot.alternatives {
          <Choice
            alternative={alternative}
            cost={best_cost_with(ranked, @held, alternative.id)}
            is_held={@held.has(alternative.id)}
            on.toggle={toggle(alternative.id)}
          />
        }
      </div>
    }
  </div>
}

// `cost` is none if the alternative is in no wording, as when it leaves the line empty.
view Choice(alternative: Alternative, cost: Int?, is_held: Bool, on.toggle) {
  name = if alternative.text.is_empty() { "(nothing)" } else { alternative.text }

  <button
    class="plain choice"
    aria-label="Hold {name}"
    aria-pressed={is_held}
    data-tip={cost.map(prospect)}
    disabled={cost is none}
    on.click={on.toggle()}
  >
    {name}
    if cost is some(least) {
      if least == 0 { <Icon name={icons.check}/> } else { <small>" {least}"</small> }
    }
  </button>
}

fn prospect(cost: Int) -> Text {
  if cost == 0 {
    "This can be part of a perfect fit"
  } else {
    "At best, {cost} counts against a wording with this"
  }
}
