// A line's wordings, closest first, each laid out in the line's cells.
import icons { Icon }
import ../correcting
import ../desk
import ../drum
import ../edits
import ../rules/brackets { Slot }
import ../rules/fit { Fit, awkward_cost, clash_cost, extra_cost, gap_cost, spare_cost }
import ../rules/notebook { Line }
import ../rules/ranking { Candidate, sift }
import ../rules/score { fit_score }
import ../rules/sifting { Sifting }
import ../rules/tiles { tile_at }
import ./buttons { PlayButton }
import ./cells { CellButton, Phrases, VerdictBadge, describe }
import ./choices { Choices }

const page_size = 8

// The footer gives one number for each of these groups, so the build fails if a group's costs part.
const lesser_cost = shared_cost([clash_cost, awkward_cost])
const greater_cost = shared_cost([extra_cost, gap_cost, spare_cost])

fn shared_cost(costs: [Int]) -> Int {
  require costs.all(cost => cost == costs[0])

  costs[0]
}

pub view Ranking(line: Line, sifting: Sifting) {
  if sifting.kept_apart() is some(kept) {
    <div class="part kept-apart">
      <h3>"Kept from an earlier draft"</h3>
      <CandidateRow candidate={kept} line={line}/>
    </div>
  }
  if not sifting.ranked.is_empty() {
    <Candidates line={line} ranked={sifting.ranked} slots={sifting.choices}/>
  } else if sifting.problem is none {
    <p class="blank">
      "Type this line in English, and each way of wording it will be laid over your rhythm here."
    </p>
  }
}

view Candidates(line: Line, ranked: [Candidate], slots: [Slot]) {
  var limit = page_size
  var held = List<Int>()
  live sifted = sift(ranked, @held)
  live perfect = @sifted.count(candidate => candidate.fit.is_perfect())

  // What's held goes by its place in the draft, so it's let go when that changes.
  task let_go {
    restart on line.draft

    @held = []
  }

  <div class="part">
    <header>
      <h3>"Closest first"</h3>
      if not slots.is_empty() { <p class="aside">"Click an alternative to hold it."</p> }
      <p class="tally" role="status">
        if not @held.is_empty() { "{@sifted.size.with_commas()} of " }
        "{ranked.size.with_noun("wording", "wordings")}, {@perfect.with_commas()} perfect"
      </p>
    </header>
    if not slots.is_empty() {
      <Choices slots={slots} ranked={ranked} held={edit @held}/>
    }
    <ol class="candidates">
      for place, candidate in @sifted[..min(@limit, @sifted.size)] key place {
        <li><CandidateRow candidate={candidate} line={line}/></li>
      }
    </ol>
    <footer>
      <p class="hint">
        "A clash or an awkward pause counts {lesser_cost} against a wording. An extra or a missing "
        "syllable, or a spare break, counts {greater_cost}."
      </p>
      if @sifted.size > @limit {
        <button on.click={@limit += 2 * page_size}>"Show more"</button>
      }
    </footer>
  </div>
}

view CandidateRow(candidate: Candidate, line: Line) {
  text = candidate.wording.text
  is_kept = line.has_kept(text)
  drum_name = "wording {text}"

  <div class="candidate" class.kept={is_kept}>
    <div class="candidate-head">
      <p class="wording">{text}</p>
      <VerdictBadge fit={candidate.fit}/>
      <div class="candidate-buttons">
        <PlayButton
          label="Hear “{text}”"
          name={drum_name}
          on.play={drum.toggle(drum_name, fit_score(candidate.fit))}
        />
        <button
          class="small keep"
          aria-label="Keep “{text}”"
          aria-pressed={is_kept}
          on.click={edits.toggle_kept(text)}
        >
          <Icon name={icons.bookmark}/>
          if is_kept { "Kept" } else { "Keep" }
        </button>
      </div>
    </div>
    <Phrases rhythm={line.rhythm} fit={candidate.fit}>
      view cell(at) {
        <FittedCell fit={candidate.fit} at={at} is_sounding={drum.is_sounding(drum_name, at)}/>
      }
    </Phrases>
  </div>
}

// A click opens the cell's word. The keyboard reaches each word in the list above instead.
view FittedCell(fit: Fit, at: Size, is_sounding: Bool) {
  tile = tile_at(fit, at)
  seated = tile.syllables.get(tile.seated)

  <CellButton
    tile={tile}
    is_sounding={is_sounding}
    data-beat={tile.beat}
    tabindex="-1"
    aria-label="{tile.beat.label}: {describe(tile)}"
    on.click={
      if event.target_is_self and seated is some(syllable) { correcting.open(syllable.word) }
    }
    on.pick={correcting.open(value)}
  />
}
