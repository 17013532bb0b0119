// The translation as it stands, facing the original.
import browser
import icons { Icon }
import widgets/toasts
import ../desk
import ../rules/notebook { Line }
import ../rules/problems { Problem }
import ../rules/ranking { Candidate }
import ../rules/rhythm { Rhythm }
import ./cells { Phrases, VerdictBadge }
import ./original { Original }

// `problem` is what's wrong with the draft, if that leaves the line with no wording.
data Verse { line: Line, standing: Candidate?, problem: Problem? }

fn verse_of(line: Line) -> Verse {
  sifting = desk.sift(line)
  standing = sifting.standing()
  Verse { line, standing, problem: if standing is none { sifting.problem } else { none } }
}

fn Verse.english(self) -> Text? { @standing?.wording.identity.english }

pub view Translation(on.revise) {
  live verses = desk.poem.lines.map(line => verse_of(line))
  live english = @verses.map(verse => verse.english() else "").join("\n")

  fn revise(line_id: Int) {
    desk.select_line(line_id)
    on.revise()
  }

  <article class="translation">
    <h2>{desk.poem.name()}</h2>
    <ol class="verses" class.facing={@verses.any(verse => not verse.line.original.is_empty())}>
      for verse in @verses key verse.line.id {
        <VerseRow verse={verse} on.revise={revise(verse.line.id)}/>
      }
    </ol>
    <footer>
      if warning(@verses) is some(text) { <p class="problem">{text}</p> }
      <p class="hint">{progress(@verses)}</p>
      <button disabled={@english.is_blank()} on.click={copy_text(@english)}>
        <Icon name={icons.copy_icon}/>"Copy the English"
      </button>
      <button disabled={@english.is_blank()} on.click={download(@english)}>
        <Icon name={icons.download}/>"Download"
      </button>
    </footer>
  </article>
}

view VerseRow(verse: Verse, on.revise) {
  <li>
    <p class="facing-original"><Original text={verse.line.original}/></p>
    <div class="verse">
      <button
        class="plain english"
        class.unsettled={verse.line.kept is none}
        on.click={on.revise()}
      >
        if verse.problem is none {
          {verse.english() else "Not translated yet"}
        } else {
          "Check the English"
        }
      </button>
      if verse.problem is some(found) { <p class="problem">{found.advice}</p> }
      <div class="verse-notes">
        <Beads rhythm={verse.line.rhythm}/>
        if verse.standing is some(candidate) { <VerdictBadge fit={candidate.fit}/> }
      </div>
    </div>
  </li>
}

view Beads(rhythm: Rhythm) {
  <Phrases class="beads" rhythm={rhythm} aria-hidden="true">
    view cell(at) {
      <span class="swatch" data-beat={rhythm.cells[at].beat}></span>
    }
  </Phrases>
}

fn progress(verses: [Verse]) -> Text {
  kept = verses.count(verse => verse.line.kept is not none)
  if kept == verses.size { return "You've kept a wording for every line." }
  "You've kept {kept} of {verses.size.with_noun("line", "lines")}. The gray ones show their closest wording."
}

fn warning(verses: [Verse]) -> Text? {
  var numbers = List<Text>()
  for at, verse in verses {
    if verse.problem is not none { numbers.push("{at + 1}") }
  }

  if numbers.is_empty() { return none }
  noun = if numbers.size == 1 { "line" } else { "lines" }
  "A copy or a download will leave {noun} {numbers.join(", ")} blank."
}

action copy_text(text: Text) {
  skip if running

  if await Clipboard.write(text) {
    toasts.show("Copied.", kind: :success)
  } else {
    toasts.show("This browser wouldn't copy it. Try Download.", kind: :error)
  }
}

fn download(english: Str) {
  name = desk.poem.name()
  Files.download(File(["{name}\n\n{english}\n"], "{name}.txt"))
}
