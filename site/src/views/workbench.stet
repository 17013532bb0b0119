// Where one line is worked on: its alternatives are typed, and its wordings are ranked.
import icons
import ../desk
import ../edits
import ../history
import ../rules/notebook { Line, SeenLine }
import ../rules/problems { Problem }
import ./buttons { IconButton }
import ./line_menu { LineMenu, OriginalEditor }
import ./line_words { LineWords }
import ./original { Original }
import ./ranking { Ranking }

pub view Workbench(line: Line) {
  live place = "{desk.poem.id} {line.id}"

  <section id="workbench" class="workbench" aria-label="Wordings">
    <Heading line={line}/>
    <DraftField key={@place} text={line.draft} problem={desk.sifting.problem}/>
    <LineWords spellings={desk.sifting.words}/>
    <Ranking key={@place} line={line} sifting={desk.sifting}/>
  </section>
}

view Heading(line: Line) {
  var editing: SeenLine? = none

  fn edit_original() { @editing = SeenLine { poem_id: desk.poem.id, line } }

  at = desk.poem.position_of(line.id) else return

  <header class="workbench-head">
    <h2>"Line {at + 1}"</h2>
    <button class="plain original" aria-label="Edit the original" on.click={edit_original()}>
      if line.original.is_empty() {
        "Add the original"
      } else {
        <Original text={line.original}/>
      }
    </button>
    <div class="head-buttons">
      <IconButton
        label="Previous line"
        icon={icons.chevron_up}
        disabled={at == 0}
        on.click={desk.step_line(-1)}
      />
      <IconButton
        label="Next line"
        icon={icons.chevron_down}
        disabled={at == desk.poem.lines.size - 1}
        on.click={desk.step_line(1)}
      />
      <LineMenu line={line} on.edit_original={edit_original()}/>
    </div>
  </header>
  if @editing is some(seen) {
    <OriginalEditor seen={seen} on.close={@editing = none}/>
  }
}

view DraftField(text: Str, problem: Problem?) {
  <textarea
    id="draft"
    class="draft"
    placeholder="The [bright / full] moon [fills / floods] the hills"
    autocapitalize="off"
    aria-label="Your English"
    aria-describedby="draft-hint"
    aria-invalid={problem is not none}
    value={text}
    on.input={edits.type_draft(value)}
    on.blur={history.end_step()}
  ></textarea>
  if problem is some(found) {
    <p id="draft-hint" class="problem" role="alert">{found.advice}</p>
  } else {
    <p id="draft-hint" class="hint">
      "Put alternatives in brackets, as in "
      <code>"[bright / full]"</code>
      " or "
      <code>"[so / ]"</code>
      ", or a whole wording on a new row. Type "
      <code>"^"</code>
      " for a break, where a pause must fall, or "
      <code>"~"</code>
      " to join two words, so that no pause parts them. A spare break is a flaw, and so is an "
      "awkward pause, as after “the”. Ties go to pausing at your punctuation."
    </p>
  }
}
