// Takes the notebook out of this browser as a file, and brings one back.
import browser
import fields
import json
import uploads
import extra/data_table
import widgets/dialog
import widgets/toasts
import ../desk
import ../edits
import ../rules/notebook { Notebook }
import ../rules/sounds { Sound, Sounds }
import ../saving
import ./sounded_out { SoundedOut }

pub view BackupDialog(on.close) {
  var outcome = ""
  var left_out = Map<Text, Sounds>()

  // A restore that ended after the dialog had gone would have nowhere to list what it left out.
  fn close() {
    if not restore.running { on.close() }
  }

  action restore(file: File) {
    queue if running

    text = await Files.read_text(file) else ""
    @left_out.clear()
    backup = json.try_decode<Notebook>(text) else {
      @outcome = "That file isn't a backup from this page, so nothing has changed."
      return
    }

    (poems, words) = sizes()
    @left_out = edits.take_in(backup)
    (poems_now, words_now) = sizes()
    added = (poems_now - poems).with_noun("poem", "poems")
    @outcome = "Added {added} and {(words_now - words).with_noun("word", "words")}."
  }

  <dialog.Dialog class="stack backup" aria-label="Back up or restore" on.close={close()}>
    <h2>"Back up or restore"</h2>
    <p>
      "Your work is saved in this browser and nowhere else. A backup has all your poems and words. "
      "Restoring one adds what's missing, and replaces nothing."
    </p>
    <p role="status">{@outcome}</p>
    if not @left_out.is_empty() { <Differences readings={@left_out}/> }
    <div class="row">
      <button class="primary" on.click={download()}>"Download a backup"</button>
      <uploads.FileButton
        accept=".json"
        multiple={false}
        on.files={for file in value { restore(file) }}
      >
        "Restore a backup"
      </uploads.FileButton>
      <button class="ghost end" disabled={restore.running} on.click={close()}>"Close"</button>
    </div>
  </dialog.Dialog>
}

data Difference { word: Text }
Difference is fields.Fields

// A row stays once its reading is taken, so that the next one never moves under the pointer.
view Differences(readings: Map<Text, Sounds>) {
  live rows = readings.map((word, _) => Difference { word })
  live columns = [
    data_table.column("word", "Word"),
    data_table.column("here", "Here", has_data: false),
    data_table.column("backup", "In the backup", has_data: false),
    data_table.actions_column("Take", width: 150),
  ]
  live table = data_table.table(@rows, row => row.word, @columns, default_sort: "word")

  <div class="differences">
    <p class="alert warning" role="alert">
      "The backup has another reading of {readings.size.with_noun("word", "words")}. "
      "Yours stays as it is here, unless you take the backup's."
    </p>
    <data_table.Table table={@table} label="Words that differ">
      view cell(row, field) {
        if readings.get(row.word) is some(theirs) {
          <DifferenceCell word={row.word} theirs={theirs} field={field}/>
        }
      }
    </data_table.Table>
    <data_table.Footer table={@table}/>
  </div>
}

view DifferenceCell(word: Str, theirs: Sounds, field: Str) {
  live here = desk.lexicon.look_up(word)
  live is_taken = @here.is_hers() and @here.sounds == theirs

  match field {
    "word" => "{word}"
    "here" => <Reading sounds={@here.sounds} is_guess={@here.is_guess}/>
    "backup" => <Reading sounds={theirs}/>
    else => <button
      class="small"
      aria-label={if @is_taken { "Taken: “{word}”" } else { "Take the backup's “{word}”" }}
      aria-disabled={@is_taken}
      on.click={take_reading(word, theirs)}
    >
      if @is_taken { "Taken" } else { "Take the backup's" }
    </button>
  }
}

// A tab that was frozen may be showing an older correction than the one that's saved.
fn take_reading(word: Str, theirs: Sounds) {
  if not edits.correct(desk.see(word), theirs) {
    toasts.show("Another tab has changed “{word}”, so nothing was replaced.", kind: :warning)
  }
}

// Two readings may differ only in their stress, so that's given in words too.
view Reading(sounds: [Sound], is_guess: Bool = false) {
  <div>
    <SoundedOut sounds={sounds} is_guess={is_guess}/>
    <small class="stresses">
      {sounds.map(sound => sound.stress.label.lower_ascii()).join(", ")}
    </small>
  </div>
}

fn sizes() -> (Int, Int) { (saving.notebook.poems.size, desk.lexicon.corrections.size) }

fn download() {
  Files.download(File([json.encode(saving.notebook)], "verse-rhythm-grid.json"))
}
