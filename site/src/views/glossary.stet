// Every word that she has corrected or confirmed, beside what the page would have guessed.
import fields
import icons
import extra/data_table { DataTable }
import widgets/toasts
import ../correcting
import ../desk
import ../edits
import ../rules/guess { guess }
import ../rules/sounds { notation }
import ./buttons { IconButton }
import ./sounded_out { SoundedOut }

data Entry { word: Text, said: Text, syllables: Int, guessed: Text }
Entry is fields.Fields

pub view Glossary() {
  live entries = desk.lexicon.corrections.map((word, hers) => Entry {
    word,
    said: notation(hers),
    syllables: hers.size,
    guessed: if guess(word) == hers { "" } else { notation(guess(word)) },
  })

  live columns = [
    data_table.column("word", "Word"),
    data_table.column("said", "As you say it", sortable: false, searchable: false),
    data_table.column("guessed", "The page's guess", searchable: false),
    data_table.column("syllables", "Syllables"),
    data_table.actions_column("Change", width: 96),
  ]
  live table = data_table.table(@entries, entry => entry.word, @columns, default_sort: "word")

  <article class="glossary">
    <h2>"Your words"</h2>
    <p class="hint">
      "These hold in all your poems. Bold is stressed, and italic goes either way."
    </p>
    <DataTable
      table={@table}
      label="Your words"
      empty="Words that you correct or confirm will be listed here."
    >
      view cell(entry, field) { <EntryCell entry={entry} field={field}/> }
    </DataTable>
  </article>
}

view EntryCell(entry: Entry, field: Str) {
  match field {
    "word" => "{entry.word}"
    "said" => <SoundedOut sounds={desk.lexicon.look_up(entry.word).sounds} is_guess={false}/>
    "guessed" => if entry.guessed.is_empty() {
      <span class="muted">"The same"</span>
    } else {
      <SoundedOut sounds={guess(entry.word)} is_guess={true}/>
    }
    "syllables" => "{entry.syllables}"
    else => <div class="head-buttons">
      <IconButton
        label="Correct “{entry.word}”"
        icon={icons.pencil}
        on.click={correcting.open(entry.word)}
      />
      <IconButton label="Forget “{entry.word}”" icon={icons.trash_2} on.click={forget(entry.word)}/>
    </div>
  }
}

// A tab that was frozen may be showing an older correction than the one that's saved.
fn forget(word: Str) {
  if not edits.forget(desk.see(word)) {
    toasts.show("Another tab has changed “{word}”, so it wasn't forgotten.", kind: :warning)
  }
}
