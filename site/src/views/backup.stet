// Takes the notebook out of this browser as a file, and brings one back.
import browser
import json
import uploads
import widgets/dialog
import ../desk
import ../rules/notebook { Notebook }

pub view BackupDialog(on.close) {
  var outcome = ""

  action restore(file: File) {
    queue if running

    text = await Files.read_text(file) else ""
    backup = json.try_decode<Notebook>(text) else {
      @outcome = "That file isn't a backup from this page, so nothing has changed."
      return
    }

    (poems, words) = sizes()
    desk.take_in(backup)
    (poems_now, words_now) = sizes()
    added = (poems_now - poems).with_noun("poem", "poems")
    @outcome = "Added {added} and {(words_now - words).with_noun("word", "words")}."
  }

  <dialog.Dialog class="stack" aria-label="Back up or restore" on.close={on.close()}>
    <h2>"Back up or restore"</h2>
    <p>
      "Your work is saved in this browser and nowhere else. A backup has all your poems and words. "
      "Restoring one adds what's missing, and replaces nothing."
    </p>
    <p role="status">{@outcome}</p>
    <div class="row">
      <button class="primary" on.click={download()}>"Download a backup"</button>
      <uploads.FileButton
        accept=".json"
        multiple={false}
        on.files={for file in value { restore(file) }}
      >
        "Restore a backup"
      </uploads.FileButton>
      <button class="ghost end" on.click={on.close()}>"Close"</button>
    </div>
  </dialog.Dialog>
}

fn sizes() -> (Int, Int) { (desk.notebook.poems.size, desk.lexicon.corrections.size) }

fn download() {
  Files.download(File([json.encode(desk.notebook)], "verse-rhythm-grid.json"))
}
