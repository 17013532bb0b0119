// Warns of saved work that can't be read, and offers it as a file until it's dismissed.
import browser
import ../saving

pub view UnreadableWork() {
  for text in saving.unreadable key text {
    <div class="unreadable alert danger" role="alert">
      <p>
        "Some work that was saved in this browser couldn't be read "
        "({text.char_count().with_noun("letter", "letters")}). "
        "Download it to rescue your wordings by eye. Dismissing this warning deletes it. "
        "If you have a backup, restore it from the Poems menu."
      </p>
      <div class="row">
        <button on.click={Files.download(File([text], "verse-rhythm-grid-unreadable.txt"))}>
          "Download it"
        </button>
        <button class="ghost" on.click={saving.dismiss_unreadable(text)}>"Dismiss"</button>
      </div>
    </div>
  }
}
