import uploads
import widgets/dialog
import widgets/toasts
import ../backup { Backup }
import ../state/library

fn save() {
  Files.download(
    Files.from_bytes("quote-clipper-backup.json", "application/json", library.back_up().encoded())
  )
}

pub view Backups(on.close) {
  var is_refused = false

  action restore(files: List<File>) {
    skip if running

    contents = await Files.read_text(files.first() else return)
    found = Backup.read(contents else "")
    @is_refused = found is none
    backup = found else return
    if await dialog.confirm(
      "Replace all your work?",
      detail: describe(backup),
      accept: "Replace",
      is_destructive: true,
    ) {
      library.restore(backup)
      toasts.show("Restored.", kind: :success)
      await on.close()
    }
  }

  <dialog.Dialog aria-label="Backups" on.close={on.close()}>
    <div class="stack">
      <h2>"Backups"</h2>
      <p>
        "Your work is kept only in this browser, and clearing its data erases it. A backup has every reading, quotation and chapter."
      </p>
      if @is_refused {
        <p class="alert danger" role="alert">"That file isn’t a backup from this page."</p>
      }
      <div class="row">
        <button class="primary" on.click={save()}>"Save a backup"</button>
        <uploads.FileButton accept=".json" multiple={false} on.files={restore(value)}>
          "Restore one"
        </uploads.FileButton>
        <button class="ghost end" on.click={on.close()}>"Close"</button>
      </div>
    </div>
  </dialog.Dialog>
}

fn describe(backup: Backup) -> Text {
  readings = backup.notebook.readings.size.with_noun("reading", "readings")
  quotes = backup.notebook.quotes.size.with_noun("quotation", "quotations")
  missing = backup.missing_texts()
  lack = if missing > 0 {
    ", but lacks the text of {missing.with_noun("reading", "readings")}"
  } else {
    ""
  }

  "The backup has {readings} and {quotes}{lack}. This can’t be undone."
}
