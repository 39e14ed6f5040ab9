import icons { Icon }
import widgets/toasts
import ../citation { Style }
import ../entry { Entry }
import ../exports/docx
import ../exports/formats
import ../exports/manuscript { Block }
import ../state/library
import ../state/thesis

table Format | label: Str   | extension: Str {
  word       | "Word"       | "docx"
  plain      | "Plain text" | "txt"
  markdown   | "Markdown"   | "md"
  latex      | "LaTeX"      | "tex"
}

var format = Format.word
var has_memos = true

live blocks = manuscript.blocks_of(thesis.sections, library.notebook.readings, @has_memos)

fn as_text() -> Text {
  match @format {
    :word | :plain => formats.plain(@blocks)
    :markdown => formats.markdown(@blocks)
    :latex => formats.latex(@blocks)
  }
}

fn download() {
  name = "quotations.{@format.extension}"
  if @format == :word {
    Files.download(Files.from_bytes(name, docx.content_type, docx.document(@blocks)))
  } else {
    Files.download(Files.from_bytes(name, "text/plain", as_text()))
  }
}

action copy_all() {
  skip if running

  if await Clipboard.write(as_text()) {
    toasts.show("Copied.", kind: :success)
  } else {
    toasts.show("This browser wouldn’t copy it.", kind: :error)
  }
}

pub view ExportScreen(on.open: Entry) {
  <div class="export">
    <aside class="stack">
      <Summary on.open={on.open(value)}/>
      <Options/>
    </aside>
    <article class="manuscript" aria-label="Preview">
      if @blocks.is_empty() {
        <p class="empty">"Clip a passage, and it will appear here with its reference."</p>
      }
      for index, block in @blocks key index {
        if block.kind == :heading {
          <h2>{block.text}</h2>
        } else {
          <p class={block.kind.name}>{block.text}</p>
        }
      }
    </article>
  </div>
}

view Summary(on.open: Entry) {
  exported = @blocks.count(block => block.kind == :quotation)
  unread = library.notebook.quotes.size - thesis.sections.sum(section => section.entries.size)
  left_out = library.notebook.quotes.size - exported - unread
  doubtful = thesis.sections.flat_map(
    section => section.entries.filter(
      entry => entry.citation is not none and not entry.doubts().is_empty()
    )
  )

  <h2>{exported.with_noun("quotation", "quotations")}</h2>
  if doubtful.first() is some(next) {
    <div class="alert warning">
      <p>
        "{doubtful.size} still to check, and marked so in the export. "
        <button class="link" on.click={on.open(next)}>"Check the first"</button>
      </p>
    </div>
  } else if exported > 0 {
    <p class="alert success">"No warning or hyphen is waiting for you."</p>
  }
  if unread > 0 {
    <p class="alert danger">
      "{unread} left out, because a reading’s text is missing from the browser’s storage."
    </p>
  }
  if left_out > 0 {
    <p class="alert">"{left_out} left out, with no words to quote."</p>
  }
}

view Options() {
  <label>
    "Citation style"
    <select value={library.notebook.style} on.change={library.change(it => it.style = value)}>
      for style in Style.all { <option value={style.name}>{style.label}</option> }
    </select>
  </label>
  <label>
    "Format"
    <select value={edit @format}>
      for choice in Format.all { <option value={choice.name}>{choice.label}</option> }
    </select>
  </label>
  <label><input type="checkbox" checked={edit @has_memos}/>"Include my notes"</label>
  <div class="row">
    <button class="primary" disabled={@blocks.is_empty()} on.click={download()}>
      <Icon name={icons.download}/>"Download"
    </button>
    <button disabled={@blocks.is_empty()} on.click={copy_all()}>"Copy as text"</button>
  </div>
}
