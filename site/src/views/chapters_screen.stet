// A board with a column for each chapter.
import icons { Icon }
import text_search
import unicode
import extra/sortable
import widgets/menus
import ../entry { Entry }
import ../outline { Section }
import ../state/library
import ../state/thesis
import ./entry_card { EntryCard }
import ./filing { NewChapter }
import ./unsaved { AskBeforeLeaving }

pub view ChaptersScreen(on.open: Entry) {
  var search = ""
  var only_doubtful = false
  live lists = thesis.sections.map(section => section.entries.filter(entry => is_wanted(entry)))
  live board = sortable.board(
    @lists,
    entry => entry.id,
    entry => entry.extract.wording,
    on.move: move_quote(value),
  )

  fn is_wanted(entry: Entry) -> Bool {
    if @only_doubtful and entry.doubts().is_empty() { return false }
    query = unicode.trim(@search)

    // The reference may have shortened its last page.
    text_search.contains("{entry.cited() else ""} {entry.quote.memo}", query)
      or text_search.contains(entry.extract.pages?.label() else "", query)
  }

  <div class="row bar">
    <input
      type="search"
      aria-label="Search quotations"
      placeholder="Search words, authors and notes"
      value={edit @search}
    />
    <label><input type="checkbox" checked={edit @only_doubtful}/>"Only those to check"</label>
    <div class="end"><NewChapter/></div>
  </div>
  <div class="board">
    for index, section in thesis.sections {
      <section class="column" class.unfiled={section.chapter_id is none}>
        <Heading section={section} shown={@lists[index].size}/>
        if section.entries.is_empty() {
          <p class="muted">
            if section.chapter_id is none {
              "New clips start here."
            } else {
              "Drag quotations here."
            }
          </p>
        }
        <sortable.Column board={@board} index={index} label={section.title} class="cards">
          view row(entry) { <EntryCard entry={entry} on.click={on.open(entry)}/> }
        </sortable.Column>
      </section>
    }
    if library.notebook.chapters.is_empty() {
      <p class="empty">
        "Add the chapters of your thesis, and drag each quotation to where it belongs."
      </p>
    }
  </div>
}

fn move_quote(move: sortable.Move<Text>) {
  library.change(it => {
    chapter_id: Text? = it.chapters.get(move.to.list)?.id
    move.apply(edit it.quotes, quote => quote.id)
    if edit it.quote(move.id) is some(quote) { quote.chapter_id = chapter_id }
  })
}

view Heading(section: Section, shown: Int) {
  total = section.entries.size

  <header>
    if section.chapter_id is some(id) {
      <TitleField id={id} title={section.title}/>
    } else {
      <h2>{section.title}</h2>
    }
    <span class="count">
      if shown == total { "{total}" } else { "{shown} of {total}" }
    </span>
    if section.chapter_id is some(id) {
      <ChapterMenu id={id} title={section.title}/>
    }
  </header>
}

view TitleField(id: Str, title: Str) {
  var draft: Text? = none

  fn rename(typed: Str) {
    if not typed.is_empty() { thesis.rename_chapter(id, typed) }
    @draft = none
  }

  <input
    class="title"
    aria-label="Rename {title}"
    value={@draft else title}
    on.input={@draft = if value == title { none } else { value }}
    on.change={rename(unicode.trim(value))}
  />
  <AskBeforeLeaving is_on={@draft is not none}/>
}

view ChapterMenu(id: Str, title: Str) {
  is_first = library.notebook.chapters.first()?.id == id
  is_last = library.notebook.chapters.last()?.id == id

  <menus.Menu class="ghost icon" aria-label="More for {title}">
    view label() { <Icon name={icons.ellipsis}/> }
    <menus.MenuItem disabled={is_first} on.click={thesis.move_chapter(id, -1)}>
      "Move earlier"
    </menus.MenuItem>
    <menus.MenuItem disabled={is_last} on.click={thesis.move_chapter(id, 1)}>
      "Move later"
    </menus.MenuItem>
    <menus.MenuItem on.click={thesis.delete_chapter(id)}>
      "Delete, but keep its quotations"
    </menus.MenuItem>
  </menus.Menu>
}
