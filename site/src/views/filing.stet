// Where a quotation goes in the thesis, and why.
import icons { Icon }
import unicode
import widgets/menus
import ../notebook { Quote }
import ../state/library
import ../state/thesis
import ./unsaved { AskBeforeLeaving }

pub view Filing(quote: Quote) {
  var draft: Text? = none

  fn file_under(chapter_id: Str) {
    library.change_quote(
      quote.id,
      it => it.chapter_id = if chapter_id.is_empty() { none } else { chapter_id },
    )
  }

  fn save_memo(memo: Str) {
    library.change_quote(quote.id, it => it.memo = memo)
    @draft = none
  }

  <div class="row" style.align-items="end" style.flex-wrap="nowrap">
    <label style.flex="1" style.min-width="0">
      "Chapter"
      <select
        value={library.notebook.chapter(quote.chapter_id else "")?.id else ""}
        on.change={file_under(value)}
      >
        <option value="">"Not in a chapter"</option>
        for chapter in library.notebook.chapters {
          <option value={chapter.id}>{chapter.title}</option>
        }
      </select>
    </label>
    <NewChapter on.add={file_under(value)}/>
  </div>
  <label>
    "Note to yourself"
    <input
      value={@draft else quote.memo}
      on.input={@draft = if value == quote.memo { none } else { value }}
      on.change={save_memo(unicode.trim(value))}
    />
  </label>
  <AskBeforeLeaving is_on={@draft is not none}/>
}

// `on.add` is given the new chapter's id.
pub view NewChapter(on.add: Text) {
  var title = ""

  fn add() {
    on.add(thesis.add_chapter(unicode.trim(@title)))
    @title = ""
    menus.close_popover()
  }

  <menus.Popover popup_label="Name the chapter">
    view label() { <Icon name={icons.plus}/>"New chapter" }
    <form on.submit={add()}>
      <label>"Chapter title" <input autofocus value={edit @title}/></label>
      <footer><button disabled={unicode.trim(@title).is_empty()}>"Add chapter"</button></footer>
    </form>
  </menus.Popover>
}
