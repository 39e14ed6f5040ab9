// The dialog in which a reading is pasted, with a preview of the pages that were found in it.
import icons { Icon }
import uploads
import widgets/dialog
import ../reading/breaks
import ../reading/details { Details }
import ../reading/inline_marks
import ../reading/marking
import ../reading/numbering
import ../reading/pasting
import ../reading/reading { Choices, Reading }
import ../reading/rivals
import ../reading/sheets { Sheet, sheets_of }
import ../state/desk
import ./details_fields { DetailsFields }
import ./page_questions { InlineMarksQuestion, PageQuestions }
import ./unsaved { AskBeforeLeaving }

var is_open = false

// The draft outlasts the dialog, so that a stray Escape loses nothing.
var text = ""
var draft = Details {}
var breaks_inside_lines: Bool? = none

live survey = inline_marks.survey(@text)

live choices: Choices =
  @draft.applied_to(Choices.newest(breaks_inside_lines: @breaks_inside_lines == true))

live leaves = breaks.split(@text, @choices.cutting)
live preview = sheets_of(@text, @choices)
live questions = rivals.questions_of(@leaves, @choices)
live has_numbers = numbering.found_numbers(@leaves) is not none
live has_words = @preview.any(sheet => not sheet.lines.is_empty())
live has_marks_at_foot = pasting.has_marks_at_foot(@text, @choices.cutting)

live problem: Text? = if not @has_words {
  "Paste the reading’s text first."
} else if @survey is not none and @breaks_inside_lines is none {
  "Say whether the marks inside lines are page breaks, or the author’s text."
} else if @has_marks_at_foot {
  "Move the marks to the top of their pages, or put one above the first line."
} else {
  @draft.problem(@has_numbers) else rivals.problem(@questions) else rivals.disorder(@questions)
}

pub fn open() { @is_open = true }

// Her answers were about the old text's pages, so they go with it.
fn set_text(changed: Str) {
  mend_text(pasting.with_plain_spaces(changed))
  @breaks_inside_lines = none
}

// The dialog's own changes to the marks leave her answer about those inside lines.
fn mend_text(mended: Str) {
  @text = mended
  @draft.picked_pages.clear()
}

fn answer_inline_marks(are_breaks: Bool) {
  @breaks_inside_lines = are_breaks
  @draft.picked_pages.clear()
}

fn add() {
  var added = Reading { id: "", author: "", title: "", choices: @choices }
  @draft.apply_to(edit added)
  desk.add_reading(added, @text)
  (@text, @draft, @is_open) = ("", Details {}, false)
}

pub view AddReading() {
  <AskBeforeLeaving is_on={not @text.is_blank()}/>
  if @is_open {
    <dialog.AlertDialog
      class="add-reading"
      role="dialog"
      aria-label="New reading"
      on.close={@is_open = false}
    >
      <Form/>
    </dialog.AlertDialog>
  }
}

view Form() {
  var has_tried = false

  <form on.submit={if @problem is none { add() } else { @has_tried = true }}>
    <h2>"New reading"</h2>
    <div class="sides">
      <TextField/>
      <div class="stack">
        <DetailsFields details={edit @draft} has_numbers={@has_numbers}/>
        if @survey is some(survey) {
          <InlineMarksQuestion
            survey={survey}
            answer={@breaks_inside_lines}
            on.answer={answer_inline_marks(value)}
          />
        }
        if @has_words { <Preview/> }
      </div>
    </div>
    if @has_tried and @problem is some(problem) {
      <p class="alert danger" role="alert">{problem}</p>
    }
    <footer>
      <button type="button" on.click={@is_open = false}>"Close"</button>
      <button class="primary">"Add reading"</button>
    </footer>
  </form>
}

view TextField() {
  var is_unreadable = false

  action load(files: List<File>) {
    restart if running

    file = files.first() else return
    contents = await Files.read_text(file)
    if contents is some(plain) and not plain.starts_with("%PDF") {
      set_text(plain)
      @is_unreadable = false
    } else {
      @is_unreadable = true
    }
  }

  <uploads.DropZone class="stack" on.files={load(value)}>
    <label>
      "Text"
      <textarea
        autofocus
        spellcheck="false"
        placeholder="Paste it here, headers, hyphens and all."
        value={@text}
        on.input={set_text(value)}
      ></textarea>
    </label>
    <small class="muted">
      "A page break is a line such as " <code>"[p. 41]"</code> " or " <code>"---"</code>
      ", or the form feed that a PDF’s exported text has."
    </small>
    <div class="row">
      <uploads.FileButton
        class="small"
        accept=".txt,.md,text/plain"
        multiple={false}
        on.files={load(value)}
      >
        <Icon name={icons.file_text}/>"Open a text file"
      </uploads.FileButton>
    </div>
    if @is_unreadable {
      <p class="alert danger" role="alert">
        "That isn’t a plain text file. Open it, then copy and paste its text."
      </p>
    }
  </uploads.DropZone>
}

view Preview() {
  is_numbered = @has_numbers or @choices.first_page is not none

  <h3>"{@preview.size.with_noun("page", "pages")} found"</h3>
  <ol class="preview" tabindex="0" aria-label="Pages found">
    for index, sheet in @preview {
      <li>
        <b>
          if @questions.get(index) is some(question) and question.is_open() {
            {question.label()}
          } else if is_numbered {
            "p. {sheet.number.label()}"
          } else {
            "p. ?"
          }
        </b>
        if sheet.follows_gap { <span class="badge warning">"jump"</span> }
        <span class="opening">{opening_line(sheet)}</span>
      </li>
    }
  </ol>
  <PageQuestions questions={@questions} picked={edit @draft.picked_pages}/>
  if @has_marks_at_foot { <MarksAtFoot/> } else if @preview.size == 1 { <NoBreaks/> }
  if @preview.any(sheet => sheet.follows_gap) {
    <small class="muted">
      "At a jump, check that the pages are really missing, and not just a break."
    </small>
  }
}

view MarksAtFoot() {
  <div class="alert warning">
    <div class="stack">
      <p>
        "A mark begins a page, but these look as if they end theirs. If they don’t, put one above the first line too."
      </p>
      <div class="row">
        <button
          type="button"
          class="small"
          on.click={mend_text(pasting.with_marks_raised(@text, @choices.cutting))}
        >
          "Move them to the top"
        </button>
      </div>
    </div>
  </div>
}

view NoBreaks() {
  runs = marking.runs_of_folios(@text)
  names = runs.map(run => "{run[0].number.label()} to {run[run.size - 1].number.label()}")

  if not runs.is_empty() {
    <div class="alert warning">
      <div class="stack">
        <p>
          "There are no page breaks, but {names.join(" and ")} look like page numbers. Where is each printed?"
        </p>
        <div class="row">
          <button type="button" class="small" on.click={mend_text(marking.with_marks(@text, :top))}>
            "At the top"
          </button>
          <button
            type="button"
            class="small"
            on.click={mend_text(marking.with_marks(@text, :foot))}
          >
            "At the foot"
          </button>
        </div>
      </div>
    </div>
  } else {
    <small class="muted">"With no page breaks, every quotation will cite this one page."</small>
  }
}

fn opening_line(sheet: Sheet) -> Text {
  sheet.lines.first_where(line => not line.is_skipped)?.text.first_chars(80) else "(blank)"
}
