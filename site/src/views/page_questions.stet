// What she's asked about a reading's pages.
import ../reading/inline_marks { Survey }
import ../reading/rivals { Question }
import ../rules/page_number { PageNumber }

// The answer is whether they're page breaks.
pub view InlineMarksQuestion(survey: Survey, answer: Bool?, on.answer: Bool) {
  marks = survey.count.with_noun("bracketed mark shares", "bracketed marks share")

  <fieldset class="question" class.unanswered={answer is none}>
    <legend>"{marks} a line with other text"</legend>
    <p>
      <span class="muted">"The first: "</span>
      {survey.before}
      <mark>{survey.mark}</mark>
      {survey.after}
    </p>
    for are_breaks in [true, false] {
      <label>
        <input
          type="radio"
          name="inline-marks"
          checked={answer == are_breaks}
          on.change={on.answer(are_breaks)}
        />
        if are_breaks { "They’re page breaks" } else { "They’re the author’s text" }
      </label>
    }
  </fieldset>
}

// Asks which number a page has, wherever it prints a rival to the counted one.
pub view PageQuestions(questions: [Question], edit picked: Map<Int, PageNumber>) {
  for question in questions {
    if question.rivals.is_empty() { continue }
    <fieldset class="question" class.unanswered={question.is_open()}>
      <legend>
        "Pasted page {question.page_index + 1} of {questions.size}: which number is right?"
      </legend>
      <Choice
        question={question}
        number={question.proposed}
        source="by counting"
        picked={edit @picked}
      />
      for rival in question.rivals key rival.number.label() {
        source = "printed in “{rival.line.first_chars(80)}”"
        <Choice question={question} number={rival.number} source={source} picked={edit @picked}/>
      }
    </fieldset>
  }
}

view Choice(
  question: Question,
  number: PageNumber,
  source: Str,
  edit picked: Map<Int, PageNumber>,
) {
  <label>
    <input
      type="radio"
      name="page-{question.page_index}"
      checked={question.answer == number}
      on.change={@picked[question.page_index] = number}
    />
    "p. {number.label()}, {source}"
  </label>
}
