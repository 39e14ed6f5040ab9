// Asks which number a page has, wherever it prints a rival to the counted one.
import ../reading/rivals { Question }
import ../rules/page_number { PageNumber }

pub view PageQuestions(questions: [Question], edit picked: Map<Int, PageNumber>) {
  for question in questions {
    if question.rivals.is_empty() { continue }
    <fieldset class="question" class.unanswered={question.is_open()}>
      <legend>
        "Pasted page {question.page_index + 1} of {questions.size}: which number is right?"
      </legend>
      <Choice
        question={question}
        number={question.proposed}
        source="by counting"
        picked={edit @picked}
      />
      for rival in question.rivals key rival.number.label() {
        source = "printed in “{rival.line.first_chars(80)}”"
        <Choice question={question} number={rival.number} source={source} picked={edit @picked}/>
      }
    </fieldset>
  }
}

view Choice(
  question: Question,
  number: PageNumber,
  source: Str,
  edit picked: Map<Int, PageNumber>,
) {
  <label>
    <input
      type="radio"
      name="page-{question.page_index}"
      checked={question.answer == number}
      on.change={@picked[question.page_index] = number}
    />
    "p. {number.label()}, {source}"
  </label>
}
