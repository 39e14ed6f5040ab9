// The parts that each kind of approval is shown with.
import icons { Icon }
import ../rules/page_number { PageNumber }

// It's headed by `question` while something in it is waiting for her.
pub view ApprovalSection(title: Str, question: Str, is_waiting: Bool, children: view()) {
  <div>
    <h3>
      if is_waiting { {question} } else { {title} }
    </h3>
    children()
  </div>
}

pub view ApprovalList(label: Str, children: view()) { <ul aria-label={label}>children()</ul> }

// Some of the reading's text, and then the buttons that answer for it.
pub view ApprovalRow(text: Str, page: PageNumber? = none, children: view()) {
  <li class="row">
    <p>
      "“{text}”"
      if page is some(number) { " " <small class="muted">"on p. {number.label()}"</small> }
    </p>
    children()
  </li>
}

// An answer is dashed while it's only proposed, and filled in once she has chosen it.
pub view ApprovalButton(label: Str, is_chosen: Bool, is_proposed: Bool, ...button) {
  <button class="small" class.proposed={is_proposed} aria-pressed={is_chosen} ...>
    if is_chosen { <Icon name={icons.check}/> }
    {label}
  </button>
}
