const blocks: List<Block> = [
  Block { kind: :heading, text: "Rents & wages" },
  Block { kind: :quotation, text: "“up 50% … [rents](sic) *rose*” (Marsh 4)" },
  Block { kind: :doubt, text: "To check" },
]

test "Markdown can't take brackets for a link" {
  expect markdown(blocks).lines() == [
    `## Rents \& wages`,
    "",
    `> “up 50% … \[rents\](sic) \*rose\*” (Marsh 4)`,
    "",
    "**To check**",
  ]
}

test "LaTeX can't take part of a quotation for a comment" {
  expect latex(blocks).lines() == [
    `\section*{Rents \& wages}`,
    "",
    `\begin{quote}`,
    `“up 50\% \ldots{} [rents](sic) *rose*” (Marsh 4)`,
    `\end{quote}`,
    "",
    `\textbf{To check}`,
  ]
}

// What a Markdown reader shows, or none if a character is left to act as markup.
fn read_markdown(text: Str) -> Text? {
  var shown = "", is_escaped = false
  for c in text.chars {
    if not is_escaped and "`*_[]<~$#&".contains("{c}") { return none }
    is_escaped = c == '\\' and not is_escaped
    if not is_escaped { shown.push_char(c) }
  }

  if is_escaped { none } else { shown }
}

const latex_commands: List<(Text, Text)> = [
  (`\textbackslash{}`, `\`), (`\textasciitilde{}`, "~"), (`\textasciicircum{}`, "^"),
  (`\textless{}`, "<"), (`\textgreater{}`, ">"), (`\ldots{}`, "…"), (`\%`, "%"), (`\&`, "&"),
  (`\$`, "$"), (`\#`, "#"), (`\_`, "_"), (`\{`, `{`), (`\}`, `}`),
]

// What LaTeX prints, or none if a character is left to act as markup.
fn read_latex(text: Str) -> Text? {
  var shown = "", rest = text
  while not rest.is_empty() {
    (written, printed) = latex_commands.first_where(command => rest.starts_with(command.0)) else {
      first = rest.first_chars(1)
      if `\{}%&$#_~^<>`.contains(first) { return none }
      shown.add(first)
      rest = rest[first.size..]
      continue
    }

    shown.add(printed)
    rest = rest[written.size..]
  }

  shown
}

test "any quotation reads back whole from each format" (picks: List<u8>) {
  alphabet = "\\`*_[]<>~$#&%^\{}…“é a()".char_list()
  text = Text.from_chars(picks.map(pick => alphabet[Int(pick) % alphabet.size]))
  quotation = [Block { kind: :quotation, text }]
  expect plain(quotation) == "{text}\n"
  expect read_markdown(markdown(quotation)) == "> {text}\n"
  expect read_latex(latex(quotation).lines()[1]) == text
}
