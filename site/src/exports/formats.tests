const blocks: List<Block> = [
  Block { kind: :heading, text: "Rents & wages" },
  Block { kind: :quotation, text: "“up 50% … [rents](sic) *rose*” (Marsh 4)" },
  Block { kind: :doubt, text: "To check" },
]

test "Markdown can't take brackets for a link" {
  expect markdown(blocks).lines() == [
    `## Rents \& wages`,
    "",
    `> “up 50% … \[rents\](sic) \*rose\*” (Marsh 4)`,
    "",
    "**To check**",
  ]
}

test "LaTeX can't take part of a quotation for a comment" {
  expect latex(blocks).lines() == [
    `\section*{Rents \& wages}`,
    "",
    `\begin{quote}`,
    `“up 50\% \ldots{} [rents](sic) *rose*” (Marsh 4)`,
    `\end{quote}`,
    "",
    `\textbf{To check}`,
  ]
}
