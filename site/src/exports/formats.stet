// The formats that are plain text.
import ./manuscript { Block }

pub fn plain(blocks: [Block]) -> Text {
  paragraphs(blocks.map(block => match block.kind {
    :heading => "{block.text}\n{"=".repeat(block.text.char_count())}"
    :quotation | :doubt | :memo | :source => block.text
  }))
}

pub fn markdown(blocks: [Block]) -> Text { paragraphs(blocks.map(markdown_block)) }

fn markdown_block(block: Block) -> Text {
  text = markdown_escaped(block.text)
  match block.kind {
    :heading => "## {text}"
    :quotation => "> {text}"
    :doubt => "**{text}**"
    :memo => text
    :source => "- {text}"
  }
}

// Unescaped, a pair of brackets could become a link, and so vanish from round her words.
fn markdown_escaped(text: Str) -> Text {
  var escaped = ""
  for c in text.chars {
    if c is '\\' | '`' | '*' | '_' | '[' | ']' | '<' | '~' | '$' | '#' | '&' { escaped.push('\\') }
    escaped.push_char(c)
  }

  escaped
}

// This is for `\input`, so it has no preamble.
pub fn latex(blocks: [Block]) -> Text { paragraphs(blocks.map(latex_block)) }

fn latex_block(block: Block) -> Text {
  text = latex_escaped(block.text)
  match block.kind {
    :heading => `\section*{` + text + "}"
    :quotation => `\begin{quote}` + "\n{text}\n" + `\end{quote}`
    :doubt => `\textbf{` + text + "}"
    :memo | :source => text
  }
}

// Unescaped, a percent sign would drop the rest of a quotation without a trace.
fn latex_escaped(text: Str) -> Text {
  var escaped = ""
  for c in text.chars {
    match c {
      '%' | '&' | '$' | '#' | '_' | '{' | '}' => escaped.add("\\{c}")
      '\\' => escaped.add(`\textbackslash{}`)
      '~' => escaped.add(`\textasciitilde{}`)
      '^' => escaped.add(`\textasciicircum{}`)
      '<' => escaped.add(`\textless{}`)
      '>' => escaped.add(`\textgreater{}`)
      '…' => escaped.add(`\ldots{}`)
      else => escaped.push_char(c)
    }
  }

  escaped
}

fn paragraphs(texts: [Text]) -> Text { texts.join("\n\n") + "\n" }
