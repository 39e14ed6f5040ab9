test "a quotation can't break the document's XML" {
  bytes = document([Block { kind: :quotation, text: "a <b> & \u{2} … [c]" }])
  expect bytes.contains(">a &lt;b&gt; &amp; \u{fffd} … [c]</w:t>")
}

test "the document has a paragraph for every block, in order" (kinds: List<BlockKind>) {
  blocks = List.filled_by(kinds.size, index => Block { kind: kinds[index], text: "{index}" })
  runs = document(blocks).utf8_lossy().split_text(`<w:t xml:space="preserve">`).list()
  expect runs[1..].map(run => "{run.cut('<').0}") == blocks.map(block => block.text)
}
