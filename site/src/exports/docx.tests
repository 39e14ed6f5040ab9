test "a quotation can't break the document's XML" {
  bytes = document([Block { kind: :quotation, text: "a <b> & \u{2} … [c]" }])
  expect bytes.contains(">a &lt;b&gt; &amp; \u{fffd} … [c]</w:t>")
}
