// A reading's pages, line for line as they were pasted.
import ../reading/layout { Layout }
import ../reading/sheets { Line, Sheet }

pub view Reader(layout: Layout) {
  <div class="reader" id="reader">
    for sheet in layout.sheets row_height 640 { <Paper sheet={sheet}/> }
  </div>
}

view Paper(sheet: Sheet) {
  <div class="leaf">
    if sheet.follows_gap { <p class="gap">"The page numbers jump here."</p> }
    <section class="paper" aria-label="Page {sheet.number.label()}">
      <span class="folio">"p. {sheet.number.label()}"</span>
      for line in sheet.lines { <PrintedLine line={line}/> }
    </section>
  </div>
}

view PrintedLine(line: Line) {
  <div class="line" class.spaced={line.follows_blank} class.skipped={line.is_skipped}>
    {line.text}
  </div>
}
