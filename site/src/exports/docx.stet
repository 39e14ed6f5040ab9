// Writes a Word document, with only the three parts that one has to have.
import ./archive { Member }
import ./manuscript { Block, BlockKind }

pub const content_type = "application/vnd.openxmlformats-officedocument.wordprocessingml.document"

const declaration = `<?xml version="1.0" encoding="UTF-8" standalone="yes"?>`

// The format's XML namespaces begin with this. They're only names, and nothing is fetched.
const schemas = "http://schemas.openxmlformats.org"

pub fn document(blocks: [Block]) -> List<u8> {
  types = """
    {declaration}
    <Types xmlns="{schemas}/package/2006/content-types">
    <Default Extension="rels" ContentType="application/vnd.openxmlformats-package.relationships+xml"/>
    <Override PartName="/word/document.xml" ContentType="{content_type}.main+xml"/>
    </Types>
    """
  relationships = """
    {declaration}
    <Relationships xmlns="{schemas}/package/2006/relationships">
    <Relationship Id="rId1" Target="word/document.xml"
      Type="{schemas}/officeDocument/2006/relationships/officeDocument"/>
    </Relationships>
    """
  body = """
    {declaration}
    <w:document xmlns:w="{schemas}/wordprocessingml/2006/main">
    <w:body>{blocks.map(paragraph).join("\n")}</w:body>
    </w:document>
    """
  archive.zipped([
    Member { name: "[Content_Types].xml", contents: types },
    Member { name: "_rels/.rels", contents: relationships },
    Member { name: "word/document.xml", contents: body },
  ])
}

table paragraph_look(kind: BlockKind) -> Str {
  :heading        => `<w:keepNext/><w:spacing w:before="480" w:after="120"/><w:outlineLvl w:val="0"/>`
  :quotation      => `<w:spacing w:before="240"/><w:ind w:left="567"/>`
  :doubt or :memo => `<w:ind w:left="567"/>`
  :source         => `<w:ind w:left="567" w:hanging="567"/>`
}

table text_look(kind: BlockKind) -> Str {
  :heading              => `<w:b/><w:sz w:val="32"/>`
  :quotation or :source => `<w:sz w:val="24"/>`
  :doubt                => `<w:b/><w:color w:val="B8321F"/>`
  :memo                 => `<w:i/>`
}

fn paragraph(block: Block) -> Text {
  text = `<w:t xml:space="preserve">` + "{xml_escaped(block.text)}</w:t>"
  run = "<w:r><w:rPr>{text_look(block.kind)}</w:rPr>{text}</w:r>"
  "<w:p><w:pPr>{paragraph_look(block.kind)}</w:pPr>{run}</w:p>"
}

// Text from a PDF often has control characters, and Word won't open a document that has one.
fn xml_escaped(text: Str) -> Text {
  var escaped = ""
  for c in text.chars {
    match c {
      '&' => escaped.add("&amp;")
      '<' => escaped.add("&lt;")
      '>' => escaped.add("&gt;")
      '\u{0}'..='\u{1f}' | '\u{fffe}' | '\u{ffff}' => escaped.push_char('\u{fffd}')
      else => escaped.push_char(c)
    }
  }

  escaped
}
