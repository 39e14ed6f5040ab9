import icons { Icon }
import ../entry { Entry }

// A quotation and its reference, exactly as they're copied and exported.
view Cited(entry: Entry) {
  if entry.citation is some(citation) {
    <span class="cited">
      "“{entry.extract.wording}” " <span class="reference">{citation}</span>
    </span>
  } else {
    <span class="muted">"Every word is struck out, so there’s nothing to quote."</span>
  }
}

pub view Quotation(entry: Entry) { <blockquote><Cited entry={entry}/></blockquote> }

pub view EntryCard(entry: Entry, ...button) {
  <button class="plain entry" ...>
    <Cited entry={entry}/>
    if not entry.quote.memo.is_blank() { <small class="muted">{entry.quote.memo}</small> }
    if not entry.doubts().is_empty() {
      <span class="doubts">
        for index, doubt in entry.doubts() key index {
          <span class="badge warning"><Icon name={icons.triangle_alert}/>{doubt}</span>
        }
      </span>
    }
  </button>
}
