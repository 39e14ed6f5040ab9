import icons { Icon }
import ../rules/clip { Edit }
import ../rules/extract { Extract }

// A warning that she has accepted is toned down, but never hidden.
pub view Warnings(extract: Extract, on.edit: Edit) {
  for warning in extract.warnings {
    <div id="warning-{warning.at}" class="negation" class.accepted={warning.is_accepted}>
      <Icon name={if warning.is_accepted { icons.check } else { icons.triangle_alert }}/>
      <p role="alert">
        <strong>"This removes “{warning.word.bare()}”. "</strong>
        if warning.word.role == :skipped {
          "Is its line really a header or a footer?"
        } else if warning.word.role.footnote() != extract.note {
          "Is its line really in a footnote?"
        } else {
          "Does the quotation still say what the author meant?"
        }
      </p>
      <label>
        <input
          type="checkbox"
          checked={warning.is_accepted}
          on.change={on.edit(:accept(warning.at, checked, extract.wording))}
        />
        "Yes, it’s a fair cut"
      </label>
    </div>
  }
}

pub view PageFlags(extract: Extract) {
  if not extract.cites_every_word() {
    <div class="alert warning" role="alert">
      <p><strong>"Pages out of order. "</strong>"It has a word that isn’t on the cited pages."</p>
    </div>
  }
  if extract.may_lack_pages {
    <div class="alert warning" role="alert">
      <p>
        <strong>"Pages may be missing. "</strong>
        "It runs from a preface into page 1 with no ellipsis."
      </p>
    </div>
  }
}
