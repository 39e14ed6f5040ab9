// The first screen, which has a sentence to try trimming.
import icons { Icon }
import ../entry { entry_of }
import ../notebook { Notebook, Quote }
import ../reading/layout { Layout }
import ../reading/reading { Choices, Reading }
import ../rules/clip { Clip }
import ../state/desk
import ./add_reading
import ./entry_card { Quotation }
import ./trimmer { Trimmer }
import ./warnings { Warnings }

const demo_reading = Reading {
  id: "demo",
  author: "Marsh",
  title: "",
  year: "1998",
  choices: Choices.newest(),
}

const demo_text = """
  Its ledgers show that the scheme that the pamphlets
  praised so loudly did not raise wages
  41
  ---
  42 THE DROWNED COMMONS
  in any parish for which figures survive.
  """

pub view Welcome() {
  <div class="welcome">
    <div class="pitch">
      <h2>"Trim the quotation. " <mark>"Keep the meaning."</mark></h2>
      <p>
        "Paste a reading with its headers, page numbers and broken words. Clip what you need, "
        "and export it for your thesis, cited and sorted by chapter."
      </p>
      <ul>
        <li><b aria-hidden="true">"…"</b>"Every cut inside a quotation shows as an ellipsis."</li>
        <li><b aria-hidden="true">"[ ]"</b>"Every word that you add is in brackets."</li>
        <li>
          <b aria-hidden="true">"pp."</b>"The pages run from the first kept word to the last."
        </li>
        <li>
          <b aria-hidden="true"><s>"not"</s></b>"Removing a listed negation raises a warning."
        </li>
      </ul>
      <div class="row">
        <button class="primary" on.click={add_reading.open()}>
          <Icon name={icons.clipboard_paste}/>"Paste a reading"
        </button>
        <button class="sample" on.click={desk.add_sample()}>"Try a sample reading"</button>
      </div>
      <small>"Your readings stay in this browser. Nothing is sent anywhere."</small>
    </div>
    <Demo/>
  </div>
}

view Demo() {
  var clip = demo_clip()
  live layout = Layout(demo_text, demo_reading.choices)

  quote = Quote { id: "demo", reading_id: demo_reading.id, clip: @clip }
  entry = entry_of(quote, Notebook { ..Notebook(), readings: [demo_reading] }, @layout) else return

  <section class="demo stack">
    <h3>"Try it: strike out “not”, or all of page 42."</h3>
    <Trimmer
      clip={@clip}
      words={@layout.words}
      extract={entry.extract}
      on.edit={@clip.apply(value)}
    />
    <Quotation entry={entry}/>
    <Warnings extract={entry.extract} on.edit={@clip.apply(value)}/>
  </section>
}

// It starts with "that the pamphlets praised so loudly" struck out, and a word before "scheme".
fn demo_clip() -> Clip {
  var clip = Clip { from: 1, to: 29 }
  clip.apply(:strike(7, 12))
  clip.apply(:insert(6, "drainage"))
  clip
}
