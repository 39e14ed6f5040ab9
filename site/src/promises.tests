// The same rules, from a pasted text. In these texts, "|" is a page break and "/" a line break.
import ./reading/layout { laid_out }

// Whether she's warned on striking out all of `text`, once she has typed `listed` into the list.
fn warns(listed: Str, text: Str) -> Bool {
  var clip = Clip { from: 0, to: text.size }
  clip.apply(:strike(clip.from, clip.to))
  entries = [listed].filter_map(negations.entry_for)
  not Extract(clip, laid_out(text).words, entries).warnings.is_empty()
}

test warns {
  "never", "nev-/er-ending"        => true
  "nothing", "do-noth-/ing"        => true
  "n'est", "n’est-ce pas"          => true
  "isn't", "it isn’t.12"           => true
  "never", "nev\u{2}er"            => true
  "not", "is\u{200b}not\u{200b}so" => true
  "no", "eco\u{ad}no\u{ad}mic"     => false
}

test "a phrase can't be listed, even if it has an apostrophe" {
  expect negations.entry_for("don't ever") is none
}
