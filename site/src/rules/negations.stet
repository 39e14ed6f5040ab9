// The words whose removal raises a warning, and how they're recognized in a reading.
import unicode
import ./word { without_punctuation }

// This entry stands for every word that ends in it, such as "isn't" and "won't".
const contraction = "n't"

pub const usual: List<Text> = [
  "not", "n't", "no", "never", "neither", "nor", "none", "nobody", "nothing", "nowhere", "cannot",
  "without", "hardly", "scarcely", "barely", "rarely", "seldom",
]

// Every entry of a list that `text` would count as. That's each run of letters in it, and each such
// run with its hyphens closed up, so both "(not-quite)" and "nev-er" are noticed.
pub fn terms_of(text: Str) -> List<Text> {
  plain = normalized(text)
  var terms = runs_of_letters(plain)
  if plain.has('-') { terms += runs_of_letters(plain.replace("-", "")) }
  if plain.has('\'') { terms.push(without_punctuation(plain.replace("-", ""))) }
  if plain.contains(contraction) { terms.push(contraction) }
  terms
}

// What to put on the list for something that was typed. It's none for a phrase, or for anything
// else that no word could match, since listing that would promise a warning that never comes.
pub fn entry_for(typed: Str) -> Text? {
  entry = normalized(unicode.trim(typed)).replace("-", "")
  if terms_of(entry).has(entry) { entry } else { none }
}

fn runs_of_letters(text: Str) -> List<Text> {
  runs = unicode.split_where(text, c => not unicode.is_word_char(c) or c.is_digit())
  runs.filter(run => not run.is_empty()).map(run => "{run}")
}

// Lower case, with plain apostrophes and hyphens, and without ligatures or invisible characters.
fn normalized(text: Str) -> Text {
  var plain = ""
  for c in unicode.fold_full(text).chars {
    match c {
      '’' | '‘' | 'ʼ' | '´' | '`' | '′' => plain.push('\'')
      '\u{2010}' | '\u{2011}' => plain.push('-')
      else => if not unicode.is_default_ignorable(c) { plain.push_char(c) }
    }
  }

  unicode.nfc(plain)
}
