// The words whose removal raises a warning, and how they're recognized in a reading.
import unicode

// This entry stands for every word that ends in it, such as "isn't" and "won't".
const contraction = "n't"

pub const usual: List<Text> = [
  "not", "n't", "no", "never", "neither", "nor", "none", "nobody", "nothing", "nowhere", "cannot",
  "without", "hardly", "scarcely", "barely", "rarely", "seldom",
]

// No word is broken into more parts than this, and a long chain of hyphens would be slow without
// it.
const max_runs = 8

// Every entry of a list that `text` would count as. That's each run of letters in it, and each row
// of runs that only hyphens or apostrophes part, so both "(not-quite)" and "nev-er-ending" count.
pub fn terms_of(text: Str) -> List<Text> {
  plain = normalized(text)
  var terms = List<Text>(), ending_here = List<Text>(), rest: Str = plain
  loop {
    (between, from_run) = unicode.split_prefix_where(rest, c => not is_letter(c))
    (run, after) = unicode.split_prefix_where(from_run, is_letter)
    if run.is_empty() { break }
    joint = between.replace("- ", "").replace("-", "")
    if joint != "" and joint != "'" { ending_here.clear() }
    ending_here = ending_here.last_items(max_runs - 1).map(start => "{start}{joint}{run}")
    ending_here.push(run)
    terms.extend(ending_here)
    rest = after
  }

  if terms.any(term => term.contains(contraction)) { terms.push(contraction) }
  terms
}

// What to put on the list for something that was typed. It's none for a phrase, or for anything
// else that no word could match, since listing that would promise a warning that never comes.
pub fn entry_for(typed: Str) -> Text? {
  entry = normalized(unicode.trim(typed)).replace("-", "")
  if terms_of(entry).has(entry) and not typed.contains("--") { entry } else { none }
}

// These include what a PDF or a scan has for a hyphen, and a space that has no width.
pub fn is_hyphen(c: Char) -> Bool {
  c is '-' | '\u{ad}' | '\u{2010}' | '\u{2011}' | '\u{2}' | '\u{fffe}' | '¬' | '\u{200b}'
}

fn is_letter(c: Char) -> Bool { unicode.is_word_char(c) and not c.is_digit() }

// Lower case, with plain apostrophes and hyphens, and without ligatures or invisible characters.
fn normalized(text: Str) -> Text {
  var plain = ""
  for c in unicode.fold_full(text).chars {
    match c {
      '’' | '‘' | 'ʼ' | '´' | '`' | '′' => plain.push('\'')
      // An e-book may have a soft hyphen after every syllable, and "economic" isn't "no".
      '\u{ad}' => {}
      _ if is_hyphen(c) => plain.push('-')
      else => if not unicode.is_default_ignorable(c) { plain.push_char(c) }
    }
  }

  unicode.nfc(plain)
}
