// The words whose removal raises a warning, and how they're recognized in a reading.
import unicode

// This entry stands for every word that ends in it, such as "isn't" and "won't".
const contraction = "n't"

pub const usual: List<Text> = [
  "not", "n't", "no", "never", "neither", "nor", "none", "nobody", "nothing", "nowhere", "cannot",
  "without", "hardly", "scarcely", "barely", "rarely", "seldom",
]

// No word is broken into more parts than this, and a long chain of hyphens would be slow without
// it.
const max_runs = 8

// Every entry of a list that `text` would count as. That's each run of letters in it, and each row
// of runs that only hyphens or apostrophes part, so both "(not-quite)" and "nev-er-ending" count.
pub fn terms_of(text: Str) -> List<Text> {
  plain = normalized(text)
  if not has_unspaced(plain) { return terms_in(plain) }

  // A word of another script needs no spaces round it there, as in "他说not了".
  terms_in(plain) + unicode.split_where(plain, is_unspaced).flat_map(part => terms_in(part))
}

fn terms_in(plain: Str) -> List<Text> {
  var terms = List<Text>(), ending_here = List<Text>(), rest: Str = plain
  loop {
    (between, from_run) = unicode.split_prefix_where(rest, c => not is_letter(c))
    (run, after) = unicode.split_prefix_where(from_run, is_letter)
    if run.is_empty() { break }
    joint = between.replace("- ", "").replace("-", "")
    if joint != "" and joint != "'" { ending_here.clear() }
    ending_here = ending_here.last_items(max_runs - 1).map(start => "{start}{joint}{run}")
    ending_here.push(run)
    terms.extend(ending_here)
    rest = after
  }

  if terms.any(term => term.contains(contraction)) { terms.push(contraction) }
  terms
}

// Whether a word that has `term` counts as the listed `entry`.
pub fn matches(term: Str, entry: Str) -> Bool {
  term == entry or (term.contains(entry) and has_unspaced(entry))
}

// What's on each side of a line's end, where Chinese or Japanese may break a word with no hyphen.
pub data Seam { before: Text, after: Text }

pub fn Seam.new(head: Str, tail: Str) -> Seam {
  Seam { before: normalized(head), after: normalized(tail) }
}

pub fn Seam.splits(self, entry: Str) -> Bool {
  for cut in 1..entry.size {
    if @before.bytes.ends_with(entry.bytes[..cut])
        and @after.bytes.starts_with(entry.bytes[cut..]) {
      return true
    }
  }

  false
}

// What to put on the list for something that was typed. It's none for a phrase, or for anything
// else that no word could match, since listing that would promise a warning that never comes.
pub fn entry_for(typed: Str) -> Text? {
  entry = normalized(unicode.trim(typed)).replace("-", "")
  if terms_of(entry).has(entry) and not typed.contains("--") { entry } else { none }
}

// These include what a PDF or a scan has for a hyphen, and a space that has no width.
pub fn is_hyphen(c: Char) -> Bool {
  c is '-' | '\u{ad}' | '\u{2010}' | '\u{2011}' | '\u{2}' | '\u{fffe}' | '¬' | '\u{200b}'
}

// Chinese and Japanese put no spaces between their words.
pub fn is_unspaced(c: Char) -> Bool {
  c == 'ー' or unicode.script(c) is :han | :hiragana | :katakana | :bopomofo
}

pub fn has_unspaced(text: Str) -> Bool { text.char_list().any(is_unspaced) }

fn is_letter(c: Char) -> Bool { unicode.is_word_char(c) and not c.is_digit() }

// Lower case, with plain apostrophes and hyphens, and without ligatures or invisible characters.
fn normalized(text: Str) -> Text {
  var plain = ""
  for c in unicode.fold_full(text).chars {
    match c {
      '’' | '‘' | 'ʼ' | '´' | '`' | '′' => plain.push('\'')
      // An e-book may have a soft hyphen after every syllable, and "economic" isn't "no".
      '\u{ad}' => {}
      // A PDF may have a radical in place of the character that looks just like it.
      '\u{2f00}'..='\u{2fd5}' => plain.add(unicode.nfkc("{c}"))
      _ if is_hyphen(c) => plain.push('-')
      else => if not unicode.is_default_ignorable(c) { plain.push_char(c) }
    }
  }

  unicode.nfc(plain)
}
