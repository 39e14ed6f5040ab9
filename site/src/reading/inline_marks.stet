// Online editions print a mark such as "[p. 42]" inside a line. So may an author who's citing a
// page, so the student is asked which these are.
import unicode
import ../rules/word { has_word }
import ./rows { numbered_mark, rows_of }

// A line, or part of one. `continues_line` is true just after a mark that splits a line, and
// `continues_word` if it splits a word.
pub data Segment { text: Text, continues_line: Bool = false, continues_word: Bool = false }

// Where a mark is in its line, in bytes.
data Place { from: Int, until: Int }

// There are none if the whole line is a mark.
fn places_in(line: Str) -> List<Place> {
  if numbered_mark(unicode.trim(line)) is not none { return [] }
  var places = List<Place>(), opened: Int? = none
  for at, byte in line.bytes {
    if byte == '[' { opened = at }
    if byte != ']' { continue }
    from = opened.take() else continue
    if numbered_mark(line[from..at + 1]) is not none { places.push(Place { from, until: at + 1 }) }
  }

  places
}

// How many such marks a text has, and the first of them with what's on each side.
pub data Survey { count: Int, before: Text, mark: Text, after: Text }

const context_chars = 40

pub fn survey(text: Str) -> Survey? {
  lines = rows_of(text)
  line = try lines.first_where(other => not places_in(other).is_empty())
  first = places_in(line)[0]
  before = Text.from_chars(line[..first.from].char_list().last_items(context_chars))
  after = line[first.until..].first_chars(context_chars)
  Survey {
    count: lines.sum(other => places_in(other).size),
    before: if before.size < first.from { "…{before}" } else { before },
    mark: line[first.from..first.until],
    after: if first.until + after.size < line.size { "{after}…" } else { after },
  }
}

// The line, with each of its marks as a segment of its own.
pub fn cut_at_marks(line: Str) -> List<Segment> {
  places = places_in(line)
  if places.is_empty() { return [Segment { text: line }] }
  var segments: List<Segment> = [Segment { text: line[..places[0].from] }], last_text = 0
  for index, place in places {
    segments.push(Segment { text: line[place.from..place.until] })
    after = line[place.until..(places.get(index + 1)?.from else line.size)]
    (before, next) = sides_of_mark(segments[last_text].text, after)
    segments[last_text].text = before
    if not next.text.is_empty() { last_text = segments.size }
    segments.push(Segment { ..next, continues_line: index > 0 or not before.is_blank() })
  }

  segments.filter(segment => not segment.text.is_blank())
}

// What comes before a mark, and the segment after it. Punctuation crosses it to stay with its word.
fn sides_of_mark(before: Str, after: Str) -> (Text, Segment) {
  if numbered_mark(unicode.trim(before)) is not none { return (before, Segment { text: after }) }
  (start, head) = unicode.split_suffix_where(before, c => not c.is_space())
  (tail, rest) = unicode.split_prefix_where(after, c => not c.is_space())
  match (has_word(head), has_word(tail)) {
    (true, true) if after.strip_prefix("—") is some(next) => ("{before}—", Segment { text: next })
    (true, true) => (before, Segment { text: after, continues_word: are_one_word(before, after) })
    (true, false) => (before + tail, Segment { text: rest })
    (false, true) => (start, Segment { text: head + after })
    (false, false) => (before, Segment { text: after })
  }
}

// A dash or a stop parts two words even with no space, but not a number such as "1,000".
fn are_one_word(before: Str, after: Str) -> Bool {
  (stem, stops) = unicode.split_suffix_where(
    before,
    c => c is '—' | '.' | ',' | ';' | ':' | '?' | '!' | ')' | ']' | '”',
  )
  stops.is_empty() or (stem.bytes is [.., '0'..='9'] and stops is "," | "." and after[0].is_digit())
}
