// Finds the notes at the foot of a page. The text can't settle these, so she has the last word.
import json { Json }
import unicode
import ../rules/word { Note }
import ./breaks { PastedLine }
import ./calls

// Where she says that a page's notes start. To approve them is to start them by hand.
pub type Start = nowhere | line(Int)

Start is Json

pub type NoteLineKind =
  | rule      // The row above a page's notes, which goes with the first of them.
  | numbered  // It begins with its note's number.
  | plain

pub data NoteLine { note: Note, kind: NoteLineKind, is_approved: Bool }

pub spec fn is_as_said(line: NoteLine, said: Start?, should_find: Bool) -> Bool {
  if line.is_approved { said is some(:line(_)) } else { said is none and should_find }
}

// Those of a page's `lines` that are in its notes, by their numbers. The lines include no skipped
// one, and `carried` is the note that the page could continue.
pub fn find_notes(
  lines: [PastedLine],
  said: Start?,
  should_find: Bool,
  carried: Note?,
) -> Map<Int, NoteLine> {
  // A page has notes only if she started them, which approves them, or if they're looked for.
  claim every _, line in result { is_as_said(line, said, should_find) }

  var found = Map<Int, NoteLine>()
  start = start_among(lines, said, should_find) else return found
  is_approved = said is not none
  has_rule = is_rule(lines[start])
  noted = lines[if has_rule { start + 1 } else { start }..]
  first = first_numbered(noted, calls_in(lines[..start]), carried)
  var note = carried else Note { line: lines[start].number, number: none }, next: Int? = none
  for index, line in noted {
    number = opening_number(line)
    is_numbered = number is not none and (index == first or number == next)
    if is_numbered {
      (note, next) = (Note { line: line.number, number }, number.map(it => it + 1))
    }

    if has_rule and index == 0 {
      found[lines[start].number] = NoteLine { note, kind: :rule, is_approved }
    }

    found[line.number] = NoteLine {
      note,
      kind: if is_numbered { :numbered } else { :plain },
      is_approved,
    }
  }

  found
}

// The index of the notes' first line, or of the rule that's just above it.
fn start_among(lines: [PastedLine], said: Start?, should_find: Bool) -> Int? {
  start = try match said {
    some(:line(number)) => lines.find_where(line => line.number >= number)
    some(:nowhere) => none
    none => if should_find { first_called(lines) } else { none }
  }

  if start > 0 and is_rule(lines[start - 1]) and not is_rule(lines[start]) {
    start - 1
  } else {
    start
  }
}

// The first line that begins with the number of a possible call above it.
fn first_called(lines: [PastedLine]) -> Int? {
  // Few lines begin with a number, so most pages' words are never looked at.
  var called = Set<Int>(), searched = 0
  for index, line in lines {
    number = opening_number(line) else continue
    called.extend(calls_in(lines[searched..index]))
    searched = index
    if called.has(number) { return index }
  }

  none
}

// Notes that she starts by hand may begin in the middle of one, even at a line such as "300 acres".
// So a number that's called, or that's due, is believed before any other.
fn first_numbered(noted: [PastedLine], called: [Int], carried: Note?) -> Int? {
  numbers = noted.map(opening_number)
  due = carried?.number.map(number => number + 1)
  var first = numbers.find_where(
    found => found is some(number) and (called.has(number) or number == due)
  ) else return first_likely(noted, carried)

  // The notes before it may have lost their calls.
  while numbers[first] != due
      and numbers[..first].find_last(numbers[first].map(number => number - 1)) is some(earlier) {
    first = earlier
  }

  first
}

// A small letter after a number is a sign of running text, if there's any for it to go on from.
fn first_likely(noted: [PastedLine], carried: Note?) -> Int? {
  for index, line in noted {
    if opening_number(line) is none { continue }
    (small, _) = unicode.split_prefix_where(unicode.words(line.text)[1], unicode.is_lower)
    if small.is_empty() or (index == 0 and carried is none) { return index }
  }

  none
}

fn calls_in(lines: [PastedLine]) -> List<Int> {
  lines.flat_map(line => unicode.words(line.text).filter_map(calls.called_by))
}

// The number of a line that begins with one, then an optional full stop, a space and text.
fn opening_number(line: PastedLine) -> Int? {
  (first, rest) = unicode.split_prefix_where(line.text, c => not c.is_space())
  if rest.is_empty() { return none }
  calls.number_of(first.strip_suffix(".") else first)
}

fn is_rule(line: PastedLine) -> Bool { line.text.bytes.all(byte => byte is '-' | '_' | ' ') }
