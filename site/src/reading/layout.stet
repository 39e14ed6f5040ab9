// A reading both as it was printed and as it's quoted, with its broken words put back together.
import ../rules/negations { Seam }
import ../rules/page_number { PageNumber, PageRange }
import ../rules/word { Note, Role, Word, without_punctuation }
import ./halves
import ./hyphens { Mend }
import ./joining {
  account_for, are_in_order, counts_as, ends_words_of, is_in, is_made_of, letters, parts_in,
}
import ./note_blocks { NoteBlock, are_all_gathered, blocks_in }
import ./reading { Choices }
import ./sheets { Line, Part, Piece, Sheet, are_rising, parts_of, sheets_of }
import ./skips { Skip, are_all_listed, skips_in }

part proofs/layout

// A hyphen at the end of a line. `at` and `tail_at` are the pieces on each side of it.
pub data MendedHyphen {
  key at: Int,
  tail_at: Int,
  page: PageNumber,
  role: Role,
  head: Text,
  tail: Text,
  mend: Mend,
  is_approved: Bool,
}

pub fn MendedHyphen.mended(self, mend: Mend) -> Text {
  claim letters(result) == letters(@head) + letters(@tail)

  proof utf8_chars_join(mend.joint.bytes, @tail.bytes)
  prove letters(mend.joint) == []
  "{@head}{mend.joint}{@tail}"
}

pub fn MendedHyphen.spelled(self, mend: Mend) -> Text { without_punctuation(@mended(mend)) }

pub type Layout {
  pub readonly sheets: List<Sheet>,
  // These are in order of position, and include the words of skipped lines.
  pub readonly words: List<Word>,
  pub readonly mended_hyphens: List<MendedHyphen>,
  pub readonly skips: List<Skip>,
  pub readonly notes: List<NoteBlock>,
  // No word's last piece is further than this from its first.
  reach: Int,
  // The indexes of the words in each strand.
  strands: Map<Note?, List<Int>>,
}
  claim every word in @words { word.last - word.at <= @reach }
  // Each printed piece is in just one word, in order and on its own page. So is a stand-in for
  // every jump in the page numbers.
  claim are_rising(parts_of(@sheets)) and account_for(@words, parts_of(@sheets))

pub fn Layout.new(text: Str, choices: Choices) -> Layout {
  claim result.sheets == sheets_of(text, choices)
  claim are_all_listed(result.skips, result.sheets, choices)
  claim are_all_gathered(result.notes, result.sheets)

  printed = sheets_of(text, choices)
  var joiner = Joiner {
    approved: choices.approved_mends,
    spellings: spellings_in(printed),
    joint_terms: halves.joint_terms(printed),
    seams: halves.seams(printed),
  }

  for index, sheet in printed {
    invariant joiner.seen == parts_of(printed[..index])

    if sheet.follows_gap { joiner.add_missing_pages(sheet) }
    for row, line in sheet.lines {
      invariant joiner.seen
        == parts_of(printed[..index])
          + sheet.gap_parts()
          + sheet.lines[..row].flat_map(done => done.parts(sheet.number))

      joiner.add_line(line, sheet.number)
    }
  }

  Joiner { words, mended_hyphens, .. } = take joiner
  reach = words.map(word => word.last - word.at).max() else 0
  Layout {
    skips: skips_in(printed, choices),
    notes: blocks_in(printed),
    reach,
    strands: strands_in(words),
    sheets: printed,
    words,
    mended_hyphens,
  }
}

pub fn Layout.pages(self) -> PageRange {
  PageRange { first: @sheets[0].number, last: @sheets[@sheets.size - 1].number }
}

// A stretch of the words, with all those that have a piece from `from` to `to`.
pub fn Layout.words_between(self, from: Int, to: Int) -> [Word] {
  claim result.filter(word => from <= word.last and word.at <= to)
    == @words.filter(word => from <= word.last and word.at <= to)

  // A broken word may begin before `from`, and end after it.
  start = @words.partition_point(word => word.at + @reach < from)
  end = max(start, @words.partition_point(word => word.at <= to))
  @words[start..end]
}

// The position and role of each piece from `from` to `to`, but for those of skipped lines.
pub fn Layout.roles_between(self, from: Int, to: Int) -> List<(Int, Role)> {
  start = max(0, @sheets.partition_point(sheet => sheet.at <= from) - 1)
  var roles = List<(Int, Role)>()
  for sheet in @sheets[start..] {
    if sheet.at > to { break }
    for line in sheet.lines {
      for piece in line.pieces {
        if from <= piece.at <= to and not line.is_skipped {
          roles.push((piece.at, line.role_of(piece)))
        }
      }
    }
  }

  roles
}

// The words of one note, or those of the body and its stand-ins for missing pages.
pub type Strand { words: [Word], indexes: [Int] }

pub fn Layout.strand(self, note: Note?) -> Strand {
  Strand { words: @words, indexes: @strands.get(note) else [] }
}

pub fn Strand.size(self) -> Int { @indexes.size }
pub fn Strand.word(self, index: Int) -> read Word { @words[@indexes[index]] }

// The index of the word that has the piece at `at`, or else of the next.
pub fn Strand.index_of(self, at: Int) -> Int {
  @indexes.partition_point(index => @words[index].last < at)
}

// The indexes of the words that have the first and the last of `pieces`.
pub fn Strand.span_of(self, pieces: [Int]) -> (Int, Int) {
  (@index_of(pieces[0]), @index_of(pieces[pieces.size - 1]))
}

// The first piece of the first word in `span`, and the last piece of its last.
pub fn Strand.bounds_of(self, span: (Int, Int)) -> (Int, Int) {
  (@word(span.0).at, @word(span.1).last)
}

fn strands_in(words: [Word]) -> Map<Note?, List<Int>> {
  var body = List<Int>(), strands = Map<Note?, List<Int>>()
  for index, word in words {
    match word.role {
      :body | :missing_pages => body.push(index)
      :note(note) => strands.get_or_insert(note, []).push(index)
      :opening(_) | :skipped => {}
    }
  }

  strands[none] = body
  strands
}

fn spellings_in(printed: [Sheet]) -> Set<Text> {
  var spellings = Set<Text>()
  for sheet in printed {
    for line in sheet.lines {
      for piece in line.pieces { spellings.put(hyphens.spelling(piece.text)) }
    }
  }

  spellings
}

// Gathers lines into words.
type Joiner {
  approved: Map<Int, Mend>,
  spellings: Set<Text>,
  joint_terms: Map<Int, List<Text>>,
  seams: Map<Int, List<Seam>>,
  words: List<Word> = [],
  mended_hyphens: List<MendedHyphen> = [],
  // The indexes of the words that ended the last line of the body and the last of a note, which the
  // next line of that same text may go on with.
  body_end: Int? = none,
  note_end: Int? = none,
  // The position of the last piece that it was given.
  latest: Int = 0,
  // The parts that it has been given so far.
  seen: ProofOnly<[Part]> = proof_only([]),
}
  claim if are_rising(@seen) { account_for(@words, @seen) }
  claim if @body_end is some(index) { ends_text(@words, index) and @words[index].role is :body }
  claim if @note_end is some(index) { ends_text(@words, index) and @words[index].role is :note(_) }

// The word that a line which has `role` may go on with.
fn Joiner.line_end(self, role: Role) -> Int? {
  index = try (if role is :body { @body_end } else { @note_end })
  if @words[index].role == role { index } else { none }
}

fn Joiner.push(edit self, take word: Word) {
  proved require is_unbroken(word)
  claim @seen == old @seen + [as_part(word)]

  prove if are_rising(@seen + [as_part(word)]) {
    account_for(@words + [word], @seen + [as_part(word)])
  } by {
    a_new_word_is_accounted_for(@words, @seen, word)
  }

  match word.role {
    :body => @body_end = @words.size
    :note(_) => @note_end = @words.size
    :missing_pages => (@body_end, @note_end) = (none, none)
    :skipped | :opening(_) => {}
  }

  @latest = word.at
  @seen = proof_only(@seen + [as_part(word)])
  @words.push(word)
}

fn Joiner.add_missing_pages(edit self, sheet: Sheet) {
  claim if sheet.follows_gap { @seen == old @seen + sheet.gap_parts() }

  piece = Piece { at: sheet.at, text: "missing pages", has_space_before: true }
  @push(Word { ..word_of(piece, sheet.number), role: :missing_pages, terms: [] })
}

fn Joiner.add_line(edit self, line: Line, page: PageNumber) {
  claim @seen == old @seen + line.parts(page)

  for index, piece in line.pieces {
    var word = word_of(piece, page)
    if @joint_terms.get(piece.at) is some(joint) { word.terms += joint }
    if @seams.get(piece.at) is some(seams) { word.seams = seams }
    if line.is_in_unapproved_notes() { word.unapproved_pieces = [piece.at] }
    word.role = line.role_of(piece)
    word.opens_line = index == 0 and not line.continues_line
    if index == 0 and @line_end(word.role) is some(previous) {
      if @mend(previous, word) { continue }

      // A word that a mark splits is whole again, unless its first half is skipped or in another
      // text.
      if line.continues_word and @words[previous].last == @latest {
        @join(previous, word, "{@words[previous].text}{word.text}")
        continue
      }

      word.has_space_before = not ends_with_closed_dash(@words[previous].text)
      word.follows_blank_line = line.follows_blank and @words[previous].last_page == page
    }

    @push(word)
  }
}

// Makes `tail` the end of the word at `index`, if that broke off with a hyphen.
fn Joiner.mend(edit self, index: Int, tail: Word) -> Bool {
  proved require @line_end(tail.role) == index and is_unbroken(tail)
  claim if result { @seen == old @seen + [as_part(tail)] } else { identical(self, old self) }

  word = @words[index]
  head: Text = hyphens.stem(word.text) else return false
  if not hyphens.can_continue_word(tail.text) { return false }
  approved = @approved.get(word.last)
  found = MendedHyphen {
    at: word.last,
    tail_at: tail.at,
    page: word.last_page,
    role: word.role,
    head,
    tail: tail.text,
    mend: approved else hyphens.propose(head, tail.text, @spellings),
    is_approved: approved is not none,
  }

  @join(index, tail, found.mended(found.mend))
  @mended_hyphens.push(found)
  true
}

// Makes `tail` the end of the word at `index`, which then reads as `text`.
fn Joiner.join(edit self, index: Int, tail: Word, take text: Text) {
  proved require @line_end(tail.role) == index and is_unbroken(tail)
  proved require letters(text) == letters(@words[index].text) + letters(tail.text)
  claim @seen == old @seen + [as_part(tail)]

  // The word counts both joined and in halves, so no way of mending it can hide a negation.
  edit word = @words[index]
  word.terms += tail.terms + negations.terms_of("{word.text}-{tail.text}")
  word.seams += tail.seams
  word.unapproved_pieces += tail.unapproved_pieces
  word.calls += tail.calls
  word.text = text
  word.last = tail.at
  word.last_page = tail.last_page

  spec whole = word

  // The word is now its old self with the tail joined on, and no other has changed.
  prove is_joined(whole, (old @words)[index], as_part(tail))
  prove if are_rising(@seen + [as_part(tail)]) { account_for(@words, @seen + [as_part(tail)]) } by {
    a_mend_is_accounted_for(old @words, @seen, index, whole, as_part(tail))
  }

  @latest = tail.at
  @seen = proof_only(@seen + [as_part(tail)])
}

fn word_of(piece: Piece, page: PageNumber) -> Word {
  Word {
    at: piece.at,
    last: piece.at,
    first_page: page,
    last_page: page,
    text: piece.quoted(),
    calls: if piece.call is some(call) { [call] } else { [] },
    has_space_before: piece.has_space_before,
    terms: negations.terms_of(piece.quoted()),
  }
}

fn ends_with_closed_dash(text: Str) -> Bool { text.ends_with("—") and text != "—" }
