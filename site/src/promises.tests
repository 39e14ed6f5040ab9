// The same rules, from a pasted text.
import unicode
import ./reading/hyphens { Mend }
import ./reading/reading { Choices }
import ./texts { laid_out }

// Whether she's warned on striking out all of `text`, once she has typed `listed` into the list.
fn warns(listed: Str, text: Str, choices: Choices = Choices.newest()) -> Bool {
  var clip = Clip { from: 0, to: text.size }
  clip.apply(:strike(clip.from, clip.to))
  entries = [listed].filter_map(negations.entry_for)
  not Extract(clip, laid_out(text, choices: choices).words, entries).warnings.is_empty()
}

test warns {
  "never", "nev-/er-ending"        => true
  "nothing", "do-noth-/ing"        => true
  "n'est", "n’est-ce pas"          => true
  "isn't", "it isn’t.12"           => true
  "never", "nev\u{2}er"            => true
  "not", "is\u{200b}not\u{200b}so" => true
  "非", "并\u{2fae}如此"           => true
  "no", "他说nothing了"            => false
  "no", "eco\u{ad}no\u{ad}mic"     => false
}

test "a broken negation is warned of even if its halves aren't mended" {
  expect warns("never", each("nev- er", "nev\u{2011}/er", "nev-/1 See Darby.|THE FENS/er"))
  expect not warns("never", each("nev er", "nev-/ada|er"))
}

test "a phrase can't be listed, even if it has an apostrophe or a dash" {
  expect negations.entry_for(each("don't ever", "no--no")) is none
}

const listable: List<Text> = negations.usual + ["isn't", "n'est", "ne'er", "nonexistent", "não"]

table Neighbor | before: Str  | after: Str {
  space        | "so "        | " so"
  compound     | "do-"        | "-ending"
  apostrophe   | "qu’"        | "’s"
  footnote     | "“"          | ".”12"
  thin_break   | "so\u{200b}" | "\u{200b}so"
}

table Hyphen | text: Str {
  line_end   | "-/"
  page_end   | "-|"
  soft       | "\u{ad}"
  from_pdf   | "\u{2}"
  from_scan  | "¬"
}

data Split { place: u8, hyphen: Hyphen }

type Splits = List<Split> where it.size <= 3

test "a listed word is warned of, whatever is beside it and however it's broken and mended" (
  choice: u8,
  neighbors: (Neighbor, Neighbor),
  splits: Splits,
  mend: Mend,
) {
  listed = listable[Int(choice) % listable.size]
  letters = listed.char_list()
  var text: Text = neighbors.0.before, choices = Choices.newest()
  for index, letter in letters {
    split = splits.first_where(split => Int(split.place) % letters.size == index)
    can_break = index > 0 and letters[index - 1] != '\'' and letter != '\''
    if can_break and split is some(found) { text.add(found.hyphen.text) }
    text.push_char(letter)
  }

  for at in 0..text.size { choices.approved_mends[at] = mend }
  expect warns(listed, text + neighbors.1.after, choices: choices)
}

table Between   | text: Str {
  space         | " "
  line_end      | "/"
  page_end      | "|"
  page_numbers  | "/41|42 THE FENS/"
  missed_header | "|THE FENS./"
  footnotes     | "/1 See Darby,/who is clear/on this/point./2 Ibid.|THE FENS/"
}

test "striking out either half of a listed word warns, whatever comes between the two" (
  choice: u8,
  place: u8,
  between: Between,
) {
  listed = negations.usual[Int(choice) % negations.usual.size].replace("n't", "never")
  cut = 1 + Int(place) % (listed.size - 1)
  head = listed[..cut] + each("-", "\u{ad}", "\u{ad}-", "\u{2010}", "\u{2011}", "\u{2}", "¬")
  tail = "{listed[cut..]},"
  layout = laid_out("so {head}{between.text}{tail} so")
  pieces = layout.sheets.flat_map(sheet => sheet.lines).flat_map(line => line.pieces)
  for half in [head, tail] {
    at = try pieces.first_where(piece => piece.text == half)?.at
    var clip = Clip { from: 0, to: 99 }
    clip.apply(:strike(try layout.words.first_where(word => word.last >= at)?.at, at))
    expect Extract(clip, layout.words, [listed]).warnings.size == 1
  }
}

test "whatever is taken onto the list is warned of" (picks: List<u8>) {
  scraps = ["no", "n", "T", "'", "’", "-", " ", ".", "1"]
  typed = picks.first_items(5).map(pick => "{scraps[Int(pick) % scraps.size]}").join("")
  expect negations.entry_for(typed) is none or warns(typed, typed)
}

// All of `text`, with nothing struck out.
fn quoted(text: Str, choices: Choices = Choices.newest()) -> Text {
  Extract(Clip { from: 0, to: text.size }, laid_out(text, choices: choices).words, []).wording
}

test "a line of the author's at a page's edge stays in the quotation" {
  expect quoted("41 FENS/That year|42 FENS/42 men were freed, and only their/leaders hanged.")
    == "That year 42 men were freed, and only their leaders hanged."
  expect quoted("[p. 41]/It began under Charles I/and failed.|It ended under Charles II/at last.")
    == "It began under Charles I and failed. It ended under Charles II at last."
  expect quoted("‘Was it you?’/‘Yes.’|‘Alone?’/‘Yes.’") == "‘Was it you?’ ‘Yes.’ ‘Alone?’ ‘Yes.’"
}

test "a quotation that runs from part of a preface to page 1 has an ellipsis" {
  expect quoted("[p. v]/The tenants were/[p. 1]/glad to leave.")
    == "The tenants were … glad to leave."
}

test "an older reading's preface still runs on, so that its quotations aren't reworded" {
  expect quoted("[p. v]/They were/[p. 1]/glad.", choices: Choices.oldest()) == "They were glad."
}

const with_inline_breaks = Choices.newest(breaks_inside_lines: true)

fn letters_in(text: Str) -> List<Char> { text.char_list().filter(unicode.is_letter) }

type Places = List<u8> where it.size <= 12

test "marks anywhere in a line leave its wording alone, and put each word on its letters' pages" (
  places: Places,
) {
  expect_line_survives(places)
}

fn expect_line_survives(places: [u8]) {
  line = "“They don’t owe 1,000 to McDonald—not a thousand (1790–1810).” So?"
  form = each("[p. #]", "[Page #]", "[pg#]")
  var text = form.replace("#", "41"), page = 41, pages_of_letters = List<Int>()
  for index, c in line.char_list() {
    for _ in places.filter(place => Int(place) % line.char_count() == index) {
      page += 1
      text.add(form.replace("#", "{page}"))
    }

    text.push_char(c)
    if unicode.is_word_char(c) { pages_of_letters.push(page) }
  }

  // Two short pages may happen to have the same letters, as headers do. She's asked, and restores
  // those.
  var choices = with_inline_breaks
  first_seen = laid_out(text, choices: choices)
  lines = first_seen.sheets.flat_map(sheet => sheet.lines)
  for skip in first_seen.skips {
    expect lines.count(other => letters_in(other.text) == letters_in(skip.text)) >= 2
    choices.skipped_lines[skip.line] = false
  }

  expect quoted(text, choices: choices) == line
  var letters = 0
  for word in laid_out(text, choices: choices).words {
    expect word.first_page.number == pages_of_letters[letters]
    letters += word.text.char_list().count(unicode.is_word_char)
    expect word.last_page.number == pages_of_letters[letters - 1]
  }
}

test "a page's only line is put to her as a header if another has the same letters" {
  text = "[p. 41]They don[p. 42]’t o[p. 43]we[p. 44] 1,000 to[p. 45] McDonald."
  skips = laid_out(text, choices: with_inline_breaks).skips
  expect skips.map(skip => (skip.text, skip.is_approved)) == [("1,000 to", false)]
  expect_line_survives([9, 13, 15, 24])
}

test "a negation that a mark splits is warned of, even over a jump" {
  text = each("nev[p. 42]er", "ne[p. 42]v[p. 43]er", "nev[p. 58]er", "nev[p. 42][p. 58]er")
  expect warns("never", "[p. 41]/{text}", choices: with_inline_breaks)
}

fn quoted_inline(text: Str) -> Text { quoted("[p. 41]/{text}", choices: with_inline_breaks) }

test quoted_inline {
  "were [p. 58] glad"                             => "were … glad"
  "inde[p. 58]pendence"                           => "inde … pendence"
  "inde- [p. 42] pendence"                        => "independence"
  "Anglo-[p. 42]Saxon"                            => "Anglo-Saxon"
  "leave.[p. 42]They"                             => "leave. They"
  "were/[Page break][p. 42]glad"                  => "were glad"
  "were/-- 42 --[p. 43]glad"                      => "were glad"
  "were/---/[p. 42] glad"                         => "were glad"
  "were [p. 42] 42 THE FENS/glad"                 => "were glad"
  "in 18[p. 42]42/they left"                      => "in 1842 they left"
  "a [41] [sic] [pp. 4–5] (p. 42) [Page break] b" => "a [41] [sic] [pp. 4–5] (p. 42) [Page break] b"
}

test "a page break that touches a mark joins no words, unless an older reading had them joined" {
  text = "[p. 41]/were/[Page break]-[p. 42]-glad"
  expect quoted(text, choices: with_inline_breaks) == "were -glad"
  expect quoted(text, choices: Choices { ..Choices.newest(), cutting: :inline }) == "were-glad"
}

test "half of a split word isn't joined to another word when she skips the other half" {
  (line, wording) = each((1, "their pendence went"), (2, "their inde went"))
  var choices = with_inline_breaks
  choices.skipped_lines[line] = true
  expect quoted("their/inde[p. 42]pendence/went", choices: choices) == wording
}

const unspaced: List<Text> = ["不", "没有", "ない", "ません", "ノー", "not"]

// None of these holds a listed word, or any part of one.
table Around | before: Str   | after: Str {
  nothing    | ""            | ""
  chinese    | "我们"        | "走"
  japanese   | "「行き"      | "でした。」"
  mixed      | "1790年DNA是" | "的A"
}

test "a listed word is warned of anywhere in a run of Chinese or Japanese, and only there" {
  around = (each(Around.all), each(Around.all))
  (listed, printed) = (each(unspaced), each(unspaced))
  expect warns(listed, "so {around.0.before}{printed}{around.1.after} so") == (listed == printed)
}

test "such a word may break anywhere with no hyphen, and then just its own lines warn" {
  around = each(Around.all)
  listed = each(unspaced.filter(word => word != "not"))
  between = each(Between.all.filter(kind => kind != :space))
  cut = listed.first_chars(each(0..listed.char_count() + 1)).size
  (head, tail) = ("甲{around.before}{listed[..cut]}", "{listed[cut..]}{around.after}乙")
  layout = laid_out("so {head}{between.text}{tail} so")
  var clip = Clip { from: 0, to: 99 }
  clip.apply(:strike(clip.from, clip.to))
  warned = Extract(clip, layout.words, [listed]).warnings.map(warning => warning.word.text)
  expect warned.has(head) == (cut > 0) and warned.has(tail) == (cut < listed.size)
  expect warned.all(text => text == head or text == tail)
}

test "a negation that's broken over a page is warned of, wherever she starts the notes" {
  (head, tail, listed) = each(("nev¬", "er", "never"), ("没", "有", "没有"))
  (text, page_index, line) = each(
    ("[p. 41]/so.1/1 so {head}|a/b/e/f/g/{tail}", 1, 7),
    ("[p. 41]/so {head}/甲/乙/丙/丁|{tail}", 0, 1),
  )
  var choices = Choices.newest()
  choices.note_starts[page_index] = :line(line)
  halves = laid_out(text, choices: choices).words.filter(word => word.is_among([listed]))
  expect halves.map(word => word.text) == [head, tail]
}
