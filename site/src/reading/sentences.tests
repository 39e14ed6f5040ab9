import ../rules/extract { Extract }
import ../rules/negations
import ../texts { laid_out }
import ./fitting
import ./reading { Choices }
import ./selection { clip_of }

// The passage that's clipped by selecting the word "HERE".
fn widened(text: Str, choices: Choices = Choices.newest()) -> Text {
  laid = laid_out(text, choices: choices)
  at = laid.words.first_where(word => word.text.contains("HERE"))?.at else panic("no HERE")
  clip = clip_of(laid, at, at) else panic("no clip")
  clip.passage(laid.words).map(word => word.text).join(" ")
}

test widened {
  "HERE"                                    => "HERE"
  "One. Two HERE three. Four."              => "Two HERE three."
  "“Why?” she asked HERE.” Next."           => "“Why?” she asked HERE.”"
  "Why not? Look HERE! Next"                => "Look HERE!"
  "A note.12 Then HERE in 1790. Next"       => "Then HERE in 1790."
  "Not Mr. J. Marsh of the U.S. Navy, HERE" => "Not Mr. J. Marsh of the U.S. Navy, HERE"
  "Not 3.5 Acres HERE"                      => "Not 3.5 Acres HERE"
  "A Heading//Text HERE//goes on"           => "Text HERE goes on"
  "[p. 4]/lost/[p. 9]/and HERE"             => "and HERE"
}

test "a selection that begins after its sentence's negation is warned of" {
  laid = laid_out("No. It is not true that they left.")
  extract = Extract(try clip_of(laid, 7, 8), laid.words, negations.usual)
  expect extract.wording == "they left."
  expect extract.warnings.map(warning => warning.word.text) == ["not"]
}

test "selecting half of a broken word keeps all of it" {
  laid = laid_out("their inde-|pendence went")
  extract = Extract(fitting.fitted(laid, try clip_of(laid, 4, 5)), laid.words, [])
  expect extract.wording == "independence went" and extract.pages?.label() == "1–2"
}

test "pages that weren't pasted show as an ellipsis" {
  laid = laid_out("[p. 4]/they were/[p. 9]/content")
  expect Extract(try clip_of(laid, 0, 9), laid.words, []).wording == "they were … content"
}

test "a running header alone can't be clipped" {
  expect clip_of(laid_out("FENS/one|FENS/two"), 4, 4) is none
}

expect widened("la ".repeat(300) + "HERE").words().list().size == 121

type Length = Int where 0 <= it <= 6

test "a selection keeps just its words, and warns of the rest of its sentences' negations" (
  lengths: List<Length>,
  ends: (u8, u8),
) {
  // Each word, with the index of its sentence.
  var printed = List<(Text, Int)>()
  for sentence, length in lengths + [1] {
    for word in "Never {"not ".repeat(length)}again.".words() { printed.push((word, sentence)) }
  }

  picked = [Int(ends.0) % printed.size, Int(ends.1) % printed.size].sorted()
  (first, last) = (picked[0], picked[1])
  laid = laid_out(printed.map(word => word.0).join(" "))
  clip = try clip_of(laid, laid.words[first].at, laid.words[last].at)
  extract = Extract(clip, laid.words, negations.usual)
  expect extract.kept == laid.words[first..=last]

  var removed = List<Int>()
  for index, (word, sentence) in printed {
    is_context = printed[first].1 <= sentence <= printed[last].1 and not (first <= index <= last)
    if is_context and word != "again." { removed.push(laid.words[index].at) }
  }

  expect extract.warnings.map(warning => warning.at) == removed
}

test "a title or double spacing doesn't hide the start of the sentence" {
  text = each("It is not true that Gen. HERE lied.", "It is not true that//HERE lied.")
  expect widened(text) == text.replace("//", " ")
}

const phrases: List<Text> = [
  "that", "it;", "Monck,", "Oliver Cromwell", "I", "1790", "Capt. Monck", "Lt. Col. Pride",
  "Messrs. Reed", "Gov. Marsh", "Mme. Roland", "viz. Ely", "e.g. Ely", "Mt. Ida",
  "Reed Jr. Esq. too",
]

test "a clip has its whole sentence and no more, whatever its names and however it's spaced" (
  picks: List<u8>,
  width: Length,
) {
  chosen = picks.first_items(12).map(pick => phrases[Int(pick) % phrases.size])
  sentence = "It is not so {chosen.join(" ")} HERE lied.".words().list()
  line_end = each("/", "//")
  var text = ""
  for index, word in sentence {
    text.add(word + if index % (4 + width) == 3 { line_end } else { " " })
  }

  expect widened("{each("So it went. ", "The Fall of Ely//")}{text} Then") == sentence.join(" ")
}

test "dropping or keeping a call moves no sentence's end" {
  (text, from) = each(("Not 3.5 Acres", 1), ("Not 1790.⁵ Acres", 3), ("Not so.5 Acres", 3))
  var choices = Choices.newest()
  choices.dropped_calls[2] = each(true, false)
  expect clip_of(laid_out(text, choices: choices), 3, 3)?.from == from
}

table Space | text: Str {
  space     | " "
  line      | "/"
  blank     | "//"
  page      | "/[p. 42]/"
}

test "no word's full stop ends a sentence before a number, and every other stop does" (
  letters: List<u8>,
  is_capital: Bool,
  digit: u8,
  space: Space,
) {
  var word = if is_capital { "Xy" } else { "xy" }
  for letter in letters.first_items(6) { word.push('a' + letter % 26) }
  number = each("#", "#th", "#,000", "£#", "(#)").replace("#", "{digit % 10}")
  stop = each(".", ".”", ".)", ".12", "?", "!")
  passage = widened("[p. 41]/Not in the year of {word}{stop}{space.text}{number} HERE lied.")
  expect passage.starts_with(if stop is "?" | "!" { number } else { "Not" })
}

// What comes after a word of a double-spaced text. "#" is the next page's number.
table Turn   | text: Str {
  space      | " "
  blank      | "//"
  page       | "//[p. #]//"
  inner_mark | " [p. #] "
}

const names: List<Text> = ["Ely,", "Monck", "the Earl", "of", "Isle of Axholme", "1650", "不"]

type Names = List<(u8, Turn)> where it.size <= 6

test "a sentence that has begun goes on to its stop, however its lines and pages break" (
  first_turn: Turn,
  picks: Names,
) {
  opening = each("It was May. No", "It was May. [p. #] No", "It was May.//It is not")
  var text = "[p. 41]/{opening}{first_turn.text}", page = 41
  for (pick, turn) in picks { text.add("{names[Int(pick) % names.size]}{turn.text}") }
  while text.cut('#') is (before, some(after)) {
    page += 1
    text = "{before}{page}{after}"
  }

  // A page's only line may repeat by chance, and then she restores it.
  var choices = Choices.newest(breaks_inside_lines: true)
  for line in 0..text.size { choices.skipped_lines[line] = false }
  passage = widened("{text}HERE lied.", choices: choices)
  expect passage.starts_with(if opening.ends_with("No") { "No " } else { "It is not " })
}

test "a heading ends at a blank line, whatever came to an end before it" {
  before = each("", "Not so./", "Not so.//", "Not so./[p. 42]/", "Not so.//* * *//")
  heading = each("No Man an Island", "NO MAN", "Part One//No Man", "No Man/an Island", "§ 2 No Man")
  expect widened("[p. 41]/{before}{heading}//HERE it is.") == "HERE it is."
}

test "nothing says that a sentence has ended on a page that's missing" {
  expect widened("[p. 41]/So./[p. 58]/No Man//HERE") == "No Man HERE"
}

test "a line isn't a heading if it breaks off, or if its script has no capitals" {
  line = each("Nobody in the", "Not Monck,", "他说这些土地并不")
  expect widened("It was May.//{line}//HERE") == "{line} HERE"
}

test "a blank line still ends a sentence after such a script's own stop" {
  expect widened("{each("他不来。", "他说：“不来！”", "वह नहीं आया।")}//HERE") == "HERE"
}
