# Reviews

## 2027-01-08, at 6fb521e

"/" is a line break, and "//" a blank line. Each case was seen on the page, in Chromium. "Passes as checked"
means that the export has no "To check", and says "No warning or hyphen is waiting for you."

### Bugs

**1. A negation goes unwarned if a line is skipped or restored, or a page renumbered, after the clip is made.**

- Input: paste `[p. 41] / It is not true that / Copyright 1998 Fen Press. / [p. 42] / Monck drained the fen.`
  Clip "Monck" to "fen." Then press *skip* beside the copyright line, as README.md says to for a missed one.
- Right answer: "To check: Removes “not”". The sentence now reads "It is not true that Monck drained the
  fen." SPEC.md says that removing a listed negation always warns, and README.md that a clip takes in its
  whole sentences, and that starting just after "It is not true that" warns. Starting a page's footnotes
  after a clip does bring up such a warning.
- What it did: “Monck drained the fen.” (Reed, n.d., p. 42) passes as checked. Clipping the same words
  again does warn, so the export then has that quotation twice, once with the warning and once without.

Each of these ends the same way, with a warning on a second clip and none on the first:

| Text | Clip | Then |
|-|-|-|
| `[p. 41] / It is not true that / [p. 42] / THE DROWNED COMMONS // Monck drained the fen.` | "Monck" to "fen." | Skip the header, and reload |
| `[p. 41] / Monck drained the fen, or so says / Copyright 1998 Fen Press. / [p. 42] / Darby, but it is not true.` | "Monck" to "fen," | Skip the footer |
| `[p. 41] / Never shall the fen / Be drained by Monck. / [p. 42] / Never shall the fen / Be sold to London.` | "sold" to "London." | Restore the line that was taken for p. 42's header |
| `[p. 41] / It is not true that / --- / Monck drained the fen. / 58`, added as p. 58 | "Monck" to "fen." | Pick p. 42 in *Reading details* |

**2. A common abbreviation in the middle of a sentence hides the negation before it.**

- Input: `[p. 41] / It is not true that in Sept. 1650 Monck drained the fen.` Clip "Monck" to "fen."
- Right answer: "To check: Removes “not”", as it gives with "September 1650" or "c. 1650". README.md says
  that a clip takes in its whole sentences, and that abbreviations are read as English.
- What it did: the passage begins at "1650", and “Monck drained the fen.” passes as checked. It's the same
  with "no. 3", "Sec. 4", "Art. 5", "para. 4", "approx. 300 days" and "Wm. Dugdale's day". So it is with a
  title's question mark, in `It is not true that the pamphlet “Who Owns the Fen?” Monck wrote was burned.`

**3. A quotation gains a space that the author didn't write, where a line ends.** This one is small.

- Input: `[p. 41] / Between 1650– / 1700 the fen and/ / or marsh rose / —and fell.`, clipped whole. Also
  `[p. 41] / 他说这些土地并 / 不属于国王。`
- Right answer: "1650–1700", "and/or", "rose—and" and "并不", or else a mend to approve. A line that ends in
  "—" is already closed up, and she has no way to take a space out.
- What it did: “Between 1650– 1700 the fen and/ or marsh rose —and fell.” and “他说这些土地并 不属于国王。”
  pass as checked.

### For the owner to decide

These follow README.md, or it's silent on them. Each passes as checked, and could hurt a student.

- **A footnote can be cited by another's number, and no control corrects it.** In
  `[p. 41] / Rents rose.12 Tithes too.13 Wages fell.14 / 12 See Darby. 13 Ibid. / 14 Monck drained the fen.`,
  with the notes approved, "Monck" to "fen." is cited as footnote 12. And where note 12 wraps as
  `12 Darby counts only / 13 parishes that were drained.`, its second line is cited as footnote 13, and the
  note can't be clipped whole.
- **A note that goes on overleaf is quoted as the body,** with nothing asked, until she starts it by hand. In
  `[p. 41] / Rents rose.12 / 12 It is not true that / [p. 42] / Wages fell.13 / Monck drained the fen. / 13 Ibid.`,
  "Monck" to "fen." has no note number and no warning. A note whose call is missing is quoted as the body too.
- **A skipped line that opens the sentence doesn't warn.** In bug 1's poem, "Never" is lost even before the
  line is restored, though README.md says that a negation in a skipped line warns.
- **A listed Thai word is accepted, but isn't found inside a run of text.** With "ไม่" listed, leaving
  "เขาไม่ได้มา" out of its sentence doesn't warn. The dialog invites "another language’s words".
- **A negation more than 120 words from the selection doesn't warn,** and nothing says that the sentence was cut.
- **A line-end "¬", U+2011 or U+0002 isn't mended,** though scans and PDFs use them for hyphens. It gives
  "inde¬ pendence", and U+0002 goes into the LaTeX and Markdown files as a control character.
- **A guessed page isn't marked.** In `[p. 41] / Rents rose and / --- / wages fell. / [p. 58] / End.`, "wages
  fell." is cited as p. 42 with no ellipsis, though it may be on 57. Two `---` in a row count as one break,
  marks at the foot put words a page early if text follows the last, and "p. ?" is exported with no mark.

### What held

- MLA's and Chicago's forms of 21 ranges round 100, 200, 1,000 and 13,000, and a range after renumbering,
  Undo and Redo.
- Ellipses, brackets and pages through trims and additions. An accepted warning opened again.
- The marks for skipped lines, notes, calls and mends, and denying notes and undoing that.
- Two tabs trimming one quotation, and one removing the other's reading. A full storage was reported.
- Backing up, replacing the work and restoring it. A note that was being typed when she moved on.
- A text file with a BOM and CRLF. Special characters in LaTeX, Markdown and Word, whose zip and XML were
  read back by another program. Nothing was opened in Word or typeset.
- 500 pages with 15,000 broken words: pasting, clipping, approving them all and opening Export took about
  16 s in all, in a test build.
