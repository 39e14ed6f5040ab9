# Reviews

## 2027-01-08, at 6fb521e

"/" is a line break, and "//" a blank line. Each case was seen on the page, in Chromium. "Passes as checked"
means that the export has no "To check", and says "No warning or hyphen is waiting for you."

### Bugs

**1. A negation goes unwarned if a line is skipped or restored, or a page renumbered, after the clip is made.**

- Input: paste `[p. 41] / It is not true that / Copyright 1998 Fen Press. / [p. 42] / Monck drained the fen.`
  Clip "Monck" to "fen." Then press *skip* beside the copyright line, as README.md says to for a missed one.
- Right answer: "To check: Removes “not”". The sentence now reads "It is not true that Monck drained the
  fen." SPEC.md says that removing a listed negation always warns, and README.md that a clip takes in its
  whole sentences, and that starting just after "It is not true that" warns. Starting a page's footnotes
  after a clip does bring up such a warning.
- What it did: “Monck drained the fen.” (Reed, n.d., p. 42) passes as checked. Clipping the same words
  again does warn, so the export then has that quotation twice, once with the warning and once without.

Each of these ends the same way, with a warning on a second clip and none on the first:

| Text | Clip | Then |
|-|-|-|
| `[p. 41] / It is not true that / [p. 42] / THE DROWNED COMMONS // Monck drained the fen.` | "Monck" to "fen." | Skip the header, and reload |
| `[p. 41] / Monck drained the fen, or so says / Copyright 1998 Fen Press. / [p. 42] / Darby, but it is not true.` | "Monck" to "fen," | Skip the footer |
| `[p. 41] / Never shall the fen / Be drained by Monck. / [p. 42] / Never shall the fen / Be sold to London.` | "sold" to "London." | Restore the line that was taken for p. 42's header |
| `[p. 41] / It is not true that / --- / Monck drained the fen. / 58`, added as p. 58 | "Monck" to "fen." | Pick p. 42 in *Reading details* |

**2. A common abbreviation in the middle of a sentence hides the negation before it.**

- Input: `[p. 41] / It is not true that in Sept. 1650 Monck drained the fen.` Clip "Monck" to "fen."
- Right answer: "To check: Removes “not”", as it gives with "September 1650" or "c. 1650". README.md says
  that a clip takes in its whole sentences, and that abbreviations are read as English.
- What it did: the passage begins at "1650", and “Monck drained the fen.” passes as checked. It's the same
  with "no. 3", "Sec. 4", "Art. 5", "para. 4", "approx. 300 days" and "Wm. Dugdale's day". So it is with a
  title's question mark, in `It is not true that the pamphlet “Who Owns the Fen?” Monck wrote was burned.`

**3. A quotation gains a space that the author didn't write, where a line ends.** This one is small.

- Input: `[p. 41] / Between 1650– / 1700 the fen and/ / or marsh rose / —and fell.`, clipped whole. Also
  `[p. 41] / 他说这些土地并 / 不属于国王。`
- Right answer: "1650–1700", "and/or", "rose—and" and "并不", or else a mend to approve. A line that ends in
  "—" is already closed up, and she has no way to take a space out.
- What it did: “Between 1650– 1700 the fen and/ or marsh rose —and fell.” and “他说这些土地并 不属于国王。”
  pass as checked.

### For the owner to decide

These follow README.md, or it's silent on them. Each passes as checked, and could hurt a student.

- **A footnote can be cited by another's number, and no control corrects it.** In
  `[p. 41] / Rents rose.12 Tithes too.13 Wages fell.14 / 12 See Darby. 13 Ibid. / 14 Monck drained the fen.`,
  with the notes approved, "Monck" to "fen." is cited as footnote 12. And where note 12 wraps as
  `12 Darby counts only / 13 parishes that were drained.`, its second line is cited as footnote 13, and the
  note can't be clipped whole.
- **A note that goes on overleaf is quoted as the body,** with nothing asked, until she starts it by hand. In
  `[p. 41] / Rents rose.12 / 12 It is not true that / [p. 42] / Wages fell.13 / Monck drained the fen. / 13 Ibid.`,
  "Monck" to "fen." has no note number and no warning. A note whose call is missing is quoted as the body too.
- **A skipped line that opens the sentence doesn't warn.** In bug 1's poem, "Never" is lost even before the
  line is restored, though README.md says that a negation in a skipped line warns.
- **A listed Thai word is accepted, but isn't found inside a run of text.** With "ไม่" listed, leaving
  "เขาไม่ได้มา" out of its sentence doesn't warn. The dialog invites "another language’s words".
- **A negation more than 120 words from the selection doesn't warn,** and nothing says that the sentence was cut.
- **A line-end "¬", U+2011 or U+0002 isn't mended,** though scans and PDFs use them for hyphens. It gives
  "inde¬ pendence", and U+0002 goes into the LaTeX and Markdown files as a control character.
- **A guessed page isn't marked.** In `[p. 41] / Rents rose and / --- / wages fell. / [p. 58] / End.`, "wages
  fell." is cited as p. 42 with no ellipsis, though it may be on 57. Two `---` in a row count as one break,
  marks at the foot put words a page early if text follows the last, and "p. ?" is exported with no mark.

### What held

- MLA's and Chicago's forms of 21 ranges round 100, 200, 1,000 and 13,000, and a range after renumbering,
  Undo and Redo.
- Ellipses, brackets and pages through trims and additions. An accepted warning opened again.
- The marks for skipped lines, notes, calls and mends, and denying notes and undoing that.
- Two tabs trimming one quotation, and one removing the other's reading. A full storage was reported.
- Backing up, replacing the work and restoring it. A note that was being typed when she moved on.
- A text file with a BOM and CRLF. Special characters in LaTeX, Markdown and Word, whose zip and XML were
  read back by another program. Nothing was opened in Word or typeset.
- 500 pages with 15,000 broken words: pasting, clipping, approving them all and opening Export took about
  16 s in all, in a test build.

## 2027-01-08, a second review, at fbced17

This looked where the first didn't, and its bugs are numbered on from those, which are still open. The
notation is the same, and "␌" is a form feed. Each bug was seen on the page, in Chromium.

### Bugs

**4. A mark that's typed just before a form feed puts the words a page late.**

- Input: paste `Rents rose and / ␌wages fell. / ␌`, as a PDF's exported text has it. Type "[p. 41]" and
  Enter at the top, press Down, and type "[p. 42]" and Enter. That gives
  `[p. 41] / Rents rose and / [p. 42] / ␌wages fell. / ␌`. Clip "wages" to "fell."
- Right answer: p. 42. README.md says in bold that a mark on a line of its own, where the page begins,
  settles its number. The form feed is invisible in the field, so she can't see which side of it she's on.
  It is p. 42 if she clicks at the line's start, or if the break is `---`.
- What it did: “wages fell.” (Reed, n.d., p. 43) passes as checked. Nothing is asked, and the only sign is
  "p. 42 (blank)" in the preview. It happens at the last mark and at any before a jump, and carries on
  through the unmarked pages after it. So in
  `[p. 41] / 41 THE FENS / Rents rose. / [p. 58] / ␌58 THE FENS / Wages fell. / ␌59 THE FENS / Tithes too.`,
  "Wages fell." is cited as p. 59, though its mark and its header both say 58.

**5. In double-spaced text, a negation goes unwarned if its sentence begins near a line's end.**

- Input: `[p. 41] / The vote was held in May. No // Englishman would serve the king.` Clip "Englishman" to
  "king."
- Right answer: "To check: Removes “No”", as it gives without the blank line. SPEC.md says that removing a
  listed negation always warns. README.md says that a blank line ends a sentence only after a stop or a
  heading, "since the text may be double-spaced", and the last word of a line of prose is no heading.
- What it did: “Englishman would serve the king.” passes as checked, and "No" isn't in the passage.
  Clipping again doesn't help, since no change came between.

These end the same way:

| Text | Clip |
|-|-|
| `[p. 41] / The vote was held in May. Nobody in the // House of Commons believed the king.` | "House" to "king." |
| `[p. 41] / It is not true that the men of // [p. 42] // Ely, Wisbech and the Isle of Axholme, with the Earl of // Bedford, drained the fen.` | "Bedford," to "fen." |
| `[p. 41] / 他说这些土地并不 // 属于国王。`, with "不" listed | The second line |

**6. A year or a section's number is taken for the page's, and nothing is asked.** The preview does show
the wrong number.

- Input: `Rents rose. / 41 / ␌Wages fell. / 42 / ␌1650 / Tithes rose too.` The numbers are at the foot, and
  she stopped copying before the last page's. Clip "Tithes" to "too."
- Right answer: p. 43, or the question "p. 43 or 1650", which it does ask when 41 and 42 are in headers.
  README.md says that an unmarked page is counted unless other pages bear out its number, and that she's
  asked about a rival on its first line.
- What it did: “Tithes rose too.” (Reed, n.d., p. 1650) passes as checked. So does “Wages fell. … Tithes
  rose too.” (pp. 42–1650), with the heading skipped unasked and an ellipsis for pages that aren't missing.

An author's line that begins with "--" or "==" does this too, and is gone from the reading. README.md names
no mark but those "such as `[p. 41]`", and says that nothing else becomes a break.

| Text | Clip | Right | What passes as checked |
|-|-|-|-|
| `[p. 41] / “The fen is ours.” / --1650 / Wages fell.`, or with `== 1650 ==` | "Wages" to "fell." | p. 41 | p. 1650 |
| `Rents rose. / --- II --- / Wages fell. / ␌Tithes too.`, with *First page* 41 | All of it | pp. 41–42 | pp. 41–43, with no ellipsis for "II" |
| `41 THE FENS / Rents rose. / ␌42 THE FENS / Wages fell. / --- 2 --- / Tithes too. / ␌43 THE FENS / Eels swam.`, picking 43 when asked | "Wages" to "too." | p. 42 | pp. 1–2 |

**7. Skipping a footer takes the first word off a saved quotation.**

- Input: `[p. 41] / Monck called the scheme un- / Copyright 1998 Fen Press. / [p. 42] / lawful and cruel.`
  Clip "lawful" to "cruel." Then press *skip* beside the copyright line.
- Right answer: “unlawful and cruel.” (pp. 41–42), with a mend to approve. README.md says that if a clip's
  first word is later joined to a piece before it, the clip has the whole word.
- What it did: “and cruel.” (Reed, n.d., p. 42) passes as checked, and the quotation needn't be open when
  it changes. README.md's own example, "can-" and "not be drained.", becomes “be drained.”, though that does
  warn.

**8. One odd line leaves every screen blank, even after a reload.** The input is unlikely, and was found by
generating texts, but it shuts her out of all her work.

- Input: with other work saved, paste `[Page break]-[p. 41]-Rents rose.`, say that the marks are page
  breaks, and add it.
- Right answer: the reading as the preview shows it, or a refusal.
- What it did: it panicked with "a word has no first half". *Clip*, *Chapters* and *Export* are then empty
  but for "Something went wrong.", so she can't open another reading or remove this one. The menu still opens.

**9. Her own ellipsis is credited to the author.** This one is small.

- Input: `[p. 41] / Rents rose. . . Wages fell. . . Monck fled.`, clipped whole. Strike from the first loose
  dot to "fell."
- Right answer: "some ellipses in original", since one of the two is her cut.
- What it did: “Rents rose. … . . Monck fled.” (Reed 41; ellipsis in original).

### For the owner to decide

These follow README.md, or it's silent on them. None is marked "To check".

- **Two works by one author get the same reference in MLA.** Reed's *The Fens* (1998) and *The Wolds* (2004)
  are both (Reed 41), so the export doesn't say which is quoted. MLA adds a short title.
- **A title above the first mark shifts every page if she also gives *First page*.** With 41 given,
  `The Drowned Commons / [p. 41] / Rents rose. / [p. 42] / Wages fell.` cites "Wages fell." as p. 43.
- **A mark that isn't understood is passed over without a word.** Words after `[End Page 41]` or `[p. 42a]`
  are still cited as p. 41.
- **A negation that a scan has spaced out doesn't warn,** as in "n o t" and "didn ’t".
- **A line-end hyphen beside punctuation isn't offered as a mend,** and gains a space, as in bug 3. It gives
  "U.S.- led" and "anti- “drainage”".
- **An addition that's typed but not yet added is lost** if she goes to another screen. A reload would ask.

### What held

- Negations written as `_not_`, `*not*` and "not¹²". A word that's typed into the list without Enter.
- Dragging a quotation while a search hides others, deleting its chapter, undoing that and reloading.
  Additions at both ends, beside cuts. Ctrl+Z in the paste dialog undid nothing behind it.
- A file that isn't UTF-8 is refused. A form feed before a mark, or between consecutive marks, is harmless.
- About 117,000 generated texts of marks, breaks, notes and odd characters, each clipped and then trimmed,
  skipped or given notes five times, outside the browser. Only panics were looked for, and bug 8's was the
  only one.
- In the released site, marking the breaks of 200,000 words took under 1 s, and a trim in a quotation of
  12,600 words took 0.3 s. A text of 100,000 words with no breaks is slow but works: 6 s to open, and about
  0.5 s for each word that the pointer crosses while selecting.
