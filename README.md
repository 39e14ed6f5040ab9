# Honest Quote Clipper

Clip quotations from paged readings, trim them with ellipses and brackets, and export them with page
references that match the words you kept. It's a web page with no server, and your work stays in your
browser. It's written in Stet, whose pages are experimental, and has only been tried in Chromium.

    stet run --watch    # serves it on this computer, and needs Node 22.15 or later
    stet test           # runs the tests, most of the page's in Chromium
    stet prove          # proves the claims
    stet release        # writes the site to site/dist

## Limits

- The text can't settle what's a footnote. "CO2" above a line that begins "2 years" is taken for one,
  and a note is missed if its call is. So notes and calls wait for your approval (see *Footnotes*).
  Notes that open with the rest of the previous page's have to be started by hand.
- Digits with punctuation after them, as in "rose12," or "rose12—and", aren't a possible call, and stay
  in the quotation. Nor are "*" and "†".
- An unnumbered page beside a jump is counted on from the page before. A mark settles it.
- Nothing but what's named below becomes a break, two `---` in a row make no blank page, and a page
  before page 1 is cited as "p. ?".
- A line such as "--1650" or "--- II ---" is taken for a page's mark, and a year alone at the top of an
  unnumbered page may be taken for its number. Check the preview.
- Sentences and abbreviations are read as English. An abbreviation such as "Wm." in "Wm. Dugdale" can hide a
  negation before it (see *The rules*).

## Using it

1. **Paste a reading,** or try the sample. A page break is a form feed, a line of `---`, or a mark such
   as `[p. 41]`. If the text has only its printed page numbers, the page offers to mark the breaks.
   If it has marks inside its lines, say whether they're page breaks.
   Check the preview, since the text can't be edited afterward, and pick a page's number if you're asked.
2. **Clip a passage.** Drag across it, or pick its first word and then its last. The arrow keys and
   Enter work too.
3. **Trim it.** Pick words to strike out or restore, and use *Add words* for your own. Approve any
   mended hyphen, footnotes or call, approve or restore any skipped line, and look at any
   warning. If a header was missed, press the button beside its line, and for footnotes, the one under
   their page. Ctrl+Z undoes.
4. **File it** under a chapter of your thesis, or drag it there in *Chapters*.
5. **Export** to Word, plain text, Markdown or LaTeX, cited in APA, MLA, Chicago or Harvard style.

The menu has the list of negations, which you can edit, and backups.

## The rules

The proofs follow a quotation from the lines of the pasted text to the paragraphs of the export. They
don't rule out a crash. Below, a *piece* is a word as it's printed, or half of a broken one. A *call* is a
footnote's number in the text, as in "rose.12". A quotation's *passage* is what you see when you trim it:
the words that you kept and those that are struck out. An *older* reading was saved before the rule in
question was made.

| Rule | Proved | Only tested |
|-|-|-|
| The words are the author's | Each line is on just one page, and each of its pieces is in just one word, all in order. A mend changes only hyphens and spaces. Dropping a call takes at most three characters off a piece's end | Cutting the text into lines and pieces; telling a page break or mark from the author's text; where a word is mended or joined over a mark, and how; that a call is digits; the spaces between words |
| Every omission inside a quotation shows as an ellipsis | The quotation has just the kept words, in order, with an ellipsis at each omission that has something on both sides. A jump in the page numbers is an omission. So is the step from a preface to page 1, except in an older reading. Only these get no ellipsis: a skipped line, which is one of a page's first or last three; a dropped call; footnotes that interrupt the body; and whatever interrupts a note that goes on overleaf | Finding the headers, notes and calls; that a line is skipped when you say so; marking an older quotation "Pages may be missing" |
| A quotation is marked "To check" until you approve each line that it skips | Each skipped line between its first kept word and its last, or inside either, is named until you approve it or skip it by hand. A line that's only its page's number needn't be | Telling that a line is only a number; that no other line is named; that approving a line accepts no warning |
| It's also marked until you approve its notes and answer for its calls | A page's notes are named if the quotation passes over them or comes from them, until you approve or start them. So is each call that's dropped from a kept word, until you say to drop it, and each that has the number of a note on its page, until you answer either way. A call that you keep is kept, and a page that you say has no notes has none | Where notes start, even when you pick the line; which digits are a possible call; which calls are dropped unasked; that nothing else is named |
| No quotation mixes the body with a note, or two notes, and one from a note is cited as such | Its words are all from the body, or all from what was taken for one note. The reference names that note just after the pages, in each style, and names none for the body | Which note each line is in, and its number; finding a note's opening number and the rule above it; refusing a selection |
| Saved quotations keep their words until you change them or their reading | Taking in more of a clip's sentences loses none of its passage or of your answers to its warnings, and keeps an unbroken word just if you had kept it. A reading that was saved before footnotes were found has no notes, and loses no call, until you ask for that. Changing one reading leaves the selections and trims in the others alone. A refused change changes nothing | The same for broken words and for the places of additions; that a correction gives the same words before clipping or after; that older backups read as they did; which changes are refused; keeping trims and additions when notes change |
| Every added word is in brackets | Each addition is written once, between brackets, at its place among the words and the other additions. Making one changes none at another place | That the place is the one you pressed. That an addition holds no bracket is checked as it's typed or loaded |
| The cited pages run exactly from the first kept word to the last | The reference gives the page where the first kept word starts and the page where the last one ends, in each style's form (see *Page ranges*). A shortened last page can't stand for another: "241–42" is printed for 242, and never for 342. If the reading's pages are in order, every kept word is on the cited pages. If one isn't, the quotation is marked | Working out the pages' numbers, except as below; writing Roman numerals; remarks such as "ellipsis in original" |
| Removing a listed negation always raises a warning | **Only within the passage:** each negation that's recognized there is either kept or warned of, even in a mended word, or in a skipped line or unapproved notes that interrupt it. No other word is warned of. A listed Chinese or Japanese word counts inside a run of text. Approved footnotes don't warn a quotation from the body, nor does the body warn one from a note | **That the passage has the whole sentence, after a correction too, which can fail (see below);** recognizing a negation through capitals, punctuation and hyphens, or in two halves; telling Chinese and Japanese from other scripts |
| A warning is accepted only for the wording that you saw | A trim or an addition takes back your acceptance. An acceptance that's recorded with its wording counts only while the quotation has that wording | That the wording recorded is the one shown; recording it for older work, before its reading changes |
| The export has your quotations, by chapter | Each one that has a kept word and whose reading is there is exported once, under its own chapter, with the wording and reference above. Its open warnings, its unapproved skips, notes and calls, and "Pages out of order" are marked just after it | That each is read from its own reading's text; marking an unapproved mend, and asking about one again; writing the four formats; your own notes and the list of sources |

**A negation outside the passage raises no warning, so check that the passage has the whole sentence.**
It can stop short at an abbreviation that isn't on the page's list and has a capital after it, such as
"Wm. Dugdale", or at a title's question mark. So it can after a sentence's first line that looks just like a
heading, at a missed header or footer until you skip that, and 120 words from the ones that you keep.

What the page draws, that its buttons record your answers, saving, backups and Undo are only tested. One
test prints generated sentences over pages with headers and broken words, and compares the cited result
with a plain model. One does that with footnotes and calls, and one changes the notes at random under a
trimmed quotation. One makes the same corrections before clipping and after, and compares the two. One
quotes from generated jumbles of marks and breaks, to look for a crash. That a reading which did crash
would leave the others open was only tried by hand. Another test reads generated quotations back from
Markdown and LaTeX. The Word file has been checked as a zip of well-formed XML, but not opened in Word, and
the LaTeX hasn't been typeset.

## Which page a word is on

This much is proved:

- In a new reading, a line between the marks of two consecutive pages is on the first. That's only
  tested for a row of hyphens, and where no text follows the second mark.
- A marked page isn't asked about, and nothing that you pick for another page changes its number. It has
  its mark's number, unless you gave a *First page*. If you gave one, the first page has it.
- A page whose number was only counted from the others may print a different one on its first or last
  line. You're asked about each such *rival*, if it keeps the pages rising and doesn't repeat nearby. You
  aren't asked if no page has a number to count from, or if the page also prints the counted number and
  other pages bear that out.
- A page that has a rival stays in question until you pick one of its choices, and then has that
  number. Nothing is renumbered if you've picked nothing.
- Pages are reported as going backward when they do, and only then.

These are only tested: reading a number from a line, judging whether it repeats or is borne out, counting
the other pages, passing the rivals and your picks between the dialog and the numbering, the dialogs'
refusal to go on, and the rest of these rules.

- A word between the marks of two consecutive pages is on the first of them, even after a form feed or
  a `[Page break]`. A preface's mark and `[p. 1]` don't count as consecutive, since the preface may go on.
- In a new reading, a mark and one form feed with no text between them are one break, in either order.
  Any further form feed turns another page. An older reading still turns one at a form feed after a mark.
- A mark begins its page. If the first and last marks each come just after some text, and the last ends
  its page, they may be footers. The reading can't be added until you've had them moved to the top, or
  marked its first line.
- If bracketed marks share a line with other text, the reading can't be added until you say that they're
  all page breaks, or all the author's text. As breaks they follow these same rules. A word that one
  splits stays one word, on both pages, and is only put to you as a mend if it has a hyphen there. At a
  jump, though, its halves get an ellipsis between them. Punctuation that touches a mark stays with its
  word, and a stop or a dash before a mark ends the word.
- A row of hyphens alone is a page break only if it has exactly three, isn't between such marks, and
  is in a reading with no form feeds. In a new reading, a `---` with no text between it and a mark is
  part of that mark's break, on either side. Any other row is the author's text, to strike out or skip.
- An unmarked page is counted from the others, unless the reading has no marks and other pages bear out
  its printed number. So is one that *First page* has shifted off that number. If a counted page's first
  or last line prints a rival, which is another number that would keep the pages rising, you're shown
  both, and can't add the reading until you pick one. The same goes for renumbering it in *Reading
  details*, where you can also change an answer.
- You aren't asked about a first page that you gave, or a number that repeats: one that's also on a
  neighbor's first or last line, or in the same header up to two pages away.
- Your answer is kept with the reading. Unnumbered pages count on from it, or back from it if no page
  before it has a number. Editing the text drops your answers, and one that's no longer among its
  page's choices doesn't count.
- *First page* shifts the marks too if the first page has one, or if the pages wouldn't otherwise rise.
  Otherwise a marked page has its mark's number.
- A reading can't be added if its pages go backward, or renumbered so that they start to. The same
  number may come twice in a row, and counts as a jump. In a saved reading that does go backward, a
  quotation with a word outside its cited pages is marked "Pages out of order", in the export too.
- The offer to mark the breaks names and marks the longest run of printed numbers, and every other run
  of two or more that keeps the pages rising and has its numbers in repeated headers or alone on their
  lines. It passes over a line such as "Table 2", and what look like years unless they're printed as
  the longest run's numbers are.
- A reading that was saved or backed up before these rules is still cut and numbered as it was. So its
  quotations keep their words, trims, additions and approvals, and also any wrong page. *Reading
  details* shows its questions, which you needn't answer unless you renumber it.

Some things still can't be told from the text. **A mark such as `[p. 58]`, on a line of its own where the
page begins, settles each of them.**

- Whether pages are missing beside one that prints no number. It's counted as their neighbor.
- A counted page's own number, if it isn't on the first or last line, is in the middle of a line, or is
  in one that reads like a sentence. You aren't asked about those.
- Whether marks are at the foot of their pages, if text follows the last with no break. Move them up.
- Whether a rule of exactly three hyphens is the author's. Mark its page and the next.
- Whether numbers that happen to rise with the pages, as footnotes' may, are really the pages'.
- In a text with no breaks, where a page begins if it was pasted without its neighbors, prints no
  number, or has fewer than three lines besides its number. The offer may not mark it.

## Page ranges

MLA and Chicago shorten the last page of a range that starts at 100 or more. There's no setting, so saved
quotations are cited this way too.

| Pages | MLA | Chicago | |
|-|-|-|-|
| 241 to 242 | 241–42 | 241–42 | The last two digits |
| 103 to 104 | 103–04 | 103–4 | Chicago drops a leading zero |
| 300 to 301 | 300–01 | 300–301 | Chicago writes it in full after a multiple of 100 |
| 199 to 200 | 199–200 | 199–200 | A digit that changes is never left out |
| 1296 to 1301 | 1296–301 | 1296–301 | The same |

- **A range that runs into another hundred keeps more than two digits.** Two would cite the wrong page:
  241 to 358 would read as 241–58. So it keeps them all from the first that changes, as both styles do.
- A single page, a range that starts below 100, and Roman numerals aren't shortened. Nor is an older
  reading's range that goes backward, which is marked "Pages out of order". Heed that mark, since 241
  back to 42 looks like a short range.
- A footnote's number and any remark follow the pages, as in "241–42n12".
- APA and Harvard write both pages in full. So do the reader, the questions and "To check". A search
  in *Chapters* finds the pages in either form.

## Footnotes

- **A possible call** is one to three digits, plain or raised, that end a word straight after a letter or
  closing punctuation, as in "rose.12".
- **Finding notes.** In a new reading, a page's notes start at the first line that begins with the number
  of a possible call above it, then an optional full stop, a space and text. They run to the page's end,
  apart from skipped lines. A row of hyphens or underscores just above goes with them, and is never
  quoted. Each line that begins likewise with the next number opens the next note.
- **Your say.** You can approve a page's notes, say that it has none, or start them at any line, which
  approves them. Lines before the first numbered note continue the previous page's last note. After a
  jump, or with none to continue, they're an unnumbered note.
- **A quotation from the body** passes over notes with no ellipsis, and its words are mended and its
  sentences taken in across them. Until you approve a page's notes, a quotation that passes over them or
  comes from them is marked "To check", and a listed negation in them warns any clip whose sentence they
  interrupt, even at the reading's end.
- **A call** that has the number of a note on its page is dropped with no ellipsis, unless it could finish
  a number, as in "3.5", "1,200" or "4:12". A quotation that keeps its word is marked "To check" until
  you approve that or keep the digits. One that stays only because it could finish a number, as in
  "1660.14" above a note 14, is marked too, until you say to drop it or keep it. You can drop any other
  possible call too, as endnotes need.
- **A quotation from a note** stays within that note, and leaves out its opening number. It's cited as
  "p. 41, footnote 12" in APA, "41n12" in MLA and Chicago, and "p. 41, n. 12" in Harvard. An unnumbered
  note just lacks the number. A selection with only one end in a note, or its ends in two, is refused.
- **Changes.** Your choices cover every quotation, can be undone, and outlast reloads, backups and
  renumbering. When notes change, quotations keep their trims and additions, and take in any more of
  their sentences as struck words. A change is refused, naming the quotation, if its first and last kept
  words would make a refused selection.
- **A reading that was saved before footnotes were found** has none until you start some, or press
  *Find footnotes* in its details and then *Save*. Its quotations stay as they are until then.

Where the ticket was silent:

- A skipped line neither calls a note nor opens one. Starting the notes at one restores it.
- Approving a page's notes is the same as starting them at their first line, so a line that you later
  restore below that is in them. Approving a call is the same as dropping it by hand, so it stays dropped
  if you then say that its page has no notes.
- A call is dropped for a note that opens on its page, even if the call is inside a note. Raised digits
  never finish a number, but plain ones do after "1790." or in "$.50".
- In notes that you start by hand, the first numbered one has a number that's called above it, or that
  follows the previous page's last, or that counts up to one of those. If there's none, it's the first
  line that begins with a number, unless a small letter comes next and there's a note to go on from.
- For a selection, a note's number and the rule above it count as part of that note. They can't be
  clipped alone.
- Notes that come between two of a clip's sentences warn it too, until they're approved. Those just
  before its first sentence, or after its last has ended, don't.
- Skipping or restoring a line, or renumbering, can change the notes, and so can be refused too.
- When notes change, a word that's newly joined is kept if either half was. Lines that stop being notes
  join a quotation that passed over them between two kept words, unless you had struck them. Beside a
  cut they're struck.

## Where the brief was silent

- "Chapter" means a chapter of your thesis, and not of the reading.
- A cut at either end gets no ellipsis. A cut between a kept word and your own does, so
  replacing a word gives "the law protected … [the poor]".
- A clip takes in its whole sentences, with what you didn't select struck out. So starting just after
  "It is not true that" raises a warning. It reaches 120 words past those you keep. A blank line ends a
  sentence only after a stop or a heading in title case, since the text may be double-spaced.
- Words are a heading only if they begin their line and don't interrupt a sentence, even one from the page
  before, or from a page that's missing. A heading doesn't end in a comma or a word such as "the", and isn't
  in a script that has no capitals. One that begins with a number, or has a stop inside, may warn needlessly.
- A full stop doesn't end a sentence when the next word begins with a digit, as in "Sept. 1650" or
  "approx. £300". So a sentence that does begin with a number takes in the one before, and may warn needlessly.
- A line is skipped if it has the number that its page is cited by at either end, and otherwise repeats at
  the same edge of another page, whatever its capitals or punctuation. Any other line that begins with a
  small letter or ends in a full stop is left for you, unless it's a bare page number or a publisher's
  notice. Of the rest, one with its page's number is skipped if it repeats or is in title case. Without
  the number it has to repeat, and a question or a reply has to be on a third of the pages, and at least
  three. A line with half of a word that a mark splits is left for you. An older reading skips what it did.
- A skipped line between the start of a quotation's first kept word and the end of its last is marked
  "To check" until you approve it, in older readings too, and even beside an ellipsis. Approving it is
  the same as skipping it by hand: it covers that line in every quotation, outlasts a renumbering, and
  accepts no warning. A line that's only the number that its page is cited by, such as "41" or "- 41 -",
  needs no approval. "Page 41 of 99" does, and so does a printed number that differs from the cited one.
- A negation in a skipped line raises a warning too, in case the line isn't a header. Only the three
  lines at a page's top or foot can be skipped.
- A broken word counts both joined and in halves, so removing "no-/tice" warns needlessly. One that's
  broken over two pages is cited by both. Halves that aren't mended, as in "nev- er" on one line, stay
  as they're printed, and each counts as the whole word.
- A listed word in Chinese or Japanese script counts anywhere inside a run of text, even if a line's end
  breaks it in two, though not in three. So does an English one between such characters. The run is kept
  or struck whole.
- A proposed mend is used at once. Until it's approved, it's marked "To check" in the export, as an
  open warning is. Neither stops you from exporting. You're asked again if a skipped line or a page's
  number gives the word another second half.
- If the page numbers jump, a quotation across the jump has an ellipsis there. So does one from a preface
  into page 1, since nothing says that the preface had ended. In an older reading it has none, and is
  marked "Pages may be missing", in the export too, unless a cut of yours puts an ellipsis there.
- An accepted warning opens again if a skipped line, a mend or a page's number changes the wording. If
  you change that back, it's accepted again.
- You can skip or restore a line, or renumber a page, before clipping or after. The quotation has the
  same words either way, and no fewer warnings. Its trims and additions stay, and any more of its
  sentences comes in struck out. A passage doesn't shrink when its sentence does, so a warning may stay.
- If you kept either half of a broken word, as "not" of "can-/not", the clip has the whole word for as
  long as the halves are joined. Any change that also moves the reading's footnotes makes both halves yours
  for good.
- A quotation that was saved before a rule about sentences was made keeps its wording, pages and accepted
  warnings. It takes in the rest of its sentences by today's rules, and so gets their warnings.
- Punctuation stays with its word, paragraphs are run together, and the author's quotation marks are
  left as they are. The author's own brackets and ellipses are noted in the reference.
- A reading is laid out before it's saved, so one that crashes the page isn't added. If a saved one
  can't be shown, you can still open another, or remove it in *Reading details*.
- Adding or removing a reading, or a change in another tab, clears Undo.
- The browser asks before a reload takes a pasted text, an addition, a note or a chapter's changed title
  that isn't saved yet.
- A text that the browser had no room for is tried again at each change. If one is lost, the export says
  so, and a backup still restores the rest.

With 41 readings of 480,000 words in all and 490 quotations, a trim took about 30 ms, and first opening
*Chapters* took about 1.5 s.

## The code

| In site/src | |
|-|-|
| rules/ | Clips, quotations, page numbers and ranges, and negations, with their claims |
| reading/ | From pasted text to pages, headers, footnotes, mended words and sentences, and fitting clips to those |
| exports/ | The formats |
| notebook, entry, outline, citation, backup | What's saved, and what's worked out from it |
| promises | Proofs of the rules that span several of those files |
| state/, views/, app | The vars and the views. The files above have none |

A saved clip is only read through `fitted`, in reading/fitting.stet, which gives it its sentences and
whole words as the reading has them now.

Saved clips refer to words by position. So a change to how reading/breaks.stet or reading/sheets.stet
cuts up a text would move them. Each reading records its `Cutting`, and such a change needs a new one.
Likewise, a change to which lines are skipped or which pages run on needs a new `Caution`.
A clip from a footnote records that note's first line and number, so a change to how
reading/footnotes.stet finds notes has to leave saved readings' as they are.

It uses Stet's look, icons, dialog, toasts, tabs, menus, tooltips, shortcuts, MultiSelect, uploads,
panes, sortable and undo. It leaves out diff_view, which shows struck and added words but doesn't let
you pick them, and data_table and tree_view, since the quotations are prose in flat lists that you put
in order by hand.
