# Honest Quote Clipper

This web page helps a student quote from books and articles without misquoting them. You paste a text
with its page breaks, select the words that you want, and cut or add to them. The page shows each cut as
an ellipsis, puts your own words in brackets, cites just the pages that you kept words from, and warns you
when you cut a word such as "not". It then exports your quotations under the chapters of your thesis.

There's no server, and your work stays in your browser. The page is written in Stet, whose web pages are
experimental, and it has only been tried in Chromium.

## Running it

You need Stet, and Node 22.15 or later. Run these in this folder.

    stet run --watch    # serves the page at http://127.0.0.1:8080
    stet test           # runs the tests, many of them in Chromium
    stet prove          # proves the rules that are called proved below
    stet release        # writes the site to site/dist

## An example

1. Open the page, and press *Try a sample reading*.
2. On p. 42, click "ledgers" and then "survive,". The whole sentence opens beside the text, with the
   words that you didn't select struck out.
3. Click "not" in that sentence, to strike it out too. A warning appears.
4. Press *Export*. It shows this:

> “ledgers show that the scheme did … raise wages in any parish for which figures survive,” (Marsh, 1998, p. 42)
>
> To check: Removes “not”

The second line stays until you restore "not", or accept the warning by ticking *Yes, it’s a fair cut*.

## Using it

1. **Paste a reading,** which is the text that you want to quote from. It needs a break between its pages.
   The surest is a *mark*, such as `[p. 41]`, on a line of its own where the page begins. A line of `---`
   works too, and so does a *form feed*, the invisible break in a PDF's exported text. Answer any question
   about the pages, and check the preview, since the text can't be edited afterward.
2. **Clip some words.** Drag across them, or pick the first and then the last. The arrow keys and Enter
   work too. What opens is the *passage*: the words that you kept, and the rest of their sentences struck
   out. The kept words are the *quotation*, and its *reference* names their author and pages.
3. **Trim it.** Pick words to strike out or restore, and use *Add words* for an *addition* of your own.
   You're warned if you leave out a *negation*, which is a word on a list that you can edit from the menu.
   Ctrl+Z undoes.
4. **Approve what the page guessed.** Until you do, the quotation is marked "To check".
   - It *skips* a line that looks like a header or a footer. Approve that, or restore the line. If it
     missed one, press the button beside that line.
   - It *mends* a word that a hyphen breaks at a line's end. Pick the spelling.
   - It sets a page's footnotes, or *notes*, apart from the *body*, which is the rest of the text. If it
     missed them, press the button under their page.
   - It drops a *call*, which is a note's number in the text, as in "rose.12".
5. **File it** under a chapter of your thesis, or drag it there in *Chapters*. You can give it a note to
   yourself too.
6. **Export** to Word, plain text, Markdown or LaTeX, cited in APA, MLA, Chicago or Harvard style.

The menu also saves and restores backups. The *Reading details* button renumbers a reading or removes it.

## What is proved, and what is only tested

Stet has checked a proved rule for every input, though that doesn't rule out a crash. A tested rule has
only been tried on examples. The proofs follow a quotation from the lines of the pasted text to the
paragraphs of the export, and these are the main ones.

- A quotation has just the author's kept words, in order. Every omission inside it shows as an ellipsis,
  apart from skipped lines, dropped calls and notes that it passes over.
- Every word that you add is in brackets.
- The cited pages run exactly from the first kept word to the last.
- Each negation that's recognized in the passage is either kept or warned of.

The guesses that these rest on are only tested: where pages break and what their numbers are, which lines
are headers or notes, how a word is mended, and where a sentence ends. **A negation outside the passage
raises no warning, so check that the passage has the whole sentence.** [Limits](#limits) lists the known
mistakes.

What the page draws, that its buttons record your answers, saving, backups and Undo are only tested too.
Some tests generate readings and compare the quotations with a plain model, some correct a reading at
random under a quotation, and one quotes from jumbles of marks and breaks to look for a crash.

## The rules

Each subject has the rules that are proved, and then those that are only tested. They describe a reading
that's added today, and [Older readings](#older-readings) says how earlier ones differ. A *jump* is a step
between two pages whose numbers aren't consecutive. The step from a preface to page 1 is one, since the
preface may go on, and so is the same number twice.

### Quotations

These are proved.

- Each line of a reading is on just one page, and each printed word or half of one is in just one word,
  all in order.
- A quotation has an ellipsis at each omission that has something on both sides. So a cut at either end
  gets none, and replacing a word gives "the law protected … [the poor]". A jump is an omission.
- Only these are left out with no ellipsis: a skipped line, a dropped call, notes that interrupt the body,
  and whatever interrupts a note that goes on overleaf.
- Each addition is written once, between brackets, at its place among the words and the other additions.
  Making one changes none at another place.

These are only tested.

- The text is cut into lines and words, and spaced as it was printed. Punctuation stays with its word,
  paragraphs are run together, and the author's quotation marks are left as they are.
- An addition goes where you pressed. That it holds no bracket is checked as it's typed or loaded.

### Sentences and negations

These are proved.

- Each negation that's recognized in the passage is kept or warned of, and no other word is warned of.
  That includes one in a mended word, or in a skipped line or unapproved notes inside the passage.
  Approved notes don't warn a quotation from the body, nor does the body warn one from a note.
- A listed Chinese or Japanese word counts anywhere inside a run of text.
- A trim or an addition takes back your acceptance of a warning. An acceptance that's recorded with its
  wording counts only while the quotation has that wording. So a skip, a mend or a page's number can open
  it again, and changing that back closes it.

These are only tested.

- The passage takes in the rest of its sentences, up to 120 words past those that you keep. So starting
  just after "It is not true that" raises a warning.
- A full stop doesn't end a sentence when the next word begins with a digit, as in "Sept. 1650" or
  "approx. £300". So a sentence that begins with a number takes in the one before, and may warn needlessly.
- A blank line ends a sentence only after a stop or a heading, since the text may be double-spaced.
- A heading is in title case, begins its line and interrupts no sentence, even one from the page before or
  from a missing page. It doesn't end in a comma or a word such as "the", and isn't in a script that has no
  capitals. One that begins with a number, or has a stop inside, may warn needlessly.
- A negation is recognized through capitals, punctuation and hyphens. A broken word counts both joined and
  in halves, so removing "no-/tice" warns needlessly. Halves that aren't mended, as in "nev- er" on one
  line, stay as they're printed, and each counts as the whole word.
- Chinese and Japanese are told from other scripts. A listed word there counts even if a line's end breaks
  it in two, though not in three, and so does an English one between such characters. The run is kept or
  struck whole.
- The wording that's recorded with an acceptance is the one that you saw.

### Page breaks

It's proved that a line between the marks of two consecutive pages is on the first of them, even after a
form feed. That's only tested for a row of hyphens or a `[Page break]`, and where no text follows the second
mark. The rest of these are only tested.

- A mark is a line such as `[p. 41]`, `[Page 41]` or `[pg 41]`. So is one that begins with `--` or `==` and
  has just a number, with or without such a word, as in `--- 41 ---`.
- A form feed turns a page. A mark and one form feed with no text between them are one break, in either
  order, and any further form feed turns another page.
- In a reading with no form feeds, `[Page break]` is a break, and so is a row of exactly three hyphens that
  isn't between consecutive marks. Two in a row make no blank page. In any reading, a `---` with no text
  between it and a mark is part of that mark's break. Any other row of hyphens is the author's text.
- A mark begins its page. If the first and last marks each come just after some text, and the last ends
  its page, they may be footers. The reading can't be added until you've had them moved to the top, or
  marked its first line.
- If bracketed marks share a line with other text, the reading can't be added until you say that they're
  all page breaks, or all the author's text. As breaks they follow these same rules. A word that one
  splits stays one word, on both pages, and is only put to you as a mend if it has a hyphen there. At a
  jump its halves get an ellipsis between them. Punctuation that touches a mark stays with its word, and
  a stop or a dash before a mark ends the word.
- If a text has page numbers but no breaks, the page offers to mark them. It names and marks the longest
  run of numbers, and every other run of two or more that keeps the pages rising and has its numbers in
  repeated headers or alone on their lines. It passes over a line such as "Table 2", and what look like
  years unless they're printed as the longest run's numbers are.

### Page numbers

A page's number comes from its mark, from what it prints, from the *First page* that you give, or from
counting. A *rival* is another number on a counted page's first or last line. These are proved.

- A marked page isn't asked about, and nothing that you pick for another page changes its number. It has
  its mark's number, unless you gave a *First page*. If you gave one, the first page has it.
- You're asked about each rival that keeps the pages rising and doesn't repeat nearby. You aren't asked if
  no page has a number to count from, or if the page also prints the counted number and other pages bear
  that out.
- A page that has a rival stays in question until you pick one of its choices, and then has that number.
  Nothing is renumbered if you've picked nothing.
- Pages are reported as going backward when they do, and only then. If they're in order, every kept word is
  on the cited pages. A quotation that has a word outside them is marked "Pages out of order".

These are only tested, as are reading a number from a line and passing your picks on to the numbering.

- An unmarked page is counted from the others, unless the reading has no marks and other pages bear out
  its printed number. Their numbers can do that by being in step with it, or by being printed the same
  way. A page that *First page* has shifted off its printed number is counted too.
- You can't add a reading while a page is in question, or renumber it in *Reading details*, where you can
  also change an answer. Nor can you add one whose pages go backward, or renumber it so that they start to.
- You aren't asked about a first page that you gave. A number repeats nearby if it's also on a neighbor's
  first or last line, or in the same header up to two pages away.
- Your answer is kept with the reading. Unnumbered pages count on from it, or back from it if no page
  before it has a number. Editing the text drops your answers, and one that's no longer among its page's
  choices doesn't count.
- *First page* shifts the marks too if the first page has one, or if the pages wouldn't otherwise rise.
  Otherwise a marked page has its mark's number.

### Headers and footers

These are proved.

- Only a page's first or last three lines can be skipped.
- A quotation is marked with each skipped line between the start of its first kept word and the end of its
  last, even beside an ellipsis, until you approve that line or skip it by hand. A line that's only its
  page's number needs no approval.

These are only tested.

- A line is skipped if it has the number that its page is cited by at either end, and otherwise repeats at
  the same edge of another page, whatever its capitals or punctuation. Any other line that begins with a
  small letter or ends in a full stop is left for you, unless it's a bare page number or a publisher's
  notice. Of the rest, one with its page's number is skipped if it repeats or is in title case. Without
  the number it has to repeat, and a question or a reply has to be on a third of the pages, and at least
  three. A line with half of a word that a mark splits is left for you.
- A line is skipped when you say so, and approving it is the same. That covers it in every quotation,
  outlasts a renumbering, and accepts no warning.
- "41" and "- 41 -" are only the number of p. 41. "Page 41 of 99" needs approval, and so does a printed
  number that differs from the cited one. A quotation is marked with no line but those above.

### Broken words

It's proved that a mend changes only hyphens and spaces, and that a word which is broken over two pages
is cited by both. Where a word is mended or joined over a mark, and how, is only tested, and so are these.

- A proposed mend is used at once, and is marked "To check" until you approve it. You're asked again if a
  correction gives the word another second half.
- If you kept either half of a broken word, as "not" of "can-/not", the quotation has the whole word for as
  long as the halves are joined. Any change that also moves the reading's notes makes both halves yours for
  good.

### Footnotes and calls

These are proved.

- A quotation's words are all from the body, or all from what was taken for one note.
- A quotation that passes over a page's notes, or comes from them, is marked until you approve or start
  them. A page that you say has no notes has none.
- A quotation is marked with each call that's dropped from a kept word, until you say to drop it. It's also
  marked with each that has the number of a note on its page, until you answer either way. A call that you
  keep is kept, and dropping one takes at most three characters off the end of what's printed.

These are only tested, as is that no other note or call is marked.

- A possible call is one to three digits, plain or raised, that end a word straight after a letter or
  closing punctuation.
- A call is dropped unasked if a note with its number opens on its page, even if the call is inside a note.
  It stays if it could finish a number, as in "3.5", "1,200", "4:12", "1660.14" or "$.50", which raised
  digits never do. You can drop any possible call, as endnotes need. Approving a call is the same as
  dropping it by hand, so it stays dropped if you then say that its page has no notes.
- A page's notes start at the first line that begins with the number of a possible call above it, then an
  optional full stop, a space and text. They run to the page's end, apart from skipped lines. A row of
  hyphens or underscores just above goes with them, and is never quoted. Each line that begins likewise
  with the next number opens the next note. A skipped line neither calls a note nor opens one.
- You can approve a page's notes, say that it has none, or start them at any line, which approves them and
  restores that line if it was skipped. Approving them is the same as starting them at their first line,
  so a line that you later restore below that is in them.
- In notes that you start by hand, the first numbered one has a number that's called above it, or that
  follows the previous page's last, or that counts up to one of those. If there's none, it's the first
  line that begins with a number, unless a small letter comes next and there's a note to go on from.
  Lines before it continue the previous page's last note. After a jump, or with none to continue, they're
  an unnumbered note.
- Words of the body are mended, and its sentences taken in, across the notes. Until they're approved, a
  negation in them warns any passage whose sentence they interrupt, even at the reading's end, or that has
  sentences on both sides of them. Notes just before its first sentence, or after its last has ended, don't.
- A quotation from a note stays within that note, and leaves out its opening number. A selection with only
  one end in a note, or its ends in two, is refused. A note's number and the row above it count as part of
  that note, and can't be clipped alone.

### Correcting a reading after clipping

A *correction* is a skip, a restored line, a renumbering, or an answer about notes or calls. These are
proved.

- Changing one reading leaves the selections and trims in the others alone, and a refused change changes
  nothing.
- Taking in more of its sentences loses none of a passage or of your answers to its warnings, and keeps an
  unbroken word just if you had kept it.

These are only tested, as is that last rule for broken words and for the places of additions.

- A correction covers every quotation, can be undone, and outlasts reloads and backups. Your answers about
  notes and calls outlast a renumbering too.
- You can skip or restore a line, or renumber a page, before clipping or after. The quotation has the same
  words either way, and no fewer warnings, apart from the halves of a broken word when the notes also move.
- After any correction, a quotation's trims and additions stay, and any more of its sentences comes in
  struck out. Unless the notes move, a passage doesn't shrink when its sentence does, so a warning may stay.
- Lines that stop being notes join a quotation that passed over them between two kept words, unless you had
  struck them. Beside a cut they're struck.
- A change to the notes is refused, naming the quotation, if its first and last kept words would make a
  refused selection. Skipping, restoring and renumbering can change the notes, and so can be refused too.

### References and the export

These are proved.

- The reference gives the page where the first kept word starts and the page where the last one ends.
  MLA and Chicago shorten a range that starts at 100 or more, as in the table, unless it's in Roman numerals.
  APA and Harvard write both pages in full. There's no setting for this.
- A shortened last page can't stand for another. "241–42" is printed for 242, and never for 342.
- A quotation from a note names it just after the pages, and one from the body names none. That's "p. 41,
  footnote 12" in APA, "41n12" in MLA and Chicago, and "p. 41, n. 12" in Harvard. An unnumbered note just
  lacks the number.
- Each quotation that has a kept word, and whose reading is there, is exported once, under its own chapter.
  Its open warnings, its unapproved skips, notes and calls, and "Pages out of order" are marked just after it.

| Pages | MLA | Chicago | Why |
|-|-|-|-|
| 241 to 242 | 241–42 | 241–42 | Both keep the last two digits. |
| 103 to 104 | 103–04 | 103–4 | Chicago drops a leading zero. |
| 300 to 301 | 300–01 | 300–301 | Chicago writes it in full after a multiple of 100. |
| 199 to 200 | 199–200 | 199–200 | A digit that changes is never left out. |
| 1296 to 1301 | 1296–301 | 1296–301 | Both keep every digit from the first that changes. |

These are only tested.

- Roman numerals are written correctly. The pages beside the text, the questions and "To check" write
  numbers in full, and a search in *Chapters* finds a range in either form.
- The reference ends with a remark on the author's own brackets and ellipses, such as "ellipsis in original".
- Each quotation is read from its own reading's text. The export marks unapproved mends too, and has your
  notes to yourself and a list of sources. Nothing that's to check stops you from exporting.
- The four formats are written correctly. Generated quotations are read back from Markdown and LaTeX. The
  Word file has been checked as a zip of well-formed XML, but not opened in Word, and the LaTeX hasn't been
  typeset.

### Saving and Undo

None of these is proved.

- Adding or removing a reading, or a change in another tab, clears Undo.
- The browser asks before a reload takes a pasted text, an addition, a note to yourself or a chapter's
  changed title that isn't saved yet.
- A text that the browser had no room for is tried again at each change. If one is lost, the export says
  so, and a backup still restores the rest.
- A reading is cut into pages and words before it's saved, so one that crashes the page isn't added. If a
  saved one can't be shown, you can still open another, or remove it in *Reading details*. That was only
  tried by hand.

### Older readings

A reading that was saved or backed up by an earlier version is still cut, numbered and skipped as it was.
So its quotations keep their words, trims, additions and approvals, and also any wrong page. That's only
tested. Depending on its age, it may differ in these ways.

- It may break at any row of three or more hyphens, and between the marks of consecutive pages. *First
  page* may shift all of its marks.
- It may keep a `---` beside a mark, or a mark inside a line, as the author's text. It may turn a page at a
  form feed just after a mark, or join a word over a `[Page break]` that touches one.
- It may skip any line at a page's edge that has the page's number or that repeats, or miss a header that
  reads like prose. Its skipped lines need approval like any others.
- It may run from a preface into page 1 with no ellipsis. Such a quotation is marked "Pages may be missing",
  in the export too, unless a cut of yours puts an ellipsis there.
- Its pages may go backward. Such a range isn't shortened, so heed "Pages out of order", since 241 back to
  42 looks like a short range.
- It may have pages in question. *Reading details* shows them, and you needn't answer unless you renumber it.
- If it was saved before notes were looked for, it has none and loses no call until you ask, which is
  proved. To ask, start some, or press *Find footnotes* in its details and then *Save*.

Older quotations are cited by today's rules. They take in the rest of their sentences by today's rules too,
and so get those warnings, but keep their wording, pages and accepted warnings. An acceptance that was saved
without its wording has that recorded just before the reading next changes.

## Limits

Most of these pass with nothing marked "To check".

**A negation can go unwarned.**

- Sentences and abbreviations are read as English. A passage can stop short at an unlisted abbreviation that
  has a capital after it, such as "Wm. Dugdale", or at a title's question mark. So it can after a first line
  that looks just like a heading, or at a missed header or footer until you skip that.
- Nothing says that a sentence was cut off at 120 words.
- A skipped line that opens the sentence is outside the passage, so its negation doesn't warn.
- A listed Thai word isn't found inside a run of text, nor is one that a scan has spaced out, as in "n o t".

**A page's number can be wrong,** so check the preview. A mark at the top of each page settles most of these.

- A year alone at the top of an unnumbered page may be taken for its number, with nothing asked. An author's
  line such as "--1650" or "--- II ---" is taken for a mark, and is gone from the reading.
- A page that prints no number is counted as its neighbor, even beside a jump, and isn't marked as a guess.
  Nor is a page before page 1, which is cited as "p. ?".
- You aren't asked about a counted page's own number if it isn't on the first or last line, is in the middle
  of a line, or is in one that reads like a sentence. Numbers that happen to rise with the pages, as
  footnotes' may, can be taken for the pages'.
- Marks at the foot of their pages put words a page early, if text follows the last with no break. Move them
  up. An author's row of exactly three hyphens may be taken for a break, so mark its page and the next.
- A mark that isn't understood, such as `[End Page 41]` or `[p. 42a]`, is left as text without a word.
- A title above the first mark shifts every page, if you also give that mark's number as *First page*.
- The offer to mark the breaks may miss a page that was pasted without its neighbors, prints no number, or
  has fewer than three lines besides its number.

**The text can't settle what's a footnote.**

- "CO2" above a line that begins "2 years" is taken for one, until you say otherwise.
- A note whose call is missed, or the rest of one from the page before, is quoted as the body until you start
  it by hand.
- A note can be cited by another's number, if two share a line or a line of one begins with the next number.
  No control corrects that.
- Digits with punctuation after them, as in "rose12," or "rose12—and", aren't a possible call, and stay in
  the quotation. Nor are "*" and "†".

**A wording or a reference can be slightly off.**

- A line's end can add a space that the author didn't write, as in "1650– 1700", "and/ or", "rose —and", or
  between Chinese characters.
- A hyphen beside punctuation, as in "U.S.- led", isn't mended. Nor are "¬", U+2011 and U+0002, which scans
  use for hyphens. U+0002 goes into the LaTeX and Markdown files as a control character.
- If you cut into the author's spaced ". . .", your own ellipsis can be credited to the author.
- Two works by one author get the same reference in MLA, with no short title.

An addition that's typed but not yet added is lost if you go to another screen.

With 41 readings of 480,000 words in all and 490 quotations, a trim took about 30 ms, and first opening
*Chapters* took about 1.5 s.

## The code

| In site/src | What it has |
|-|-|
| rules/ | Clips, quotations, page numbers and negations, with their claims |
| reading/ | The steps from pasted text to rows, pages, headers, notes, words and sentences, and fitting clips to those |
| exports/ | The formats |
| notebook, upgrades, entry, outline, citation, backup | What's saved, and what's worked out from it |
| promises | Proofs of the rules that span several of those files |
| state/, views/, app | The vars and the views, which the files above have none of |
| texts.tests, steps.tests, fixtures/ | The tests' shared texts, their steps on the page, and older backups |

A *piece* is a word as it's printed, or half of a broken one. A *clip* is what's saved of a quotation, and
refers to pieces by position. It's only read through `fitted`, in reading/fitting.stet, which gives it its
sentences and whole words as the reading has them now.

A change to how a text is cut, numbered or skipped would move or reword saved clips, so it needs a new
edition in reading/editions.stet. A clip from a note records that note's first line and number, so a change
to how reading/footnotes.stet finds notes has to leave saved readings' as they are.

The page uses Stet's look, icons, dialog, toasts, tabs, menus, tooltips, shortcuts, MultiSelect, uploads,
panes, sortable and undo. It leaves out diff_view, which shows struck and added words but doesn't let you
pick them, and data_table and tree_view, since the quotations are prose in flat lists that you put in order
by hand.
