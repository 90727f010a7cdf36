# Reviews

Five of the seven bugs below have been fixed. The owner has kept the other two, about capitals and
the pen in high contrast, as limits in README.md, and has left the questions as they are.

## 2027-01-09, at ede6fb0

I drove the built page in headless Chromium with real mouse and key events, and found three bugs.
None breaks a claim.

### Bugs, worst first

**1. After a failed save, Undo erases another tab's work for good.**

- Input: in tab A, start a book with one sheet, Meals. Open a backup that's too large for the
  browser to keep (mine was 5.9 MB, with 800 sketched signs). A warns that it couldn't save. In tab
  B, which shows Meals, add a sheet called Bath with `DUCK WHERE`. Go back to A and press Undo.
- Right: Bath is still saved. Otherwise neither tab can undo the other's work, and losing it without
  a word is wrong for any owner.
- Seen: A never shows Bath, and its Undo stays enabled. Pressing it saves a book with only Meals, and
  the warning goes. Bath vanishes from B too, whose Undo and Redo are disabled, and a reload doesn't
  bring it back.
- An ordinary edit that fails because storage is full leads to the same loss. There, once B had
  saved, none of A's edits was saved even after room was freed, but its Undo was.

**2. The keyboard's undo and redo put one sheet's title into another's.**

- Input: press Start our own book and type `Meals`. Press New sheet and type `Bath`. Open Meals,
  click in its title, and press Ctrl+Z and then Ctrl+Shift+Z or Ctrl+Y.
- Right: the titles are Meals and Bath. An undo and a redo should cancel out, and what was typed for
  one sheet doesn't belong on another.
- Seen: Ctrl+Z does nothing, and the redo renames Meals to `MealsBathBath`, which is saved and
  outlasts a reload. Staying on Bath, Ctrl+Z twice and Ctrl+Shift+Z once renames it `MealsMeals`.
  The Undo button puts the title back.

**3. A German or Turkish label in other capitals becomes a second sign.**

- Input: type `KIZ FUSS`, and mark both learned. Then type `kız Fuß`, which are the same words.
- Right: two signs and no reminder. README.md says that labels match whatever their capitals, and
  SPEC.md gives extra help only for signs that aren't learned.
- Seen: four signs, and `kız` and `Fuß` each print a "New sign" box. Renaming `kız` to `KIZ` is
  refused, since another sign has that label. `iyi` and `İYİ` are two signs as well, and so are the
  Greek `νερό` and `ΝΕΡΟ`, whose capitals are written with no accent.

### For the owner to decide

README.md names the first three as limits. I saw each of these happen.

- **Should other punctuation be dropped from a typed word?** With the plain sign learned, each of
  `¿LECHE?`, `牛乳？`, `حليب؟`, `"MILK"`, `MILK;` and `A.M.?` makes a new sign with a reminder box. So a
  family that types questions in Spanish, Japanese or Arabic meets this often.
- **May a long hyphenated label spill onto more paper?** Six phrases of the learned signs
  `GRANDMOTHER-GRANDFATHER-TOGETHER GO`, with small cards, say "Print 1 page" and take two on US
  Letter. Sixteen say 3 and take 5. A4 had room for both.
- **How little may count as a clue?** A reminder box whose note is only U+200E, and a strip card whose
  sketch is one stray dot, both lose their labels on the practice sheet. Nobody could fill them in.
- **Should a double click on Delete this sheet delete two sheets?** It does, without asking. Two
  Undos bring them back, but not after a reload.
- **Should the editor and the paper number phrases alike?** Below a phrase with no cards, the
  editor's phrase 3 prints as 2.
- **Should a note keep its line breaks?** Steps that are typed on separate lines print run together.
- **Should Redo open the sheet that it changes?** Remove a phrase, open another sheet, and press Undo
  and Redo. The phrase goes again while the other sheet is showing.

### What held

- 120 random books of three sheets, with unticked phrases, review phrases, overlapping cues, long
  notes and several scripts. The last sheet's two versions, 974 pages in all, came to just as many
  PDF pages as the preview had, on A4 and US Letter. On the full sheet, its own cards were in order
  and under their own bars.
- Dragging a card into a cue or toward another phrase, a stroke that leaves the pad, Enter while the
  pointer is over a suggestion, and 1,000 labels pasted at once.
- Each character below U+3080, alone and in a label, typed and then read back from the saved text.
- A second tab beside one that was frozen or came back by Back, full storage in one tab, a killed
  browser, a backup that was cut short, and one with a byte order mark.
- Books of 100 sheets with many sketches. A keystroke took about 80 ms at 1 MB, and 260 ms at 3.9 MB.
- In a scratch copy, `stet prove` refused both an edit that leaves no sheet and a new way to save.

## 2027-01-09, second review, at fed3f0a

I looked where the review above didn't: blanked cues, the order of review, the sign's dialog, touch,
input methods and high contrast. I drove the released page in headless Chromium, with phones, the
stylus and high contrast emulated, and found four more bugs. None breaks a claim. No code has changed
since the three above were found.

### Bugs, worst first

**1. On the practice sheet, two cues swap rows at a line break, and so read as covering other signs.**

- Input: in a new book, type `TODAY YOU WANT GO PARK PLAY`. Add Head nod, and then Eyebrows raised.
  Move the nod's start to WANT, and the eyebrows' end to GO. Under Practice, leave gaps for Facial
  cues. The line breaks after WANT.
- Right: one blank bar runs from TODAY to GO, and the other from WANT to PLAY. SPEC.md says that a
  cue covers exactly the same signs after any line break, and blank bars have only their rows to
  tell them apart.
- Seen: the lower bar runs from TODAY to PLAY, and the upper from WANT to GO. The page is the same,
  pixel for pixel, as that of a phrase whose cues really do cover those signs. The full sheet swaps
  the rows too, but its bars have their words.

**2. A confirmation that was left open erases the family's own book, and calls it the example.**

- Input: in tab A, mark the example's WANT as learned, press Start our own book, and leave the
  question open. In tab B, start your own book, with a sheet Meals that has `YOU WANT MILK`. Go back
  to A and press Start empty.
- Right: Meals stays, or the question says that it will go. The family only agreed to lose the
  example.
- Seen: A still says "The example goes, along with the changes you've made to it." Meals is then
  erased in both tabs. B's Undo is disabled. A's brings it back, but one letter typed in B's title
  disables that too, and the book is gone for good.

**3. A double click on a card draws on its sketch.**

- Input: in a window of 1366 by 768, start a book and type `YOU WANT MORE MILK`. Double-click the
  middle of MILK's card, and press Done.
- Right: the sign opens, and is unchanged. Nobody drew anything.
- Seen: a dot is saved in MILK's sketch, which every sheet shares. With gaps for Every sign, its
  reminder box then loses its label, and has only the dot as a clue. It happens wherever the pad
  opens over the card, as for 6 of the example's 11 signs under Our signs, and with a double tap on
  a phone.

**4. In a dark high-contrast theme, the pen can hardly be seen.**

- Input: turn on forced colors with a dark scheme, as Windows' contrast themes do. Open a sign, and
  draw with the pen.
- Right: the line shows, as arrows and hands do.
- Seen: it's #26211c on black, on the pad and on the sign's card.

### For the owner to decide

I saw each of these happen.

- **Should a stylus win over a resting hand?** If the hand touches the pad first, the stylus draws
  nothing, and the hand leaves a dot. A real tablet may filter the hand out by itself.
- **Should Undo reach further back than 100 steps?** Each stroke is a step. Delete a sheet and make
  100 strokes, and Undo can't bring the sheet back. README.md gives no limit.
- **Should the sign's dialog fit a phone better?** On a touch screen 360 wide, Clear the sketch is
  out of sight until the dialog is swiped sideways. At 390 it nearly is, and the dialog covers the
  warning that a save failed. At 667 by 340 the pad is twice the dialog's height, and a swipe to
  scroll draws a line unless it starts in the margin.
- **Should the usual keys work in that dialog?** Ctrl+Z on the pad does nothing until it's closed.
  Printing from the browser gives the dialog and a blank page in place of the example's two sheets.
  A reload loses a label that's still being typed.
- **Should the eraser take a hand by its fingers?** It says "Rub over a line, an arrow or a hand",
  but rubbing across the upper half of a flat hand's four fingers leaves it.
- **Should the preview say when gaps can't be filled in?** With no translation, Translations prints
  a gap whose answer isn't on the full sheet. Every sign turns learned signs with no meanings into
  empty boxes with no clue at all. With no cues, Facial cues prints no gap.

### What held

- Which phrases and signs have waited longest, which is only tested. On 420 sheets of 60 random
  books, both versions matched a model that I wrote from README.md, in their numbers, translations,
  sources, cards, reminders and strips. The books had repeated, empty and unticked phrases, and ones
  set to First and Never.
- Moving cards and a cue's end by touch, moving a card by tapping its handle, and dragging one
  along a row that has to scroll. Undo and changing sheets while something is lifted.
- Japanese and Korean input, with Add, a suggestion or New sheet pressed in the middle of a word.
  Ctrl+Z on a Russian keyboard.
- Two tabs typing in turn into different fields, and opening the same backup twice.
- A double click on a card's Remove button, on a cue in the menu, and on Keep this one as ours.
- Pen strokes of 900 points and eraser strokes of 600, which kept up with the pointer.
- The page count when printing from a phone.
