# Reviews

## 2027-01-09, at ede6fb0

I drove the built page in headless Chromium with real mouse and key events, and found three bugs.
None breaks a claim.

### Bugs, worst first

**1. After a failed save, Undo erases another tab's work for good.**

- Input: in tab A, start a book with one sheet, Meals. Open a backup that's too large for the
  browser to keep (mine was 5.9 MB, with 800 sketched signs). A warns that it couldn't save. In tab
  B, which shows Meals, add a sheet called Bath with `DUCK WHERE`. Go back to A and press Undo.
- Right: Bath is still saved. Otherwise neither tab can undo the other's work, and losing it without
  a word is wrong for any owner.
- Seen: A never shows Bath, and its Undo stays enabled. Pressing it saves a book with only Meals, and
  the warning goes. Bath vanishes from B too, whose Undo and Redo are disabled, and a reload doesn't
  bring it back.
- An ordinary edit that fails because storage is full leads to the same loss. There, once B had
  saved, none of A's edits was saved even after room was freed, but its Undo was.

**2. The keyboard's undo and redo put one sheet's title into another's.**

- Input: press Start our own book and type `Meals`. Press New sheet and type `Bath`. Open Meals,
  click in its title, and press Ctrl+Z and then Ctrl+Shift+Z or Ctrl+Y.
- Right: the titles are Meals and Bath. An undo and a redo should cancel out, and what was typed for
  one sheet doesn't belong on another.
- Seen: Ctrl+Z does nothing, and the redo renames Meals to `MealsBathBath`, which is saved and
  outlasts a reload. Staying on Bath, Ctrl+Z twice and Ctrl+Shift+Z once renames it `MealsMeals`.
  The Undo button puts the title back.

**3. A German or Turkish label in other capitals becomes a second sign.**

- Input: type `KIZ FUSS`, and mark both learned. Then type `kız Fuß`, which are the same words.
- Right: two signs and no reminder. README.md says that labels match whatever their capitals, and
  SPEC.md gives extra help only for signs that aren't learned.
- Seen: four signs, and `kız` and `Fuß` each print a "New sign" box. Renaming `kız` to `KIZ` is
  refused, since another sign has that label. `iyi` and `İYİ` are two signs as well, and so are the
  Greek `νερό` and `ΝΕΡΟ`, whose capitals are written with no accent.

### For the owner to decide

README.md names the first three as limits. I saw each of these happen.

- **Should other punctuation be dropped from a typed word?** With the plain sign learned, each of
  `¿LECHE?`, `牛乳？`, `حليب؟`, `"MILK"`, `MILK;` and `A.M.?` makes a new sign with a reminder box. So a
  family that types questions in Spanish, Japanese or Arabic meets this often.
- **May a long hyphenated label spill onto more paper?** Six phrases of the learned signs
  `GRANDMOTHER-GRANDFATHER-TOGETHER GO`, with small cards, say "Print 1 page" and take two on US
  Letter. Sixteen say 3 and take 5. A4 had room for both.
- **How little may count as a clue?** A reminder box whose note is only U+200E, and a strip card whose
  sketch is one stray dot, both lose their labels on the practice sheet. Nobody could fill them in.
- **Should a double click on Delete this sheet delete two sheets?** It does, without asking. Two
  Undos bring them back, but not after a reload.
- **Should the editor and the paper number phrases alike?** Below a phrase with no cards, the
  editor's phrase 3 prints as 2.
- **Should a note keep its line breaks?** Steps that are typed on separate lines print run together.
- **Should Redo open the sheet that it changes?** Remove a phrase, open another sheet, and press Undo
  and Redo. The phrase goes again while the other sheet is showing.

### What held

- 120 random books of three sheets, with unticked phrases, review phrases, overlapping cues, long
  notes and several scripts. The last sheet's two versions, 974 pages in all, came to just as many
  PDF pages as the preview had, on A4 and US Letter. On the full sheet, its own cards were in order
  and under their own bars.
- Dragging a card into a cue or toward another phrase, a stroke that leaves the pad, Enter while the
  pointer is over a suggestion, and 1,000 labels pasted at once.
- Each character below U+3080, alone and in a label, typed and then read back from the saved text.
- A second tab beside one that was frozen or came back by Back, full storage in one tab, a killed
  browser, a backup that was cut short, and one with a byte order mark.
- Books of 100 sheets with many sketches. A keystroke took about 80 ms at 1 MB, and 260 ms at 3.9 MB.
- In a scratch copy, `stet prove` refused both an edit that leaves no sheet and a new way to save.
