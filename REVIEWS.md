# Reviews

## 2027-01-08, of 0f4732a

I tried the built page in Chromium:

- **Figures.** 806 headings from 40 drawn collections, with trims, authors and unticked texts, all matched a model of my own.
- **Trims and labels.** Trimming while typing and with ticked rows, Undo after a trim, a bulk label straight after a filter, odd senses and characters, an input method, sorts, filters and copying out.
- **Saved work.** A backup and two restores, a frozen tab, a tab left by Back, a killed browser, full label storage, and the build from before trimming.
- **Size.** Up to 2,000 texts, and up to 45 million words.

I found no wrong rate and no misplaced label. There are three bugs, all with large collections.

### Bugs

**1. Past about 16.8 million words, Back up and Restore both fail.**

- Input: open 112 different files of 150,000 words each, and press "Back up". Or press "Restore", and choose a sound backup of just the samples.
- Right: a file with all her work, or the restore's question. README.md says that Back up "downloads all your work", and gives no limit on words. The page adds, reopens and searches these texts with no warning, and a hundred-odd novels is a collection that a thesis could have.
- Seen: Back up works for 24 s, says "Something went wrong." and gives no file. Restore says the same, and never asks. The console has `RangeError: Map maximum size exceeded`. Unticking a text doesn't help. Deleting one, which leaves 16,650,000 words, lets Back up work again. So she has to delete texts, with their labels, before she can back up any of her work.

**2. A file that's refused can go unreported, so the collection lacks a text and she isn't told.**

- Input: open 60 files of about 16,000 words each, of which the 51st is in Latin-1 (`caf\xe9 light`). Half a second later, while they're being added, press Close or Escape.
- Right: the page says that this file "isn’t plain text in UTF-8", as it does if she waits. Every rate is now of a different collection from the one that she chose.
- Seen: the other 59 are added, and there's no message, either on the page or when "Your texts" is opened again.
- It also happens with the dialog open. Open 59 such files, of which the last is in Latin-1, and half a second later open one more. The list ends with 59 texts of the 60, and no message.

**3. Adding many short texts takes minutes.**

- Input: open 2,000 files of 300 to 700 words each, such as letters or articles. That's a million words.
- Right: seconds. A million words in 60 files took 3 s here, and these same 2,000 texts reopen in 1 s.
- Seen: 222 s. It took 27 s for 500 files of 2,000 words, and 60 s for 1,000 files of 200. The wait makes bug 2 likelier.

### For the owner to decide

README.md names the first five. I saw each of them.

- **Opening her files again undoes a trim's effect.** Trim Dawn at both ends, as in the ticket, and open the same three files again. Dusk and Tide aren't added, but Dawn comes back whole as "Dawn (2)". `light` goes from 7 hits in 36 words to 12 in 59, with no warning over the table, since too few lines are the same. Should the file that a trimmed text came from count as a copy?
- **A respelled edition vouches for its original.** Adding a text again with u and v swapped ("vs", "loued") turned "Mostly one text" into "No text dominates", with no warning.
- **Cut words are still in a backup,** so sharing one shares the preface or license that she cut. Yet only an earlier backup, or adding the file again without its labels, brings them back on the page.
- **An older build loses a trim.** Renaming a trimmed Dawn there made it whole again in this build too, with no notice.
- **One bulk label can outgrow storage.** After labeling 106,594 rows, the page said only that her changes "couldn't be saved on this device". It doesn't say that there are too many labels, or that Undo mends it, which it does.
- **The filter ignores accents, and a search doesn't.** Filtering for `café` keeps rows that have only `cafe`, so a bulk label reaches those too. "How it counts" says only that accents count.
- **A reload while files are being added doesn't ask.** It left 16 of 60, with no notice.
- **There's no limit on a collection's size.** At 45 million words a reload crashed the tab, in the one try that I made. In another run, a new tab opened that much three times out of three.

## 2027-01-08, second review, of dc54848

I tried the built page in Chromium, where the review above didn't look:

- **Real keys and a real mouse.** Suggestions, Escape, Ctrl+Z from fields, buttons and dialogs, a double click on a trim's button, a Shift-click past a folded group, scrolling away in mid-note, and labeling 316 rows with Enter at a phone's width.
- **Input.** A pasted novel of 500,000 words, a paste that also holds a picture, UTF-16, two byte order marks, `_italics_`, footnote marks, ligatures, and punctuation in an author's name.
- **Saved work.** Killing the browser at 18 moments just after a restore, which always left all of the old work or all of the new. Restoring one file twice, and deleting a text while another tab renames it.
- **Many short texts.** Up to 5,500, loaded from a backup, and then searched, grouped and labeled.

I found no misplaced label. There are three new bugs, and the first needs only the ticket's three texts. I didn't try the three above again, and no code has changed since.

### Bugs

**4. Correcting an author that was picked by mistake isn't saved, so the second rate and the verdict are wrong.**

- Input: add the ticket's three texts, with their authors, and search for `light`. In the list of texts, select Dusk's "Ames", type `B`, and pick the suggestion "Bell". Without leaving the field, type `Ames` over it. Press Enter, then Tab, and close the dialog.
- Right: Dusk is by Ames, since README.md says that an author is saved "on Enter or when you leave the field". The heading has 66.67 without Ames, and "Mostly one author".
- Seen: the field goes on showing "Ames", with no message, but Dusk is counted as Bell's. The heading has 160.00 without Ames, and "Leans on one author". After a reload, the figures are the same and the field says "Bell".
- It also happens with an empty field. Pick a suggestion, by mouse or by keys, and delete it again. After Enter, Tab or Close, the text still has that author. If the name was typed out and not picked, deleting it works.

**5. Searching for a word in a formula that thousands of texts share freezes the page for a minute, and so does a reload.**

- Input: 5,500 different letters of 170 words, each ending "I am, Sir, your most obedient humble servant, John Ames". That's 935,000 words. Search for `obedient`.
- Right: about a second. There are only 5,500 rows, and 65,360 rows of `the` took 1.3 s in 2,000 other texts.
- Seen: 64 s, where `light` took 0.4 s. The search is remembered, so a reload took 68 s, and she has to wait that out to search for anything else. The search took 49 s with 4,200 letters, and 4 s with 2,000.

**6. From about 1,400 texts, the strip can show the wrong spread, and then shows none.**

- Input: 1,400 short texts, of which the 501st has 30 hits of `light`, and eight others have one each. The window is 1,280 pixels wide, at one device pixel to each.
- Right: one tall bar and eight low ones, as there are with 1,200 texts. SPEC.md asks for a strip that shows a group's spread across texts.
- Seen: the tall bar is missing, so the strip shows a thin, even spread beside "Mostly one text". With 1,600 texts most of the strip is missing, and with 1,700, 1,800 or 2,000 it's blank. The rates and the verdict are right.

### For the owner to decide

I saw each of these.

- **Nothing shows that a restore is under way.** After "Replace", the old work stayed on the page and could be edited, for 25 s with 2,000 texts. A text that I pasted in that time was added, and then went without a word when the restore finished.
- **Ctrl+Z in the search box or the filter can erase a note or a sense.** Type a note and press Enter, type a letter in the filter, and press Ctrl+Z twice. The note is emptied, the bar doesn't say "Undone", and Redo is off. It's Undo that brings the note back.
- **The filter can't find a phrase.** `light-house` keeps no rows, even one that reads "The light-house stood". `light house` keeps that row and also "The house had no light in it", so a bulk label reaches both.
- **A word that's broken at the end of a line gives a false hit.** "de-" and then "light" counts as `light`. "How it counts" says that hyphens split words, but a soft hyphen does it too, as in text from a PDF.
- **A UTF-16 file with no byte order mark is accepted, and each letter counts as a word.** "a light boat came in on the tide" added 25 words and no hit, which lowers the rates with no warning. With the mark, the file is refused.
- **Labeling is slow when many texts are grouped by neighbor.** With 2,000 texts, each Enter took 2 s among 9,035 rows, and 11 s among 65,360. With 60 texts it took 1.2 s among 62,734.
