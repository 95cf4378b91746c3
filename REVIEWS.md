# Reviews

## 2027-01-08, of 0f4732a

I tried the built page in Chromium:

- **Figures.** 806 headings from 40 drawn collections, with trims, authors and unticked texts, all matched a model of my own.
- **Trims and labels.** Trimming while typing and with ticked rows, Undo after a trim, a bulk label straight after a filter, odd senses and characters, an input method, sorts, filters and copying out.
- **Saved work.** A backup and two restores, a frozen tab, a tab left by Back, a killed browser, full label storage, and the build from before trimming.
- **Size.** Up to 2,000 texts, and up to 45 million words.

I found no wrong rate and no misplaced label. There are three bugs, all with large collections.

### Bugs

**1. Past about 16.8 million words, Back up and Restore both fail.**

- Input: open 112 different files of 150,000 words each, and press "Back up". Or press "Restore", and choose a sound backup of just the samples.
- Right: a file with all her work, or the restore's question. README.md says that Back up "downloads all your work", and gives no limit on words. The page adds, reopens and searches these texts with no warning, and a hundred-odd novels is a collection that a thesis could have.
- Seen: Back up works for 24 s, says "Something went wrong." and gives no file. Restore says the same, and never asks. The console has `RangeError: Map maximum size exceeded`. Unticking a text doesn't help. Deleting one, which leaves 16,650,000 words, lets Back up work again. So she has to delete texts, with their labels, before she can back up any of her work.

**2. A file that's refused can go unreported, so the collection lacks a text and she isn't told.**

- Input: open 60 files of about 16,000 words each, of which the 51st is in Latin-1 (`caf\xe9 light`). Half a second later, while they're being added, press Close or Escape.
- Right: the page says that this file "isn’t plain text in UTF-8", as it does if she waits. Every rate is now of a different collection from the one that she chose.
- Seen: the other 59 are added, and there's no message, either on the page or when "Your texts" is opened again.
- It also happens with the dialog open. Open 59 such files, of which the last is in Latin-1, and half a second later open one more. The list ends with 59 texts of the 60, and no message.

**3. Adding many short texts takes minutes.**

- Input: open 2,000 files of 300 to 700 words each, such as letters or articles. That's a million words.
- Right: seconds. A million words in 60 files took 3 s here, and these same 2,000 texts reopen in 1 s.
- Seen: 222 s. It took 27 s for 500 files of 2,000 words, and 60 s for 1,000 files of 200. The wait makes bug 2 likelier.

### For the owner to decide

README.md names the first five. I saw each of them.

- **Opening her files again undoes a trim's effect.** Trim Dawn at both ends, as in the ticket, and open the same three files again. Dusk and Tide aren't added, but Dawn comes back whole as "Dawn (2)". `light` goes from 7 hits in 36 words to 12 in 59, with no warning over the table, since too few lines are the same. Should the file that a trimmed text came from count as a copy?
- **A respelled edition vouches for its original.** Adding a text again with u and v swapped ("vs", "loued") turned "Mostly one text" into "No text dominates", with no warning.
- **Cut words are still in a backup,** so sharing one shares the preface or license that she cut. Yet only an earlier backup, or adding the file again without its labels, brings them back on the page.
- **An older build loses a trim.** Renaming a trimmed Dawn there made it whole again in this build too, with no notice.
- **One bulk label can outgrow storage.** After labeling 106,594 rows, the page said only that her changes "couldn't be saved on this device". It doesn't say that there are too many labels, or that Undo mends it, which it does.
- **The filter ignores accents, and a search doesn't.** Filtering for `café` keeps rows that have only `cafe`, so a bulk label reaches those too. "How it counts" says only that accents count.
- **A reload while files are being added doesn't ask.** It left 16 of 60, with no notice.
- **There's no limit on a collection's size.** At 45 million words a reload crashed the tab, in the one try that I made. In another run, a new tab opened that much three times out of three.
