# Reviews
Each is as it was written. README.md's "Known limits" lists the findings that still stand, and the rest have been fixed.

## 2027-01-09, of 33cf731
I read the server and the page, and ran the built server with its page in Chromium. I tried:
- a stranger, a speaker and a disabled account, 48 racing saves of synonyms, and a kill and restart
- double clicks and taps, slow and offline lines, and other people's changes during a drag, an edit and typing
- odd spaces and accents, progress on an open screen, and six screens at widths from 280 to 1,000 pixels
- 60 languages and 1,000 meanings, with 26 open tabs at 60,000 words, and with up to 480,000 short words, where no query took much over 3 seconds

An unshared word sent nothing to the linguist's open screen, and I found no wrong score or count for the words as they were saved.

### Bugs
**1. A word that's being dragged changes trays by itself, and is saved in the wrong one.**
- **Input.** In a new example, open "moon". Lift marama, by keyboard or mouse, and hold it in Group 2, with mahina. Meanwhile the speaker of Fijian vula, Group 1's only word, withdraws it. Drop marama without moving it.
- **Right answer.** It's in Group 2, or nothing changes. NOTES.md says that a step puts its words "just where the linguist saw them going, or changes nothing".
- **What happened.** It was saved in Group 3, with Tahitian ʻāvaʻe, and no warning. The card stays still while the trays shift under it, so she has to notice that before she lets go. The wrong group then counts in the scores.
- **It needs no second person.** With 1.5 seconds of latency, open "house", and move vale to "New group" by keyboard. At once lift whare, take it to "Borrowed", and drop it when the first step has been answered. It was saved as Group 2, so a word that she meant as a loan is compared.

**2. Meanings that differ only in their hints are dropped without a word.**
- **Input.** In "Add meanings", enter the five lines `we; including you`, `we; not including you`, `bark; of a tree`, `bark; of a dog` and `bird`. Pacific languages have different words for those two kinds of "we", and the app's own Swadesh list tells meanings apart in this way.
- **Right answer.** All five are added, or she's told which weren't, and keeps what she typed. NOTES.md skips only "a repeated line", and none of these is repeated. Editing a meaning to match another is refused with the reason.
- **What happened.** The dialog closed with "Added 3 meanings", as a success. "we; not including you" and "bark; of a dog" were gone, so speakers are never asked for them. In a long pasted list, that count is the only sign. Columns with tabs do the same.

**3. A late step leaves a returning speaker's word in a group that the linguist never gave it.**
- **Input.** In a new example, Hina joins Tahitian and shares ahi for "fire". Lena accepts the suggestion that puts it in Group 2, and removes Hina. On a device that has just gone offline, Lena moves all of Group 2 to Group 1. On another, she lets Hina back in. The first reconnects a few seconds later, and sends its step.
- **Right answer.** Hina's word waits, as it does if the step arrives first, or the step is refused. NOTES.md says that a word "is never left in a group while the linguist regroups its meaning without seeing it".
- **What happened.** Hina's ahi stayed alone in Group 2, and doesn't wait. Tahitian ahi and Māori ahi, which Lena had put together and never parted, are now counted as not related.

### For the owner to decide
README.md or NOTES.md names the first three.
- **On a very large list, a speaker has no way to Withdraw.** With 60,000 short words and 120,000 of the longest words and notes, the results were refused with 507, well before the 480,000 that README.md gave. With 60,000 more, the forms and the grouping screens showed only "Something went wrong". Withdraw is on the form. /words/LANGUAGE_ID still opened, but only a removed speaker gets a link to it. Ordinary words won't reach this, but anyone with a link can add 8,000 for each account that they make.
- **A disabled speaker can't withdraw.** Their call got 401, their words stayed on the board, and the Languages screen showed them as an ordinary speaker, with progress.
- **A speaker who keeps every word private is "Not started",** so may be reminded about a form that they've finished. That's the open question in NOTES.md.
- **A second tap on Withdraw shares the word again.** Share takes that button's place, and asks nothing. A double click is safe, but two taps 0.45 seconds apart left the word shared.
- **A word is labeled with the wording at the time it's sent.** Hina typed raʻi for "sky", Lena reworded that to "cloud", and Hina pressed Share. Her card's heading had changed with no notice, and the word was saved as given for "cloud".

## 2027-01-09, of bc731e3
The code is the same as in the review above, so its three bugs are still open. I looked elsewhere, on the built server and in Chromium:
- a speaker's form, with typing during a slow save, a 40-second outage, a restart, Back and a reload
- dialogs, the tables' search and pages, lines pasted from a spreadsheet, and long names
- a shared phone: what it stores, Back after signing out, and a session that ends under an open dialog
- joining by a link, joining while invited, and a save that's repeated after its word is deleted
- about 700 random calls by five people, three at a time, with three kills. Eight screens stayed open, and always matched a fresh load
- the page at 60 languages and 1,000 meanings, with 480 words in 240 groups, and with all 60 "Still to answer" lists open
- an upgrade from 6d35922, which kept the words and scores. Going back after a word was borrowed, and starting on a journal that was cut short, were both refused with the reason

I found no leak of an unshared word, and no wrong score. I didn't try out/backup, a proxy or a real mail relay.

### Bugs
**1. A letter button that's pressed while typing a note changes the word instead.**
- **Input.** In a new example, Hina joins Tahitian, and types auahi for "fire". In the note she types `from Ra`, presses the ʻ button, types `iatea`, and presses Share. On a phone, those buttons are right under the note.
- **Right answer.** The word is auahi, and its note is "from Raʻiatea". The buttons are there for letters that a keyboard lacks, and a note needs them for any name or word in her language.
- **What happened.** The ʻ and all that she typed after it went on the end of the word. She shared "auahiʻiatea", with the note "from Ra".
- **"Edit your word" does the same.** Adding that note to a shared, grouped raʻi saved it as "raʻiʻiatea". That counts as a respelling, so the word also lost its group.

**2. The table of results cuts off the languages' names, so that different ones look the same.**
- **Input.** Add Cook Islands Māori (Rarotonga), Cook Islands Māori (Aitutaki), Cook Islands Māori (Mangaia) and seven other languages, with no places. Open Results at 1,200 pixels wide. A name may have 40 characters, and these have at most 30.
- **Right answer.** She can read which two languages each score is for. That's the app's main result.
- **What happened.** Three columns are each headed "Cook Islands Māori", with no sign that they're cut, and three rows are each "Cook Island…". Even Kapingamarangi's row is cut. Hovering shows nothing, and a screen of 1,920 pixels has the same widths, so she has to open a pair to learn which it is. On a phone, three languages are enough.

**3. A pair's search finds none of its words.**
- **Input.** In a new example, open Tongan and Tahitian from Results, and search for `mata`.
- **Right answer.** The line for "eye", which shows mata in both languages. The same box on a speaker's "Given" tab finds words.
- **What happened.** "No results. Try other words, or fewer filters." Nor are vai and pape found, though "water" is. On a list with many pages, she would conclude that nobody has shared that word.

### For the owner to decide
- **One click outside a dialog throws away what's typed in it.** That happened in "Add meanings" and "Sound matches", with no question or notice. "Add meanings" was empty when it was opened again, and it may hold a whole list that was typed by hand.
- **Words that are typed in several blanks, and not yet saved, are easily lost.** After Results and then Back, or a visit to another language's form, the blanks were empty. A notice quoted the text, but not the meanings that it was for. After a reload there was no notice. Keeping it off the device is deliberate, but nothing warns her before she leaves.
- **Two speakers with one name look the same to the linguist.** Someone joined Samoan by its link as "Lena", and the Languages screen showed two Lenas, told apart only by their progress. If a link leaks, she can't be sure whom to remove. Nobody who has joined can change their name.
- **Adding a meaning that's set aside doesn't bring it back, or say so.** With "sky" set aside, the lines `sky` and `bird` added one meaning, and "sky" still wasn't asked.
- **A removed speaker's open form doesn't say what has happened.** It becomes "That isn't part of any word list that you're on", and still said so 15 seconds after she was let back in.
