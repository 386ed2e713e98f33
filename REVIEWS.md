# Reviews

## 2027-01-09, of 33cf731
I read the server and the page, and ran the built server with its page in Chromium. I tried:
- a stranger, a speaker and a disabled account, 48 racing saves of synonyms, and a kill and restart
- double clicks and taps, slow and offline lines, and other people's changes during a drag, an edit and typing
- odd spaces and accents, progress on an open screen, and six screens at widths from 280 to 1,000 pixels
- 60 languages and 1,000 meanings, with 26 open tabs at 60,000 words, and with up to 480,000 short words, where no query took much over 3 seconds

An unshared word sent nothing to the linguist's open screen, and I found no wrong score or count for the words as they were saved.

### Bugs
**1. A word that's being dragged changes trays by itself, and is saved in the wrong one.**
- **Input.** In a new example, open "moon". Lift marama, by keyboard or mouse, and hold it in Group 2, with mahina. Meanwhile the speaker of Fijian vula, Group 1's only word, withdraws it. Drop marama without moving it.
- **Right answer.** It's in Group 2, or nothing changes. NOTES.md says that a step puts its words "just where the linguist saw them going, or changes nothing".
- **What happened.** It was saved in Group 3, with Tahitian ʻāvaʻe, and no warning. The card stays still while the trays shift under it, so she has to notice that before she lets go. The wrong group then counts in the scores.
- **It needs no second person.** With 1.5 seconds of latency, open "house", and move vale to "New group" by keyboard. At once lift whare, take it to "Borrowed", and drop it when the first step has been answered. It was saved as Group 2, so a word that she meant as a loan is compared.

**2. Meanings that differ only in their hints are dropped without a word.**
- **Input.** In "Add meanings", enter the five lines `we; including you`, `we; not including you`, `bark; of a tree`, `bark; of a dog` and `bird`. Pacific languages have different words for those two kinds of "we", and the app's own Swadesh list tells meanings apart in this way.
- **Right answer.** All five are added, or she's told which weren't, and keeps what she typed. NOTES.md skips only "a repeated line", and none of these is repeated. Editing a meaning to match another is refused with the reason.
- **What happened.** The dialog closed with "Added 3 meanings", as a success. "we; not including you" and "bark; of a dog" were gone, so speakers are never asked for them. In a long pasted list, that count is the only sign. Columns with tabs do the same.

**3. A late step leaves a returning speaker's word in a group that the linguist never gave it.**
- **Input.** In a new example, Hina joins Tahitian and shares ahi for "fire". Lena accepts the suggestion that puts it in Group 2, and removes Hina. On a device that has just gone offline, Lena moves all of Group 2 to Group 1. On another, she lets Hina back in. The first reconnects a few seconds later, and sends its step.
- **Right answer.** Hina's word waits, as it does if the step arrives first, or the step is refused. NOTES.md says that a word "is never left in a group while the linguist regroups its meaning without seeing it".
- **What happened.** Hina's ahi stayed alone in Group 2, and doesn't wait. Tahitian ahi and Māori ahi, which Lena had put together and never parted, are now counted as not related.

### For the owner to decide
README.md or NOTES.md names the first three.
- **On a very large list, a speaker has no way to Withdraw.** With 60,000 short words and 120,000 of the longest words and notes, the results were refused with 507, well before the 480,000 that README.md gave. With 60,000 more, the forms and the grouping screens showed only "Something went wrong". Withdraw is on the form. /words/LANGUAGE_ID still opened, but only a removed speaker gets a link to it. Ordinary words won't reach this, but anyone with a link can add 8,000 for each account that they make.
- **A disabled speaker can't withdraw.** Their call got 401, their words stayed on the board, and the Languages screen showed them as an ordinary speaker, with progress.
- **A speaker who keeps every word private is "Not started",** so may be reminded about a form that they've finished. That's the open question in NOTES.md.
- **A second tap on Withdraw shares the word again.** Share takes that button's place, and asks nothing. A double click is safe, but two taps 0.45 seconds apart left the word shared.
- **A word is labeled with the wording at the time it's sent.** Hina typed raʻi for "sky", Lena reworded that to "cloud", and Hina pressed Share. Her card's heading had changed with no notice, and the word was saved as given for "cloud".
