# Notes

## Open questions
None.

## Rules that must always hold

### Who may see and do what
- **A visitor or a stranger** sees nothing of a list. Whoever holds an invitation sees the list's title, its introduction, its linguist's name and the invitation's language.
- **A list's linguist** writes its meanings, adds its languages, invites and removes its speakers, and groups its shared words. Only she sees who gave each shared word, its sound matches, its suggestions and its speakers' progress, and only she changes the sound matches. Nothing that she does destroys another person's words.
- **A speaker** sees the results and the shared words behind them. Only a word's speaker can add, edit, share, withdraw or delete it. To add a word, share it, or edit it while it's shared, they have to be a current speaker of its language, and its meaning has to be on the same list.
- **A removed speaker** sees only their own words and their language's name as it is now. They may still withdraw or delete those words, or edit the ones that aren't shared.
- **Staff and admins** look after accounts. That gives them no view of any list or word.

### Words
- An unshared word is seen only by its speaker. Nobody else can tell that it exists.
- A speaker can withdraw a word at any time. It's then gone from every result at once, with its note, and stays with its speaker, unshared.
- A shared word is in one group, or is borrowed, or else waits. Only the list's linguist changes which, except that a word waits once it's respelled or shared, even if it was judged before it was withdrawn.

### Grouping
- A step puts all its words just where the linguist saw them going, or changes nothing.
- A word is never left in a group while the linguist regroups its meaning without seeing it.
- Sound matches, and suggestions that she hasn't accepted, never change a group or a score.
- No suggestion depends on a word that she can't see.

### Meanings, results and progress
- Adding meanings never loses a wording or a hint without saying so.
- Two languages are compared only on meanings for which both have a shared, grouped word, so a word that's borrowed or waiting never counts.
- A meaning counts once for a pair, however many synonyms it has. It's related if any word of one language is in a group with any word of the other.
- A speaker's form puts first the blanks that would add the most comparisons, if a word for them were shared and grouped.
- A meaning counts once in a speaker's progress, however many words they give for it. Those that they've answered and those that they still have to answer add up to the meanings that are asked.

## Other rules

### Lists and meanings
- Anyone with an account may start up to 100 lists, counting examples and those that are put away, and is the linguist of those alone. They can join any number.
- Putting a list away changes only its linguist's first screen.
- Most of an example's words come already grouped, and its sound matches are "f wh h", "l r", "t k ʻ" and "v w". Any other list begins with none.
- Nothing is public, and there's no export, since a speaker couldn't withdraw a word from a file.
- A list has up to 1,000 meanings, whose wordings must differ, ignoring case.
- In "Add meanings", a line that has the wording of an earlier line, or of a meaning on the list, is refused if that meaning is set aside. Otherwise it's skipped if it has no hint or exactly the same one, and else refused, since the difference belongs in the wording. A refusal adds nothing, keeps what she typed, and names the first such line by its wording and its number as typed.
- A meaning that's set aside is neither asked for nor compared, and no word can be added or shared for it. Its words and groups return if it's brought back.
- A reworded meaning keeps its words, and their speakers and the linguist see the wording that they were given for.

### Languages and speakers
- A list has up to 60 languages, with different names. One can be deleted until someone joins it.
- A language may have several speakers, and a person, even the linguist, may speak several languages.
- Each language has one link, which the linguist sends herself. It works for anyone until she replaces it or removes one of that language's speakers.
- Removal is from one language, which the speaker can't rejoin by a link. Their shared words are out of every result until they're let back in, and then return to where they were. But if she has taken any step on a word's meaning meanwhile, even one that only fills "Borrowed", a word that was grouped waits.

### A speaker's form
- A speaker gives up to eight different words for a meaning. A word's note is shared with it, and a new note doesn't move it out of its group or "Borrowed".
- A blank is a meaning for which this speaker has no word, shared or not. It adds one comparison for each other language that has a grouped word for it, or none if the speaker's own language has one.
- Among blanks that add equally many, those that no fellow speaker has shared a word for come first, then those that more languages have shared words for, and then the list's order.
- A form shows ten blanks at a time, and reorders them as others work. A blank that the speaker has been in stays on it, with what they typed.
- A letter button types where the cursor was, in the word or its note, over anything that's selected, and typing carries on there. Reached by Tab, it types in the field that was last typed in, or else the one where the cursor was last placed by a click or a key other than Tab, and never over the whole of it. Otherwise it types in the word.
- Pressing Enter on the form saves a word unshared. Sharing takes its own button.

### Results
- The table shows each language's whole name in its row's and its column's heading, on a phone too, where a whole column of scores still fits beside the rows' names. The table may scroll sideways.
- A borrowed word counts as shared, but nowhere as waiting. The results count these words, and a pair's screen labels them. Forms and "What to ask next" treat them as they do words that wait.
- A pair's screen shows a word once if several speakers gave it with the same note and it's in the same place.
- "What to ask next" has the six missing words that would add the most comparisons.

### Each speaker's progress
- Under each speaker's name, the Languages screen shows how many of the meanings that are asked they've answered in that language, as in "9 of 14 meanings", with a bar. It adds "Not started" for none, and "Finished" for all.
- A meaning is answered while that speaker has a shared word of their own for it in that language, whether it's grouped, borrowed or waiting, and even if the meaning has since been reworded.
- Unless they've finished, the linguist can open the meanings that they still have to answer, in the list's order and as they're worded now.
- None of this is shown for a removed speaker, or while the list asks for no meanings.

### The grouping board
- In one step the linguist can move any of a board's words, or a whole tray, to a group, a new group, "Not grouped" or "Borrowed". Or she can accept one suggestion, or all that she's shown, where each new group is separate. A word with no relatives needs a group of its own.
- A step names the words that it moves, and one word of each group that they join. It's refused whole in these cases, where she counts as having seen where her own unanswered steps from that screen put their words:
  - A word that it names has been respelled, withdrawn, hidden or moved since she saw it, including into or out of "Borrowed". A word that has changed and changed back doesn't stop it.
  - The meaning has a grouped word that wasn't on her board when she made it.
  - It would take a word away from one that she didn't see in its group.
- While she holds a word, the board stays as it was when she lifted it, except that words that have left it, and suggestions that are out of date, turn blank at once. The drop is a step on that board, and a group takes it while any of its words is unchanged. A drop in its own tray isn't a step.
- A ticked word is judged as it was when she ticked it. Sending a step unticks its words, even if it's then refused.
- "Next" leads to the next other meaning that has a waiting word, going round to the top of the list.
- The side list of meanings shows which have suggestions. On a phone it's a strip above the board, and scrolls to the one that she opens.

### Sound matches and suggestions
- A list has up to 40 lines of sound matches, each with 2 to 10 sounds of 1 to 4 characters, separated by spaces. Blank lines are skipped. Anything else, or a sound that's given twice, is refused with the reason and the line's number as it was typed, and nothing is saved.
- In spellings and sounds, case and macrons are ignored, and ', ‘ and ’ are read as the ʻokina. Other accents count. A letter such as ā or é is one character however it was typed, and a macron alone isn't a sound.
- A spelling is read from the left, each time taking the longest listed sound, or else one character. Two words are alike if they have equally many pieces, and the pieces at each place are equal or on one line.
- Each set of alike waiting words on a board gets at most one suggestion. It gets none if they're alike to a borrowed word, or to words in several groups. Otherwise it's to join the one group that has an alike word, and the first such word on the board is shown as the reason. Otherwise it's to form a new group, if they're two or more.
