# Notes

## Open questions
- **Who is a linguist?** The brief doesn't say who appoints her. Anyone with an account may start a list, and is the linguist of that list alone.
- **Is a word with no relatives "grouped"?** It is once the linguist puts it in a group of its own. Until then it counts in no comparison, so work that she hasn't done never makes two languages look unrelated.
- **Who may read a shared word?** The list's linguist and its speakers, so that those who give words can check the results. Nothing is public.
- **May the linguist download the words?** There's no export, since a speaker couldn't withdraw a word from a file. Nothing stops a reader from copying what's on the screen, and the form says so.
- **Should a disabled account's words stay in use?** They do, and their speaker can't sign in to withdraw them. Only the linguist can take them out, by removing the speaker, and she isn't told. The alternative is that disabling an account hides its words, which lets staff change a list's results.
- **Who answers for the server's room?** Anyone may join. One account can start only 100 lists, a limit that the brief doesn't give, but it can fill those, and nobody can delete what it stores. On a public server, the alternatives are accounts by invitation (share/joining.stet), or a way for an admin to erase an account's lists.
- **May a removed speaker see their language's new name?** They do, since it's the heading over their own words. The alternative is to save the name as it was when they were removed.

## Rules that must always hold

### Who may see and do what
- **A visitor or a stranger** sees nothing of a list. Whoever holds an invitation sees the list's title, its introduction, its linguist's name and the invitation's language.
- **A list's linguist** writes its meanings, adds its languages, invites and removes its speakers, and groups its shared words. She sees who gave each shared word.
- **A speaker** gives words in the languages that they were invited for, and may edit, share, withdraw or delete their own at any time. They see the results and the shared words behind them, but not who gave those.
- **A removed speaker** sees only their own words and their language's name, and may still withdraw or delete them, or edit those that aren't shared.
- **Staff and admins** look after accounts. That gives them no view of any list or word.

### Words
- An unshared word is seen only by its speaker. Nobody else can tell that it exists.
- Only its speaker can add, change, share, withdraw or delete a word.
- A word can be shared, or edited while it's shared, only by a current speaker of its language, for a meaning on the same list.
- A withdrawn word is gone from every result at once.
- Only the list's linguist puts a word in a group or takes it out, except that a word that its speaker has just shared or respelled is in no group.
- Nothing that the linguist does destroys another person's words.

### Results
- Two languages are compared only on meanings for which both have a shared, grouped word.
- A word is never left in a group while the linguist regroups its meaning without seeing it.
- A meaning counts once for a pair, however many synonyms it has. It's related if any word of one language is in a group with any word of the other.
- A speaker's form puts first the blanks that would add the most comparisons, if a word for them were shared and grouped.

## Other rules
- A person can start up to 100 lists, counting examples and those that are put away, and can join any number.
- A list has up to 1,000 meanings. Two that differ only in case are the same, and a repeated line is skipped.
- A meaning is set aside, and not deleted. It's then neither asked for nor compared, and its words and groups return if it's brought back.
- A list has up to 60 languages, with different names. A language may have several speakers, and a person, even the linguist, may speak several languages.
- Each language has one link, which the linguist sends herself. It works for anyone until she replaces it or removes one of that language's speakers.
- Removal is from one language. The speaker can't rejoin it by a link, and their shared words are out of every result until they're let back in. Those words then have their groups again, except for any meaning that the linguist has regrouped meanwhile.
- A speaker gives up to eight different words for a meaning. A word's note is shared and withdrawn with it.
- A withdrawn word stays with its speaker, unshared. It loses its group, so it has to be judged again if it's shared again.
- A move on the grouping board is refused if a word that it names has been respelled, withdrawn or moved since the linguist saw it.
- If a meaning is reworded, its words stay, and their speakers and the linguist see the wording that they were given for.
- A blank is a meaning for which this speaker has no word, shared or not. It adds one comparison for each other language that has a grouped word for it, or none if the speaker's own language has one.
- Among blanks that add equally many, those that no fellow speaker has shared a word for come first, then those that more languages have shared words for, and then the list's order.
- A form shows ten blanks at a time, and reorders them as others work. A blank that the speaker has been in stays on it, with what they typed.
- Pressing Enter on the form saves a word unshared. Sharing takes its own button.
- Anyone may load an example list, of which they're the linguist and every speaker. Most of its words come already grouped.
- A language can be deleted only until someone joins it.
- A list is never deleted. Its linguist can put it away, which changes only her first screen.
