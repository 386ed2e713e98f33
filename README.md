# Words From Each Island

A word list for speakers of related Pacific languages. A linguist writes a list of meanings, and sends a link to each language's speakers. They give their words, and choose whether to share each one. She sees how many meanings each speaker has shared a word for, and which are left. She groups those that share an ancestor, many at a time, with suggestions from the sounds that she says correspond, and sets loanwords apart. The app shows how many meanings each pair of languages has related words for, and puts first on each speaker's form the blanks that would add the most comparisons.

It's written in Stet, and starts with no settings. Create an account, with the code that the server prints, and press "Try an example", of which you're the linguist and every speaker. The tests and `stet run --watch` need Node 22.15 or later, and test/largest.py needs Python 3.9.

    stet run --watch    # serves it at http://127.0.0.1:8081, and shows each change that you save
    stet test           # checks the code and runs its tests
    stet accept         # records the stored types, before the first release and after they change
    stet release        # writes a release of the server, with the page in it, to out/

## What's proved, and what's tested
NOTES.md has the rules. The proofs are about the server, and trust its store and its sign-in. Three things are only tested for all of them: that the page shows and sends the right things, that a call finishes within the server's limits on time and memory, and, unless it's said below, that a valid change is accepted.

**Proved for every change that the app saves,** even by code that's added later, and also checked at each save:
- Only its speaker can add, change, share, withdraw or delete a word. Only a current speaker can share one, for a meaning on their list, or edit it while it's shared.
- Only a list's linguist can change the list or its sound matches, remove its speakers, or put a word in a group or in "Borrowed". Only she can take a shared word out of either, unless its speaker respells, withdraws or deletes it.
- A word that has just been respelled or shared is neither grouped nor borrowed. The exception is a word that's added along with its meaning, as the example's are, which may come grouped.
- Nobody starts more than 100 lists.
- No list, meaning or speaker's place in a language is deleted or moved to another list, and nor is a language that someone has joined.

Data that was saved some other way, as by an older release, isn't checked against these.

**Proved for the server's calls as they are today.** A new call needs claims of its own.
- **Scores.** The table has every pair of the list's languages. A pair is compared on just the meanings that aren't set aside and for which current speakers of both have a shared, grouped word. Such a meaning is related if two of those words, one from each language, are in one group. Each meaning counts once, and a borrowed word never counts. A pair's screen has that score, the right verdict on each line, and no word that isn't being shared. That it leaves out no line or word is only tested.
- **Meanings.** If adding lines succeeds, speakers are then asked for each line's wording, ignoring case, with its hint if it gave one. No meaning that was on the list has changed. How a line is split into its wording and its hint, and which line a refusal names, are only tested.
- **Forms.** A current speaker's form has each meaning that's asked and that they have no word for, once, with how many comparisons it would add, most first. The order of ties and the names of the other languages are only tested.
- **Grouping.** A step, which is one move or several on a board, names some words and where they're to go. It's saved only if each of them is still spelled and placed as the page says the linguist saw it. They then all go just where the step says, and each new group has no other word. No other word changes, except that removed speakers' words for that meaning leave their groups. A step also says which words her board had, and in which groups. However late it arrives, it's never saved with a word for that meaning left in a group unless her board had that word, or if it takes a word away from one that she didn't see in its group. That the page's step says what she saw and did, even if the board changes during a drag, is only tested.
- **Suggestions.** A board has just the shared words of current speakers, and its suggestions follow from those words and the list's sound matches alone. Each moves one set of alike words to where NOTES.md says, and no set that should get one is left out. None moves a word that's grouped or borrowed. Saving sound matches changes no group or score. Which words are alike, which of a group's alike words is shown as the reason, that no suggestion comes twice, and the marks in the side list are only tested.
- **Progress.** The linguist is sent every speaker of each language. Each that isn't removed has a count, unless the list asks for no meanings. It's the number of meanings that this speaker has shared a word for in that language, out of all that are asked. Each counts once, and those that are set aside count in neither number. Those still to answer are just the rest, each once and as it's worded now, so the two add up. A removed speaker has no count and none to answer. The speakers' names, and that the meanings come in the list's order, are only tested.
- **Who may read.** A list's results and summary go only to its linguist and current speakers. Only its linguist can open the Meanings, Languages and Groups screens, which have the invitation links, the speakers' names and progress, and the sound matches. Accepting an invitation adds only that person to only that language, and never undoes a removal. It isn't proved that there's no other way to join a language.
- **Sharing.** Sharing a saved word shares just that word, with the spelling and note that its speaker saw. A speaker's call to withdraw one of their words, or all in a language, is always accepted. Those words are then no longer shared, their speaker still has them, and no other word has been shared or withdrawn.
- **Unshared words.** Someone else's unshared words make no difference to the reply, or the refusal, when you read anything about a list, or add, edit, share, withdraw or delete a word (src/privacy.stet). For other changes, and the calls about accounts, that's only tested. Adding, editing or deleting an unshared word changes none of the app's other data. Just one function in the program can read unshared words, and it opens only those of the user that it's given.

**Only tested:**
- That no other call's reply reveals an unshared word, that a speaker can't tell who gave a shared one, and that removed speakers, admins and strangers learn nothing of the work on a list, apart from the name of a removed speaker's own language. src/privacy.tests plays each scene with and without its secret, and compares the replies. It leaves out how long they take.
- The names and notes on the grouping board, the totals above the table, the widest gaps, the screen of a speaker's own words, and that valid changes are accepted. src/model.tests compares these with a plain list of words, over generated steps.
- Which late steps are still accepted (src/late_steps.tests), where a dragged word lands (src/dragging.tests), where a letter button types (src/letters.tests), and that languages' names are whole in the table (src/layout.tests). Each draws its cases, though the last three draw few, and are tried in no browser but Chromium.
- Which words are alike. src/sounds.tests compares that with reading two words piece by piece.
- Speed. test/largest.py fills the built server with the most words that a speaker can give in a language, 1,500 lists for one speaker, and a board of 480 words, and holds the costliest calls to 2 seconds of CPU. slow/full_list.sh, which is run by hand, does that for the results, the speakers' progress and the grouping screens of 60 languages, 1,000 meanings and 40 lines of sound matches. Suggestions aren't saved, so the side list reads every unfinished meaning's words each time, which takes 0.1 seconds for 60,000 short words, and 0.4 for the longest. Progress isn't saved either, and counting it for 60,000 words takes under 0.1 seconds, or 0.3 for 120,000 of the longest. Neither script tries many speakers or open tabs at once. A list works with 480,000 short words. But with 60,000 short words and 120,000 of the longest words and notes, its results are refused, since they need more than a request's 256 MB. With 60,000 more of the longest, so are the grouping screens and the forms, where speakers withdraw their words. A speaker's unshared words in a language are one row, which is saved whole at each change, and can reach about 14 MB.
- Everything else, such as the other limits, accounts, crashes, races and all of the page.

Whoever runs the server can read every word from its disk and its backups.

## Known limits
- A pair's search finds meanings, but not words.
- A click outside a dialog throws away what's typed in it.
- Words that are typed on a form and not yet saved are lost on leaving or reloading it, with no warning first.
- A second tap on Withdraw, half a second later, shares the word again.
- If a meaning is reworded while a word for it is being typed, the word is saved as given for the new wording.
- A speaker who keeps every word private shows as "Not started".
- Two speakers with one name look the same to the linguist, and nobody who has joined can change their name.
- A removed speaker's open form doesn't say that they've been removed, or come back when they're let back in.
- A disabled speaker can't withdraw their words.
- On a list that's too large for its forms to open (see "Speed"), a speaker has no link to a screen with Withdraw.

## Where things are
- src/ is the server. Start with state.stet and rules.stet for the data, access.stet for who may see what, and comparison.stet for the arithmetic. groups.stet has the linguist's steps, sounds.stet says which words are alike, and suggestions.stet what follows from that. progress.stet says how far each speaker has got. terms.stet defines the terms that the claims use, and src/proofs/ has their lemmas.
- site/ is the page, which starts in site/src/app.stet. It uses Stet's data tables, sortable board, dialogs, menus, tabs, toasts and tooltips. It leaves out extra/panes, since the one side list needs no resizing, and widgets/shortcuts, since the board and the menus have their own keys. Words are chosen with plain checkboxes, since the sortable board moves one at a time. A speaker's progress uses the browser's own `<progress>` and `<details>`.
- The .tests files are the tests. `stet test --scripts` also starts the built server, opens its page in Chromium, and runs test/largest.py.
- Anyone can join, with a code that's mailed to their address, unless share/joining.stet says otherwise. Invitations and forgotten passwords go by mail too, so nobody learns another's password. `stet run` prints the mail.
- Admins give roles, and can demote or disable each other. Staff can invite members and disable them.
- package.stet limits what the server and the page can access.
- AGENTS.md has instructions for coding agents, and names the guides to read.

## Putting it online
Stet's pages are experimental, and `stet doc KNOWN.pages` lists their known bugs.

For a hosting service, run `stet release --verify --target x86_64-linux-gnu` and then `stet deploy docker`, which adds a Dockerfile and out/backup. Ship everything in out/, and give it these settings. `stet doc DEPLOY BACKUPS` has the rest.
- HOST=0.0.0.0 serves other machines, and PORT is 8080 by default. HOSTS lists the names that people call it by, separated by commas, such as notes.example.com or a router's nas.lan or nas.fritz.box. The server refuses any other, apart from an address or a local name such as localhost.
- STET_BEHIND_PROXY=https says that a proxy in front of it handles TLS. With no proxy, as on a local network, set it to `none`. Passwords and cookies then travel unencrypted.
- DATA is the folder that it saves in, which has to be on a disk that lasts. After the first start, set DATA_THERE=1, so that it won't start empty if that disk is missing. Back it up with `out/backup --from FOLDER --to NEW_FOLDER`, and never with cp.
- ADMIN_EMAIL and ADMIN_PASSWORD add an admin. Use an address that's yours, since its mail can reset the password. If no admin can sign in, a new address adds another.
- SMTP is the mail relay's HOST:PORT, and SMTP_LOGIN is user:password@HOST if it needs a login. MAIL_FROM is the sender's address, and SITE_URL is where a mail's links lead.

A release with borrowed words and sound matches opens older data, but an older release won't start on what it has saved. So back up before you upgrade.

Two things to know before people join:
- **A public server should take accounts by invitation.** Set `anyone_may_join` to false in share/joining.stet before you build it. One account can fill 100 lists, and nobody can delete what it stores.
- **Disabling an account leaves its words in use,** and its owner can no longer sign in to withdraw them. Only a list's linguist can take them out, by removing that speaker, and the app doesn't tell her.
