# Words From Each Island

This web app compares related Pacific languages. A linguist writes a list of everyday meanings, such as "water", and sends a link to each language's speakers. They give their words, and choose whether to share each one. She groups the shared words that have a common ancestor. The app then shows how many meanings each pair of languages has related words for, and which missing words to ask for next.

## Try it
You need Stet, and Node 22.15 or later. Start the server from this folder:

    stet run --watch

1. Once it prints "Open http://127.0.0.1:8081", open that address.
2. Press "Create an account", fill in the form, and press "Join". No mail is sent, so copy the code from the terminal, under "Your code to join", and press "Join" again.
3. Press "Try an example". You're the linguist of this list, and all of its speakers. In the table, Samoan and Māori score 8 of 10: they're compared on ten meanings, and have related words for eight.
4. Open "Groups", and choose "star". Māori whetū isn't grouped yet, so it doesn't count. Press "Accept" to put it with Samoan fetū.
5. Open "Results". Samoan and Māori now score 9 of 11.

For a list of your own, press "Start a word list" on the first screen, add meanings and languages, and send out the links from "Languages".

## What's proved, and what's only tested
The proofs are about the server, and trust Stet's store and sign-in. They say nothing about the page.

These are proved for every change that the app saves, though not for data that an older release saved:
- Only a word's speaker can add, edit, share, withdraw or delete it.
- Only a list's linguist can change the list, remove its speakers, or put a word in a group or in "Borrowed".
- No list or meaning is ever deleted.

These are proved for the server's calls as they are today:
- A pair's score counts just the meanings that are asked and for which current speakers of both languages have a shared, grouped word. Each counts once, and is related if one of those words from each language is in the same group.
- A speaker can always withdraw their own words while they're signed in, and keeps them.
- Someone else's unshared words make no difference to the reply when you read about a list or change a word of your own. For other calls, that's only tested.
- Only a list's linguist and its current speakers can read its results, and only she can read its boards, links and speakers' progress.
- A step on a board is saved only if the words that it names are still as the page says she saw them, and they then go where it says. It never leaves a word for that meaning in a group unless the page says she saw that word.
- A suggestion follows from the board's words and the list's sound matches alone, and never moves a word that's grouped or borrowed. Which words are alike is only tested.
- A current speaker's form has each meaning that's asked and that they have no word for, with those that would add the most comparisons first.
- A current speaker's progress counts each meaning that's asked and that they've shared a word for, once.
- Adding meanings loses no line's wording or hint. How a line is split into those is only tested.

Everything else is only tested. That includes all of the page, in no real browser but Chromium. It also includes that other valid changes are accepted, that a speaker can't tell who gave a shared word, and how the app handles accounts, crashes and races.

Speed is only tested too. test/largest.py and slow/full_list.sh check that each of the costliest calls takes at most 2 seconds of CPU, on a board of 480 words and on a list of 60 languages, 1,000 meanings and 60,000 words. Neither tries many speakers or open tabs at once.

## Known limits
- A pair's search finds meanings, but not words.
- A click outside a dialog throws away what's typed in it.
- Words that are typed on a form and not yet saved are lost on leaving or reloading it, with no warning first.
- A second tap on Withdraw, half a second later, shares the word again.
- If a meaning is reworded while a word for it is being typed, the word is saved as given for the new wording.
- A speaker who keeps every word private shows as "Not started".
- Two speakers with one name look the same to the linguist, and nobody who has joined can change their name.
- A removed speaker's open form doesn't say that they've been removed, or come back when they're let back in.
- A disabled speaker can't withdraw their words. Those stay in use until the linguist removes that speaker, and the app doesn't tell her.
- An open "Move to…" menu can shift when the board changes.
- The focus doesn't follow a word that's dropped by keyboard.
- A tab that's open across an upgrade may need a reload.
- A speaker's unshared words in a language are saved whole at each change, and can reach about 14 MB.
- A request may use 256 MB. A list has worked with 480,000 short words, but its results were refused with 60,000 short words and 120,000 of the longest words and notes. With 60,000 more of the longest, so were its boards and forms, and a speaker then has no link to a screen with Withdraw.

## Working on it
NOTES.md has the rules, and AGENTS.md has instructions for coding agents.

    stet test --scripts   # runs the .tests files, and the scripts in test/, which need Python 3.9
    stet prove            # proves the claims
    slow/full_list.sh     # times the largest list, and is run by hand
    stet accept           # records the stored types, after they change

The server is in src/. Start with state.stet and rules.stet for the data, access.stet for who may see what, and comparison.stet for the arithmetic. A step on a board is defined in share/moves.stet, and saved by groups.stet. The claims' terms are in terms.stet and src/proofs/, and the tests' helpers are in scenes.tests.

The page starts in site/src/app.stet. It uses Stet's data tables, sortable board, dialogs, menus, tabs, toasts and tooltips. It leaves out extra/panes, since the side list needs no resizing, and widgets/shortcuts, since the board and the menus have their own keys. Words are chosen with plain checkboxes, since the sortable board moves one at a time.

## Putting it online
Stet's pages are experimental. Before you build, decide who may join. Anyone can, unless you set `anyone_may_join` to false in share/joining.stet. **A public server should take accounts by invitation,** since one account can fill 100 lists, and nobody can delete what it stores.

Run `stet release --verify --target x86_64-linux-gnu`, which writes the server to out/, and then `stet deploy docker`, which adds a Dockerfile and out/backup. Verifying and `stet deploy` need tools that not every copy of Stet has. Ship everything in out/, and give it these settings:
- HOST=0.0.0.0 serves other machines, and PORT is 8080 by default. HOSTS lists the names that people call it by, separated by commas. The server refuses any other, apart from an address or a local name such as localhost.
- STET_BEHIND_PROXY=https says that a proxy in front of it handles TLS. With no proxy, as on a local network, set it to `none`. Passwords and cookies then travel unencrypted.
- DATA is the folder that it saves in, which has to be on a disk that lasts. After the first start, set DATA_THERE=1, so that it won't start empty if that disk is missing.
- ADMIN_EMAIL and ADMIN_PASSWORD add an admin. Use an address that's yours, since its mail can reset the password. If no admin can sign in, a new address adds another. Admins give roles, and can demote or disable each other. Staff can invite members and disable them.
- SMTP is the mail relay's HOST:PORT, and SMTP_LOGIN is user:password@HOST if it needs a login. MAIL_FROM is the sender's address, and SITE_URL is where a mail's links lead. Codes for joining, invitations and forgotten passwords all go by mail.

Back up with `out/backup --from FOLDER --to NEW_FOLDER`, and never with cp. Do that before each upgrade too, since an older release may not start on what a newer one has saved. Whoever runs the server can read every word from its disk and its backups.
