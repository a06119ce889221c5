# Questions for the Next Village

A conversation board for a museum bus in Rajasthan. At each stop, a village answers three questions from earlier stops, and leaves its own for the road ahead.

- **Teachers and visitors** need no account. They find their village, and see its questions' journeys on a map, with every answer. A question with no answer yet shows its place in line. The page prints for a classroom wall. These screens are in English and Hindi, though no native speaker has checked the Hindi.
- **Guides** sign in at /crew, open a stop, and type in what visitors say.
- **Curators** also approve, edit or decline each entry, join questions that ask the same thing, merge a village that was listed twice, and invite the crew. Any curator can demote or disable another.

Only a person can tell that two spellings are one place. **Until a curator merges them, under Villages, they count as two villages,** and one can be offered the other's questions.

Questions that ask the same thing can be joined into a group, from Up next or Review, and separated again in Up next. An answer to one then *reaches* the others that other villages asked at earlier stops, and shows in their journeys. A join sends back the wording that the curator saw, so a group can't outgrow a request's 2 MB. That's about 1,000 of the longest questions in Hindi.

**A place in line counts only public answers,** though a stop also counts those that are waiting for review. So the board's places can lag behind Up next until the curator has decided.

NOTES.md has the other rules.

## Starting it
It needs Node 22.15 or later.

    ADMIN_EMAIL=you@example.com ADMIN_PASSWORD=… stet run --watch

Sign in at http://127.0.0.1:8081/crew as that first curator, and invite a guide under People. `stet run` prints the mail. To check a change, run `stet prove --thorough` and `stet test --thorough --scripts`.

## What's proved
The proofs take Stet's store and sign-in at their word, and stop at the server's replies. What a screen shows of a reply is only tested.

Here, a *listing* is a row in the list of villages. Merging makes one listing a *copy* of another, and they then count as one village. If that shows an answer to be to its village's own question, the answer is *set aside*. An entry is *public* once it's approved, except for an answer that's set aside or whose question has been taken down.

**For every change that's saved,** and checked again before it's saved (src/state.stet, src/rules.stet):
- A new stop only gets approved questions from other villages, which its village hasn't answered. A declined answer counts as given, but a deleted one doesn't.
- It gets no two from one group, and none from a group in which its village has asked or answered.
- It gets the first three in line that it may have, or as many as there are. The line goes by the fewest answers that reach a question, approved or waiting, and then by the longest wait. The counting and the picking are proved too (src/brief.stet).
- A stop's questions never change, and nor does their wording. So the three rules above hold when it's opened, and a later merge, join or takedown can leave it with a question that it wouldn't get now.
- An answer is to one of its stop's questions, and is added at its village's latest stop. No answer is added to the village's own question. An entry never moves to another stop or listing.
- A new entry waits for review, whoever typed it. Only a curator approves or declines it. After that, no guide can change it, and nobody can delete it.
- Only Approve approves an entry, and no other call can press it for the curator, even one that's added later (src/main.stet). A curator's correction to a public entry or village needs no second approval, and is public at once.
- Only a curator joins or separates questions. A joined question is an approved one, and keeps its wording.
- Only a curator sets someone else's name.
- Only a curator corrects or merges a village. Nobody deletes one, or undoes a merge.
- A village isn't added or renamed to a name that its district already has. A copy's name stays taken, except for the village that it was merged into. Which spellings count as the same name is only tested.
- No village name, district, question or answer is saved without a visible character, unless it's an older entry whose wording stays as it was. Which characters count as visible is only tested.

Every change also keeps the links between rows whole. For one, an answer's question exists, and is from an earlier stop (src/links.stet). So an answer that isn't set aside always reaches its own question. When a new build starts, it checks those links in data from a backup or an earlier release, but not the rules above.

**For the crew's calls** (src/stops.stet, src/entries.stet, src/review.stet, src/villages.stet, src/groups.stet):
- Opening a stop at a listed village isn't refused, and opening it again that day gives the same stop. When India's day begins is only tested.
- A stop's screen is sent just the questions that were saved with it, in their order. That their words go with them is only tested.
- With each, it's sent the first earlier stop at which its village answered that question or another of its group, whenever there is one. An answer that's waiting or declined counts, and one that's deleted or set aside doesn't. The card's warning is only tested, with examples and on drawn tours.
- Approve approves just one entry, and only with the words and the village that the curator's page had. It changes no group.
- A merge makes one village of just the two, with their copies, and only if their names and positions are those that the curator's page had. It changes no entry, stop or listing.
- A join makes one group of just the two, and only if their members, wording and villages' names are those that the curator's page had.
- A question that's separated or taken down leaves its group, and the rest stay together. No other group changes.
- Joining and separating change no entry or stop, and make no entry public.

**For the public board's five queries** (src/board_proofs.stet, src/board.stet, src/journeys.stet, src/board_line.stet):
- Every reply or refusal depends only on the public entries, with their words, villages, stops, groups and times, and on which copies lead to those villages. That leaves out how long a reply takes, and the gaps in public ids, which show that something else was saved.
- Each approved question has a page, and so does each village with a public entry. A link to a copy gets the page of the village that it was merged into.
- On those pages, a journey has all the public answers that reach its question, and no others. None is from the question's own village, or from its own stop or an earlier one.
- Each answer is under its own village, with the question that it was given to, in the order of the bus's stops. Its date is only tested. If a village answered on two visits with no other village's answer between them, both have the earlier date.
- Each leg starts where the last one ended, and a journey's distance is their sum.
- The totals of questions, answers and kilometers are right, for the tour and for each village, given the length of each leg. An answer counts once, however many questions it reaches.
- A public question has a place in line exactly when no public answer reaches it, and every query gives it the same one.
- The places run from 1 with no gaps. They go by the longest wait, and then by which was saved first. A group's unanswered questions share the place of the first of them, and no others share one.
- Places have no effect on what a stop gets. They don't promise it either, since a stop also counts answers that are waiting, and skips what its village may not have.
- No saved data can make a query panic. That leaves out the formula for a leg's length, a total that overflows 64 bits, and the store's own limits.

## What's only checked at run time
- No change is saved that leaves an unaccepted invitation whose known sender is disabled or a guide. Recording the sender, and withdrawing an invitation that has none, are only tested.

## What's only tested
- A leg's length, against a second formula, on drawn positions and at the edges of the map.
- The board's other lists: the route, the farthest and unanswered questions, what a list of questions shows of each besides its place, the rest of a question's group, which villages are listed, and each one's visits, villages reached and answers given. Drawn tours compare these with a plain model. Paging has examples.
- The sentence that gives a place, in English, in Hindi and in print, and its estimate of how many stops away that is.
- Searching, with examples and with drawn ways of typing a name and of spacing an entry's words.
- What Up next shows, and that a stop's card names the villages that an answer would reach. Finding those villages is proved.
- That the map's names are large enough on a phone, and don't overlap, in Chromium at 390 pixels wide.
- That "Show large" and the confirmations open at their top with the longest entries, in Chromium at three sizes.
- That data from before there were groups opens as it was (test/older_data.sh), and that an invitation with no known sender works until any curator is removed (test/older_invitations.sh).
- That the list under "Next village" has each village that the box's text matches.
- That a guide is warned of the villages near a new one, and of the stop that a return visit closes.
- That the crew's lists leave out copies and show the kept name, that a copy's name finds the kept village, and that the crew's own counts leave out answers that are set aside.
- That names which differ only in capitals, spaces or invisible characters count as the same.
- Who may call what, and that those five queries are all that a visitor can read. Three scenes also compare every reply to a visitor with and without a secret: a new village, a return visit, and the answers to a question that was taken down.
- That the crew's other valid requests are accepted, and save what was typed.
- Accounts, maps and the screens, including stale screens, lost replies, crashes and people who act at the same time.

## The page's parts
It uses Stet's look, data_table, zoomable, dialog, toasts, tabs, menus, combobox and icons. It leaves out tooltips and shortcuts, since it's meant for phones, and diff_view, since earlier wordings aren't kept. The tables leave out data_table's toolbar and search box, which miss a Hindi name that another keyboard typed. The map is a sketch, and not a survey of any border. Saving an entry needs a connection.

## Putting it online
For a hosting service, run `stet release --verify --target x86_64-linux-gnu` and then `stet deploy docker`, which adds a Dockerfile and out/backup. Ship everything in out/, and give it these settings. `stet doc DEPLOY BACKUPS` has the rest.
- HOST=0.0.0.0 serves other machines, and PORT is 8080 by default. HOSTS lists the names that people call it by, separated by commas, such as notes.example.com or a router's nas.lan or nas.fritz.box. The server refuses any other, apart from an address or a local name such as localhost.
- STET_BEHIND_PROXY=https says that a proxy in front of it handles TLS. With no proxy, as on a local network, set it to `none`. Passwords and cookies then travel unencrypted.
- DATA is the folder that it saves in, which has to be on a disk that lasts. After the first start, set DATA_THERE=1, so that it won't start empty if that disk is missing. Back it up with `out/backup --from FOLDER --to NEW_FOLDER`, and never with cp.
- ADMIN_EMAIL and ADMIN_PASSWORD add the first curator. Use an address that's yours, since its mail can reset the password. If no curator can sign in, a new address adds another.
- SMTP is the mail relay's HOST:PORT, and SMTP_LOGIN is user:password@HOST if it needs a login. MAIL_FROM is the sender's address, and SITE_URL is where a mail's links lead.
