# Questions for the Next Village

This is a web app for a museum bus that tours Rajasthan. At each stop, a village answers three questions from earlier stops, and leaves its own for the road ahead. The app picks the three that have the fewest answers and have waited longest. A village never gets its own question, or one that it has answered.

- **Guides** sign in, open a stop, and type in what visitors say.
- **Curators** can do that too, and nothing is public until one of them approves it. They also manage the crew's accounts, including each other's, *join* questions that ask the same thing into a group, and *merge* a village that was listed twice. An answer to a joined question also *reaches* the others in its group that other villages asked at earlier stops.
- **Teachers** need no account. They find their village on the public board, and see its questions' journeys on a map, with every answer. A question that has no answer yet shows its place in line. The board is in English and Hindi, and prints for a classroom wall.

## Trying it
You need Stet, and Node 22.15 or later. Start the server from this folder:

    ADMIN_EMAIL=you@example.com ADMIN_PASSWORD=a-long-trial-password stet run --watch

1. Open http://127.0.0.1:8081/crew, and sign in with that address and password. You're the first curator.
2. Press **Add a village**. Enter `Khuri`, in the district `Jaisalmer`, at latitude `26.61` and longitude `70.71`, and press **Save village**. Press **Open stop**, and then **Open it**.
3. Under "Their question", type `How do you store water?`, and press **Save question**. Go to **Review**, and press **Approve**.
4. Go to **Stops**. As in step 2, add `Osian`, in `Jodhpur`, at `26.72` and `72.91`, and open a stop there. Khuri's question is waiting for it.
5. Under "Their answer", type `In a tanka`, and press **Save answer**. Go to **Review**, and press **Approve**.
6. To see what a teacher sees, open http://127.0.0.1:8081/villages in a private window, and choose **Khuri**. Its question has traveled 219 km, and Osian has answered "In a tanka".

You can invite a guide under **People**, and `stet run` prints the mail. NOTES.md has the app's rules, and AGENTS.md has advice on changing it.

## Limits
- A page that's already open keeps an entry that's been taken down, until it's reloaded.
- Taking down a joined question separates it, with no warning.
- Questions that nobody answers keep their turn, and hold up the line.
- The board's places in line count only public answers, so they can lag behind the crew's Up next until a curator has decided.
- After a merge or a join, a village's answers from two visits can share the earlier date.
- A search in Hindi doesn't find a name that was typed in English.
- Another spelling of a village's name or district lists it twice, and so does a stray U+FFFC in its name. Until a curator merges the two under Villages, one can be offered the other's questions.
- A long village name makes the crew's first screen scroll sideways on a phone.
- After an upgrade, look in People for invitations with no known sender. They work until they expire, or any curator is disabled or demoted.
- A join has to fit in a request of 2 MB, which holds about 1,000 of the longest questions in Hindi.
- Saving an entry needs a connection.
- No native speaker has checked the Hindi, and the map is a sketch, and not a survey of any border.

## What's proved
`stet prove --thorough` checks the proofs. They take Stet's store and sign-in at their word, and stop at the server's replies. An entry is *public* once it's approved, unless it's an answer whose question was taken down, or one that a merge *set aside* for answering its village's own question.

**Every change that's saved keeps these rules,** and is checked against them as well (src/state.stet). It also keeps the links between rows whole, which is all that's checked of data from a backup or an earlier release.
- A new stop gets the first three approved questions in line that it may have, or as many as there are. It gets none that its village has asked or answered, none from their groups, and no two from one group. Its questions and their wording then stay fixed, even if a later merge, join or takedown means that it wouldn't get them now.
- An answer is to one of its stop's questions, and an entry never moves to another stop.
- A new entry waits for review, and only a curator's Approve approves it. Once it's been decided on, no guide can change it, and nobody can delete it. A curator's correction needs no second approval.
- Only a curator joins or separates questions, corrects or merges a village, or sets someone else's name. A joined question is an approved one, and keeps its wording. No village is deleted, and no merge is undone.
- A village isn't added or renamed to another's name in its district, unless that one was merged into it. No village name, district or new wording is saved without a visible character.

**These hold for the crew's calls** (src/stops.stet, src/cards.stet, src/review.stet, src/villages.stet, src/groups.stet).
- Opening a stop at a listed village isn't refused, and opening it again that day gives the same stop. Its screen is sent just that stop's questions. If the village has an answer to one or to its group that isn't set aside, from an earlier stop, the first such stop is sent too.
- Approve approves just one entry, with the words and the village that the curator's page had.
- A merge unites just the two villages, with the names and positions that the page had. A join unites just the two groups, with the members and wording that it had. A question that's separated or taken down leaves the rest of its group together.

**These hold for the public board's five queries** (src/board_proofs.stet, src/board.stet, src/journeys.stet, src/board_line.stet).
- A reply depends only on the public entries, with their villages, stops and groups, and on what was merged into those villages. That leaves out how long a reply takes, and the gaps in public ids.
- Each approved question has a page, and so does each village with a public entry. There a journey has just the public answers that reach its question, in the order of the bus's stops.
- The totals of questions, answers and kilometers are right, given the length of each leg.
- A public question has a place in line just if no public answer reaches it, and every query gives the same one. The places run from 1 with no gaps, by the longest wait, and only a group's questions share one.
- No saved data can make a query panic, apart from the formula for a leg's length, a total that overflows 64 bits, and the store's own limits.

## What's only tested
`stet test --thorough --scripts` runs the tests.
- Everything that a screen shows is only tested, including the example above, the cards' warnings, the maps, the Hindi, and the layout on a phone and in print.
- So are searching, which spellings count as one name, which characters are visible, when India's day begins, and a leg's length.
- The board's other lists and its dates are compared with a plain model, on drawn tours. The crew's lists are tested too, as are the words that go with a stop's questions.
- Tests check who may call what, that those five queries are all that a visitor can read, and that the crew's other valid requests are accepted and saved as typed.
- Accounts are only tested. The rule that an invitation lasts only while its known sender is a curator is also checked on every change.
- Tests also cover stale screens, lost replies, crashes, people who act at the same time, a tour of 400 stops, and data from two earlier releases.

## The page's parts
It uses Stet's look, data_table, zoomable, dialog, toasts, tabs, menus, combobox and icons. It leaves out tooltips and shortcuts, since it's meant for phones, and diff_view, since earlier wordings aren't kept. The tables leave out data_table's toolbar and search box, which miss a Hindi name that another keyboard typed.

## Putting it online
For a hosting service, run `stet release --verify --target x86_64-linux-gnu` and then `stet deploy docker`, which adds a Dockerfile and out/backup. Ship everything in out/, and give it these settings. `stet doc DEPLOY BACKUPS` has the rest.
- HOST=0.0.0.0 serves other machines, and PORT is 8080 by default. HOSTS lists the names that people call it by, separated by commas, such as notes.example.com or a router's nas.lan or nas.fritz.box. The server refuses any other, apart from an address or a local name such as localhost.
- STET_BEHIND_PROXY=https says that a proxy in front of it handles TLS. With no proxy, as on a local network, set it to `none`. Passwords and cookies then travel unencrypted.
- DATA is the folder that it saves in, which has to be on a disk that lasts. After the first start, set DATA_THERE=1, so that it won't start empty if that disk is missing. Back it up with `out/backup --from FOLDER --to NEW_FOLDER`, and never with cp.
- ADMIN_EMAIL and ADMIN_PASSWORD add the first curator. Use an address that's yours, since its mail can reset the password. If no curator can sign in, a new address adds another.
- SMTP is the mail relay's HOST:PORT, and SMTP_LOGIN is user:password@HOST if it needs a login. MAIL_FROM is the sender's address, and SITE_URL is where a mail's links lead.
