# Questions for the Next Village

A conversation board for a museum bus in Rajasthan. At each stop, a village answers three questions from earlier stops, and leaves its own for the road ahead.

- **Teachers and visitors** need no account. They find their village, and see its questions' journeys on a map, with every answer. The page prints for a classroom wall. These screens are in English and Hindi, though no native speaker has checked the Hindi.
- **Guides** sign in at /crew, open a stop, and type in what visitors say.
- **Curators** also approve, edit or decline each entry, and invite the crew. Any curator can demote or disable another.

NOTES.md has the rules.

## Starting it
It needs Node 22.15 or later.

    ADMIN_EMAIL=you@example.com ADMIN_PASSWORD=… stet run --watch

Sign in at http://127.0.0.1:8081/crew as that first curator, and invite a guide under People. `stet run` prints the mail. To check a change, run `stet prove --thorough` and `stet test --thorough --scripts`.

## What's proved
For every mutation, and checked again before each change is saved (src/state.stet, src/rules.stet):
- A new stop only gets approved questions from other villages, which its village hasn't answered.
- A stop's questions never change, and nor does the wording of a question that was offered.
- An answer is to one of its stop's questions, and an entry never moves to another stop or village.
- Only a curator approves or declines an entry. After that, no guide can change it, and nobody can delete it.
- Only a curator changes a village, and nobody deletes one.

For the functions that decide (src/offers.stet, src/access.stet):
- No question is picked twice for a stop. One that could be offered is only left out for three that have fewer answers, or as many and at least as long a wait.
- The list that the public board is drawn from has only approved entries, and no answer to a question that isn't approved.

## What's only tested
- The lookups that those proofs rest on: which questions a village has answered, how many answers count, and whether a question was offered.
- That opening a stop saves the questions that were picked. Random tours are compared with a plain model.
- That the public's queries use nothing but that list. A visitor's replies are compared with and without an unapproved village, stop and entries.
- That the curator approves only the words that they saw, and who may call what.
- Journeys, distances, totals, maps and the screens, including stale screens, lost replies and crashes.

## The page's parts
It uses Stet's look, data_table, zoomable, dialog, toasts, tabs, menus, combobox and icons. It leaves out tooltips and shortcuts, since it's meant for phones, and diff_view, since earlier wordings aren't kept. The map is a sketch, and not a survey of any border. Saving an entry needs a connection.

## Putting it online
For a hosting service, run `stet release --verify --target x86_64-linux-gnu` and then `stet deploy docker`, which adds a Dockerfile and out/backup. Ship everything in out/, and give it these settings. `stet doc DEPLOY BACKUPS` has the rest.
- HOST=0.0.0.0 serves other machines, and PORT is 8080 by default. HOSTS lists the names that people call it by, separated by commas, such as notes.example.com or a router's nas.lan or nas.fritz.box. The server refuses any other, apart from an address or a local name such as localhost.
- STET_BEHIND_PROXY=https says that a proxy in front of it handles TLS. With no proxy, as on a local network, set it to `none`. Passwords and cookies then travel unencrypted.
- DATA is the folder that it saves in, which has to be on a disk that lasts. After the first start, set DATA_THERE=1, so that it won't start empty if that disk is missing. Back it up with `out/backup --from FOLDER --to NEW_FOLDER`, and never with cp.
- ADMIN_EMAIL and ADMIN_PASSWORD add the first curator. Use an address that's yours, since its mail can reset the password. If no curator can sign in, a new address adds another.
- SMTP is the mail relay's HOST:PORT, and SMTP_LOGIN is user:password@HOST if it needs a login. MAIL_FROM is the sender's address, and SITE_URL is where a mail's links lead.
