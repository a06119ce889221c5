# Reviews

## 2027-01-09, at 6d5b1a7
One small bug. Nothing unapproved became public, no new stop got a wrong question, and no saved entry was lost.

### What I tried
- 40 random tours on the built server, with late entries, takedowns, joins and merges. Each stop's questions, the journeys, the totals and the places in line all matched a model of my own.
- A stranger, 16 opens of one stop from 8 callers at once, a restart after `kill -9`, and ids and page numbers at their limits.
- Scenes with return visits, a double click on Approve, a guide and a curator who edit one entry, a curator who's demoted at the desk, repeated invitations, and unsaved typing across Back and a reload.
- Chromium, on a desktop, on a phone, in Hindi and printed to PDF, with markup, line breaks and the longest texts. I read the Hindi back as text, and couldn't see it drawn.
- 700 stops with 12,600 entries. The slowest query that I timed took 0.07 s.

### Bugs
**1. A search for a question's words, just as the board shows them, finds nothing if the guide typed two spaces.**
- Input: a guide saves `What  do you sing at weddings?`, with two spaces after "What", and the curator approves it. /questions shows it with one space. Type `What do you sing at weddings?` in that page's search box.
- Right answer: that question. The words are the ones on the screen, and a reader can't see the extra space. NOTES.md says that an entry "is shown as it was typed", and that a search ignores invisible characters. Up next's search does find it.
- What it did: "No questions were found." Review's Approved tray says "No entries were found here.", so a curator who is asked to take an entry down can miss it. A line break does the same: `you store water` doesn't find `How do you⏎store water?`.

### For the owner to decide
I saw each of these. The first is the open question in NOTES.md.
1. **The board's places can be wrong for as long as answers wait for review.** On the ticket's tour, Molela answers W2, F and W3, and the curator hasn't decided yet. All three still read "It could be asked at the next stop", though they're now last in Up next. G reads "Number 4 in line, about 2 stops away", though it's first.
2. **An answer from a return visit can be shown under the first visit's date.** Osian answers Khuri's question on March 2. Bagru asks the same thing on March 3, and Osian answers that on March 14. Once the two are joined, the second answer is dated March 2 on the page of Khuri's question, and March 14 on that of Bagru's. NOTES.md allows this only for a village that answered under two names.
3. **After a merge, an open stop can ask a village what it has already answered, with no warning.** Osian answers a question. The next day a stop is opened under a second listing of Osian, and gets that question. After the merge, its card says "0 of 1 answered" and asks for "Their answer". A stop's questions have to stay fixed, but a card does warn of the village's *own* question.
4. **Three questions that nobody will answer hold up the whole line.** Five stops in a row got W2, F and W3, and answered none. G read "about 2 stops away" after the fifth, as it did before the first. That follows the spec, and the crew's only way past them is to take them down.
5. **Deleting an answer that's waiting lets its village be asked again.** Molela answers W2, a guide deletes the answer, and Molela's return visit is offered W2. NOTES.md says so. It suits an answer that was typed by mistake, but not one that a visitor withdrew.
6. **A long village name makes /crew scroll sideways on a phone.** With "Rampura Dabri (Amber tehsil, near Chomu)" as the latest stop, the page is 456 pixels wide on a screen of 390.

I also reached README.md's limit on a group's size. Joining groups of 1,024 and 230, nearly all the longest questions in Hindi, is refused as too large. No real tour should meet that.

## 2027-01-09, second review, at c598c37
Two small bugs, both on the guide's screens. No saved entry was lost, and nothing unapproved became public. The code hasn't changed since the review above, so its bug is still open.

### What I tried
I left the rules for the line to that review, and used the built server and Chromium.
- Accounts: used links, a disabled invitee, an old cookie, two curators who demote each other at once, and restarts with other ADMIN_EMAIL and mail settings.
- The data folder: each of the store's files cut short, emptied, altered or missing, a second server on it, and a link to it. The server either had the whole tour or refused to start.
- A slow or dropped connection while saving, leaving or reloading during a save, a session that ends while typing, and unsaved text across stops, takedowns and users. Text was kept, or the page quoted what it had dropped.
- Approve with Enter held down, with a double tap, and just as another curator's decision moves the list. Two taps half a second apart approve two entries, and quicker ones approve one.
- 20 pairs of similar village names, taps on the map, odd coordinates and addresses, a Hindi input method, other time zones, and printing from dark mode.
- The screens with 400 stops and 2,000 Hindi questions, on a processor slowed four times. Each that I timed opened within 2 s. The slowest step was the first letter of a search for a question to join, at 3.6 s.

I couldn't try a backup or the Dockerfile, since this machine lacks the tool that `stet deploy docker` needs.

### Bugs
**1. "Show large" opens a long question at its end, with its start out of sight.**
- Input: in a laptop's window of 1366 by 650, press "Show large" on this question of 196 characters: `In our village the wells have gone salty, and the tanker only comes on Tuesdays. How do you store drinking water through the summer, and who in your family has the job of fetching it each morning?`
- Right answer: it shows the question from its first word, since the guide holds it up for a crowd to read.
- What it did: it opened scrolled to the bottom, and began at "gone salty, and the tanker only". "Khuri asks" and the first line were hidden until the guide scrolled up. On a phone of 390 by 700 that question fits, but one three times as long opens with its first half hidden.

**2. The picker says "It isn't listed yet." of a village that the guide has just added.**
- Input: on /crew, type `Sum` under "Next village", which finds nothing. Press "Add a village", and save it with the spelling `Sam`, in Jaisalmer. The box now reads "Sam, Jaisalmer". Click the box.
- Right answer: a list with Sam in it, since Sam is saved.
- What it did: it showed "It isn't listed yet." under "Sam, Jaisalmer", just above "Add a village". That invites the guide to add it twice. "Open stop" still works, and typing the name again finds it.

### For the owner to decide
I saw each of these.
1. **A curator's invitations outlive their account.** A curator invites a second address as a curator, and is then disabled. The link still works, and the new account can disable the curator who removed them. People lists the invitation, but doesn't say who sent it.
2. **Taking down a joined question takes answers from other villages' pages, with no warning, and approving it again doesn't bring them back.** On the ticket's tour, join W1 and W2, and W2 shows Bagru's answer and 262 km. Take W1 down and approve it again, and W2 has no answer and is number 1 in line. NOTES.md says so, but Review doesn't show that W1 is joined, so the curator may not know to join it again.
3. **A teacher who types in Hindi can't find a village that the guide typed in English.** On the Hindi board, `खुरी` and `जैसलमेर` find no villages, though Khuri in Jaisalmer is listed. The districts that a guide is offered are all in English.
4. **A district can be any text, so a second spelling of it lists a village twice.** With Osian in Jodhpur listed, Osian in `जोधपुर` is accepted at the same position, and its stop gets both of Osian's questions. README.md names this gap, and the guide is warned of nearby villages, but the same name on the same spot isn't refused.
5. **A page that's already open keeps showing an entry that's been taken down.** Khuri's page still had the question 75 s later, and lost it on a reload. That matters if a class leaves the page on a screen, or prints it later.
