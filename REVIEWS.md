# Reviews

## 2027-01-09, at 6d5b1a7
One small bug. Nothing unapproved became public, no new stop got a wrong question, and no saved entry was lost.

### What I tried
- 40 random tours on the built server, with late entries, takedowns, joins and merges. Each stop's questions, the journeys, the totals and the places in line all matched a model of my own.
- A stranger, 16 opens of one stop from 8 callers at once, a restart after `kill -9`, and ids and page numbers at their limits.
- Scenes with return visits, a double click on Approve, a guide and a curator who edit one entry, a curator who's demoted at the desk, repeated invitations, and unsaved typing across Back and a reload.
- Chromium, on a desktop, on a phone, in Hindi and printed to PDF, with markup, line breaks and the longest texts. I read the Hindi back as text, and couldn't see it drawn.
- 700 stops with 12,600 entries. The slowest query that I timed took 0.07 s.

### Bugs
**1. A search for a question's words, just as the board shows them, finds nothing if the guide typed two spaces.**
- Input: a guide saves `What  do you sing at weddings?`, with two spaces after "What", and the curator approves it. /questions shows it with one space. Type `What do you sing at weddings?` in that page's search box.
- Right answer: that question. The words are the ones on the screen, and a reader can't see the extra space. NOTES.md says that an entry "is shown as it was typed", and that a search ignores invisible characters. Up next's search does find it.
- What it did: "No questions were found." Review's Approved tray says "No entries were found here.", so a curator who is asked to take an entry down can miss it. A line break does the same: `you store water` doesn't find `How do you⏎store water?`.

### For the owner to decide
I saw each of these. The first is the open question in NOTES.md.
1. **The board's places can be wrong for as long as answers wait for review.** On the ticket's tour, Molela answers W2, F and W3, and the curator hasn't decided yet. All three still read "It could be asked at the next stop", though they're now last in Up next. G reads "Number 4 in line, about 2 stops away", though it's first.
2. **An answer from a return visit can be shown under the first visit's date.** Osian answers Khuri's question on March 2. Bagru asks the same thing on March 3, and Osian answers that on March 14. Once the two are joined, the second answer is dated March 2 on the page of Khuri's question, and March 14 on that of Bagru's. NOTES.md allows this only for a village that answered under two names.
3. **After a merge, an open stop can ask a village what it has already answered, with no warning.** Osian answers a question. The next day a stop is opened under a second listing of Osian, and gets that question. After the merge, its card says "0 of 1 answered" and asks for "Their answer". A stop's questions have to stay fixed, but a card does warn of the village's *own* question.
4. **Three questions that nobody will answer hold up the whole line.** Five stops in a row got W2, F and W3, and answered none. G read "about 2 stops away" after the fifth, as it did before the first. That follows the spec, and the crew's only way past them is to take them down.
5. **Deleting an answer that's waiting lets its village be asked again.** Molela answers W2, a guide deletes the answer, and Molela's return visit is offered W2. NOTES.md says so. It suits an answer that was typed by mistake, but not one that a visitor withdrew.
6. **A long village name makes /crew scroll sideways on a phone.** With "Rampura Dabri (Amber tehsil, near Chomu)" as the latest stop, the page is 456 pixels wide on a screen of 390.

I also reached README.md's limit on a group's size. Joining groups of 1,024 and 230, nearly all the longest questions in Hindi, is refused as too large. No real tour should meet that.
