# Notes

## Open questions about the spec
None.

## Rules that must always hold
Who may do what:
- Anyone may read what the curator has approved, and nothing else. Teachers need no account.
- A guide may also see every village, stop and entry, add a village, open a stop, and type in questions and answers.
- A curator may do all that a guide may. Only a curator approves or declines an entry, corrects or merges a village, joins or separates questions, or manages accounts.
- Nobody gets an account unless a curator invites them, apart from the first curator, who comes from the server's settings.
- Disabling a curator, or making them a guide, withdraws every invitation of theirs that hasn't been accepted, whatever its role. Restoring them brings none back, and accepted accounts stay.
- An invitation belongs to whoever sent it last. One with no known sender, from an earlier release, is withdrawn when any curator is disabled or made a guide.

The villages:
- A village can't be added or renamed to a name that its district already has, whatever its capitals, spaces or invisible characters. A merged copy's name stays taken for every village but the one that it was merged into. A village that takes its copy's name frees the one that it gives up.
- No village name, district, question or answer is saved without a visible character. One that an earlier release saved still opens.
- Once a copy is merged into another listing, they're one village for every rule, under the kept name and position. That can't be undone, and if the kept one is merged in turn, its copies go with it.
- A merge is refused if either listing has changed since the curator saw it, if they're the same listing, or if either is a copy that's already merged.
- A merge loses no entry, approves nothing, and changes no stop's questions.

Joined questions:
- Only approved questions are joined, and each is in at most one group. Joining members of two groups makes one group.
- A join is refused if the two are already together, or if either group's members, their wording or their villages have changed since the curator saw them.
- Separating a question leaves the rest of its group together. Taking a question down separates it, and approving it again doesn't rejoin it.
- A joined question can't be reworded.
- Joining and separating change no entry or stop, and make no entry public.
- An answer stays saved under the question that it was given to. It also reaches each other member of that question's group, as the group is now, that was asked at an earlier stop by another village.
- An answer never reaches a question from its own village, or from its own stop or a later one. One that's set aside reaches nothing.

The questions that a stop gets:
- A village is never offered its own question, even on a return visit, whichever name it asked under.
- A village is never offered a question that it has already answered under any name, even on a return visit. A declined answer was still given.
- No new stop gets two questions from one group, or any from a group in which its village has asked or answered, under any name.
- A village is only offered questions that the curator has approved.
- A stop goes down the line, and takes the first three questions that it may have. Those with the fewest answers are first in line. Among equals, those that have waited longest go first, and then those that were saved first.
- A question counts all the answers that reach it. Those that are waiting count toward "fewest", and those that are declined or set aside don't. The wait runs from when the question was typed in.
- A stop's questions stay fixed once the guide has opened it, and so does their wording. An offered question can be taken down, but not reworded.
- An answer is to one of its stop's questions.
- A stop's card warns whenever its village answered that question, or another of its group, at an earlier stop, as villages and groups are now. It names the first such stop. Answers that are waiting or declined count, and those that are deleted or set aside don't.

A question's place in line, on the public board:
- A public question has a place just if its journey shows no answer. It's the same on every page of the board, whichever village, search or page is shown.
- The places run from 1 with no gaps, and only questions of one group share a place.
- They go by the longest wait, and then by which was saved first. A group's unanswered questions all have the place of the first of them.
- Places are worked out from public entries alone, so an entry that's waiting for review moves none, though a stop does count it.
- Showing places changes nothing about which questions a stop gets.

The entries, which are the questions and the answers:
- Nothing is public until the curator approves it. That includes a village's name, and every count and distance.
- Every new entry waits for review, even one that a curator typed. Correcting an entry doesn't approve it.
- An entry is approved only by a curator approving that entry. No other call approves one.
- The curator only ever approves the words that they saw.
- Words copied from an entry, as the screen shows them, find that entry. Any run of spaces, tabs or line breaks counts as one space, in the entry and in the search.
- Once the curator has decided on an entry, no guide can change it, and nobody can delete it.
- An entry always stays with the stop and the village where it was typed in.
- An answer that a merge shows to be to its village's own question is set aside. It stays saved, is never public, and counts for nothing. Its stop takes no more answers to that question.
- No saved merge, join, stop or entry refers to one that's missing, or to a question from a later stop. A new build won't start on data that does.

## Other rules that a user would notice
- People gives the name and address of whoever sent each unaccepted invitation, or says that the sender isn't known.
- Someone who's invited as a curator isn't one until they accept, so disabling or demoting them withdraws no invitation. Changing an invitee's role doesn't change whose invitation it is.
- If fewer than three questions can be offered, the stop gets those that can, and no more later. The guide is told how many before opening it.
- A village has at most one stop a day, by India's clock. Opening it again that day leads to the same stop, and a second day there is a new stop.
- A stop takes new entries until the bus next stops at that village, so a guide can type up notes later. The guide is warned of that before opening a return visit.
- Several visitors at one stop may answer the same question, and each answer counts.
- Any guide may correct or delete an entry that's still waiting. A deleted answer counts as never given.
- The curator may correct an entry, take down one that's approved, and approve one that was declined. Guides see the curator's reason for declining.
- Who asked a question can be corrected or cleared even after its wording is fixed. A question that's been separated can be reworded again, unless a stop was offered it.
- A change of speaker, or of a village's position, doesn't stop a join that's waiting for confirmation.
- Up next numbers the groups in the order of their first questions, so a group's number can change when another is joined or separated.
- A stop's card names each other village that an answer there would reach, once, as the groups are now. It leaves out the village that asked.
- A question that the village has already answered keeps its place and "Show large", and still takes answers. A card that says that its question is taken down, or is the village's own, says only that.
- "Show large" opens at its top, with who asks and the first word in sight, and so does a confirmation. The rest can be scrolled to.
- A question that's taken down hides its answers from the public. It keeps its place at the stops that had it, but takes no more answers.
- A village and a stop become public with their first public entry. The numbers in public addresses can have gaps, where something isn't public.
- "Ram Pura" and "Rampura" count as the same name. If a district has both, one needs something added, such as its tehsil.
- A guide who is adding a village is shown the three nearest that are listed within 30 km, and may still save it.
- A village that's added under "Next village" fills that box, and is in its list. "It isn't listed yet." is only for text in the box that matches no village.
- A merged copy leaves every list. In the crew's pickers its name finds the kept village, and a link to its page leads to the kept village's page.
- If the copy has public entries, merging it makes the kept name and position public. The confirmation shows them, and says so.
- A listing that has gained a copy counts as changed, so a merge that was waiting for confirmation is refused.
- A merge can leave a village with two stops on one day. Only the later takes entries, and its page gives that date once.
- An answer that's set aside keeps its status, and the curator still decides on it. The stop's screen and the curator's desk say why it's set aside.
- If a village answered a question under two names, both answers are shown, in the order of the stops. With no other village's answer between them, they're shown together under the earlier date.
- A village has to lie in a box around Rajasthan, and is never deleted.
- A question's journey runs from its own village through each village with a public answer that reaches it, in the order of the bus's stops. Each leg is a straight line, rounded to a whole kilometer.
- An answer that was given to another member says so, with a link, wherever it's shown. A search of the board finds a question by any answer that reaches it.
- Wherever the board says that a question is waiting for its first answer, its place follows, in print too. Numbers 1 to 3 "could be asked at the next stop". A later one is about its number divided by three stops away, rounded up, whichever villages come next.
- The board's places can differ from the turns in Up next, which gives each member of a group its own, and counts answers that are waiting.
- A question's page lists the rest of its group, oldest first.
- The tour's total of answers counts each one once, and so does a village's total received. Kilometers are the sum of the questions' journeys.
- What a village told others lists each answer once, under the question that it was given to.
- On a phone, a map's village names are at least 12 pixels in size, and its district names at least 10. A name that has no room at that size is left out.
- Correcting an older village or entry that shows as nothing means giving it a visible name or words. The exception is an offered or joined question, whose wording is fixed.
- A question or an answer has up to 600 characters, in any language, and is saved as it was typed. It's shown with its line breaks, and with one space for each run of spaces.
- A search of the entries has up to 600 characters too. It ignores capitals, invisible characters, and how a keyboard encodes a letter such as ड़. The searches of Stops, Villages and Up next, and for a question to join, ignore the same differences.
- When a guide picks a village or a teacher looks for one, spaces and punctuation are ignored as well.
