# Notes

## Open questions about the spec
None.

## Rules that must always hold
Who may do what:
- Anyone may read what a curator has approved, and nothing else. That goes for a village's name, and for every count and distance.
- A guide may also see every village, stop and entry, add a village, open a stop, and type in entries. Only a curator approves or declines an entry, corrects or merges a village, joins or separates questions, or manages accounts.
- Nobody but the first curator gets an account without a curator's invitation.
- Disabling or demoting a curator withdraws, for good, each unaccepted invitation that they sent last, and any with no known sender.

The entries, which are the questions and the answers:
- Every new entry waits for review, even a curator's. It's approved only by a curator approving that entry, with the words that they saw.
- Once a curator has decided on an entry, no guide can change it, and nobody can delete it.
- An entry stays with the stop and the village where it was typed in. An answer is to one of that stop's questions, and stays saved under it.
- Words copied from an entry, as the screen shows them, find that entry.
- No name, district, question or answer is saved without a visible character, unless it's an older wording that's fixed. One that an earlier release saved still opens.
- No saved merge, join, stop or entry refers to one that's missing, or to a question from a later stop. A new build won't start on data that does.

The questions that a stop gets:
- A village is only offered approved questions. It never gets one that it has asked or answered, or another from such a question's group, on any visit or under any name. A declined answer was still given, but a deleted one wasn't.
- A stop takes the first three in line that it may have, and no two from one group. The line goes by the fewest answers that reach a question, approved or waiting, then by the longest wait since it was typed in, and then by which was saved first.
- Once a stop is open, its questions and their wording stay fixed. A question can be taken down, but not reworded.
- A stop's card warns if its village answered that question, or another of its group, at an earlier stop, and names the first such stop. It goes by villages and groups as they are now, and leaves out answers that are set aside. If the question is taken down or is the village's own, the card says that instead.
- On the public board, a question has a place in line just if its journey shows no answer, and every page gives the same one. Places come from public entries alone, and run from 1 with no gaps, by the longest wait and then by which was saved first. A group's unanswered questions share the place of the first, and no others share one.

The villages:
- A village can't be added or renamed to a name that its district already has, whatever its capitals, spaces or invisible characters. A merged copy's name stays taken for all but the village that it was merged into.
- A merge makes two listings one village for every rule, under the kept name and position, and their copies go with them. It loses no entry, approves nothing, and can't be undone. No village is ever deleted.
- A merge is refused unless it's of two different listings that aren't copies, just as the curator saw them. One that has gained a copy since counts as changed.
- An answer that a merge shows to be to its village's own question is set aside. It stays saved, is never public, and counts for nothing. Its stop takes no more answers to that question.

Joined questions:
- Only approved questions are joined, each in at most one group, and none can be reworded while it's joined. Joining and separating change no entry or stop, and make no entry public.
- A join makes one group of two. It's refused if their members, wording or villages' names have changed since the curator saw them.
- A question that's separated or taken down leaves the rest of its group together. Approving it again doesn't rejoin it.
- An answer reaches just those members of its question's group, as the group is now, that another village asked at an earlier stop. One that's set aside reaches nothing.

## Other rules that a user would notice
For the crew:
- People gives the name and address of whoever sent each unaccepted invitation. Someone who's invited as a curator isn't one until they accept, so disabling or demoting them withdraws nothing, and a change of their role doesn't change the sender.
- A village has at most one stop a day, by India's clock, so a second day there is a new stop. A merge can leave it with two on one day, and its page then gives that date once.
- A stop takes entries until the bus next stops at that village, so a guide can type up notes later. Several visitors may answer one question, and each answer counts.
- Before opening a stop, the guide is told how many questions it will get, and which stop a return visit will close.
- A stop's card names, once each, the villages besides the asker's that an answer would now reach.
- "Show large" and the confirmations open at their top, and the rest can be scrolled to.
- A question or an answer has up to 600 characters, and is saved as it was typed. It's shown with its line breaks, and with one space for each run of spaces.
- Any guide may correct or delete an entry that's waiting. A curator may also correct any other, take down one that's approved, and approve one that was declined. Guides see the reason for declining.
- Who asked a question can be corrected or cleared even while its wording is fixed.
- A question that's taken down keeps its place at the stops that had it, but takes no more answers.
- A curator still decides on an answer that's set aside. The stop's screen and Review say why it's set aside.
- Up next numbers the groups in the order of their first questions, so a group's number can change when another is joined or separated.
- A village has to lie in a box around Rajasthan. A guide who adds one is shown the three nearest within 30 km, and may still save it. One that's added under "Next village" fills that box, and is in its list.
- "Ram Pura" and "Rampura" count as one name, so if a district has both, one needs something added, such as its tehsil. A village that's renamed frees its old name.
- A merged copy leaves every list. Its name finds the kept village in the crew's pickers, and a link to its page leads to the kept village's. If the copy has public entries, the kept name and position become public, as the confirmation says.

For everyone:
- Every search ignores capitals, invisible characters, runs of blanks, and how a keyboard encodes a letter such as ड़. The board's questions and Review look for the typed words together and in order, up to 600 characters, and the board also finds a question by any answer that reaches it. The crew's tables and the search for a question to join take the words in any order. The village pickers and the teachers' list of villages do too, and also ignore spaces and punctuation.
- A village and a stop become public with their first public entry.
- A journey starts at the question's own village, and each leg is a straight line, rounded to a whole kilometer. A total of kilometers is the sum of the questions' journeys, but a total of answers counts each one once.
- An answer that was given to another question of the group says so, with a link, and a question's page lists the rest of its group, oldest first. What a village told others has each answer once, under the question that it was given to.
- Wherever the board says that a question is waiting for its first answer, its place follows, in print too. Numbers 1 to 3 "could be asked at the next stop", and a later one is about a third as many stops away, rounded up. Up next differs, since it gives each member of a group its own turn.
- On a phone, a map's village names are at least 12 pixels in size, and its district names at least 10. A name that has no room at that size is left out.
