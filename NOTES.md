# Notes

## Open questions about the spec
- **Which answers count toward "fewest answers"?** Today, all that the curator hasn't declined, even those still waiting. Otherwise every stop would get the same three questions whenever the curator is a few days behind.
- **"Longest wait" since when?** Today, since the guide typed the question in. A new answer doesn't restart the wait.
- **Has a village "already answered" if the curator declined its answer?** Today, yes. It isn't asked again.
- **Do teachers sign in?** Today, no. Their page shows only what's public, so a link is enough. Only guides and curators have accounts.
- **What should happen to a village that's listed twice?** Today, the two count as different villages, so one can be offered the other's questions. That breaks the spec, so **please decide this before a release.** It takes another spelling or punctuation of the name or the district, such as Osian and Osiyan, or a copy that was saved while spaces still counted. A guide is warned of villages nearby, but may still save. The curator can rename a copy, but can't merge the two. The alternatives are a merge, or having the curator confirm each new village.
- **Is a second day in one village a new stop?** Today, yes, if the guide opens it again. It can get other questions, and the first day's stop takes no more entries. An answer that's still on paper doesn't count as given, so that question may be offered again. The alternative is one stop until the bus moves on.
- **May the curator reword a question once it's been offered?** Today, no, so one that names a child in its text can only be taken down, which hides its answers. The alternative is to let them reword the public copy.
- **May the public tell that something is waiting?** Today, gaps in the numbers of public addresses show roughly how many villages and entries aren't public, and nothing more. Random ids would hide that, but change teachers' links.

## Rules that must always hold
Who may do what:
- Anyone, such as a teacher, may read what the curator has approved, and nothing else.
- A guide may also see every village, stop and entry, add a village, open a stop, and type in questions and answers.
- A curator may do all that a guide may. Only a curator approves or declines an entry, corrects a village, or manages accounts.
- Nobody gets an account unless a curator invites them, apart from the first curator, who comes from the server's settings.

The questions that a stop gets:
- A village can't be added or renamed to a name that its district already has, whatever its capitals, spaces or invisible characters.
- A village is never offered its own question, even on a return visit.
- A village is never offered a question that it has already answered, even on a return visit.
- A village is only offered questions that the curator has approved.
- Of the questions that it may be offered, a stop gets the three with the fewest answers. Among equals, those that have waited longest go first, and then those that were saved first.
- A stop's questions stay fixed once the guide has opened it, and so does their wording.
- An answer is to one of its stop's questions.

The entries, which are the questions and the answers:
- Nothing is public until the curator approves it. That includes a village's name, and every count and distance.
- Every new entry waits for review, even one that a curator typed. Correcting an entry doesn't approve it.
- The curator only ever approves the words that they saw.
- Once the curator has decided on an entry, no guide can change it, and nobody can delete it.
- An entry always stays with the stop and the village where it was typed in.
- No saved stop or entry refers to one that's missing, or to a question from a later stop. A new build won't start on data that does.

## Other rules that a user would notice
- If fewer than three questions can be offered, the stop gets those that can, and no more later. The guide is told how many before opening it.
- A village has at most one stop a day, by India's clock. Opening it again that day leads to the same stop.
- A stop takes new entries until the bus next stops at that village, so a guide can type up notes later. The guide is warned of that before opening a return visit.
- Several visitors at one stop may answer the same question, and each answer counts.
- Any guide may correct or delete an entry that's still waiting. A deleted answer counts as never given.
- The curator may correct an entry, take down one that's approved, and approve one that was declined. Guides see the curator's reason for declining.
- Who asked a question can be corrected or cleared even after its wording is fixed.
- A question that's taken down hides its answers from the public. It keeps its place at the stops that had it, but takes no more answers.
- A village and a stop become public with their first public entry. The numbers in public addresses can have gaps, where something isn't public.
- "Ram Pura" and "Rampura" count as the same name. If a district has both, one needs something added, such as its tehsil.
- A guide who is adding a village is shown the three nearest that are listed within 30 km, and may still save it.
- A village has to lie in a box around Rajasthan, and is never deleted.
- A question's journey runs from its own village through each village with a public answer to it, in the order of the bus's stops. Each leg is a straight line, rounded to a whole kilometer.
- A question or an answer has up to 600 characters, in any language, and is shown as it was typed.
- A search of the entries has up to 600 characters too. It ignores capitals, invisible characters, and how a keyboard encodes a letter such as ड़.
- When a guide picks a village or a teacher looks for one, spaces and punctuation are ignored as well. The search boxes of the crew's three tables do tell the encodings of ड़ apart.
