# Notes

## Open questions about the spec
- **Should a promise from before a chase's unsure case drop any first answer?** The rules for an unsure case say that an earlier promise still can. But say the bank promises a call on a lost card, its chase brings a case, and the first answer is about a mortgage under that case. Rules 16 and 21 outrank that, so today such an answer is unclear.
- **Should a catch-all make a chase's case unsure?** Today it does, since it's a family like any other. Say the customer chases a lost card and opens a case, and the bank later quotes that case only under a general enquiry. The card's answer then goes from "came back" to unclear.

## Rules that must always hold
1. A call about an unrelated matter never counts against the earlier agent.
2. A problem isn't called settled until its whole quiet period has been observed.
3. Every callback promise is marked exactly once, as kept, late, broken or pending.
4. Every matter that a call covered is in exactly one problem.
5. A customer who was left waiting for a callback is never counted as settled.
6. The order of the rows in the files never changes the report.
7. Sharing a catch-all topic is never enough for a customer's call to count against an earlier agent.
8. A customer who calls again and quotes the case counts as coming back, except under rule 16.

The owner has also confirmed these, which SPEC.md leaves open:

9. A call that quotes the case counts against the first answer, even long after the quiet period, except under rule 16. So a problem that one report calls settled can be open again in a later one.
10. An unanswered callback doesn't keep a promise. If the customer rings back, that counts as calling again.
11. A first answer that needed a callback isn't a failure. It fails only if the customer has to call again, or is left with a broken promise.
12. Late becomes broken 24 hours after the promised time, unless `--grace` says otherwise.
13. When a call fits two open problems equally well, nobody is blamed, and neither agent is credited. So a guess about which problem a callback answered never credits or fails an earlier first answer.
14. Each matter of a callback answers one problem, so one that quotes a problem's case keeps no promise in a related problem. If the two are really the same, adding the case to the promising call's row joins them. A callback with two matters may answer two problems.
15. Two customers who quote one case, such as joint account holders, don't share a problem.
16. A first answer is never "came back" or "dropped" only because of an unsure case, which README.md defines. That changes no threading, no problem's status and no promise's mark. So an unsure case still keeps out a callback that opens another case, and an earlier promise can then drop the answer.
17. A period changes no verdict, status or mark, and periods laid end to end count each first answer and promise exactly once.
18. An agent's own answers are never part of their benchmarks.
19. A customer's chase that fits two problems equally well neither fails nor credits their earlier first answers.
20. Once a problem has a topic that isn't `*`, a promise made in its chase lets in no call on an unrelated topic.
21. A chase's case or promise never lets an unrelated topic fail a first answer.
22. A tied call that makes a promise leaves no tied problem's earlier first answer held or dropped.

## Other rules that a user would notice
- A problem that began before the log does is judged from its first call in the log.
- Every limit includes its last instant: a call just as the quiet period ends is a return, and a callback just as it's due is kept.
- A contact at the same instant as a first answer or a promise is neither a return nor a callback.
- Contacts at the same instant are taken with the bank's first, and then by id.
- One callback answers all of its problem's earlier promises. A customer's own call answers none.
- A promise that has had no callback holds its problem open for at least its grace. Under a topic with 0 quiet days that's all, so a later callback with no case starts a new problem.
- An unanswered call starts a quiet period, as any contact does.
- A guess goes to the tied problem that was last added to, unless a waiting promise decides, and starts a quiet period for all of them. Later matters that join those by topic are guesses too, until another call quotes the case, and after that too if only guesses and ties hold the problem open.
- A call's matters in one problem are all guesses, or none is. So a tied matter isn't a guess in a problem that its call is surely about, though it still leaves the other tied problems in doubt. If it makes a promise, it leaves that problem's earlier first answer in doubt too. A later call that needs its quiet period or its promise to join is a guess.
- A guess or a tie only makes a promise if the promise is on that very matter, and not on another of its call's. A first answer at the same instant isn't earlier than it.
- A guess under a topic with quiet days can draw a customer's later call into the problem that it went to, but not into the other tied problems. A guess never counts as the very same topic.
- A promise stops holding its problem open once it's had a callback, even one that's a guess.
- A promise made under a topic with 0 quiet days holds its problem open for the problem's other topics too.
- A problem with no case takes the first one that's quoted on a related matter in its quiet period. If one call opens several, it takes one that points nowhere else, and then one with its very own topic.
- If a new case's matters point to different problems, one that shares only a topic with 0 quiet days gives way to those that share more. Among the rest, waiting promises decide first, and then the guess goes to the closest fit.
- Waiting promises only choose among the problems that have them. So a new case whose matters also point to a problem that awaits nothing is still a guess.
- A promise waits until it's had a callback, even once it's broken. One that's made at the same instant as a call doesn't settle that call's tie.
- A problem that the bank's call passes over for its own agent's promise isn't tied, so it gets no new quiet period and isn't left in doubt.
- A problem that has only chases is about the first other topic to join it, even a catch-all or a guess. If a call has several that fit it equally well, that's the first by topic code.
- A chase lets a topic with 0 quiet days draw the customer's calls about topics of its family that have some.
- A chase can fit a problem that its own call starts. Matters that fit no earlier problem are placed by topic code, so spelling can decide whether it ties between two of them.
- A chase has quiet days, so once one has joined a general enquiry, a case from the bank's call is only unsure if it's a guess, or only a chase links it.
- Whether only a chase links a case is judged on the whole course up to `--as-of`, guesses included. So a later call can make the case unsure, or sure again.
- A case comes after a first answer if it's later in the course, even at the same instant. The same order says which calls and promises are from before an unsure case.
- A promise from before an unsure case drops the answer even if a later one is broken too. The answer is still unclear if the customer has called since the case came.
- An unsure case that would have failed nothing leaves no doubt by itself, so an answer can hold although the bank's catch-all call gave its problem a case.
- A first call that covered several topics of one problem counts under each in the table of topics, and once for its agent.
- Topics are ranked by how many first answers came back, and then by the share.
- A course lists its promises in the order that they were made, and those on one matter by when they're due and then by id.
- A broken promise is listed under the agent who made it. The one that was due first is first, and those that were due together are in the order of the courses.
- A problem began with the first contact in its course, even if that's the bank's call and nobody answered.
- A promise that was made by `--as-of` is in the period that it's due in, even if it isn't due yet. One that was made later is left out.
- A period in which an agent only took repeat calls or made callbacks gives them no line in the scorecard.
- If other agents have scored answers under only some of an answer's topics, its benchmark is the lowest share among those.
- A topic that a call logged twice in one problem, with and without the case, counts once in a benchmark.
- `vs others` is rounded once, after the subtraction, and has no sign if it rounds to 0.
- Cells are trimmed. Case references, families, kinds and column names ignore ASCII capitals. Other ids and codes are exact.
- A case of `-`, `--`, `?`, `0`, `n/a`, `na`, `none`, `null`, `tbc` or `unknown` is read as blank, and a customer that's one of those words, in any capitals, is refused.
- A day is 24 hours, and `quiet_days` is a whole number from 0 to 36,500.
- The first wrong record stops the run, even if it's after `--as-of`. That includes a repeated row, id or column name, a line with too few or too many cells, an unknown topic or contact, a call whose rows disagree, a promise that's due before it was made, a date with no time, and a local time that a clock change skips or repeats.
