# Notes
README.md explains the words that these rules use.

## Rules that must always hold
1. A call about an unrelated matter never counts against the earlier agent. Sharing a catch-all topic is never enough, and neither is a chase's case or promise. Once a problem has a topic that isn't `*`, a promise made in its chase lets in no call on an unrelated topic.
2. A problem isn't called settled until its whole quiet period has been observed, or while its customer is left waiting for a callback.
3. Every callback promise is marked exactly once, as kept, late, broken or pending. Late becomes broken 24 hours after the promised time, unless `--grace` says otherwise.
4. Every matter that a call covered is in exactly one problem. Two customers never share a problem, even if they quote one case, as joint account holders may.
5. The order of the rows in the files never changes the report.
6. A customer who calls again and quotes the case counts as coming back, even long after the quiet period, unless the case is unsure. So a problem that one report calls settled can be open again in a later one.
7. A first answer is never "came back" or "dropped" only because of an unsure case. So a promise from before a chase's unsure case doesn't drop an answer that only that case links to it.
8. When a call fits two open problems equally well, nobody is blamed, and neither agent is credited. That goes for a customer's chase, for a guess about which problem a callback answered, and for a tied call that makes a promise, which leaves no tied problem's earlier first answer held or dropped. There are two exceptions, which README.md's known limits describe:
   - A guess about one callback can decide a third problem's verdict.
   - The agent who takes a tied call that opens a case can be dropped for another's promise.
9. A first answer that needed a callback isn't a failure. It fails only if the customer has to call again, or is left with a broken promise.
10. An unanswered callback doesn't keep a promise. If the customer rings back, that counts as calling again.
11. Each matter of a callback answers one problem. So a callback with two matters may answer two, but one that only quotes a problem's case keeps no promise in a related problem. If the two are really the same, adding the case to the promising call's row joins them.
12. A period changes no verdict, status or mark, and periods laid end to end count each first answer and promise exactly once.
13. An agent's own answers are never part of their benchmarks.

## Other rules that a user would notice
### Time
- A problem began with the first contact in its course, even an unanswered one. One that began before the log does is judged from its first call in the log.
- Every limit includes its last instant: a call just as the quiet period ends is a return, and a callback just as it's due is kept.
- A contact at the same instant as a first answer or a promise isn't later than it. So it's neither a return nor a callback, its tie leaves that answer in no doubt, and that promise doesn't settle its tie.
- Contacts at the same instant are taken with the bank's first, and then by id. That order says whether a case came after a first answer, and which calls and promises came before an unsure case.

### Promises
- A promise waits until it's had a callback, even once it's broken. One callback answers all of its problem's earlier promises, even if it's a guess, and they then stop holding the problem open.
- A waiting promise holds its problem open, for all of the problem's topics, for at least its grace. Under a topic with 0 quiet days that's all, so a later callback with no case starts a new problem.

### Calls with several matters
- A call's matters with a case are placed before those with none. Within each of the two, a matter that points to one problem goes before a tie, a closer fit before a looser one, and one that fits nothing goes last. So a new case joins an open problem if any of its matters fits it. If they fit different problems, that's a tie.

### Topics with 0 quiet days
- A matter under such a topic draws none of the customer's other calls, even while its problem awaits a callback. It does draw chases, the bank's calls and the related matters of its own call. It can itself join a problem through a related topic that has quiet days.

### Ties and guesses
- A guess goes to the tied problem that was last added to, and starts a quiet period for all of them. But the bank's call, answered or not, first prefers the one whose waiting promise is due next, at or after the call.
- Later matters that join those problems by topic are guesses too, until another call quotes the case. After that, they still are if only guesses, ties or their promises were holding the problem open.
- A guess follows up no broken promise, and is only a first answer if it opened its problem's case.
- A problem that the bank's call passes over for its own agent's promise isn't tied, so it gets no new quiet period and isn't left in doubt.
- A call's matters in one problem are all guesses, or none is. So a tied matter isn't a guess in a problem that its call is surely about, though it still leaves the other tied problems in doubt. If it makes a promise, it leaves that problem's earlier first answer in doubt too.
- A guess or a tie only makes a promise if the promise is on that very matter, and not on another of its call's.
- A guess under a topic with quiet days can draw a customer's later call into the problem that it went to, but not into the other tied problems. A guess never counts as the very same topic.

### Cases
- A problem with no case takes the first one that's quoted on a related matter in its quiet period. If one call opens several, it takes one that points nowhere else, and then one with its very own topic.
- If a new case's matters point to different problems, one that shares only a topic with 0 quiet days gives way to those that share more. Among the rest, waiting promises decide first, and then the guess goes to the closest fit. Promises only choose among the problems that have them, so it's still a guess if one of the problems awaits nothing.
- Only a chase links a case if, leaving out chases, some matter quotes the case, and the course has some family under which it's never quoted. It's then unsure even if it came before the first answer. That's judged on the whole course up to `--as-of`, guesses included, so a later call can make the case unsure, or sure again. A catch-all is a family like any other here, so quoting a chase's case only under a general enquiry makes it unsure.
- An unsure case that would have failed nothing leaves no doubt. A promise from before it drops the answer even if a later one is broken too, unless the customer has called since the case came.

### Chases
- A chase never counts as the very same topic, even as an earlier chase, so a customer's chase that fits two problems and quotes neither's case is a tie.
- A problem that has only chases is about the first other topic to join it, even a catch-all or a guess. If a call has several that fit it equally well, that's the first by topic code.
- A chase lets a topic with 0 quiet days draw the customer's calls about topics of its family that have some.
- A chase can fit a problem that its own call starts. Matters that fit no earlier problem are placed by topic code, so spelling can decide whether it ties between two of them.
- A chase has quiet days, so once one has joined a general enquiry, a case from the bank's call is only unsure if it's a guess, or only a chase links it.

### The report
- An unclear answer's line names the latest call that left it in doubt. For an unsure case, that's the call that brought it.
- A first call that covered several topics of one problem counts under each in the table of topics, and once for its agent.
- Topics are ranked by how many first answers came back, and then by the share.
- A course lists its promises in the order that they were made, and those on one matter by when they're due and then by id.
- A broken promise is listed under the agent who made it. The one that was due first is first, and those that were due together are in the order of the courses.
- A promise that was made by `--as-of` is in the period that it's due in, even if it isn't due yet.
- A benchmark skips any of the answer's topics under which no other agent has a scored answer. A topic that a call logged twice in one problem, with and without the case, counts once.
- `vs others` is rounded once, after the subtraction, and has no sign if it rounds to 0.

### The files
- Cells are trimmed. Case references, families, kinds and column names ignore ASCII capitals. Other ids and codes are exact.
- A case is read as blank if it's one of the words that README.md says are refused as a customer.
- A day is 24 hours, and `quiet_days` is a whole number from 0 to 36,500.
- The first wrong record stops the run, even if it's after `--as-of`. That includes a repeated row, id or column name, a line with too few or too many cells, an unknown topic or contact, a call whose rows disagree, a promise that's due before it was made, a date with no time, and a local time that a clock change skips or repeats.
