# Calling About It Again

Threads a bank's service calls into customer problems. It reports which first answers failed to settle the matter, which callback promises were broken, which topics bring people back, and each problem's course.

    stet build
    tmp/main --contacts sample/contacts.csv --topics sample/topics.csv \
      --promises sample/promises.csv --as-of '2026-03-31 18:00' --zone Europe/London

That prints [sample/report.txt](sample/report.txt).

- `--as-of` is the time up to which the log is complete. The program takes your word for it, unless it's in the future. Later contacts and their promises are left out.
- `--zone` is for the report, for a period's dates, and for times that have no offset. It's UTC by default.
- `--grace 48h` sets how long a callback may be overdue before its promise is broken. It's 24 hours by default.
- `--from` and `--to` give a period to report on, and add a scorecard of the agents.
- `--brief` leaves out the courses.

An option that takes a value can only be given once, so put several months' rows in one file, under one header.

It exits with 1 for a wrong record (naming the file and line), 2 for a wrong option or an unreadable file, and 3 if the report couldn't be written. A closed pipe, as with `| head`, ends it quietly with 141.

## Scoring a month
    tmp/main --contacts sample/contacts.csv --topics sample/topics.csv \
      --promises sample/promises.csv --as-of '2026-04-30 18:00' --zone Europe/London \
      --from 2026-03-01 --to 2026-03-31 --brief

That prints [sample/march.txt](sample/march.txt). Both dates are included, and `--from` can't be after `--to` or after `--as-of`'s date.

The whole log is still threaded and judged. The report then covers the first answers whose call is in the period, the promises that are due in it, and the problems that have either or began in it. A problem keeps its number and its whole course. "Left out", "Last contact" and the search for second calls use the whole log.

**Don't cut the log to the month.**
- **Before it,** go back at least the longest `quiet_days`, plus the longest time from a promise to the end of its grace. Further is better, since each call extends a problem and a case can be quoted however old it is. If a problem's first call is missing, a return is taken for a first answer.
- **After it,** go on for at least the longest `quiet_days`, or the grace if that's longer, and set `--as-of` to where the log ends. With 14 quiet days, March needs the log up to 15 April. Promises and callbacks keep problems open for longer, so run it again until it's no longer provisional.

The period is *provisional* if `--as-of` is in it, or any of its promises or first answers isn't scored yet, apart from unclear answers. Until then `% held` tends to be low, since an answer can fail while its problem is open, but can't hold. Even afterward, a call that quotes an old case can change a verdict.

**The scorecard** has a line for each agent who gave one of the period's first answers or made one of its promises.

| Column | Shows |
|-|-|
| answers scored | The first answers that held, came back or were dropped, once their call's own quiet period has ended. That's the longest among its topics in that problem. |
| % held | The share of those that held. |
| compared | How many of the scored have a benchmark. |
| vs others | The share of the compared that held, less their mean benchmark, in percentage points. |
| promises scored | The promises that the agent made whose grace has ended. One that was kept early waits too. |
| % kept | The share of those that were kept. Late isn't kept, and a mark counts even if a guess decided it. |

An answer's *benchmark* is the share that held among the other agents' scored answers in the period under the same topic code, to a hundredth of a percent. An answer with several topics counts under each, and takes the lowest of their shares. It has none if no other agent has a scored answer under any of them. Halves round away from zero, and `-` means that there's nothing to divide by.

**A few answers say little about an agent.** With five compared, one more return moves `vs others` by 20 points. A benchmark can rest on a single answer too: the sample's `+100` and `-100` come from four calls in all. Read the counts first, and use a longer period where they're small.

## The files
They're UTF-8 CSV with a header. Columns and rows can be in any order, and other columns are ignored. A time is written as `2026-03-02 09:30`, and may have seconds and an offset.

| File | Columns | |
|-|-|-|
| topics | `code`, `family`, `quiet_days`, and optionally `name` | Topics in one family are related. `quiet_days` is how long a customer has to stay away. Give a catch-all topic its own family and 0 days. Give one such as "Chasing an update" the family `*`, and at least 1 day. |
| contacts | `contact`, `time`, `customer`, `agent`, `kind`, `topic`, `case` | A call has a row for each matter that it covered, all with one `contact` id. `kind` is `inbound`, `outbound`, or `unanswered` if the bank called and got nobody. `case` may be blank. |
| promises | `promise`, `contact`, `due`, and optionally `topic` and `case` | `contact` is the call in which it was made. If that covered several matters, `topic` and `case` say which. |

For a callback window, give its end as `due`. A `due` with no seconds is refused if its negative offset, read as a time of day, is later than its time. So `09:00-11:00` is refused, while `14:00-05:00` and `09:00:00-11:00` keep their offsets. A window that ends earlier on the clock, such as `23:00-01:00`, is still read as an offset.

Log a transferred call as one contact, under one agent. As a second contact, even seconds later, it counts as the customer coming back.

Leave out calls whose customer wasn't identified. A `customer` that's blank, or is `-`, `--`, `?`, `0`, `n/a`, `na`, `none`, `null`, `tbc` or `unknown` in any capitals, is refused. Any other shared id counts as one customer.

## How it decides
**Threading.** Each customer's matters are taken in the order of time.
1. A matter that quotes a problem's case joins that problem, however old it is.
2. Otherwise it joins a problem that has a related topic and is still in its quiet period, unless they have different cases. Among several, it prefers the very same topic, and then, for the bank's calls, one that awaits a callback. If there's still a tie, it's shown as a *best guess*. So it is if only guesses, ties or their promises were holding the problem open, even once its case has been quoted again.
3. Otherwise it starts a problem.

**The bank's call**, answered or not, may tie between problems that await a callback. It then prefers those in which the calling agent made a promise that's still waiting, and if that leaves one, there's no tie. Otherwise the guess goes to the one whose waiting promise is due next, at or after the call. Each matter of a callback answers one problem, and promises are marked by where it went, so a guess can leave the wrong promise broken.

A callback with two matters may answer two problems. So if Amy rings about two card topics and quotes no case, one can keep her promise and the other Ben's.

**A call with several matters** is placed by those that say most. Its matters with a case go before those with none. Within each of the two, a matter that points to one problem goes before a tie, a closer fit before a looser one, and one that fits nothing goes last. So a new case joins an open problem if any of its matters fits it. If they fit different problems, that's a tie.

If one call opens two cases that fit a problem equally well, the first by topic code and then by case is the problem's. That isn't shown as a guess, so spelling then decides which case's calls count against the first answer.

**A topic with 0 quiet days**, such as a catch-all, says nothing about what another call is about. So in step 2, a matter that was logged under one is ignored for the customer's other calls, even while its problem awaits a callback. It still draws chases, the bank's calls, and the related matters of its own call. A call under such a topic can still join a problem through a related topic that has quiet days.

The log can't show whether a general enquiry was chasing something, so it counts as coming back only if it quotes the case, or its problem had only chases.

**A chase** is a matter under a topic whose family is `*`, whoever rang. Several topics may have that family, which is related to every topic.
- A chase fits any of its customer's problems that's still in its quiet period, unless they have different cases. That includes a general enquiry that a promise holds open. If nothing fits, it starts a problem. Either way, it starts a quiet period from its own `quiet_days`.
- It never counts as the very same topic, even as an earlier chase. So a customer's chase that fits two problems and quotes neither's case is a tie, which neither fails nor credits their first answers.
- Any topic fits a problem that has only chases. Once a problem has another topic, its chases are taken to be about its own topics. So after a lost card and a chase, a dispute is still a new problem.
- A promise that's made in a chase changes none of that, so a call on an unrelated topic goes where it would without the promise. If the chase was really about something else, its promise can break although the bank rang in time.

The log can't show what a chase was about, so if it fits only one problem, it's taken to be about that one. It then counts against that first answer even if the customer was chasing something else, and a case that it brings becomes that problem's, though it may be unsure.

**A problem** is *open* until every contact's quiet period has passed. A promise that has had no callback has a quiet period too, from when it's due. After that the problem is *settled*, or *dropped* if nobody has spoken with the customer since a broken promise was due.

**A promise** is *kept* if the bank reached the customer about that problem by the due time, and *late* if it did within the grace. Otherwise it's *pending* until the grace ends, and then *broken*.

**A first answer** is the customer's first call in a problem, leaving out any guess that didn't open its case. Its verdict is the first of these that applies:

| Verdict | When |
|-|-|
| came back | The customer called about the problem again, before any unsure case. The bank's own calls never count. |
| unclear | A later call may have been about this problem or another. It was the customer's, or the bank reached them while the problem awaited a callback, or it opened a case by a guess, or it made a promise, whatever became of that. Or the answer would have failed only through an unsure case. |
| too early | The problem is open. |
| dropped | The problem was dropped. |
| held | The problem is settled. |

**A case is unsure** if the problem got it after its first answer, either from a best guess, or from the bank's call while all the problem's topics had 0 quiet days. It's also unsure, even if it came before the first answer, when only a chase links it to the rest of its problem. That is, leaving out chases, the course has some matter that quotes the case, and some family under which it's never quoted.

From the call that brought an unsure case onward, the customer's calls aren't repeat calls, and new promises don't drop the answer. Where either would have failed it, it's unclear. An earlier return still counts, and an earlier promise can still drop it, unless the answer's own topic is only in the problem because of that case.

An unsure case still keeps out a callback that opens another case. That call starts a new problem, so an earlier promise can break and drop the answer although its agent rang in time. And a callback that quotes an unsure case keeps the problem's promises, whatever its topic.

An unclear answer's line names the latest call that left it in doubt. For an unsure case, that's the call that brought it.

`% back` is the share of all first answers that have come back so far, so it can still rise while some are too early.

## Known limits
Each of these can give a wrong or puzzling result, with no warning.

**In the files**
- **`#N/A` and `\N` are read as real cases and customers, and `NULL` as a real family.** Spreadsheets and databases write these for a missing value, and they then join calls that have nothing to do with each other. Blank such a case, leave out such a customer's call, and give every topic a real family.
- **Lone ditto marks (`"`) can swallow rows,** even in a column that's ignored. CSV reads everything from one such mark to the next as a single cell, so the calls after the first mark, up to and including the second's, are lost.
- **A misspelt optional column is ignored,** like any other column that the program doesn't know. If that's `case` in the promises file, a promise can go to the wrong matter of its call.

**In the verdicts**
- **A promise in a general enquiry can break although the bank rang in time.** That happens if the callback is logged under the real topic, and no case links the two calls.
- **A call that opens two cases can miss an open problem.** If both cases' matters point to one problem, the case that doesn't get it can start a new problem, although another of its matters fits an open one. That one's answer can hold though the customer rang about it, or be dropped though the bank rang in time.
- **A guess about one callback can decide a third problem's verdict.** The guess changes which problems still await a callback, and so where the next callback goes. An agent whose problem wasn't in the tie can have an answer held or dropped because of it.
- **The agent who takes a tied call that opens a case can be dropped for another's promise.** If the guess goes to a problem in which only the bank has called, that call is its first answer. But it's a guess, so it doesn't follow up a promise that had already broken there.

**In the report**
- **Times are shown without seconds,** but are compared with them. So "due 17:00: late, called back 17:00" can be right.

## What's proved and what's tested
The proofs hold for any records. They start once the files have been read, and stop before the report is turned into text. They cover the runs that finish.

Three jobs that the rules below rely on are only tested: choosing among the problems that a matter fits, noticing a tie and recording it in each tied problem, and picking which call is the first answer.

**Unrelated calls**

A call about an unrelated matter must never count against the earlier agent. This much of that is proved:
- A first answer only "came back" if its problem has a later call from the same customer that isn't a best guess. That call has to quote the case, or fall in one of the problem's quiet periods that doesn't come from a guess, a tie or their promises.
- Every matter in a problem is connected to the first answer, whoever rang. That means that their topics are in one family, or one of them is a chase, or both families were logged under the problem's case. If a chase was logged under the case, only one of the families has to be.
- A chase's case or promise never lets an unrelated topic fail a first answer. "Came back" takes a return, and "dropped" a broken promise, whose topic is related to the first answer's, unless both families were themselves logged under the case. A chase is itself related to every topic.
- Sharing a catch-all topic is never enough to make a return. A customer's call only joins an earlier problem if:
  - it quotes the case, or is a chase, or
  - the problem has only chases, or
  - the problem has a topic of the call's family, and that topic has quiet days. Once the problem has a chase, it's enough that the call's own topic has some.

**Guesses and ties**

A call that fits two problems equally well must neither fail nor credit their earlier first answers. This much of that is proved:
- A first answer is only held if its problem is settled, and has no later call from the customer, even as a guess or as a tie that went to another problem.
- Unless the customer surely came back, a first answer is "unclear" if its problem has a later guess or tie that:
  - is the customer's call, or
  - opens a case, or
  - makes a promise, answered or not, or
  - is an answered call from the bank while the problem awaited a callback, unless it was surely called back at that same instant.
- Whatever follows a best guess in a course is one too, until another call quotes the case.
- Neither a guess nor a chase ever counts as the very same topic.
- A chase fits each of its customer's problems that's in its quiet period, as long as the chase or the problem has no case. A customer's chase with no case ties between all the open problems that were found for it. Finding them is only tested.

The rule doesn't always hold, as "Known limits" says.

**Cases**
- A customer's matters with one case are all in one problem, and a problem never has two customers or two cases.
- A first answer "came back" if the customer rings at two different times and quotes the case in both, or rings after that answer and quotes a case that the problem already had. Only with an unsure case may it be "unclear" instead.
- With an unsure case, the repeat calls are exactly the customer's calls after the first answer and before that case, leaving out guesses. The answer only "came back" if there's one. It's only "dropped" if a promise from before the case was broken and never followed up.

**Settling**
- A problem is only settled or dropped, and a first answer only held, once all of the problem's quiet periods have ended by `--as-of`. Each contact and each tie starts one. So does each promise that has had no callback, and that one lasts at least as long as its grace.
- Nothing is settled or held while one of its promises is pending, or was broken and never followed up. Following up is any answered call in the problem's course after the promise was due, whoever rang, unless it's a guess.
- Nothing is dropped unless one of its promises was broken and never followed up.

**Nothing is lost**
- Every promise made by `--as-of` is marked exactly once. Its mark, and the time of its callback, agree with the calls in its problem.
- Every matter up to `--as-of` is in exactly one problem, and each course is in the order of time.
- The matters are threaded into the same problems whatever the order of their rows, given that no row is repeated.

**The tables**
- The summary's counts of first answers, and each line's counts in the tables of agents and of topics, add up exactly the first answers that belong there. Every agent or topic that has one gets one line. Topics are ranked by how many came back.
- Every broken promise is listed once and no other is, oldest first, with the call that made it. With a period, that's those that are due in it.

**Periods and the scorecard**
- Two periods laid end to end have just the first answers and promises of their whole span, and none is in both. The tables above count them with the verdicts and marks that the whole log gave them.
- Exactly the answers and promises that the scorecard's table describes are scored, and a period is provisional exactly when "Scoring a month" says.
- A benchmark is the lowest of the other agents' rounded shares under the answer's topics. It would be the same if its own agent had given no answers.
- Every agent with a first answer or a promise in the period has one line, and nobody else has. Its counts, and the sum of its benchmarks, add up exactly that agent's scored answers and promises. Working out `vs others` from them is only tested, as is which times a period's dates cover.

The rest is only tested:
- **Against a slow model, on generated logs:** which of the problems that it fits a matter joins, including by the calling agent and by what's due next, that ties are noticed, which call is the first answer, that a matter is only a guess for a reason, that an answer is only unclear for a reason and which call is named for it, the exact number of repeat calls, and that a settlement, or a return with no case, is never missed. So is the text of the summary and the three tables, with the counts of problems and promises, the percentages, the order of ties, and the count of answers that a second call would have failed. The same goes for a period's report, with its scorecard and which problems it counts.
- **On generated logs:** that shuffling the rows and columns of all three files leaves the whole report the same, that a later report changes only pending marks, and that in a log with no chases, an unrelated call or a general enquiry with no case changes no other problem. Also that a customer's chase credits no problem that it fits, and fails none if it fits several. Also that calls about a new matter change nothing in a problem that has a real topic, unless they quote its case. Also that a tied call's promise leaves every tied answer unclear, and that a tie makes no return of a later call. Also that respelling the codes and cases doesn't change which earlier problems a call with several matters counts for, if it opens at most one case, and that logging more matters under its case never makes an earlier answer hold. Also that when several agents each promise a callback on a dispute and ring in time, every promise is kept, and that a new case doesn't go to a general enquiry when it fits another problem.
- **On generated times:** that a `due` keeps its offset unless it could be a window.
- **By examples:** what the files may hold and which records are refused, the options, time zones, and the text of the courses.

A million rows from 200 agents take 2 to 5 seconds and up to 1.1 GB of memory, and a period adds about a second. The time grows with the square of the problems that one customer has open at once, and 10,000 take 2 to 4 seconds. So it does with the matters in one call, where 20,000 take 2 to 5.
