# Calling About It Again

A bank's phone agents are judged on solving problems in one call. Counting every second call as a failure is unfair to them, since the customer may be ringing about something else.

This command reads the bank's call log and works out which calls were about the same problem. It then reports which first answers really failed, which promised callbacks were missed, and which topics bring people back.

## Try it
Build the program, and run it on the sample log:

    stet build
    tmp/main --contacts sample/contacts.csv --topics sample/topics.csv \
      --promises sample/promises.csv --as-of '2026-03-31 18:00' --zone Europe/London

That prints [sample/report.txt](sample/report.txt), which begins with a summary:

    Calling about it again, as of 2026-03-31 18:00 BST

    Last contact:   2026-03-30 17:35
    Problems:       7 (4 settled, 2 open, 1 dropped)
    Promises:       5 (1 kept, 1 late, 2 broken, 1 pending)
    First answers:  7 (3 held, 2 came back, 1 dropped, 0 unclear, 1 too early)
    Counting any second call as a failure would have failed 2 of those that held.

Tables of topics, agents and broken promises follow. Last comes each problem's *course*, which lists its calls. In this one, a customer told Amy about a lost card, and had to ring again when the new one didn't arrive:

    2. C100, Lost or stolen card: settled on 2026-03-16 12:00
       2026-03-02 09:10  K01  amy  customer called  CARD_LOST  first contact
       2026-03-09 12:00  K08  ben  customer called  CARD_POST  related topic
       First answer by amy: came back once

## Reading the report
Each call, answered or not, starts a *quiet period*, which is how long the customer has to stay away before the problem counts as over. A promise that has had no callback starts one too, from when it's due.

**A problem** is *open* until all of its quiet periods have passed. It's then *settled*, or *dropped* if a promise was broken and nobody has followed it up by speaking with the customer since it was due.

**A promise** is *kept* if the bank reached the customer about that problem by the due time. It's *late* if the bank did so within the *grace*, which is 24 hours unless you change it. Otherwise it's *pending* until the grace ends, and then *broken*.

**A first answer** is the customer's first call in a problem. It gets the first of these verdicts that applies:

| Verdict | When |
|-|-|
| came back | The customer surely called about the problem again. Such a call is a *return*, or *repeat call*. The bank's own calls never count. |
| unclear | The log can't show whether a call that matters was about this problem, so the agent is neither blamed nor credited. |
| too early | The problem is open. |
| dropped | The problem was dropped. |
| held | The problem is settled. |

In the tables, `% back` is the share of first answers that have come back so far. It can still rise while some are too early.

## Running it on your own log
The command needs three UTF-8 CSV files, each with a header, like those in [sample/](sample). Columns and rows can be in any order, and other columns are ignored. A time is written as `2026-03-02 09:30`, and may have seconds and an offset.

**The contacts file** has a row for each *matter*, which is one thing that a call was about. Its columns are `contact`, `time`, `customer`, `agent`, `kind`, `topic` and `case`.
- The rows of one call share a `contact` id. Log a transferred call as one contact, under one agent, since a second contact counts as coming back, even seconds later.
- `kind` is `inbound`, `outbound`, or `unanswered` if the bank called and got nobody.
- `case` is the bank's case reference, and may be blank.
- Leave out calls whose customer wasn't identified. A `customer` that's blank, or is `-`, `--`, `?`, `0`, `n/a`, `na`, `none`, `null`, `tbc` or `unknown` in any capitals, is refused. Any other shared id counts as one customer.

**The topics file** has the columns `code`, `family` and `quiet_days`, and optionally `name`.
- Topics in one family are related, as a lost card and a card that hasn't arrived are. `quiet_days` is the length of the topic's quiet period.
- A *catch-all* is a topic such as "General enquiry", which could mean anything. Give it its own family and 0 days.
- A *chase* is a matter under a topic such as "Chasing an update", whoever rang. It's about some other problem, but doesn't say which. Give each such topic the family `*`, and at least 1 day.

**The promises file** has the columns `promise`, `contact` and `due`, and optionally `topic` and `case`.
- `contact` is the call in which the callback was promised. If that call covered several matters, `topic` and `case` say which.
- For a callback window, give only its end. A `due` with no seconds is refused if its negative offset, read as a time of day, is later than its time. So `09:00-11:00` is refused, while `14:00-05:00`, `23:00-01:00` and `09:00:00-11:00` are read as times with offsets.

| Option | What it does |
|-|-|
| `--as-of` | Gives the time up to which the log is complete, and is required. The program takes your word for it, unless it's in the future. Later contacts and their promises are left out. |
| `--zone` | Sets the zone of the report, of a period's dates and of times that have no offset. It's UTC by default. |
| `--grace` | Sets the grace, as in `--grace 48h`. |
| `--from`, `--to` | Give a period to report on, and add a scorecard of the agents. |
| `--brief` | Leaves out the courses. |

An option that takes a value can only be given once, so put several months' rows in one file, under one header.

The command exits with 1 for a wrong record (naming the file and line), 2 for a wrong option or an unreadable file, and 3 if the report couldn't be written. A closed pipe, as with `| head`, ends it quietly with 141.

A million rows from 200 agents take 2 to 5 seconds and about 1.1 GB of memory, and a period adds about a second. The time grows with the square of the problems that one customer has open at once, and 10,000 take 2 to 4 seconds. So it does with the matters in one call, where 20,000 take 2 to 5.

## Scoring a month
To score the agents on March, give its first and last days:

    tmp/main --contacts sample/contacts.csv --topics sample/topics.csv \
      --promises sample/promises.csv --as-of '2026-04-30 18:00' --zone Europe/London \
      --from 2026-03-01 --to 2026-03-31 --brief

That prints [sample/march.txt](sample/march.txt). Both dates are included, and `--from` can't be after `--to` or after `--as-of`'s date.

The whole log is still sorted into problems and judged. The report then covers the first answers whose call is in the period, the promises that are due in it, and the problems that have either or began in it. A problem keeps its number and its whole course. "Left out", "Last contact" and the search for second calls use the whole log.

**Don't cut the log to the month.**
- **Before it,** go back at least the longest `quiet_days`, plus the longest time from a promise to the end of its grace. Further is better, since each call extends a problem and a case can be quoted however old it is. If a problem's first call is missing, a return is taken for a first answer.
- **After it,** go on for at least the longest `quiet_days`, or the grace if that's longer, and set `--as-of` to where the log ends. With 14 quiet days, March needs the log up to 15 April. Promises and callbacks keep problems open for longer, so run it again until it's no longer provisional.

The period is *provisional* if `--as-of` is in it, or any of its promises or first answers isn't scored yet, apart from unclear answers. Until then `% held` tends to be low, since an answer can fail while its problem is open, but can't hold. Even afterward, a call that quotes an old case can change a verdict.

**The scorecard** has a line for each agent who gave one of the period's first answers or made one of its promises.

| Column | Shows |
|-|-|
| answers scored | The first answers that held, came back or were dropped, once their call's own quiet period has ended. That's the longest among its topics in that problem. |
| % held | The share of those that held. |
| compared | How many of the scored have a benchmark. |
| vs others | The share of the compared that held, less their mean benchmark, in percentage points. |
| promises scored | The promises that the agent made whose grace has ended. One that was kept early waits too. |
| % kept | The share of those that were kept. Late isn't kept, and a mark counts even if a guess decided it. |

An answer's *benchmark* is the share that held among the other agents' scored answers in the period under the same topic code, to a hundredth of a percent. An answer with several topics counts under each, and takes the lowest of their shares. It has none if no other agent has a scored answer under any of them. Halves round away from zero, and `-` means that there's nothing to divide by.

**A few answers say little about an agent.** With five compared, one more return moves `vs others` by 20 points. A benchmark can rest on a single answer too: the sample's `+100` and `-100` come from four calls in all. Read the counts first, and use a longer period where they're small.

## How calls are sorted into problems
Each customer's matters are taken in the order of time.
1. A matter that quotes a problem's case joins that problem, however old it is.
2. Otherwise it joins a problem that it *fits*. That's one that has a related topic, is still in its quiet period, and doesn't have a different case.
3. Otherwise it starts a problem.

A chase is related to every topic, and any topic fits a problem that has only chases. But once a problem has other topics, its chases are taken to be about those. So after a lost card and a chase, a dispute is still a new problem. A catch-all says nothing about the customer's other calls. So a general enquiry counts as coming back only if it quotes the case, or its problem had only chases.

If a matter fits several problems, it prefers one with the very same topic. The bank's call then prefers one that awaits a callback, and then one in which its own agent promised that. If several are still left, the matter is in a *tie*. It goes to one of them, where the course shows it as a *best guess*.

A guess never counts as coming back. But a guess or a tie leaves an earlier first answer unclear if it's the customer's call, opens a case, makes a promise, or reaches the customer while that problem awaits a callback.

A problem's case is *unsure* when it may really be about something else. That's so if:
- it came after the first answer, from a best guess, or
- it came after the first answer, from the bank's call, while all the problem's topics had 0 quiet days, or
- only a chase links it to the rest of the problem, as when a lost card's chase brings a case that's then quoted under a mortgage.

From the call that brought an unsure case onward, the customer's calls aren't repeat calls, and new promises don't drop the first answer. Where either would have failed the answer, it's unclear. The problem's status and its promises' marks aren't affected.

[NOTES.md](NOTES.md) has the finer rules.

## Known limits
Each of these can give a wrong or puzzling result, with no warning.

**In the files**
- **`#N/A` and `\N` are read as real cases and customers, and `NULL` as a real family.** Spreadsheets and databases write these for a missing value, and they then join calls that have nothing to do with each other. Blank such a case, leave out such a customer's call, and give every topic a real family.
- **Lone ditto marks (`"`) can swallow rows,** even in a column that's ignored. CSV reads everything from one such mark to the next as a single cell, so the calls after the first mark, up to and including the second's, are lost.
- **A misspelt optional column is ignored,** like any other column that the program doesn't know. If that's `case` in the promises file, a promise can go to the wrong matter of its call.

**In the verdicts**
- **A promise in a general enquiry can break although the bank rang in time.** That happens if the callback is logged under the real topic, and no case links the two calls.
- **A chase that fits only one problem counts against it,** even if the customer was chasing something else. And if the chase was about something else, its promise can break although the bank rang in time.
- **An unsure case still decides where calls go.** A callback that opens another case starts a new problem, so an earlier promise can break and drop the answer although its agent rang in time. A callback that quotes the unsure case keeps the problem's promises, whatever its topic.
- **Spelling can choose between two new cases.** If one call opens two that fit a problem equally well, the problem gets the first by topic code and then by case, and no guess is shown.
- **A call that opens two cases can miss an open problem.** If both cases' matters point to one problem, the case that doesn't get it can start a new problem, although another of its matters fits an open one. That one's answer can hold though the customer rang about it, or be dropped though the bank rang in time.
- **A guess about one callback can decide a third problem's verdict.** The guess changes which problems still await a callback, and so where the next callback goes. An agent whose problem wasn't in the tie can have an answer held or dropped because of it.
- **The agent who takes a tied call that opens a case can be dropped for another's promise.** If the guess goes to a problem in which only the bank has called, that call is its first answer. But it's a guess, so it doesn't follow up a promise that had already broken there.

**In the report**
- **Times are shown without seconds,** but are compared with them. So "due 17:00: late, called back 17:00" can be right.

## What's proved and what's tested
The proofs hold for any log, in every run that finishes. They start once the files have been read, and stop before the report is turned into text. They rely on three jobs that are only tested: choosing among the problems that a matter fits, noticing a tie and recording it in each tied problem, and picking which call is the first answer.

These are proved:
- **An unrelated call doesn't fail a first answer.** It takes a return or a broken promise on a related topic, unless both topics' families were logged under the problem's case. A return is the same customer's later call, isn't a guess, and either quotes the case or comes in a quiet period that owes nothing to guesses and ties. Sharing a catch-all is never enough.
- **A guess or a tie leaves its own problems' earlier answers unclear,** in the ways given above, unless the customer surely came back. A tied callback is let off if the problem was surely called back at that instant. An answer only holds if its problem is settled, and has no later call from the customer, even as a guess or a tie.
- **Quoting the case counts as coming back.** A customer's matters with one case are all in one problem, and no problem has two customers or two cases. If the customer rings after the first answer and quotes a case that the problem already had, the answer came back, or may be unclear if the case is unsure.
- **With an unsure case, only the calls and promises from before it count** against the first answer.
- **Nothing is settled too soon.** A problem is only settled or dropped once all of its quiet periods have ended. It isn't settled while a promise is pending, or was broken and never followed up, and it isn't dropped without such a broken promise.
- **Nothing is lost.** Every matter up to `--as-of` is in exactly one problem, whatever the order of the rows, and each course is in the order of time. Every promise is marked exactly once, and its mark agrees with the calls in its problem.
- **The counts of first answers add up,** in the summary and for each agent and topic, and topics are ranked by how many came back. Every broken promise is listed once, oldest first, with the call that made it.
- **A period counts what "Scoring a month" says.** That covers what's scored, when the period is provisional, each benchmark, and the counts on each agent's line. Two periods laid end to end count each first answer and promise once.

The rest is only tested:
- **A slow, separate model** of the rules has to agree with the program on generated logs. That checks the three jobs above, the exact number of repeat calls, that nothing is a guess or unclear without a reason, and that no return or settlement is missed. It also checks the text of the summary, the tables and the scorecard, including the percentages and `vs others`.
- **Generated logs are searched for unfair results.** The tests shuffle rows and columns, respell codes, and add unrelated calls, chases and ties, and then check that only the right verdicts changed.
- **Examples** cover reading and refusing records, the options, time zones, the times that a period's dates cover, and the text of the courses. Callback windows are also tried on generated times.

## Working on the code
A change has to pass `stet prove --thorough`, and then `stet test --thorough --scripts`. A run goes through the modules in src/ in this order:

| Job | Starts in | Helped by |
|-|-|-|
| Read the options and the files | main | topics_file, contacts_file, promises_file, sheet, times |
| Sort the matters into problems | review, threading | lookups, choices, ties |
| Keep one problem up to date | problems | courses, mentions, quiet_periods, waiting, doubts |
| Judge each problem | outcomes | promises, unsure_cases |
| Write the report | report | periods, tallies, broken, scoring, scorecard, benchmarks |

The main claims are in review.stet, and fairness.stet and subjects.stet define their terms. The slow model is model.tests. Keep the model and the spec functions apart from the code that they check, however alike they look. The tests of the whole command are in main.tests and end_to_end/.
