# Reviews
Bugs 1, 2, 4 and 7, and gaps 1, 4 and 16, have been fixed since these reviews.

## 8 January 2027, at cdefdb5
Three bugs. Each gives a wrong verdict with no warning.

**What I tried**
- About 40 small logs in which chases, ties, cases, catch-alls and promises meet. The bugs and gaps below come from these.
- 200 random logs of 100 customers each. No matter or promise was lost, shuffling changed nothing, two half months added up to the month, and the scorecard matched one that I worked out from the courses.
- Byte-order marks, line ends, other encodings, stray quotes, control characters, files that were empty, doubled or cut short, a link, the report piped back in, and a full disk. Also clock changes, offsets, the years 0 and 9999, and odd zones and graces. I found no bug and no panic.
- A million rows with a period took 4 seconds. One customer with 10,000 waiting chases and as many tied calls from the bank took 9.

The examples use these topics, and `--as-of '2026-06-01 00:00'`.

    code,family,quiet_days
    LOST,cards,7
    POST,cards,7
    DISPUTE,disputes,14
    REFUND,disputes,14
    MORTGAGE,mortgages,30
    GENERAL,general,0
    CHASE,*,3
    UPDATE,*,3

### Bug 1: a promise in the bank's tied call fails one agent and credits the other
    contact,time,customer,agent,kind,topic,case
    K1,2026-03-01 10:00,C,amy,inbound,LOST,
    K2,2026-03-02 10:00,C,ben,inbound,DISPUTE,
    K3,2026-03-03 10:00,C,chen,outbound,UPDATE,

    promise,contact,due
    P1,K3,2026-03-05 17:00

**Right answer:** P1 is broken, and both first answers are unclear. K3 fits both problems equally well, so by rule 13 in NOTES.md "nobody is blamed, and neither agent is credited".

**What it did:** K3 is shown as a "best guess", yet Ben's answer is "dropped" and Amy's "held". March's scorecard gives him 0% and her 100%. Swap the dates of K1 and K2, and the verdicts swap. README.md's table of verdicts misses this case too.

The verdicts are the same if:
- K3 is unanswered.
- Chen rings back in time, on 4 March, under LOST.
- There's no chase: all three calls are LOST, K1 has case A, and K2 has case B.

### Bug 2: an unanswered call about a mortgage makes a card's answer "came back"
    contact,time,customer,agent,kind,topic,case
    K1,2026-03-01 10:00,C,amy,inbound,LOST,
    K2,2026-03-02 10:00,C,amy,outbound,CHASE,
    K3,2026-03-03 10:00,C,chen,unanswered,MORTGAGE,
    K4,2026-03-04 10:00,C,amy,outbound,LOST,
    K5,2026-03-28 10:00,C,ben,inbound,LOST,

    promise,contact,due
    P1,K2,2026-03-05 17:00

**Right answer:** the card is settled on 11 March, Amy's answer held, and K5 starts a problem. That's the report without K3, and SPEC.md says that "a call about an unrelated matter never counts against the earlier agent". README.md called it proved that "a chase never lets another family's call or promise fail a first answer".

**What it did:** K3 is in the card's course as a "related topic", and holds it open for the mortgage's 30 days. So K5 is a return, and Amy's answer "came back once". It's the same if K3 is answered. NOTES.md does say that a callback for a chase's promise starts a quiet period, but not that this can fail the answer, and here K3 keeps no promise.

### Bug 3: a guess about one callback decides a third agent's verdict
    contact,time,customer,agent,kind,topic,case
    K1,2026-03-01 10:00,C,amy,inbound,LOST,A
    K2,2026-03-02 10:00,C,ben,inbound,LOST,B
    K3,2026-03-03 10:00,C,dee,inbound,DISPUTE,
    K4,2026-03-04 10:00,C,chen,outbound,LOST,
    K5,2026-03-05 10:00,C,ben,outbound,LOST,B
    K6,2026-03-06 10:00,C,amy,outbound,UPDATE,

    promise,contact,due
    P1,K1,2026-03-07 17:00
    P2,K2,2026-03-07 17:00
    P3,K3,2026-03-07 17:00

**Right answer:** Dee's answer is unclear, or at least the same wherever K4 is guessed to go. By rule 13, "a guess about which problem a callback answered never credits or fails an earlier first answer".

**What it did:** K4 is guessed to be about case B, K6 goes to case A, and Dee's answer is "dropped". Swap the dates of K1 and K2, so that the guess goes to case A, and K6 goes to her dispute and her answer is "held". I also saw this in a log with no chase.

### Gaps for the owner to decide
README.md or NOTES.md gives the rule behind each of these, so I don't count them as bugs. I saw each, and each could hurt an agent or a customer. The worst are first.

1. **An unrelated call can hide a customer who was left waiting.** Amy takes LOST, promises a callback in the bank's CHASE, and never rings. Chen's later call about MORTGAGE turns "dropped" into settled and "held". If such a call comes before the due time, all of the card's promises are "kept", and none is listed as broken.
2. **A chase's promise can take another problem's callback.** Amy owes a callback from a chase on a card, and Ben owes one on DISPUTE. Amy rings in time about REFUND, and then about LOST. Both calls go to the card, with no guess shown, and Ben is "dropped".
3. **A chase's promise can break although its agent rang in time,** under the real topic. The ticket asks that such a callback can keep it. It doesn't if:
   - It opens a case or makes a new promise, and the chase's problem has another family, even just GENERAL (the first question in NOTES.md).
   - The chase was a tie, and the guess went to the other problem.
   - It quotes the case of a problem that had gone quiet before the chase. The chase's own answer is then "dropped".
4. **A case that a chase brings can blame an unrelated answer** (the second question in NOTES.md). Amy's LOST "came back" after one call with CHASE and DISPUTE under a new case, although that log does show what was chased. So it did when the bank's unanswered chase with the case came before her call, and a dispute quoted it weeks later.
5. **One tie hides plain returns.** With a card and a dispute open, the bank makes one unanswered chase. The customer then rings twice about LOST, within its first 7 days. Amy's answer is "unclear", and goes unscored. If only the bank had called before a tie, such calls give no first answer at all.
6. **A problem with only chases takes any topic.** A new MORTGAGE or GENERAL call makes a chase's answer "came back". If the bank's chase made a promise that breaks, whoever takes the customer's next new matter before it's due is "dropped".
7. **A chase counts against the only open problem.** Amy breaks a promise on GENERAL, and the customer chases after its grace. That counts against Ben's open LOST.
8. **Spelling decides verdicts.** Amy's first call has LOST, DISPUTE and a chase with a promise, and she rings back in time under LOST. If the chase's code is UPDATE, the promise is kept. If it's CHASE, it's broken and she's "dropped". Spelling also decides which of two new cases can fail an answer.
9. **A callback's second matter can keep a promise that nobody rang about.** Amy logs her callback under her card's case and under UPDATE. That keeps Ben's promise on DISPUTE, and he's "held". The owner accepted this before chases let it cross families.
10. **An unsure case keeps out a callback that opens another,** so an agent who rang in time is "dropped". The owner has accepted this.
11. **`#N/A` and `\N` are read as real cases,** though spreadsheets and databases write them for a missing value. With either in both rows, a MORTGAGE call weeks later makes LOST "came back".

## 8 January 2027, second review, at a1d1b46
Four more bugs. Each gives a wrong verdict or mark with no warning. The code hasn't changed since the review above. I've kept its numbering, and the examples use its topics and `--as-of`.

**What I tried**
- About 40 small logs, on calls that open two cases, a guess that's itself a first answer, and what follows a tie once the case is quoted.
- 60,000 random customers with no `*` topic, against a build from before chases (8216ec9). The reports were identical, with and without a period, as the ticket asks.
- 120,000 random customers, searched for missed returns, for answers that a tied chase decides, and for a held, dropped or "came back" verdict that changes later with no case quoted. That found only bugs 5 and 6.
- Notes that look like rows, due times that look like offsets, two exports joined with both headers, odd column names and repeated options.
- 200,000 calls in one problem with a waiting promise each, as many of one customer's cases, and as many over 5,000 topics and agents. Each took about a second. Nothing panicked.

### Bug 4: a customer's tied chase fails an earlier first answer
    contact,time,customer,agent,kind,topic,case
    K1,2026-03-01 10:00,C,ben,inbound,DISPUTE,
    K2,2026-03-02 10:00,C,amy,inbound,LOST,A
    K3,2026-03-03 10:00,C,chen,inbound,CHASE,
    K4,2026-03-04 10:00,C,amy,unanswered,LOST,A
    K5,2026-03-15 10:00,C,dee,inbound,LOST,

    promise,contact,due
    P1,K3,2026-03-13 17:00

**Right answer:** Amy's answer is unclear. The card's own calls go quiet on 11 March, so K5 is only a return if K3 was about the card, and K3 fits the dispute as well. The ticket says that such a chase "neither fails nor credits their earlier first answers" (rule 19).

**What it did:** K3 is a "best guess", but K5 is a sure "related topic", and Amy's answer "came back once". Leave out K3 and its promise, and it's "held". Leave out K4, or swap the dates of K1 and K2 so that the guess goes to the dispute, and it's "unclear".

It also "came back":
- With no chase, if K1 is LOST with case B and K3 is LOST (rule 13).
- With no promise, and with the guess going to the dispute. Swap the dates of K1 and K2, move K3, K4 and K5 to 7, 8 and 9 March, and make K4 an outbound GENERAL with case A. A test in src/threading.tests expects this kind of threading, though not for a chase.

### Bug 5: a call that opens two cases misses an open problem
    contact,time,customer,agent,kind,topic,case
    K1,2026-03-01 10:00,C,ben,inbound,DISPUTE,
    K2,2026-03-02 10:00,C,amy,inbound,LOST,
    K3,2026-03-03 10:00,C,chen,inbound,LOST,A
    K3,2026-03-03 10:00,C,chen,inbound,LOST,B
    K3,2026-03-03 10:00,C,chen,inbound,DISPUTE,B

**Right answer:** the card takes case A and the dispute takes case B, so Ben's answer came back, or at least is unclear. The customer rang about his very topic two days later, and README.md says that "a new case joins an open problem if any of its matters fits it".

**What it did:** case B starts a third problem. Ben's answer is "held", Chen gets a "held" first answer too, and no guess is shown. Swap the dates of K1 and K2, or leave out the row with LOST and B, and Ben's "came back once".

It can also blame him. Make K3 outbound, and give K1 and K2 each a promise that's due on 5 March at 17:00. Ben's is "broken" and his answer "dropped", although the bank rang about the dispute in time.

### Bug 6: the agent who takes a tied call is "dropped" for a promise that broke before it
    contact,time,customer,agent,kind,topic,case
    K1,2026-03-01 10:00,C,amy,inbound,LOST,
    K2,2026-03-02 10:00,C,ben,outbound,DISPUTE,
    K3,2026-03-06 10:00,C,chen,inbound,CHASE,A

    promise,contact,due
    P1,K2,2026-03-03 17:00

**Right answer:** Chen isn't failed. If K3 was about the dispute, he followed up Ben's broken promise. If it was about the card, he had nothing to do with it. And by rule 13, "when a call fits two open problems equally well, nobody is blamed".

**What it did:** K3 is a "best guess" in the dispute, with "First answer by chen: dropped", and March's scorecard gives him 0%. Leave out K1, or log K3 as DISPUTE, and he's "held". Swap the dates of K1 and K2, and he has no first answer. He's also "dropped" with no chase, if K3 has LOST and DISPUTE under case A.

### Bug 7: a callback window is read as an offset, so a late callback is "kept"
    contact,time,customer,agent,kind,topic,case
    K1,2026-03-01 10:00,C,amy,inbound,LOST,
    K2,2026-03-02 19:30,C,amy,outbound,LOST,

    promise,contact,due
    P1,K1,2026-03-02 14:00-16:00

**Right answer:** exit 1 for a wrong record, as `14:00 - 16:00` gets, or else "late". No place has an offset of -16:00.

**What it did:** "Promise P1 in K1, due 2026-03-03 06:00: kept". With `09:00-11:00` it's due at 20:00 and kept too, though that offset does exist.

### More gaps for the owner to decide
I saw each of these. Each follows a stated rule or a common convention, but could hurt an agent or a customer. The worst are first.

12. **A transfer counts as coming back.** Amy passes a LOST call to Ben, whose part is logged as a contact 40 seconds later. Her answer "came back once". One contact can't have two agents, so only an identical time avoids it. Then the ids' spelling picks the first answer (K10 before K9), and a transferred return counts twice.
13. **A promise in a general enquiry can't be kept under the real topic.** Amy promises under GENERAL, and rings in time under MORTGAGE. The promise is broken and she's "dropped". It's the same for a promise under LOST and a callback under GENERAL.
14. **The very same topic outranks a waiting promise.** Amy's LOST is open. Ben rings out with DISPUTE and UPDATE, promises under UPDATE, and rings back in time about DISPUTE. The promise breaks in the card's problem, and Amy is "dropped". This adds a fourth way to gap 3. With no chase, her own callback under POST goes to another case's POST, which awaits nothing, and her promise on LOST breaks.
15. **A customer who's never rung back can be "settled"** (rule 5). Amy's promise is due on 3 March, the customer chases it on the 4th, and the bank never calls. The promise is broken and her answer came back, but the problem is settled.
16. **A repeated option drops a file.** With `--contacts` or `--promises` given twice, as for two months' exports, only the last is read. The run succeeds, and a return is taken for a first answer that held.
17. **A family of `NULL` relates its topics,** though a case or a customer of that name isn't believed. If LOST and MORTGAGE both have it, a mortgage call makes the card's answer "came back".
18. **A callback that's logged as an update can shorten the watch.** Amy takes DISPUTE on 1 March, with a promise for the 20th, and rings on the 19th. The customer calls on the 23rd. That's "came back" if she logged DISPUTE, and "held" if she logged UPDATE.
19. **Any related call from the bank keeps a distant promise.** Amy's promise on LOST is due on 28 March. Ben's call about POST on the 2nd keeps it, and the problem is settled on the 9th, though nobody rings again.
20. **A new case on a chase hides a plain return.** With a card and a dispute open, a customer's call with LOST and CHASE makes the card's answer "came back". If the chase opens a case, with or without LOST under it, it's "unclear".
21. **Ditto marks in an ignored column lose calls.** If two rows each have a lone `"` as their note, that's one quoted cell to CSV. The second call vanishes with no warning, and the first is "held".
22. **An optional column with a slightly wrong name is ignored.** With a no-break space after `case` in the promises' header, a promise on case A went to its call's matter with no case, and broke although A was rung in time.
