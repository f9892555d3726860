# Reviews

## 8 January 2027, at cdefdb5
Three bugs. Each gives a wrong verdict with no warning.

**What I tried**
- About 40 small logs in which chases, ties, cases, catch-alls and promises meet. The bugs and gaps below come from these.
- 200 random logs of 100 customers each. No matter or promise was lost, shuffling changed nothing, two half months added up to the month, and the scorecard matched one that I worked out from the courses.
- Byte-order marks, line ends, other encodings, stray quotes, control characters, files that were empty, doubled or cut short, a link, the report piped back in, and a full disk. Also clock changes, offsets, the years 0 and 9999, and odd zones and graces. I found no bug and no panic.
- A million rows with a period took 4 seconds. One customer with 10,000 waiting chases and as many tied calls from the bank took 9.

The examples use these topics, and `--as-of '2026-06-01 00:00'`.

    code,family,quiet_days
    LOST,cards,7
    POST,cards,7
    DISPUTE,disputes,14
    REFUND,disputes,14
    MORTGAGE,mortgages,30
    GENERAL,general,0
    CHASE,*,3
    UPDATE,*,3

### Bug 1: a promise in the bank's tied call fails one agent and credits the other
    contact,time,customer,agent,kind,topic,case
    K1,2026-03-01 10:00,C,amy,inbound,LOST,
    K2,2026-03-02 10:00,C,ben,inbound,DISPUTE,
    K3,2026-03-03 10:00,C,chen,outbound,UPDATE,

    promise,contact,due
    P1,K3,2026-03-05 17:00

**Right answer:** P1 is broken, and both first answers are unclear. K3 fits both problems equally well, so by rule 13 in NOTES.md "nobody is blamed, and neither agent is credited".

**What it did:** K3 is shown as a "best guess", yet Ben's answer is "dropped" and Amy's "held". March's scorecard gives him 0% and her 100%. Swap the dates of K1 and K2, and the verdicts swap. README.md's table of verdicts misses this case too.

The verdicts are the same if:
- K3 is unanswered.
- Chen rings back in time, on 4 March, under LOST.
- There's no chase: all three calls are LOST, K1 has case A, and K2 has case B.

### Bug 2: an unanswered call about a mortgage makes a card's answer "came back"
    contact,time,customer,agent,kind,topic,case
    K1,2026-03-01 10:00,C,amy,inbound,LOST,
    K2,2026-03-02 10:00,C,amy,outbound,CHASE,
    K3,2026-03-03 10:00,C,chen,unanswered,MORTGAGE,
    K4,2026-03-04 10:00,C,amy,outbound,LOST,
    K5,2026-03-28 10:00,C,ben,inbound,LOST,

    promise,contact,due
    P1,K2,2026-03-05 17:00

**Right answer:** the card is settled on 11 March, Amy's answer held, and K5 starts a problem. That's the report without K3, and SPEC.md says that "a call about an unrelated matter never counts against the earlier agent". README.md called it proved that "a chase never lets another family's call or promise fail a first answer".

**What it did:** K3 is in the card's course as a "related topic", and holds it open for the mortgage's 30 days. So K5 is a return, and Amy's answer "came back once". It's the same if K3 is answered. NOTES.md does say that a callback for a chase's promise starts a quiet period, but not that this can fail the answer, and here K3 keeps no promise.

### Bug 3: a guess about one callback decides a third agent's verdict
    contact,time,customer,agent,kind,topic,case
    K1,2026-03-01 10:00,C,amy,inbound,LOST,A
    K2,2026-03-02 10:00,C,ben,inbound,LOST,B
    K3,2026-03-03 10:00,C,dee,inbound,DISPUTE,
    K4,2026-03-04 10:00,C,chen,outbound,LOST,
    K5,2026-03-05 10:00,C,ben,outbound,LOST,B
    K6,2026-03-06 10:00,C,amy,outbound,UPDATE,

    promise,contact,due
    P1,K1,2026-03-07 17:00
    P2,K2,2026-03-07 17:00
    P3,K3,2026-03-07 17:00

**Right answer:** Dee's answer is unclear, or at least the same wherever K4 is guessed to go. By rule 13, "a guess about which problem a callback answered never credits or fails an earlier first answer".

**What it did:** K4 is guessed to be about case B, K6 goes to case A, and Dee's answer is "dropped". Swap the dates of K1 and K2, so that the guess goes to case A, and K6 goes to her dispute and her answer is "held". I also saw this in a log with no chase.

### Gaps for the owner to decide
README.md or NOTES.md gives the rule behind each of these, so I don't count them as bugs. I saw each, and each could hurt an agent or a customer. The worst are first.

1. **An unrelated call can hide a customer who was left waiting.** Amy takes LOST, promises a callback in the bank's CHASE, and never rings. Chen's later call about MORTGAGE turns "dropped" into settled and "held". If such a call comes before the due time, all of the card's promises are "kept", and none is listed as broken.
2. **A chase's promise can take another problem's callback.** Amy owes a callback from a chase on a card, and Ben owes one on DISPUTE. Amy rings in time about REFUND, and then about LOST. Both calls go to the card, with no guess shown, and Ben is "dropped".
3. **A chase's promise can break although its agent rang in time,** under the real topic. The ticket asks that such a callback can keep it. It doesn't if:
   - It opens a case or makes a new promise, and the chase's problem has another family, even just GENERAL (the first question in NOTES.md).
   - The chase was a tie, and the guess went to the other problem.
   - It quotes the case of a problem that had gone quiet before the chase. The chase's own answer is then "dropped".
4. **A case that a chase brings can blame an unrelated answer** (the second question in NOTES.md). Amy's LOST "came back" after one call with CHASE and DISPUTE under a new case, although that log does show what was chased. So it did when the bank's unanswered chase with the case came before her call, and a dispute quoted it weeks later.
5. **One tie hides plain returns.** With a card and a dispute open, the bank makes one unanswered chase. The customer then rings twice about LOST, within its first 7 days. Amy's answer is "unclear", and goes unscored. If only the bank had called before a tie, such calls give no first answer at all.
6. **A problem with only chases takes any topic.** A new MORTGAGE or GENERAL call makes a chase's answer "came back". If the bank's chase made a promise that breaks, whoever takes the customer's next new matter before it's due is "dropped".
7. **A chase counts against the only open problem.** Amy breaks a promise on GENERAL, and the customer chases after its grace. That counts against Ben's open LOST.
8. **Spelling decides verdicts.** Amy's first call has LOST, DISPUTE and a chase with a promise, and she rings back in time under LOST. If the chase's code is UPDATE, the promise is kept. If it's CHASE, it's broken and she's "dropped". Spelling also decides which of two new cases can fail an answer.
9. **A callback's second matter can keep a promise that nobody rang about.** Amy logs her callback under her card's case and under UPDATE. That keeps Ben's promise on DISPUTE, and he's "held". The owner accepted this before chases let it cross families.
10. **An unsure case keeps out a callback that opens another,** so an agent who rang in time is "dropped". The owner has accepted this.
11. **`#N/A` and `\N` are read as real cases,** though spreadsheets and databases write them for a missing value. With either in both rows, a MORTGAGE call weeks later makes LOST "came back".
