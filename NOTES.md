# Notes

## Open questions about the spec
SPEC.md is a short brief. These choices change how agents are judged, so the owner should confirm them.

- **Does a call that quotes the case, long after the quiet period, count against the first answer?** It does. The reference shows that it's the same problem, so a problem that one report calls settled can be open again in a later one.
- **Does an unanswered callback keep a promise?** No, since one ring would then be enough. If the customer rings back, that counts as calling again.
- **Is a first answer that needed a callback a failure?** No. It fails only if the customer has to call again, or is left with a broken promise.
- **When does late become broken?** 24 hours after the promised time, unless `--grace` says otherwise.
- **Who is blamed when a call fits two open problems equally well?** Nobody, and neither agent is credited.
- **Do two customers who quote one case, such as joint account holders, share a problem?** No. A mistyped reference would then count a stranger's call against an agent.

## Rules that must always hold
1. A call about an unrelated matter never counts against the earlier agent.
2. A problem isn't called settled until its whole quiet period has been observed.
3. Every callback promise is marked exactly once, as kept, late, broken or pending.
4. Every matter that a call covered is in exactly one problem.
5. A customer who was left waiting for a callback is never counted as settled.
6. The order of the rows in the files never changes the report.
