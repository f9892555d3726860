promise,contact,topic,case,due
P1,K01,DISPUTE,,2026-03-04 17:00
P2,K05,,,2026-03-06 17:00
P3,K06,,,2026-03-06 17:00
P4,K09,,,2026-03-11 17:00
P5,K12,,,2026-04-02 12:00
