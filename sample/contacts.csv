contact,time,customer,agent,kind,topic,case
K01,2026-03-02 09:10,C100,amy,inbound,CARD_LOST,
K01,2026-03-02 09:10,C100,amy,inbound,DISPUTE,CS-501
K02,2026-03-02 11:45,C200,ben,inbound,APP,
K03,2026-03-03 10:05,C200,amy,inbound,MORTGAGE,
K04,2026-03-03 15:30,C100,chen,outbound,DISPUTE,CS-501
K05,2026-03-04 14:20,C300,ben,inbound,DISPUTE,CS-502
K06,2026-03-05 08:55,C400,chen,inbound,MORTGAGE,
K07,2026-03-06 16:40,C400,chen,unanswered,MORTGAGE,
K08,2026-03-09 12:00,C100,ben,inbound,CARD_POST,
K09,2026-03-10 09:25,C300,amy,inbound,DISPUTE,
K10,2026-03-12 10:15,C300,amy,outbound,DISPUTE,CS-502
K11,2026-03-27 13:00,C300,chen,inbound,DISPUTE,CS-502
K12,2026-03-30 17:35,C500,amy,inbound,CARD_POST,
