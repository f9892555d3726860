code,name,family,quiet_days
CARD_LOST,Lost or stolen card,cards,10
CARD_POST,Card hasn't arrived,cards,7
DISPUTE,Disputed payment,disputes,14
APP,Can't sign in to the app,access,3
MORTGAGE,Mortgage statement,mortgages,7
