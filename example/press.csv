time,machine,event,counter,job,sheet,pass
2027-01-04 08:00,press,setup,51200,4417,cover,print
2027-01-04 08:20,press,run,51240,,,
2027-01-04 08:40,press,setup,51505,4417,ruled,front
2027-01-04 09:00,press,run,51555,,,
2027-01-04 10:30,press,setup,53235,4417,ruled,back
2027-01-04 10:45,press,run,53280,,,
2027-01-04 11:15,press,setup,53980,4420,flyer,front
2027-01-04 11:30,press,run,54020,,,
2027-01-04 13:00,press,stop,59020,,,
2027-01-04 13:25,press,reset,0,,,
2027-01-04 13:30,press,setup,0,4417,ruled,back
2027-01-04 13:45,press,run,55,,,
2027-01-04 14:30,press,empty,935,,,
2027-01-05 15:00,press,setup,935,4417,cover,print
2027-01-05 15:20,press,run,970,,,
2027-01-05 15:25,press,stop,980,,,
