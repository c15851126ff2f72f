time,machine,event,counter,job,sheet,pass
2027-01-05 08:00,cutter,setup,7000,4417,cover,cut
2027-01-05 08:10,cutter,run,7003,,,
2027-01-05 08:30,cutter,empty,7245,,,
2027-01-05 08:40,cutter,setup,7245,4417,ruled,cut
2027-01-05 08:50,cutter,run,7250,,,
2027-01-05 09:00,folder,setup,300,4417,cover,fold
2027-01-05 09:15,folder,run,318,,,
2027-01-05 09:40,folder,spoil,818,,,
2027-01-05 09:45,folder,run,856,,,
2027-01-05 10:00,cutter,empty,8825,,,
2027-01-05 10:15,folder,setup,1268,4417,ruled,fold
2027-01-05 10:30,folder,run,1298,,,
2027-01-05 12:30,folder,empty,4418,,,
