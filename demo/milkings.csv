cow,time,litres,withhold
Anna,2027-01-06T06:05:00+01:00,16.2,no
Bertha,2027-01-06T06:16:00+01:00,12.4,no
Clara,2027-01-06T06:27:00+01:00,13.9,no
Dirkje,2027-01-06T06:38:00+01:00,15.6,no
Els,2027-01-06T06:49:00+01:00,14.8,no
Femke,2027-01-06T07:00:00+01:00,18.3,no
Geertje,2027-01-06T07:11:00+01:00,10.2,yes
Hiltje,2027-01-06T07:22:00+01:00,16.9,no
Ida,2027-01-06T07:33:00+01:00,11.5,no
Anna,2027-01-06T17:05:00+01:00,15.1,no
Bertha,2027-01-06T17:16:00+01:00,11.8,no
Clara,2027-01-06T17:27:00+01:00,13.3,no
Dirkje,2027-01-06T17:38:00+01:00,14.7,no
Els,2027-01-06T17:49:00+01:00,14.2,no
Femke,2027-01-06T18:00:00+01:00,17.5,no
Geertje,2027-01-06T18:11:00+01:00,9.6,yes
Hiltje,2027-01-06T18:22:00+01:00,16.0,no
Ida,2027-01-06T18:33:00+01:00,12.1,no
