cow,time,fat,protein,cells
Anna,2026-12-15T06:00:00+01:00,4.52,3.58,64
Bertha,2026-12-15T06:00:00+01:00,4.31,3.49,410
Bertha,2027-01-05T17:00:00+01:00,,,1850
Clara,2026-12-15T06:00:00+01:00,4.75,3.71,88
Dirkje,2026-12-15T06:00:00+01:00,4.18,3.42,720
Els,2026-11-03T06:00:00+01:00,4.44,3.55,112
Femke,2026-12-15T06:00:00+01:00,4.29,3.47,47
Geertje,2026-12-15T06:00:00+01:00,4.60,3.62,2400
Hiltje,2026-12-15T06:00:00+01:00,4.38,3.53,95
