time,litres,fat,protein,cells
2027-01-03T05:00:00+01:00,262,4.41,3.55,170
2027-01-04T05:00:00+01:00,255,4.38,3.52,188
2027-01-05T05:00:00+01:00,259,4.36,3.54,231
2027-01-06T05:00:00+01:00,251,4.40,3.51,265
