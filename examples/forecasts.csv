place,quantity,issued,valid,value
Oslo,temperature_c,2027-01-04T06:00:00Z,2027-01-07T12:00:00Z,-3.5
Oslo,rain_mm,2027-01-04T06:00:00Z,2027-01-04T06:00:00Z/2027-01-07T00:00:00Z,2.1
Oslo,rain_mm,2027-01-04T06:00:00Z,2027-01-04T06:00:00Z/2027-01-08T00:00:00Z,5.3
Oslo,temperature_c,2027-01-05T06:00:00Z,2027-01-07T12:00:00Z,-15
Oslo,rain_mm,2027-01-05T06:00:00Z,2027-01-07T00:00:00Z/2027-01-07T12:00:00Z,0.1
Oslo,rain_mm,2027-01-05T06:00:00Z,2027-01-07T12:00:00Z/2027-01-08T00:00:00Z,0.2
Oslo,temperature_c,2027-01-05T08:30:00Z,2027-01-07T12:00:00Z,-1.5
