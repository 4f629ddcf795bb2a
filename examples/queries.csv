place,quantity,valid,as_of
Oslo,rain_mm,2027-01-07T00:00:00Z/2027-01-08T00:00:00Z,2027-01-04T09:00:00Z
Oslo,rain_mm,2027-01-07T00:00:00Z/2027-01-08T00:00:00Z,2027-01-05T09:00:00Z
Oslo,rain_mm,2027-01-07T12:00:00Z,2027-01-05T09:00:00Z
Oslo,temperature_c,2027-01-07T12:00:00Z,2027-01-03T09:00:00Z
