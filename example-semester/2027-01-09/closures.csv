start,end,reason
2027-01-10T00:45:00Z,2027-01-10T02:00:00Z,humidity
