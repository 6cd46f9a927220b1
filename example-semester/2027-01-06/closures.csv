start,end,reason
2027-01-06T23:30:00Z,2027-01-07T00:30:00Z,wind
