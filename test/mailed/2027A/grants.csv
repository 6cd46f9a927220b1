proposal,date,seconds
P2,2027-01-01,2000
P2,2027-01-02,-100
