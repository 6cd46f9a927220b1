proposal,date,seconds
P2,2027-01-09,600
P1,2027-01-01,36000
P2,2027-01-06,1000
P3,2027-01-07,7200
P1,2027-01-08,-3600
P10,2027-01-01,5000
P2,2027-01-09,400
P1,2027-01-10,9999
P4,2027-01-10,100
