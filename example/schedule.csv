proposal,investigator,email,instrument,start,end,allocation
P1,Ann Okafor,ann@example.org,CAM,2027-01-06T22:00:00Z,2027-01-06T23:00:00Z,36000
P2,Bo Lindqvist,bo@example.org,CAM,2027-01-06T23:00:00Z,2027-01-07T01:00:00Z,7200
P3,Ann Okafor,Ann@example.org,SPEC,2027-01-07T01:00:00Z,2027-01-07T03:00:00Z,1800
