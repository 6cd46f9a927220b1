proposal,investigator,email,instrument,start,end,allocation
P2,Bo Lindqvist,bo@example.org,CAM,2027-01-06T22:00:00Z,2027-01-06T23:00:00Z,600
P10,Ann Okafor,ann@example.org,CAM,2027-01-06T23:00:00Z,2027-01-07T00:00:00Z,3600
