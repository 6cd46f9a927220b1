proposal,investigator,email,instrument,start,end
P1,Ann Okafor,ann@example.org,CAM,2027-01-06T22:00:00Z,2027-01-06T23:00:00Z
P2,Bo Lindqvist,bo@example.org,CAM,2027-01-06T23:00:00Z,2027-01-07T01:00:00Z
