proposal,investigator,email,instrument,start,end
P2,Bo Lindqvist,bo@example.org,CAM,2027-01-06T22:00:00Z,2027-01-06T23:00:00Z
