proposal,investigator,email,instrument,start,end
P1,Ann Okafor,ann@example.org,CAM,2027-01-09T22:00:00Z,2027-01-10T00:00:00Z
P2,Cy Marsh,cy@example.org,CAM,2027-01-10T00:00:00Z,2027-01-10T01:00:00Z
