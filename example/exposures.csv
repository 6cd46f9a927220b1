id,start,duration,type,instrument,setup,proposal
e1,2027-01-06T21:00:00Z,100,flat,CAM,r,
e2,2027-01-06T21:05:00Z,45,flat,CAM,z,
e3,2027-01-06T22:00:00Z,1800,science,CAM,r,P1
e4,2027-01-06T23:15:00Z,1200,science,CAM,r,P2
e5,2027-01-06T23:40:00Z,600,science,CAM,r,P2
e6,2027-01-07T00:00:00Z,60,arc,SPEC,red,
e7,2027-01-07T01:00:00Z,1800,science,SPEC,red,P3
