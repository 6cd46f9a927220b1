id,start,duration,type,instrument,setup,proposal
e1,2027-01-07T12:00:00Z,60,arc,SPEC,red,
e2,2027-01-07T22:00:00Z,600,science,CAM,r,P2
e3,2027-01-07T23:00:00Z,1800,science,SPEC,red,P3
