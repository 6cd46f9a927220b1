id,start,duration,type,instrument,setup,proposal
f1,2027-01-06T21:00:00Z,11,flat,CAM,r,
e1,2027-01-06T22:00:00Z,600,science,CAM,r,P2
e2,2027-01-06T23:00:00Z,600,science,CAM,r,P10
