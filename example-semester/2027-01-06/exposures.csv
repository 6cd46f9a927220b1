id,start,duration,type,instrument,setup,proposal
e1,2027-01-06T21:00:00Z,100,flat,CAM,r,
e2,2027-01-06T22:00:00Z,1800,science,CAM,r,P1
e3,2027-01-06T23:15:00Z,1200,science,CAM,r,P2
e4,2027-01-07T11:55:00Z,300,dark,CAM,dark,
