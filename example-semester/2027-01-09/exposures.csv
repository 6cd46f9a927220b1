id,start,duration,type,instrument,setup,proposal
e1,2027-01-09T21:00:00Z,50,flat,CAM,g,
e2,2027-01-09T22:00:00Z,600,science,CAM,g,P1
e3,2027-01-10T00:00:00Z,300,science,CAM,g,P2
