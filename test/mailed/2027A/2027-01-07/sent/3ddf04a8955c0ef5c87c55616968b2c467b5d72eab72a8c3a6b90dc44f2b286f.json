{"to":"dir@example.org","message":{"night":"2027-01-07","version":1,"changes":[],"older_changes":[],"report":{"The whole night":{"headings":["Time","Seconds","H:MM:SS"],"rows":{"Science":["600","0:10:00"],"Calibration charged to proposals":["11","0:00:11"],"Calibration charged to the observatory":["0","0:00:00"],"Exposure time lost to weather":["0","0:00:00"],"Dome closed":["0","0:00:00"]}},"Proposals, in seconds":{"headings":["Proposal","Investigator","Address","Science","Calibration","Weather","Remaining"],"rows":{"P2":["Bo Lindqvist","bo@example.org","600","11","0","778"]}},"The semester so far, in seconds":{"headings":["Proposal","Granted","Science","Calibration","Weather","Remaining"],"rows":{"P2":["2000","1200","22","0","778"]}},"Dome closures":{"headings":["Closed","Seconds","Reason"],"rows":{}},"All exposures, in seconds":{"headings":["Exposure","Start","Instrument","Setup","Class","Science","Lost","Proposal"],"rows":{"e1":["2027-01-07T22:00:00Z","CAM","r","science","600","0","P2"]}},"All calibrations, in seconds":{"headings":["Frame","Start","Instrument","Setup","Type","Duration","Charged to"],"rows":{"f1":["2027-01-07T21:00:00Z","CAM","r","flat","11","P2 (11)"]}}}},"is_confirmed":true,"fallbacks":[]}