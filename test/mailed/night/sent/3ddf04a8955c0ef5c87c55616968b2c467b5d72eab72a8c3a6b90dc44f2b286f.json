{"to":"dir@example.org","message":{"night":"2027-01-06","version":1,"changes":[],"older_changes":[],"report":{"The whole night":{"headings":["Time","Seconds","H:MM:SS"],"rows":{"Science":["1200","0:20:00"],"Calibration charged to proposals":["11","0:00:11"],"Calibration charged to the observatory":["0","0:00:00"],"Exposure time lost to weather":["0","0:00:00"],"Dome closed":["0","0:00:00"]}},"Proposals, in seconds":{"headings":["Proposal","Investigator","Address","Science","Calibration","Weather","Remaining"],"rows":{"P10":["Ann Okafor","ann@example.org","600","6","0","2994"],"P2":["Bo Lindqvist","bo@example.org","600","5","0","-5"]}},"Dome closures":{"headings":["Closed","Seconds","Reason"],"rows":{}},"All exposures, in seconds":{"headings":["Exposure","Start","Instrument","Setup","Class","Science","Lost","Proposal"],"rows":{"e1":["2027-01-06T22:00:00Z","CAM","r","science","600","0","P2"],"e2":["2027-01-06T23:00:00Z","CAM","r","science","600","0","P10"]}},"All calibrations, in seconds":{"headings":["Frame","Start","Instrument","Setup","Type","Duration","Charged to"],"rows":{"f1":["2027-01-06T21:00:00Z","CAM","r","flat","11","P10 (6), P2 (5)"]}}}},"is_confirmed":true,"fallbacks":[]}