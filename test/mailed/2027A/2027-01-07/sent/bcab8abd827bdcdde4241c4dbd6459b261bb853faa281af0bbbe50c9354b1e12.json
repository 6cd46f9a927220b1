{"to":"bo@example.org","message":{"night":"2027-01-07","version":1,"changes":[],"older_changes":[],"report":{"Time for P2":{"headings":["Time","Seconds","H:MM:SS"],"rows":{"Allocation before this night":["1389","0:23:09"],"Science":["600","0:10:00"],"Share of calibrations":["11","0:00:11"],"Total charged":["611","0:10:11"],"Lost to weather, not charged":["0","0:00:00"],"Remaining allocation":["778","0:12:58"]}},"Semester for P2, in seconds":{"headings":["Date","Granted","Science","Calibration","Weather","Remaining"],"rows":{"2027-01-01":["2000","0","0","0","2000"],"2027-01-06":["0","600","11","0","1389"],"2027-01-07":["0","600","11","0","778"]}},"Exposures for P2, in seconds":{"headings":["Exposure","Start","Instrument","Setup","Class","Science","Lost"],"rows":{"e1":["2027-01-07T22:00:00Z","CAM","r","science","600","0"]}},"Calibrations for P2, in seconds":{"headings":["Frame","Start","Instrument","Setup","Type","Duration","Your share"],"rows":{"f1":["2027-01-07T21:00:00Z","CAM","r","flat","11","11"]}}}},"is_confirmed":true,"fallbacks":[]}