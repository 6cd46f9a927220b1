{"to":"bo@example.org","message":{"night":"2027-01-06","version":1,"changes":[],"older_changes":[],"report":{"Time for P2":{"headings":["Time","Seconds","H:MM:SS"],"rows":{"Allocation before this night":["600","0:10:00"],"Science":["600","0:10:00"],"Share of calibrations":["5","0:00:05"],"Total charged":["605","0:10:05"],"Lost to weather, not charged":["0","0:00:00"],"Remaining allocation":["-5","-0:00:05"]}},"Exposures for P2, in seconds":{"headings":["Exposure","Start","Instrument","Setup","Class","Science","Lost"],"rows":{"e1":["2027-01-06T22:00:00Z","CAM","r","science","600","0"]}},"Calibrations for P2, in seconds":{"headings":["Frame","Start","Instrument","Setup","Type","Duration","Your share"],"rows":{"f1":["2027-01-06T21:00:00Z","CAM","r","flat","11","5"]}}}},"is_confirmed":true,"fallbacks":[]}