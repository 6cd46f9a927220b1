{"to":"ann@example.org","message":{"night":"2027-01-06","version":1,"changes":[],"older_changes":[],"report":{"Time for P10":{"headings":["Time","Seconds","H:MM:SS"],"rows":{"Allocation before this night":["3600","1:00:00"],"Science":["600","0:10:00"],"Share of calibrations":["6","0:00:06"],"Total charged":["606","0:10:06"],"Lost to weather, not charged":["0","0:00:00"],"Remaining allocation":["2994","0:49:54"]}},"Exposures for P10, in seconds":{"headings":["Exposure","Start","Instrument","Setup","Class","Science","Lost"],"rows":{"e2":["2027-01-06T23:00:00Z","CAM","r","science","600","0"]}},"Calibrations for P10, in seconds":{"headings":["Frame","Start","Instrument","Setup","Type","Duration","Your share"],"rows":{"f1":["2027-01-06T21:00:00Z","CAM","r","flat","11","6"]}}}},"is_confirmed":true,"fallbacks":[]}