Observing report for the night of 2027-01-06

Time for P1
-----------
Time                          Seconds   H:MM:SS
Allocation before this night    36000  10:00:00
Science                          1800   0:30:00
Share of calibrations              67   0:01:07
Total charged                    1867   0:31:07
Lost to weather, not charged        0   0:00:00
Remaining allocation            34133   9:28:53

Exposures for P1, in seconds
----------------------------
Exposure  Start                 Instrument  Setup  Class    Science  Lost
e3        2027-01-06T22:00:00Z  CAM         r      science     1800     0

Calibrations for P1, in seconds
-------------------------------
Frame  Start                 Instrument  Setup  Type  Duration  Your share
e1     2027-01-06T21:00:00Z  CAM         r      flat       100          67

Time for P3
-----------
Time                          Seconds   H:MM:SS
Allocation before this night     1800   0:30:00
Science                          1800   0:30:00
Share of calibrations              60   0:01:00
Total charged                    1860   0:31:00
Lost to weather, not charged        0   0:00:00
Remaining allocation              -60  -0:01:00

Exposures for P3, in seconds
----------------------------
Exposure  Start                 Instrument  Setup  Class    Science  Lost
e7        2027-01-07T01:00:00Z  SPEC        red    science     1800     0

Calibrations for P3, in seconds
-------------------------------
Frame  Start                 Instrument  Setup  Type  Duration  Your share
e6     2027-01-07T00:00:00Z  SPEC        red    arc         60          60
