dir@example.org: may have been sent, and nothing has changed
ann@example.org: already sent, and nothing has changed
To: bo@example.org
Observing report for the night of 2027-01-06

Time for P2
-----------
Time                          Seconds   H:MM:SS
Allocation before this night      600   0:10:00
Science                           600   0:10:00
Share of calibrations               5   0:00:05
Total charged                     605   0:10:05
Lost to weather, not charged        0   0:00:00
Remaining allocation               -5  -0:00:05

Exposures for P2, in seconds
----------------------------
Exposure  Start                 Instrument  Setup  Class    Science  Lost
e1        2027-01-06T22:00:00Z  CAM         r      science      600     0

Calibrations for P2, in seconds
-------------------------------
Frame  Start                 Instrument  Setup  Type  Duration  Your share
f1     2027-01-06T21:00:00Z  CAM         r      flat        11           5

