To: dir@example.org
Observing report for the night of 2027-01-06

The whole night
---------------
Time                                    Seconds  H:MM:SS
Science                                     600  0:10:00
Calibration charged to proposals             11  0:00:11
Calibration charged to the observatory        0  0:00:00
Exposure time lost to weather                 0  0:00:00
Dome closed                                   0  0:00:00

Proposals, in seconds
---------------------
Proposal  Investigator  Address         Science  Calibration  Weather  Remaining
P2        Bo Lindqvist  bo@example.org      600           11        0       1289

The semester so far, in seconds
-------------------------------
Proposal  Granted  Science  Calibration  Weather  Remaining
P2           1900      600           11        0       1289

Dome closures
-------------
None.

All exposures, in seconds
-------------------------
Exposure  Start                 Instrument  Setup  Class    Science  Lost  Proposal
e1        2027-01-06T22:00:00Z  CAM         r      science      600     0  P2

All calibrations, in seconds
----------------------------
Frame  Start                 Instrument  Setup  Type  Duration  Charged to
f1     2027-01-06T21:00:00Z  CAM         r      flat        11  P2 (11)

To: bo@example.org
Observing report for the night of 2027-01-06

Time for P2
-----------
Time                          Seconds  H:MM:SS
Allocation before this night     1900  0:31:40
Science                           600  0:10:00
Share of calibrations              11  0:00:11
Total charged                     611  0:10:11
Lost to weather, not charged        0  0:00:00
Remaining allocation             1289  0:21:29

Semester for P2, in seconds
---------------------------
Date        Granted  Science  Calibration  Weather  Remaining
2027-01-01     2000        0            0        0       2000
2027-01-02     -100        0            0        0       1900
2027-01-06        0      600           11        0       1289

Exposures for P2, in seconds
----------------------------
Exposure  Start                 Instrument  Setup  Class    Science  Lost
e1        2027-01-06T22:00:00Z  CAM         r      science      600     0

Calibrations for P2, in seconds
-------------------------------
Frame  Start                 Instrument  Setup  Type  Duration  Your share
f1     2027-01-06T21:00:00Z  CAM         r      flat        11          11

