To: dir@example.org
Observing report for the night of 2027-01-06

The whole night
---------------
Time                                    Seconds  H:MM:SS
Science                                     900  0:15:00
Calibration charged to proposals            600  0:10:00
Calibration charged to the observatory        0  0:00:00
Exposure time lost to weather                 0  0:00:00
Dome closed                                   0  0:00:00

Proposals, in seconds
---------------------
Proposal  Investigator  Address          Science  Calibration  Weather  Remaining
P1        Ann Okafor    ann@example.org      900          600        0      34500

Dome closures
-------------
None.

All exposures, in seconds
-------------------------
Exposure  Start                 Instrument  Setup  Class    Science  Lost  Proposal
e2        2027-01-06T10:00:00Z  CAM         r      science      900     0  P1

All calibrations, in seconds
----------------------------
Frame  Start                 Instrument  Setup  Type  Duration  Charged to
e1     2027-01-06T00:00:00Z  CAM         r      bias         0  P1 (0)
e3     2027-01-06T23:50:00Z  CAM         r      dark       600  P1 (600)

To: ann@example.org
Observing report for the night of 2027-01-06

Time for P1
-----------
Time                          Seconds   H:MM:SS
Allocation before this night    36000  10:00:00
Science                           900   0:15:00
Share of calibrations             600   0:10:00
Total charged                    1500   0:25:00
Lost to weather, not charged        0   0:00:00
Remaining allocation            34500   9:35:00

Exposures for P1, in seconds
----------------------------
Exposure  Start                 Instrument  Setup  Class    Science  Lost
e2        2027-01-06T10:00:00Z  CAM         r      science      900     0

Calibrations for P1, in seconds
-------------------------------
Frame  Start                 Instrument  Setup  Type  Duration  Your share
e1     2027-01-06T00:00:00Z  CAM         r      bias         0           0
e3     2027-01-06T23:50:00Z  CAM         r      dark       600         600

