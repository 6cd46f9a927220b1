To: dir@example.org
Observing report for the night of 2027-01-07

The whole night
---------------
Time                                    Seconds  H:MM:SS
Science                                    2400  0:40:00
Calibration charged to proposals             60  0:01:00
Calibration charged to the observatory        0  0:00:00
Exposure time lost to weather                 0  0:00:00
Dome closed                                   0  0:00:00

Proposals, in seconds
---------------------
Proposal  Investigator  Address          Science  Calibration  Weather  Remaining
P2        Bo Lindqvist  bo@example.org       600            0        0        400
P3        Ann Okafor    ann@example.org     1800           60        0       5340

The semester so far, in seconds
-------------------------------
Proposal  Granted  Science  Calibration  Weather  Remaining
P1          36000     1800          100      600      34100
P10          5000        0            0        0       5000
P2           1000      600            0     5400        400
P3           7200     1800           60        0       5340

Dome closures
-------------
None.

All exposures, in seconds
-------------------------
Exposure  Start                 Instrument  Setup  Class    Science  Lost  Proposal
e2        2027-01-07T22:00:00Z  CAM         r      science      600     0  P2
e3        2027-01-07T23:00:00Z  SPEC        red    science     1800     0  P3

All calibrations, in seconds
----------------------------
Frame  Start                 Instrument  Setup  Type  Duration  Charged to
e1     2027-01-07T12:00:00Z  SPEC        red    arc         60  P3 (60)

To: bo@example.org
Observing report for the night of 2027-01-07

Time for P2
-----------
Time                          Seconds  H:MM:SS
Allocation before this night     1000  0:16:40
Science                           600  0:10:00
Share of calibrations               0  0:00:00
Total charged                     600  0:10:00
Lost to weather, not charged        0  0:00:00
Remaining allocation              400  0:06:40

Semester for P2, in seconds
---------------------------
Date        Granted  Science  Calibration  Weather  Remaining
2027-01-06     1000        0            0     5400       1000
2027-01-07        0      600            0        0        400

Exposures for P2, in seconds
----------------------------
Exposure  Start                 Instrument  Setup  Class    Science  Lost
e2        2027-01-07T22:00:00Z  CAM         r      science      600     0

Calibrations for P2, in seconds
-------------------------------
None.

To: ann@example.org
Observing report for the night of 2027-01-07

Time for P3
-----------
Time                          Seconds  H:MM:SS
Allocation before this night     7200  2:00:00
Science                          1800  0:30:00
Share of calibrations              60  0:01:00
Total charged                    1860  0:31:00
Lost to weather, not charged        0  0:00:00
Remaining allocation             5340  1:29:00

Semester for P3, in seconds
---------------------------
Date        Granted  Science  Calibration  Weather  Remaining
2027-01-07     7200     1800           60        0       5340

Exposures for P3, in seconds
----------------------------
Exposure  Start                 Instrument  Setup  Class    Science  Lost
e3        2027-01-07T23:00:00Z  SPEC        red    science     1800     0

Calibrations for P3, in seconds
-------------------------------
Frame  Start                 Instrument  Setup  Type  Duration  Your share
e1     2027-01-07T12:00:00Z  SPEC        red    arc         60          60

