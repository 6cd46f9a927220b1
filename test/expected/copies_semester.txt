To: dir@example.org
Observing report for the night of 2027-01-07

The whole night
---------------
Time                                    Seconds  H:MM:SS
Science                                    1500  0:25:00
Calibration charged to proposals             40  0:00:40
Calibration charged to the observatory        0  0:00:00
Exposure time lost to weather                 0  0:00:00
Dome closed                                   0  0:00:00

Proposals, in seconds
---------------------
Proposal  Investigator  Address          Science  Calibration  Weather  Remaining
P1        Ann Okafor    ann@example.org     1500           40        0      32585

The semester so far, in seconds
-------------------------------
Proposal  Granted  Science  Calibration  Weather  Remaining
P1          36000     3300          115        0      32585
P2           7200      600           25     1200       6575

Dome closures
-------------
None.

All exposures, in seconds
-------------------------
Exposure  Start                 Instrument  Setup  Class    Science  Lost  Proposal
e1        2027-01-07T22:00:00Z  CAM         g      science     1500     0  P1

All calibrations, in seconds
----------------------------
Frame  Start                 Instrument  Setup  Type  Duration  Charged to
f1     2027-01-07T21:00:00Z  CAM         g      flat        40  P1 (40)

To: ann@example.org
Observing report for the night of 2027-01-07

Time for P1
-----------
Time                          Seconds  H:MM:SS
Allocation before this night    34125  9:28:45
Science                          1500  0:25:00
Share of calibrations              40  0:00:40
Total charged                    1540  0:25:40
Lost to weather, not charged        0  0:00:00
Remaining allocation            32585  9:03:05

Semester for P1, in seconds
---------------------------
Date        Granted  Science  Calibration  Weather  Remaining
2027-01-01    36000        0            0        0      36000
2027-01-06        0     1800           75        0      34125
2027-01-07        0     1500           40        0      32585

Exposures for P1, in seconds
----------------------------
Exposure  Start                 Instrument  Setup  Class    Science  Lost
e1        2027-01-07T22:00:00Z  CAM         g      science     1500     0

Calibrations for P1, in seconds
-------------------------------
Frame  Start                 Instrument  Setup  Type  Duration  Your share
f1     2027-01-07T21:00:00Z  CAM         g      flat        40          40

To: kim@example.org
Observing report for the night of 2027-01-07

Time for P1
-----------
Time                          Seconds  H:MM:SS
Allocation before this night    34125  9:28:45
Science                          1500  0:25:00
Share of calibrations              40  0:00:40
Total charged                    1540  0:25:40
Lost to weather, not charged        0  0:00:00
Remaining allocation            32585  9:03:05

Semester for P1, in seconds
---------------------------
Date        Granted  Science  Calibration  Weather  Remaining
2027-01-01    36000        0            0        0      36000
2027-01-06        0     1800           75        0      34125
2027-01-07        0     1500           40        0      32585

Exposures for P1, in seconds
----------------------------
Exposure  Start                 Instrument  Setup  Class    Science  Lost
e1        2027-01-07T22:00:00Z  CAM         g      science     1500     0

Calibrations for P1, in seconds
-------------------------------
Frame  Start                 Instrument  Setup  Type  Duration  Your share
f1     2027-01-07T21:00:00Z  CAM         g      flat        40          40

