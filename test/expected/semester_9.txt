To: dir@example.org
Observing report for the night of 2027-01-09

The whole night
---------------
Time                                    Seconds  H:MM:SS
Science                                     900  0:15:00
Calibration charged to proposals             50  0:00:50
Calibration charged to the observatory        0  0:00:00
Exposure time lost to weather                 0  0:00:00
Dome closed                                4500  1:15:00

Proposals, in seconds
---------------------
Proposal  Investigator  Address          Science  Calibration  Weather  Remaining
P1        Ann Okafor    ann@example.org      600           33        0      29900
P2        Cy Marsh      cy@example.org       300           17      900        150

The semester so far, in seconds
-------------------------------
Proposal  Granted  Science  Calibration  Weather  Remaining
P1          32400     2400          100        0      29900
P10          5000        0            0        0       5000
P2           2000     1800           50     4500        150
P3           7200     1800           60        0       5340

Dome closures
-------------
Closed                                        Seconds  Reason
2027-01-10T00:45:00Z to 2027-01-10T02:00:00Z     4500  humidity

All exposures, in seconds
-------------------------
Exposure  Start                 Instrument  Setup  Class    Science  Lost  Proposal
e2        2027-01-09T22:00:00Z  CAM         g      science      600     0  P1
e3        2027-01-10T00:00:00Z  CAM         g      science      300     0  P2

All calibrations, in seconds
----------------------------
Frame  Start                 Instrument  Setup  Type  Duration  Charged to
e1     2027-01-09T21:00:00Z  CAM         g      flat        50  P1 (33), P2 (17)

To: ann@example.org
Observing report for the night of 2027-01-09

Time for P1
-----------
Time                          Seconds  H:MM:SS
Allocation before this night    30533  8:28:53
Science                           600  0:10:00
Share of calibrations              33  0:00:33
Total charged                     633  0:10:33
Lost to weather, not charged        0  0:00:00
Remaining allocation            29900  8:18:20

Semester for P1, in seconds
---------------------------
Date        Granted  Science  Calibration  Weather  Remaining
2027-01-01    36000        0            0        0      36000
2027-01-06        0     1800           67        0      34133
2027-01-08    -3600        0            0        0      30533
2027-01-09        0      600           33        0      29900

Exposures for P1, in seconds
----------------------------
Exposure  Start                 Instrument  Setup  Class    Science  Lost
e2        2027-01-09T22:00:00Z  CAM         g      science      600     0

Calibrations for P1, in seconds
-------------------------------
Frame  Start                 Instrument  Setup  Type  Duration  Your share
e1     2027-01-09T21:00:00Z  CAM         g      flat        50          33

To: cy@example.org
Observing report for the night of 2027-01-09

Time for P2
-----------
Time                          Seconds  H:MM:SS
Allocation before this night      467  0:07:47
Science                           300  0:05:00
Share of calibrations              17  0:00:17
Total charged                     317  0:05:17
Lost to weather, not charged      900  0:15:00
Remaining allocation              150  0:02:30

Semester for P2, in seconds
---------------------------
Date        Granted  Science  Calibration  Weather  Remaining
2027-01-06     1000      900           33     3600         67
2027-01-07        0      600            0        0       -533
2027-01-09     1000      300           17      900        150

Exposures for P2, in seconds
----------------------------
Exposure  Start                 Instrument  Setup  Class    Science  Lost
e3        2027-01-10T00:00:00Z  CAM         g      science      300     0

Calibrations for P2, in seconds
-------------------------------
Frame  Start                 Instrument  Setup  Type  Duration  Your share
e1     2027-01-09T21:00:00Z  CAM         g      flat        50          17

