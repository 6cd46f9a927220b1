To: dir@example.org
Observing report for the night of 2027-01-06

The whole night
---------------
Time                                    Seconds  H:MM:SS
Science                                    2700  0:45:00
Calibration charged to proposals            100  0:01:40
Calibration charged to the observatory      300  0:05:00
Exposure time lost to weather               300  0:05:00
Dome closed                                3600  1:00:00

Proposals, in seconds
---------------------
Proposal  Investigator  Address          Science  Calibration  Weather  Remaining
P1        Ann Okafor    ann@example.org     1800           67        0      34133
P2        Bo Lindqvist  bo@example.org       900           33     3600         67

The semester so far, in seconds
-------------------------------
Proposal  Granted  Science  Calibration  Weather  Remaining
P1          36000     1800           67        0      34133
P10          5000        0            0        0       5000
P2           1000      900           33     3600         67

Dome closures
-------------
Closed                                        Seconds  Reason
2027-01-06T23:30:00Z to 2027-01-07T00:30:00Z     3600  wind

All exposures, in seconds
-------------------------
Exposure  Start                 Instrument  Setup  Class    Science  Lost  Proposal
e2        2027-01-06T22:00:00Z  CAM         r      science     1800     0  P1
e3        2027-01-06T23:15:00Z  CAM         r      science      900   300  P2

All calibrations, in seconds
----------------------------
Frame  Start                 Instrument  Setup  Type  Duration  Charged to
e1     2027-01-06T21:00:00Z  CAM         r      flat       100  P1 (67), P2 (33)
e4     2027-01-07T11:55:00Z  CAM         dark   dark       300  the observatory

To: ann@example.org
Observing report for the night of 2027-01-06

Time for P1
-----------
Time                          Seconds   H:MM:SS
Allocation before this night    36000  10:00:00
Science                          1800   0:30:00
Share of calibrations              67   0:01:07
Total charged                    1867   0:31:07
Lost to weather, not charged        0   0:00:00
Remaining allocation            34133   9:28:53

Semester for P1, in seconds
---------------------------
Date        Granted  Science  Calibration  Weather  Remaining
2027-01-01    36000        0            0        0      36000
2027-01-06        0     1800           67        0      34133

Exposures for P1, in seconds
----------------------------
Exposure  Start                 Instrument  Setup  Class    Science  Lost
e2        2027-01-06T22:00:00Z  CAM         r      science     1800     0

Calibrations for P1, in seconds
-------------------------------
Frame  Start                 Instrument  Setup  Type  Duration  Your share
e1     2027-01-06T21:00:00Z  CAM         r      flat       100          67

To: bo@example.org
Observing report for the night of 2027-01-06

Time for P2
-----------
Time                          Seconds  H:MM:SS
Allocation before this night     1000  0:16:40
Science                           900  0:15:00
Share of calibrations              33  0:00:33
Total charged                     933  0:15:33
Lost to weather, not charged     3600  1:00:00
Remaining allocation               67  0:01:07

Semester for P2, in seconds
---------------------------
Date        Granted  Science  Calibration  Weather  Remaining
2027-01-06     1000      900           33     3600         67

Exposures for P2, in seconds
----------------------------
Exposure  Start                 Instrument  Setup  Class    Science  Lost
e3        2027-01-06T23:15:00Z  CAM         r      science      900   300

Calibrations for P2, in seconds
-------------------------------
Frame  Start                 Instrument  Setup  Type  Duration  Your share
e1     2027-01-06T21:00:00Z  CAM         r      flat       100          33

