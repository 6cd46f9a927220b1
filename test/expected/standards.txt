To: dir@example.org
Observing report for the night of 2027-01-06

The whole night
---------------
Time                                    Seconds  H:MM:SS
Science                                    1800  0:30:00
Calibration charged to proposals            160  0:02:40
Calibration charged to the observatory      600  0:10:00
Exposure time lost to weather                 0  0:00:00
Dome closed                                2100  0:35:00

Proposals, in seconds
---------------------
Proposal  Investigator  Address          Science  Calibration  Weather  Remaining
P1        Ann Okafor    ann@example.org     1200          107        0      34693
P2        Bo Lindqvist  bo@example.org       600           53     2100       6547

Dome closures
-------------
Closed                                        Seconds  Reason
2027-01-06T23:30:00Z to 2027-01-07T00:00:00Z     1800  wind
2027-01-07T00:00:00Z to 2027-01-07T00:05:00Z      300  humidity

All exposures, in seconds
-------------------------
Exposure  Start                 Instrument  Setup  Class    Science  Lost  Proposal
e1        2027-01-06T22:00:00Z  CAM         r      science     1200     0  P1
e2        2027-01-06T23:00:00Z  CAM         r      science      600     0  P2

All calibrations, in seconds
----------------------------
Frame  Start                 Instrument  Setup  Type      Duration  Charged to
e3     2027-01-06T23:29:59Z  CAM         r      standard       100  P1 (67), P2 (33)
e4     2027-01-06T23:35:00Z  CAM         r      standard         0  P1 (0), P2 (0)
e5     2027-01-06T23:40:00Z  CAM         r      flat            60  P1 (40), P2 (20)
e6     2027-01-06T23:55:00Z  CAM         r      standard       600  the observatory

To: ann@example.org
Observing report for the night of 2027-01-06

Time for P1
-----------
Time                          Seconds   H:MM:SS
Allocation before this night    36000  10:00:00
Science                          1200   0:20:00
Share of calibrations             107   0:01:47
Total charged                    1307   0:21:47
Lost to weather, not charged        0   0:00:00
Remaining allocation            34693   9:38:13

Exposures for P1, in seconds
----------------------------
Exposure  Start                 Instrument  Setup  Class    Science  Lost
e1        2027-01-06T22:00:00Z  CAM         r      science     1200     0

Calibrations for P1, in seconds
-------------------------------
Frame  Start                 Instrument  Setup  Type      Duration  Your share
e3     2027-01-06T23:29:59Z  CAM         r      standard       100          67
e4     2027-01-06T23:35:00Z  CAM         r      standard         0           0
e5     2027-01-06T23:40:00Z  CAM         r      flat            60          40

To: bo@example.org
Observing report for the night of 2027-01-06

Time for P2
-----------
Time                          Seconds  H:MM:SS
Allocation before this night     7200  2:00:00
Science                           600  0:10:00
Share of calibrations              53  0:00:53
Total charged                     653  0:10:53
Lost to weather, not charged     2100  0:35:00
Remaining allocation             6547  1:49:07

Exposures for P2, in seconds
----------------------------
Exposure  Start                 Instrument  Setup  Class    Science  Lost
e2        2027-01-06T23:00:00Z  CAM         r      science      600     0

Calibrations for P2, in seconds
-------------------------------
Frame  Start                 Instrument  Setup  Type      Duration  Your share
e3     2027-01-06T23:29:59Z  CAM         r      standard       100          33
e4     2027-01-06T23:35:00Z  CAM         r      standard         0           0
e5     2027-01-06T23:40:00Z  CAM         r      flat            60          20

