To: dir@example.org
Observing report for the night of 2027-01-06

The whole night
---------------
Time                                    Seconds  H:MM:SS
Science                                    2400  0:40:00
Calibration charged to proposals            100  0:01:40
Calibration charged to the observatory        0  0:00:00
Exposure time lost to weather               300  0:05:00
Dome closed                                1200  0:20:00

Proposals, in seconds
---------------------
Proposal  Investigator  Address          Science  Calibration  Weather  Remaining
P1        Ann Okafor    ann@example.org     1800           75        0      34125
P2        Bo Lindqvist  bo@example.org       600           25     1200       6575

Dome closures
-------------
Closed                                        Seconds  Reason
2027-01-06T23:10:00Z to 2027-01-06T23:30:00Z     1200  wind

All exposures, in seconds
-------------------------
Exposure  Start                 Instrument  Setup  Class    Science  Lost  Proposal
e1        2027-01-06T22:00:00Z  CAM         r      science     1200     0  P1
e2        2027-01-06T23:00:00Z  CAM         r      science      600   300  P2
e3        2027-01-07T00:00:00Z  CAM         r      science      600     0  P1

All calibrations, in seconds
----------------------------
Frame  Start                 Instrument  Setup  Type  Duration  Charged to
f1     2027-01-06T21:00:00Z  CAM         r      flat       100  P1 (75), P2 (25)

To: ann@example.org
Observing report for the night of 2027-01-06

Time for P1
-----------
Time                          Seconds   H:MM:SS
Allocation before this night    36000  10:00:00
Science                          1800   0:30:00
Share of calibrations              75   0:01:15
Total charged                    1875   0:31:15
Lost to weather, not charged        0   0:00:00
Remaining allocation            34125   9:28:45

Exposures for P1, in seconds
----------------------------
Exposure  Start                 Instrument  Setup  Class    Science  Lost
e1        2027-01-06T22:00:00Z  CAM         r      science     1200     0
e3        2027-01-07T00:00:00Z  CAM         r      science      600     0

Calibrations for P1, in seconds
-------------------------------
Frame  Start                 Instrument  Setup  Type  Duration  Your share
f1     2027-01-06T21:00:00Z  CAM         r      flat       100          75

To: bo@example.org
Observing report for the night of 2027-01-06

Time for P2
-----------
Time                          Seconds  H:MM:SS
Allocation before this night     7200  2:00:00
Science                           600  0:10:00
Share of calibrations              25  0:00:25
Total charged                     625  0:10:25
Lost to weather, not charged     1200  0:20:00
Remaining allocation             6575  1:49:35

Exposures for P2, in seconds
----------------------------
Exposure  Start                 Instrument  Setup  Class    Science  Lost
e2        2027-01-06T23:00:00Z  CAM         r      science      600   300

Calibrations for P2, in seconds
-------------------------------
Frame  Start                 Instrument  Setup  Type  Duration  Your share
f1     2027-01-06T21:00:00Z  CAM         r      flat       100          25

To: al@example.org
Observing report for the night of 2027-01-06

Time for P1
-----------
Time                          Seconds   H:MM:SS
Allocation before this night    36000  10:00:00
Science                          1800   0:30:00
Share of calibrations              75   0:01:15
Total charged                    1875   0:31:15
Lost to weather, not charged        0   0:00:00
Remaining allocation            34125   9:28:45

Exposures for P1, in seconds
----------------------------
Exposure  Start                 Instrument  Setup  Class    Science  Lost
e1        2027-01-06T22:00:00Z  CAM         r      science     1200     0
e3        2027-01-07T00:00:00Z  CAM         r      science      600     0

Calibrations for P1, in seconds
-------------------------------
Frame  Start                 Instrument  Setup  Type  Duration  Your share
f1     2027-01-06T21:00:00Z  CAM         r      flat       100          75

To: kim@example.org
Observing report for the night of 2027-01-06

Time for P2
-----------
Time                          Seconds  H:MM:SS
Allocation before this night     7200  2:00:00
Science                           600  0:10:00
Share of calibrations              25  0:00:25
Total charged                     625  0:10:25
Lost to weather, not charged     1200  0:20:00
Remaining allocation             6575  1:49:35

Exposures for P2, in seconds
----------------------------
Exposure  Start                 Instrument  Setup  Class    Science  Lost
e2        2027-01-06T23:00:00Z  CAM         r      science      600   300

Calibrations for P2, in seconds
-------------------------------
Frame  Start                 Instrument  Setup  Type  Duration  Your share
f1     2027-01-06T21:00:00Z  CAM         r      flat       100          25

To: lee@example.org
Observing report for the night of 2027-01-06

Time for P1
-----------
Time                          Seconds   H:MM:SS
Allocation before this night    36000  10:00:00
Science                          1800   0:30:00
Share of calibrations              75   0:01:15
Total charged                    1875   0:31:15
Lost to weather, not charged        0   0:00:00
Remaining allocation            34125   9:28:45

Exposures for P1, in seconds
----------------------------
Exposure  Start                 Instrument  Setup  Class    Science  Lost
e1        2027-01-06T22:00:00Z  CAM         r      science     1200     0
e3        2027-01-07T00:00:00Z  CAM         r      science      600     0

Calibrations for P1, in seconds
-------------------------------
Frame  Start                 Instrument  Setup  Type  Duration  Your share
f1     2027-01-06T21:00:00Z  CAM         r      flat       100          75

To: zoe@example.org
Observing report for the night of 2027-01-06

Time for P1
-----------
Time                          Seconds   H:MM:SS
Allocation before this night    36000  10:00:00
Science                          1800   0:30:00
Share of calibrations              75   0:01:15
Total charged                    1875   0:31:15
Lost to weather, not charged        0   0:00:00
Remaining allocation            34125   9:28:45

Exposures for P1, in seconds
----------------------------
Exposure  Start                 Instrument  Setup  Class    Science  Lost
e1        2027-01-06T22:00:00Z  CAM         r      science     1200     0
e3        2027-01-07T00:00:00Z  CAM         r      science      600     0

Calibrations for P1, in seconds
-------------------------------
Frame  Start                 Instrument  Setup  Type  Duration  Your share
f1     2027-01-06T21:00:00Z  CAM         r      flat       100          75

