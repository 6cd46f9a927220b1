To: dir@example.org
Corrected observing report for the night of 2027-01-06 (version 2)

What changed since version 1:
  - The whole night: Dome closed: Seconds was 0, now 600; H:MM:SS was 0:00:00, now 0:10:00
  - Proposals, in seconds: P10: Address was ann@example.org, now okafor@example.org
  - Proposals, in seconds: P2: Weather was 0, now 600
  - Dome closures: 2027-01-06T22:30:00Z to 2027-01-06T22:40:00Z: added (Seconds 600; Reason wind)

The whole night
---------------
Time                                    Seconds  H:MM:SS
Science                                    1200  0:20:00
Calibration charged to proposals             11  0:00:11
Calibration charged to the observatory        0  0:00:00
Exposure time lost to weather                 0  0:00:00
Dome closed                                 600  0:10:00

Proposals, in seconds
---------------------
Proposal  Investigator  Address             Science  Calibration  Weather  Remaining
P10       Ann Okafor    okafor@example.org      600            6        0       2994
P2        Bo Lindqvist  bo@example.org          600            5      600         -5

Dome closures
-------------
Closed                                        Seconds  Reason
2027-01-06T22:30:00Z to 2027-01-06T22:40:00Z      600  wind

All exposures, in seconds
-------------------------
Exposure  Start                 Instrument  Setup  Class    Science  Lost  Proposal
e1        2027-01-06T22:00:00Z  CAM         r      science      600     0  P2
e2        2027-01-06T23:00:00Z  CAM         r      science      600     0  P10

All calibrations, in seconds
----------------------------
Frame  Start                 Instrument  Setup  Type  Duration  Charged to
f1     2027-01-06T21:00:00Z  CAM         r      flat        11  P10 (6), P2 (5)

To: okafor@example.org
Observing report for the night of 2027-01-06

Time for P10
------------
Time                          Seconds  H:MM:SS
Allocation before this night     3600  1:00:00
Science                           600  0:10:00
Share of calibrations               6  0:00:06
Total charged                     606  0:10:06
Lost to weather, not charged        0  0:00:00
Remaining allocation             2994  0:49:54

Exposures for P10, in seconds
-----------------------------
Exposure  Start                 Instrument  Setup  Class    Science  Lost
e2        2027-01-06T23:00:00Z  CAM         r      science      600     0

Calibrations for P10, in seconds
--------------------------------
Frame  Start                 Instrument  Setup  Type  Duration  Your share
f1     2027-01-06T21:00:00Z  CAM         r      flat        11           6

To: bo@example.org
Corrected observing report for the night of 2027-01-06 (version 2)

What changed since version 1:
  - Time for P2: Lost to weather, not charged: Seconds was 0, now 600; H:MM:SS was 0:00:00, now 0:10:00

Time for P2
-----------
Time                          Seconds   H:MM:SS
Allocation before this night      600   0:10:00
Science                           600   0:10:00
Share of calibrations               5   0:00:05
Total charged                     605   0:10:05
Lost to weather, not charged      600   0:10:00
Remaining allocation               -5  -0:00:05

Exposures for P2, in seconds
----------------------------
Exposure  Start                 Instrument  Setup  Class    Science  Lost
e1        2027-01-06T22:00:00Z  CAM         r      science      600     0

Calibrations for P2, in seconds
-------------------------------
Frame  Start                 Instrument  Setup  Type  Duration  Your share
f1     2027-01-06T21:00:00Z  CAM         r      flat        11           5

To: ann@example.org
Corrected observing report for the night of 2027-01-06 (version 2)

Your earlier report is withdrawn. As corrected, this night has nothing for you.

