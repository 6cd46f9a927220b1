The whole night
---------------
Time                                    Seconds  H:MM:SS
Science                                    4500  1:15:00
Calibration charged to proposals            160  0:02:40
Calibration charged to the observatory       45  0:00:45
Exposure time lost to weather               900  0:15:00
Dome closed                                4500  1:15:00

Proposals, in seconds
---------------------
Proposal  Investigator  Address          Science  Calibration  Weather  Remaining
P1        Ann Okafor    ann@example.org     1800           67        0      34133
P2        Bo Lindqvist  bo@example.org       900           33     4500       6267
P3        Ann Okafor    ann@example.org     1800           60        0        -60

Dome closures
-------------
Closed                                        Seconds  Reason
2027-01-06T23:30:00Z to 2027-01-07T00:30:00Z     3600  wind
2027-01-07T00:15:00Z to 2027-01-07T00:45:00Z     1800  humidity

All exposures, in seconds
-------------------------
Exposure  Start                 Instrument  Setup  Class    Science  Lost  Proposal
e3        2027-01-06T22:00:00Z  CAM         r      science     1800     0  P1
e4        2027-01-06T23:15:00Z  CAM         r      science      900   300  P2
e5        2027-01-06T23:40:00Z  CAM         r      lost           0   600  P2
e7        2027-01-07T01:00:00Z  SPEC        red    science     1800     0  P3

All calibrations, in seconds
----------------------------
Frame  Start                 Instrument  Setup  Type  Duration  Charged to
e1     2027-01-06T21:00:00Z  CAM         r      flat       100  P1 (67), P2 (33)
e2     2027-01-06T21:05:00Z  CAM         z      flat        45  the observatory
e6     2027-01-07T00:00:00Z  SPEC        red    arc         60  P3 (60)
