To: dir@example.org
Observing report for the night of 2027-01-06

The whole night
---------------
Time                                    Seconds   H:MM:SS
Science                                     900   0:15:00
Calibration charged to proposals              0   0:00:00
Calibration charged to the observatory        0   0:00:00
Exposure time lost to weather                 0   0:00:00
Dome closed                               36000  10:00:00

Proposals, in seconds
---------------------
Proposal  Investigator  Address          Science  Calibration  Weather  Remaining
P1        Ann Okafor    ann@example.org      900            0     7200      35100

Dome closures
-------------
Closed                                        Seconds  Reason
2027-01-07T14:00:00Z to 2027-01-08T00:00:00Z    36000  ice

All exposures, in seconds
-------------------------
Exposure  Start                 Instrument  Setup  Class    Science  Lost  Proposal
e1        2027-01-07T06:00:00Z  CAM         r      science      900     0  P1

All calibrations, in seconds
----------------------------
None.

To: ann@example.org
Observing report for the night of 2027-01-06

Time for P1
-----------
Time                          Seconds   H:MM:SS
Allocation before this night    36000  10:00:00
Science                           900   0:15:00
Share of calibrations               0   0:00:00
Total charged                     900   0:15:00
Lost to weather, not charged     7200   2:00:00
Remaining allocation            35100   9:45:00

Exposures for P1, in seconds
----------------------------
Exposure  Start                 Instrument  Setup  Class    Science  Lost
e1        2027-01-07T06:00:00Z  CAM         r      science      900     0

Calibrations for P1, in seconds
-------------------------------
None.

