To: dir@example.org
Observing report for the night of 2027-01-06

The whole night
---------------
Time                                    Seconds   H:MM:SS
Science                                       0   0:00:00
Calibration charged to proposals              0   0:00:00
Calibration charged to the observatory        0   0:00:00
Exposure time lost to weather                 0   0:00:00
Dome closed                               36000  10:00:00

Proposals, in seconds
---------------------
Proposal  Investigator  Address          Science  Calibration  Weather  Remaining
P1        Ann Okafor    ann@example.org        0            0     7200      36000
P2        Bo Lindqvist  bo@example.org         0            0     3600       7200

Dome closures
-------------
Closed                                        Seconds  Reason
2027-01-06T20:00:00Z to 2027-01-07T06:00:00Z    36000  humidity

All exposures, in seconds
-------------------------
None.

All calibrations, in seconds
----------------------------
None.

To: ann@example.org
Observing report for the night of 2027-01-06

Time for P1
-----------
Time                          Seconds   H:MM:SS
Allocation before this night    36000  10:00:00
Science                             0   0:00:00
Share of calibrations               0   0:00:00
Total charged                       0   0:00:00
Lost to weather, not charged     7200   2:00:00
Remaining allocation            36000  10:00:00

Exposures for P1, in seconds
----------------------------
None.

Calibrations for P1, in seconds
-------------------------------
None.

To: bo@example.org
Observing report for the night of 2027-01-06

Time for P2
-----------
Time                          Seconds  H:MM:SS
Allocation before this night     7200  2:00:00
Science                             0  0:00:00
Share of calibrations               0  0:00:00
Total charged                       0  0:00:00
Lost to weather, not charged     3600  1:00:00
Remaining allocation             7200  2:00:00

Exposures for P2, in seconds
----------------------------
None.

Calibrations for P2, in seconds
-------------------------------
None.

To: kim@example.org
Observing report for the night of 2027-01-06

Time for P1
-----------
Time                          Seconds   H:MM:SS
Allocation before this night    36000  10:00:00
Science                             0   0:00:00
Share of calibrations               0   0:00:00
Total charged                       0   0:00:00
Lost to weather, not charged     7200   2:00:00
Remaining allocation            36000  10:00:00

Exposures for P1, in seconds
----------------------------
None.

Calibrations for P1, in seconds
-------------------------------
None.

