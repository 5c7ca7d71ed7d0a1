Taps                      12
  repeated                 1
  exits with no boarding   0
Journeys                   4
  incomplete               1
Passes                     1
  never used               0

Operator    Collected  Earned  Minimum  Shortfall  Top-up  Share
Autobuses        9.00   49.80    50.00       0.20    0.07  49.87
Metro          131.00   51.30    80.00      28.70    9.39  60.69
Teleférico       3.00   33.90    60.00      26.10    8.54  42.44

Opening reserve                                10.00
  from incomplete journeys and unused passes    8.00
  to guarantees                               -18.00
Closing reserve                                 0.00

Operator shares        153.00
Change in the reserve  -10.00
Fares collected        143.00

From       To          Net payment
Metro      Autobuses         40.87
Metro      Teleférico        29.44
(reserve)  Teleférico        10.00
