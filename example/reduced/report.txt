Taps                      6
  repeated                0
  exits with no boarding  0
Journeys                  2
  incomplete              0
Passes                    0
  never used              0

Operator    Collected  Earned  Minimum  Shortfall  Top-up  Share
Autobuses       13.50    8.80     0.00       0.00    0.00   8.80
Metro            1.50   11.21     0.00       0.00    0.00  11.21
Teleférico       0.00    0.00     0.00       0.00    0.00   0.00

Class    Boardings  Discounts
student          2       6.00
senior           1       3.00

Party       Discounts  Subsidy
Autobuses        3.96     2.20
Metro            5.04     2.81
Teleférico       0.00     0.00
(reserve)        0.00     0.00

Opening reserve                               0.00
  from incomplete journeys and unused passes  0.00
  to guarantees                               0.00
Closing reserve                               0.00

Operator shares        20.01
Change in the reserve   0.00
Fares collected        20.01
  from the city         5.01

From       To     Net payment
Autobuses  Metro         4.70
(city)     Metro         5.01
