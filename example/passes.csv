id,card,seller,price,valid_from,valid_until
P-1,carla,Metro,120.00,2027-01-04T00:00:00-06:00,2027-01-11T00:00:00-06:00
