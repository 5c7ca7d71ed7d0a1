card,class,valid_from,valid_until
ana,student,2027-01-01T00:00:00-06:00,2027-02-01T00:00:00-06:00
beto,senior,2027-01-01T00:00:00-06:00,2027-02-01T00:00:00-06:00
