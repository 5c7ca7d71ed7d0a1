card,time,route,stop,direction
ana,2027-01-04T07:00:00-06:00,Ruta 12,,entry
ana,2027-01-04T07:15:00-06:00,Metro,Estadio,entry
ana,2027-01-04T07:32:00-06:00,Metro,Mercado,exit
beto,2027-01-04T07:00:00-06:00,Ruta 12,,entry
beto,2027-01-04T07:15:00-06:00,Metro,Estadio,entry
beto,2027-01-04T07:32:00-06:00,Metro,Mercado,exit
