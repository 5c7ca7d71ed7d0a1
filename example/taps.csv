card,time,route,stop,direction
ana,2027-01-04T07:00:00-06:00,Ruta 12,,entry
ana,2027-01-04T07:00:04-06:00,Ruta 12,,entry
ana,2027-01-04T07:20:00-06:00,Metro,Estadio,entry
ana,2027-01-04T07:35:00-06:00,Metro,Mercado,exit
ana,2027-01-04T07:40:00-06:00,Cable 1,Mercado,entry
ana,2027-01-04T07:50:00-06:00,Cable 1,Mirador,exit
beto,2027-01-04T08:10:00-06:00,Metro,Centro,entry
carla,2027-01-04T08:30:00-06:00,Cable 1,Mirador,entry
carla,2027-01-04T08:40:00-06:00,Cable 1,Mercado,exit
carla,2027-01-04T08:45:00-06:00,Metro,Mercado,entry
carla,2027-01-04T09:00:00-06:00,Metro,Universidad,exit
carla,2027-01-05T18:00:00-06:00,Ruta 12,,entry
