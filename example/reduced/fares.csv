route,fare,transfer_fare,class
Ruta 12,9.00,4.00,
Metro,8.00,3.00,
Cable 1,7.00,3.00,
Ruta 12,4.50,2.00,student
Metro,4.00,1.50,student
Metro,0.00,0.00,senior
