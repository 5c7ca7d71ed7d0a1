route,fare,transfer_fare
Ruta 12,9.00,4.00
Metro,8.00,3.00
Cable 1,7.00,3.00
