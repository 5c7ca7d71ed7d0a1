id,card,seller,price,valid_from,valid_until
