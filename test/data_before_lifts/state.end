
1452020663 6401 16 2 4470
