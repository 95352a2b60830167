
3486204436 26462 48 2 5033
