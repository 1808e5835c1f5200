
2507993282 6348 15 2 4363
