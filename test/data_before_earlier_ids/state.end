
152877493 8373 18 2 5398
