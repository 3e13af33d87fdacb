expect meet(0, 10 * meter) == (5 * meter, 5 * meter)
expect meet(8 * meter, 3 * meter) == (11 * meter / 2, 11 * meter / 2)
expect meet(0, 3) == (2, 1)
expect meet(3, 0) == (2, 1)

expect in_meters(0) == "0 m"
expect in_meters(10 * meter) == "10 m"
expect in_meters(65 * meter / 8) == "8.125 m"
expect in_meters(6 * meter - 1) == "5.999 m"
expect drop_in_meters(3 * meter) == "3 m"
expect drop_in_meters(3 * meter + 1) == "3.001 m"
