# A hall with a big hill, a small one and a hollow.
room 44 32

hint 25,25 4 reach 21
hint 72,12 2 reach 10
hint 66,35 -2

# A maple plaque, which ends up on top of the big hill.
fix maple 25,24
fix maple 24,25
fix maple 26,25
fix maple 25,25
