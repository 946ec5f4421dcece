# A six-sided room with straight walls, and one hill in the middle.
start 0,0
walk 18 se
walk 18 ne
walk 18 n
walk 18 nw
walk 18 sw
walk 18 s

hint 18,9 2
