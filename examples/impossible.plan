# Two wings with a narrow doorway. As many triangles point left as right, but each wing has more of
# one kind than the doorway can pass on to the other.
start 0,0
walk 6 ne
walk 6 nw
walk 4 s
walk 6 sw
walk 6 se
walk 4 n
