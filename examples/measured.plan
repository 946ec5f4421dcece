# An L-shaped room with one corner cut off, measured in millimetres.
side 100
walls 0,0 4400,0 5200,800 5200,2400 3400,2400 3400,3800 0,3800

hint 20,18 3 reach 15
hint 48,12 -1
