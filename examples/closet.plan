# A closet of 400 by 300 mm, which is small enough to have a short cutting list.
side 100
walls 0,0 400,0 400,300 0,300
