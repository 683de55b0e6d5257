# borderline
Separates two groups of points in the plane by the widest empty strip, or shows why no line can and
finds one that leaves the least weight misplaced.
