# Monday: batches 1 and 2
(1,1) (-4,5)
(-3,5) (-1,5)
