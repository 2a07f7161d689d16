# Tuesday: the other three
(2,0) (0,5)
(0,1) (-2,2)
(0,4)
