# Oil from the crane
(0,4) (1,3)
