# From underneath, by the east stairs. The far rows were out of sight.
      .   *   .   .B
    .   *   *   .   .
  .   .   .   .   .   .
.   *   .   -   .   *   .
  *C  .   .   .   *   .
    ?   ?   ?   .   .A
