# From underneath, by the east stairs. The far rows were out of sight.
face: rear
segments: 32

      .   *   .   .B
    .   *   *   .   .
  .   .   .   .   .   .
.   *   .   -   .   *   .
  *C  .   .   .   *   .
    ?   ?   ?   .   .A
