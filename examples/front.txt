# From the platform, on the north side.
face: front
segments: 36

      .   .A  .   *
    .   .   *   *   .
  .   *   .   .   .   .
.   .   .   -   .   .   .B
  .   .   .   .   ?   ?
    *C  *   .   ?   ?
      .   .   ?   ?
