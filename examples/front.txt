# From the platform, on the north side.
      .   .A  .   *
    .   .   *   *   .
  .   *   .   .   .   .
.   .   .   -   .   .   .B
  .   .   .   .   ?   ?
    *C  *   .   ?   ?
      .   .   ?   ?
