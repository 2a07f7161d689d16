# Wednesday, from the platform. There's new oil on a segment that was cleaned on Monday.
face: front
segments: 36

      .   .A  .   .
    .   .   .   *   .
  .   .   .   .   .   .
.   .   .   -   .   .   .B
  .   .   .   .   .   .
    .C  .   .   .   .
      .   .   .   .
