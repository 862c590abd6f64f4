# Notes

## Open questions about the spec
- **Is a star on a circle's rim inside it?** The spec doesn't say. Here it is, so a radius of 0 finds
  the stars at exactly that position.
- **Which of two equally bright stars comes first?** The spec says "settled by star number". Here it's
  the lower number.
- **Is a position with more than 7 decimal places rounded?** Here it's refused, so that the catalog
  never holds anything other than what the operator typed.

## Rules that must always hold
1. A search gives me exactly what a full scan would: the brightest stars in my circle, with ties
   settled by star number.
2. A search skips a triangle only if no star in it could improve my answer.
3. Each star is in exactly one triangle, even on an edge or at a pole, and no two stars have the same
   number.
4. Splitting and rejoining pages never loses, repeats or alters a star, and each branch knows its
   brightest star after every change.
5. A change that I was told is saved survives a crash or a power cut. One that was interrupted
   happened completely or not at all, and one that was refused changed nothing.
6. Operators who work at the same time never lose each other's changes, or see half of one.
7. If a page that my answer needs is damaged, I'm told so, and not given a wrong answer.
