# Notes

## Open questions about the spec
- **Does "exactly the same points" include their order?** Taken as no. A scan is a collection of
  positions, each with a count, so decoding may list the points in another order.
- **What does a scan look like on disk?** Taken as text, with three integers on each line. A line
  with anything more, such as a color, is refused, since dropping it would lose data.

## Rules that must always hold
1. I get back exactly the points that I put in, each as many times as I put it in.
2. A preview at any depth shows every cube that holds a point, once, and no other cube.
3. A point is written directly only if its cube holds no other position.
4. A preview needs only the start of the file.
5. A damaged or incomplete file is refused. It never gives me wrong points, or a crash.
6. A run that fails never harms my scan or an earlier output, and never leaves half a file.
