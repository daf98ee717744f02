# Notes

## Rules that must always hold
1. None of my corners moves farther than the tolerance that we agreed. That's measured from where I
   sent it, so rounding counts as moving.
2. Every face refers only to vertices that I've already been sent.
3. A mesh is called closed only if each of its edges belongs to exactly two faces.
4. I never get a building while a later triangle could still join it.
5. By the end, each of my triangles has come back once, or was counted as collapsed or duplicate.
   With `solids` it may instead be shared by exactly two parts of one group, and every other face is
   counted as filled.
6. Two faces that alone share an edge are turned the same way, or I'm told of that edge.
7. I'm told of every edge that has one face exactly once, and no hole passes a vertex twice.
8. If I fill a hole in the order given, the new face agrees with its neighbors along at least half
   of its edges.
9. Filling never adds or moves a vertex, repeats a face of its part, or makes an edge crowded or
   twisted.
10. Two spellings of the same number always get the same reply.
11. If I keep my markers' promises, I never get `behind_line`, however many places I send.
12. With `solids`, a lone house that's one solid when it's whole comes back as that solid, and
    nothing else, if it lacks any one triangle. So it does if it has upright walls and lacks just
    its flat floor. There are two exceptions. A hollow under the house, which only the missing floor
    joined to it, comes back as a second house. And a surface that slopes away from its missing
    triangle as gently as README.md says the ground does is taken for ground, and stays open.
13. With `solids`, houses that each arrive sealed, and meet only along edges or at vertices, each
    come back closed with their own faces, even if they overlap. The exception is two that cross
    along a whole loop of shared edges. Their halves are paired by their angles, and may be swapped
    or left open.

## Other rules
These are the rules that neither SPEC.md nor README.md gives.

- A tolerance below minus a billion gets `bad_number`, and not `bad_tolerance`.
- A vertex's nearness to a corner is measured from the rounded corner. A tie goes to the west, then
  to the south, and then down. If only digits past the 24th place could show that a vertex is within
  the tolerance, it's taken not to be.
- A collapsed triangle leaves no vertex behind. One whose corners are far apart but in a line isn't
  collapsed.
- A triangle is a duplicate whatever the order of its three vertices, and the first one stays.
- A marker that's behind an earlier one changes nothing, and `swept` gives the line that holds.
- Buildings are sent in the order of their east ends, and numbered from 1. With `solids`, parts
  whose east ends tie come with houses first, and then as their first faces would have been listed.
- If as many of an open surface's faces arrived one way as the other, it's turned the way of the one
  that's listed first. Rows that only touch at a corner are turned separately.
- Faces needn't agree across an edge that has three or more. A wall between two rooms has no
  outside, so it agrees with most of its seams, or in a tie is turned as an open surface is.
- Where walls lie against each other, their outside is the side that can see the open air, looking
  straight out or steeply up or down. If that doesn't settle it, or thousands of faces overlap, they
  are turned as an open surface is. With `solids`, each faces out of its own house, and if they
  differ only in their diagonals, either house may get either.
