# Notes

## Open questions about the spec
- **Is a floorless surface inside a floorless house a hollow in it, or a second house?** A second
  house. So a house whose hollow underneath was joined to it only by its floor breaks rule 12 when
  that floor is missing. The two usually share no vertex, so they aren't even in one group. Instead,
  groups that stand inside others could be held and cut together.
- **Is a surface whose only gap is a triangle a house, or ground with three edges?** A house, by
  rule 12, unless it slopes away from that triangle as gently as README.md says the ground does.
  Instead, it could always be a house, and such ground would then be one solid with what's on it.
- **Whose faces are whose when two sealed houses cross along a whole loop of shared edges?** The
  faces can't say, so rule 13 may not hold there. The halves are paired by their angles, and may be
  swapped or left open. Instead, the order in which the faces arrived could decide.

## Rules that must always hold
1. None of my corners moves farther than the tolerance that we agreed. That's measured from where I
   sent it, so rounding counts as moving.
2. Every face refers only to vertices that I've already been sent.
3. A mesh is called closed only if each of its edges belongs to exactly two faces.
4. I never get a building while a later triangle could still join it.
5. By the end, each of my triangles has come back once, or was counted as collapsed or duplicate.
   With `solids` it may instead be shared by exactly two parts of one group, and every other face is
   counted as filled.
6. Two faces that alone share an edge are turned the same way, or I'm told of that edge.
7. I'm told of every edge that has one face exactly once, and no hole passes a vertex twice.
8. If I fill a hole in the order given, the new face agrees with its neighbors along at least half
   of its edges.
9. Filling never adds or moves a vertex, repeats a face of its part, or makes an edge crowded or
   twisted.
10. Two spellings of the same number always get the same reply.
11. If I keep my markers' promises, I never get `behind_line`, however many places I send.
12. With `solids`, a lone house that's one solid when it's whole comes back as that solid, and
    nothing else, if it lacks any one triangle. So it does if it has upright walls and lacks just
    its flat floor.
13. With `solids`, houses that each arrive sealed, and meet only along edges or at vertices, each
    come back closed with their own faces, even if they overlap.

## Other rules
- The agreed tolerance is the one in `ready`, which has been rounded like any other number.
- Corners and markers are compared once they're rounded, so a corner that's west of a marker is
  accepted if it rounds onto the line.
- A tolerance below minus a billion gets `bad_number`, and not `bad_tolerance`.
- Holes come with their building, at the first marker that clears it, and no earlier.
- Touching at one corner makes one building, or with `solids` one group. So without `solids` a
  terrace is one building, and it isn't closed, since three faces meet around a party wall.
- A face whose three corners are far apart but in a line isn't collapsed.
- A surface that encloses a volume faces outward. Any other, such as a lone house with no floor, is
  turned the way that most of its faces arrived, and in a tie the way of the one that's listed
  first. Rows that only touch at a corner are turned separately.
- Where walls lie against each other, their outside is the side that can see the open air, looking
  straight out or steeply up or down. If that doesn't settle it, or thousands of faces overlap, they
  are turned as an open surface is. With `solids`, each faces out of its own house.
- A corner goes to the nearest vertex within the tolerance, or becomes a new one. A tie goes to the
  west, then to the south, and then down. Vertices never move, so the order of arrival matters.
- A vertex has to be within the tolerance of a corner both as it was sent and as it's rounded, and
  nearness goes by the rounded one. If only digits past the 24th place could show that it's within
  the tolerance, it's taken not to be.
- A triangle is collapsed if two of its corners weld together. It leaves no vertex behind.
- A triangle is a duplicate if a face has the same three vertices, in any order. The first stays.
- A marker that's behind an earlier one changes nothing, and `swept` gives the line that holds.
- Buildings are sent in the order of their east ends, and numbered from 1.
- Two faces that alone share an edge, and arrive agreeing, are never turned against each other,
  unless that edge is a party wall's seam.
- Faces needn't agree across an edge that has three or more. A wall between two rooms has no
  outside, so it agrees with most of its seams, or in a tie is turned as an open surface is.
- The outer rim of an open sheet, even of a lone triangle, is listed as a hole.
- With `solids`, parts whose east ends tie come with houses first, and then as their first faces
  would have been listed.
- With `solids`, if two houses' walls differ only in their diagonals, either house may get either.
