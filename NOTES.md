# Notes

## Open questions about the spec
- **With `solids`, does a house that was closed by filling settle its row?** It does now, so a house
  that stays open faces outward beside it, even if the whole row arrived inside out. Instead, only a
  house that arrived whole could count, but then the open house would face against its neighbors.

## Rules that must always hold
1. None of my corners moves farther than the tolerance that we agreed.
2. Every face refers only to vertices that I've already been sent.
3. A mesh is called closed only if each of its edges belongs to exactly two faces.
4. I never get a building while a later triangle could still join it.
5. By the end, each of my triangles has come back once, or was counted as collapsed or duplicate.
   With `solids` it may instead be shared by exactly two parts of one group, and every other face is
   counted as filled.
6. Two faces that alone share an edge are turned the same way, or I'm told of that edge.
7. I'm told of every edge that has one face exactly once, and no hole passes a vertex twice.
8. If I fill a hole in the order given, the new face agrees with its neighbors along at least half
   of its edges.
9. Filling never adds or moves a vertex, repeats a face of its part, or makes an edge crowded or
   twisted.

## Other rules
- Holes come with their building, at the first marker that clears it, and no earlier.
- Touching at one corner makes one building, or with `solids` one group. So without `solids` a
  terrace is one building, and it isn't closed, since three faces meet around a party wall.
- A face whose three corners are far apart but in a line isn't collapsed.
- A surface that encloses a volume faces outward. Any other, such as a lone house with no floor, is
  turned the way that most of its faces arrived, and in a tie the way of the one that's listed
  first. Rows that only touch at a corner are turned separately.
- Where walls lie against each other, their outside is the side that can see the open air, looking
  straight out or steeply up or down. If that doesn't settle it, or thousands of faces overlap, they
  are turned as an open surface is. With `solids`, each faces out of its own house.
- A corner goes to the nearest vertex within the tolerance, or becomes a new one. A tie goes to the
  west, then to the south, and then down. Vertices never move, so the order of arrival matters.
- A triangle is collapsed if two of its corners weld together. It leaves no vertex behind.
- A triangle is a duplicate if a face has the same three vertices, in any order. The first stays.
- A marker that's behind an earlier one changes nothing, and `swept` gives the line that holds.
- Buildings are sent in the order of their east ends, and numbered from 1.
- Two faces that alone share an edge, and arrive agreeing, are never turned against each other,
  unless that edge is a party wall's seam.
- Faces needn't agree across an edge that has three or more. A wall between two rooms has no
  outside, so it agrees with most of its seams, or in a tie is turned as an open surface is.
- The outer rim of an open sheet, even of a lone triangle, is listed as a hole.
- With `solids`, parts whose east ends tie come with houses first, and then as their first faces
  would have been listed.
- With `solids`, if two houses' walls differ only in their diagonals, either house may get either.
