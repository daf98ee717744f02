# Notes

## Open questions about the spec
- **May a hole close along a crowded edge?** It closes only along a party wall's edges that have two
  faces. A gap at a block's inside corner, where two party walls share the edge, leaves three, and
  so does one beside a wall that each house splits along its own diagonal. Their open edges are
  strays. Instead, a hole could close along any edge that has party walls and just one outer face.
- **Is a gap with no open edge a hole?** It is now, so that a floor or roof that's missing from the
  middle of a block is listed. But a paved yard inside a ring of houses has the same faces as a
  house with no roof, so it gets a hole across its top. Instead, a hole could need one open edge.

## Rules that must always hold
1. None of my corners moves farther than the tolerance that we agreed.
2. Every face refers only to vertices that I've already been sent.
3. A mesh is called closed only if each of its edges belongs to exactly two faces.
4. I never get a building while a later triangle could still join it.
5. By the end, each of my triangles has come back once, or was counted as collapsed or duplicate.
6. Two faces that alone share an edge are turned the same way, or I'm told of that edge.
7. I'm told of every edge that has one face exactly once, and no hole passes a vertex twice.
8. If I fill a hole in the order given, the new face agrees with its neighbors along at least half
   of its edges.

## Other rules
- Holes come with their building, at the first marker that clears it, and no earlier.
- Touching at one corner makes one building. So a terrace is one building, and it isn't closed,
  since three faces meet around a party wall.
- A face whose three corners are far apart but in a line isn't collapsed.
- A surface that encloses a volume faces outward. Any other, such as a lone house with no floor, is
  turned the way that most of its faces arrived, and in a tie the way of the one that's listed
  first. Rows that only touch at a corner are turned separately.
- Where walls lie against each other, their outside is the side that can see the open air, looking
  straight out or steeply up or down. If that doesn't settle it, or thousands of faces overlap, they
  are turned as an open surface is.
- A corner goes to the nearest vertex within the tolerance, or becomes a new one. A tie goes to the
  west, then to the south, and then down. Vertices never move, so the order of arrival matters.
- A triangle is collapsed if two of its corners weld together. It leaves no vertex behind.
- A triangle is a duplicate if a face has the same three vertices, in any order. The first stays.
- A marker that's behind an earlier one changes nothing, and `swept` gives the line that holds.
- Buildings are sent in the order of their east ends, and numbered from 1.
- Two faces that alone share an edge, and arrive agreeing, are never turned against each other,
  unless that edge is a party wall's seam.
- Faces needn't agree across an edge that has three or more. A wall between two rooms has no
  outside, so it agrees with most of its seams, or in a tie is turned as an open surface is.
- The outer rim of an open sheet, even of a lone triangle, is listed as a hole.
