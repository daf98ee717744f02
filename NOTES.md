# Notes

## Open questions about the spec
- **Are holes reported before their building is complete?** The spec has both "as the sweep passes
  them" and a list with each building. Here they come with the building, at the first marker that
  clears it, since a hole names vertices and those have to be sent first.
- **Does touching at one corner make one building?** Here it does. So a terrace is one building, and
  it isn't closed, since three faces meet around a party wall.
- **Is a face collapsed if its three corners are far apart but in a line?** Here it isn't. Such a
  sliver often seals a T-junction, and dropping it would open a closed mesh.
- **Which side of an open surface is the outside?** A surface that encloses a volume faces outward.
  Any other, such as a house with no floor, could be a dome or a bowl. Here it's turned the way that
  most of its faces arrived, and in a tie the way of the one that's listed first.

## Rules that must always hold
1. None of my corners moves farther than the tolerance that we agreed.
2. Every face refers only to vertices that I've already been sent.
3. A mesh is called closed only if each of its edges belongs to exactly two faces.
4. I never get a building while a later triangle could still join it.
5. By the end, each of my triangles has come back once, or was counted as collapsed or duplicate.
6. Two faces that alone share an edge are turned the same way, or I'm told that they can't be.
7. I'm told of every edge that never found a neighbor, once.

## Other rules
- A corner goes to the nearest vertex within the tolerance, or becomes a new one. A tie goes to the
  west, then to the south, and then down. Vertices never move, so the order of arrival matters.
- A triangle is collapsed if two of its corners weld together. It leaves no vertex behind.
- A triangle is a duplicate if a face has the same three vertices, in any order. The first stays.
- A marker that's behind an earlier one changes nothing, and `swept` gives the line that holds.
- Buildings are sent in the order of their east ends, and numbered from 1.
- Faces needn't agree across an edge that has three or more. A wall between two rooms has no
  outside, so it's turned as an open surface is.
- The outer rim of an open sheet, even of a lone triangle, is listed as a hole.
- No hole passes a vertex twice. Where open edges branch, as under a terrace with no floor, they can
  be split into holes and strays in several ways, and the caller gets one of them.
