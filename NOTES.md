# Notes

## Open questions about the spec
- **Are holes reported before their building is complete?** The spec has both "as the sweep passes
  them" and a list with each building. Here they come with the building, at the first marker that
  clears it, since a hole names vertices and those have to be sent first.
- **Does touching at one corner make one building?** Here it does. So a terrace is one building, and
  it isn't closed, since three faces meet around a party wall.
- **Is a face collapsed if its three corners are far apart but in a line?** Here it isn't. Such a
  sliver often seals a T-junction, and dropping it would open a closed mesh.
- **Which side of an open surface is the outside?** Here it's the side that most of its faces gave.

## Rules that must always hold
1. None of my corners moves farther than the tolerance that we agreed.
2. Every face refers only to vertices that I've already been sent.
3. A mesh is called closed only if each of its edges belongs to exactly two faces.
4. I never get a building while a later triangle could still join it.
5. By the end, each of my triangles has come back once, or was counted as collapsed or duplicate.
6. Two faces that alone share an edge are turned the same way, or I'm told that they can't be.
7. I'm told of every edge that never found a neighbor, once.
