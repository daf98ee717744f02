# weld

City models often arrive as millions of separate triangles whose corners almost meet. This TCP
server welds those triangles into a mesh for each building.

You stream the triangles from west to east, with markers that promise that nothing more will come
behind a line. As the line passes each building, you get it back as an indexed mesh, with its faces
turned consistently and its holes listed. If you ask for `solids`, each house is also cut apart from
its neighbors, and its gaps are filled.

It's [proved](#whats-proved-and-whats-tested) that no corner moves farther than your tolerance, that
a mesh is called closed only if it is, and that no building is sent while a later triangle could
still join it. Telling houses, party walls and outsides from their shapes is only tested, and has
[limits](#limits).

## Running it

These two commands build the server and start it:

    stet build
    tmp/main --listen 127.0.0.1:9000

There's no sign-in or TLS, so listen only where your callers are trusted. Nothing is saved.
`--max-held N` sets how many faces one caller may have waiting for the sweep (4,000,000 by
default).

In bash, this sends three sides of a pyramid, one of them flipped, with corners a few mm apart:

    exec 3<>/dev/tcp/127.0.0.1/9000
    printf '%s\n' 'weld 0.01' \
      'tri 0 0 0      0 4 0      4 0 0' \
      'tri 0 0 0.004  4.003 0 0  0 0 2.5' \
      'tri 0 0 0      0 4 0      0 0 2.501' \
      'sweep 4' 'sweep 5' 'end' >&3
    cat <&3

The reply is:

    ready 0.01
    swept 4 held_buildings=1 held_faces=3 waiting_edges=3
    building 1 open vertices=4 faces=3 holes=1 strays=0 crowded=0 twisted=0 flipped=1
    v 0 0 0
    v 0 4 0
    v 4 0 0
    v 0 0 2.5
    f 1 2 3
    f 1 3 4
    f 1 4 2
    hole 3 2 4
    swept 5 held_buildings=0 held_faces=0 waiting_edges=0
    done triangles=3 faces=3 collapsed=0 duplicates=0 buildings=1

This one asks for `solids`. It sends two pyramids that share a wall, and the second has no floor:

    exec 3<>/dev/tcp/127.0.0.1/9000
    printf '%s\n' 'weld 0.01 solids' \
      'tri 0 0 0   0 4 0   0 0 3' \
      'tri 0 0 0   0 0 3  -4 0 0' \
      'tri 0 4 0  -4 0 0   0 0 3' \
      'tri 0 0 0  -4 0 0   0 4 0' \
      'tri 0 0 0   4 0 0   0 0 3' \
      'tri 0 4 0   0 0 3   4 0 0' \
      'end' >&3
    grep -v '^[vf] ' <&3

Each comes back closed, with the wall that they share, and the second has been given a floor.
Without its vertices and faces, the reply is:

    ready 0.01 solids
    building 1 closed vertices=4 faces=4 holes=0 strays=0 crowded=0 twisted=0 flipped=0 group=1 shared=1 filled=0
    building 2 closed vertices=4 faces=4 holes=0 strays=0 crowded=0 twisted=0 flipped=0 group=1 shared=1 filled=1
    done triangles=6 faces=6 collapsed=0 duplicates=0 buildings=2 filled=1

For a client that streams a large model, see test/city.py.

## The protocol

A connection carries one stream, as lines of at most 1,024 bytes. None may be blank, and even the
last ends in LF or CR LF. Coordinates may be in any one unit, with x to the east, y to the north and
z up. A [number](#numbers) may have any count of decimal places.

| You send | It means | The reply |
|-|-|-|
| `weld TOLERANCE` | How far a corner may move, in a straight line. It comes first, once | `ready` |
| `weld TOLERANCE solids` | The same, but cut out each house and fill its gaps | `ready` |
| `tri X Y Z X Y Z X Y Z` | A triangle. Between markers, they may come in any order | none |
| `sweep X` | No later corner will have an x less than X | finished buildings, then `swept` |
| `end` | There are no more triangles | the other buildings, then `done` |

Each corner is welded to the nearest vertex within the tolerance, or becomes a new one. Vertices
never move, so the order of arrival matters. A triangle is dropped as *collapsed* if two of its
corners weld together, and as a *duplicate* if a face already has its three vertices.

A building is a group of faces that are connected by shared vertices, even by a single one. It's
finished once the line is more than the tolerance east of all of it, and is sent with its holes at
the first such marker. Its `building` line says `closed` if each of its edges has exactly two faces,
and otherwise `open`. That line also counts the faces that were `flipped`, and the lines of each
kind that follow:

| Line | What it is |
|-|-|
| `v X Y Z` | A vertex. Each building numbers its own from 1, as an OBJ file does |
| `f A B C` | A face, counterclockwise as seen from outside |
| `hole A B C …` | The loop of edges around a gap, in the order of a face that would fill it |
| `stray A B` | An edge with one face that's in none of the listed holes, such as a fin's or a party wall's foot |
| `crowded A B` | An edge with three or more faces, such as a party wall's |
| `twisted A B` | An edge whose two faces disagree, as on a Möbius strip, or where a party wall can't agree with both houses |

A surface that encloses a volume is turned to face outward. Any other, such as a lone house with a
gap, is turned the way that most of its faces arrived, and may face inward. Two faces that alone
share an edge, and arrive agreeing, are never turned against each other, except at a
[party wall's seam](#party-walls).

`swept` counts what's still held, and the edges in it that have just one face so far. `done` counts
what became of all the triangles.

`error CODE MESSAGE` ends the stream. The buildings that you've been sent stay good, and those that
were held are dropped. The message names your line for `bad_command`, `bad_number`, `bad_tolerance`,
`out_of_order`, `behind_line` and `over_quota`. The other codes are `line_too_long`, `unfinished`,
`idle` (after a minute of silence), `full` and `shutting_down`. If the server runs out of memory it
resets the connection, so only `done` means that you have everything.

**Read while you send.** The server reads at most 8 MB ahead of replies that you haven't taken.

## Numbers

A number is decimal, with or without an exponent, as in `391234.12345678912` or
`6.123233995736766e-17`. As it's sent, it has to be within a billion of 0, and a tolerance can't be
below 0. Each is taken to the nearest millionth by its digits as written, and exactly half goes away
from zero. That includes the tolerance and the markers, so a corner that's west of a marker is
accepted if it rounds onto the line. Replies have at most 6 decimal places, no exponent, and never
`-0`.

**Rounding a corner counts as moving it,** and no corner moves farther than the tolerance that
`ready` gives. That shows in two cases:
- A corner is only welded to a vertex that's within the tolerance both before and after rounding. So
  with `weld 0.01`, one at 0.0100004 isn't welded to a vertex at 0, and becomes a vertex at 0.01.
- With a tolerance that rounds to 0, a corner that would have to be rounded gets `bad_number`, as
  0.30000000000000004 does. `weld 0.000001` allows for any rounding.

## Solids

With `solids`, what would have been a building is a *group*. It's welded, held, counted by `swept`
and released just the same, and then cut into parts. Each part is sent as a building, in the order
of their east ends, and its counts and lists describe its own faces after filling. Its line ends
with:

| Count | What it is |
|-|-|
| `group=G` | The number that the group would have had as a building |
| `shared=S` | Faces that a neighbor also gets, turned the other way. They follow the part's own |
| `filled=F` | New faces, which come last |

`flipped` counts only the part's own faces. In `done`, `buildings` counts parts, `faces` counts each
kept triangle once, and a final `filled=N` totals the new faces.

### What is a house

**A house is a space that's sealed, or whose upright walls go round a roof or floor,** at least
partway. Each house is a part. If neighbors each brought a wall, each gets the one that's joined to
its own roof, floor or walls, and only a triangle that both sent is shared. Faces in no house make
further parts, connected by their vertices, and are never filled. Fins, the ground, bare walls and
an open courtyard are no house. Nor is a porch or a well in a roof, or a paved street or recess.

**A surface that closes by its own faces is a house, whatever its shape.** It may lack single
triangles or have cracks, and it needs no floor where its walls are upright. Such houses may overlap
and share edges, and the air between them is no house. For the rest, such as a row with party walls
or a house with a larger gap, the server has to guess from the angles where the rooms are.

**A paved yard with walls all round is taken for a house with no roof.** It shares those walls, has
its top filled like any other gap, and comes back as a solid. Leave out the paving to keep it open.

A closed house faces outward. One that stays open goes with its row or block: outward if any house
in it is closed, even by filling, and otherwise the way that most of their own faces arrived.

### Which gaps are filled

**A gap is filled if it has three edges, or doesn't meet itself as seen in its own plane if it's
flat, or else from above.** So is a crack, whose vertices are all in a line, with faces that have no
area. Flat and in a line mean within about the tolerance. Otherwise, each new face has some area,
and they cover the gap once.

A loop that has the house's walls rising from it, inside a gap that runs the other way, is a
courtyard. The new faces go between the two loops, and both count toward the limit of 2,000 edges.

Any other gap is left, and listed as a hole. That includes one with more than 2,000 edges, and one
whose new faces would repeat a face or make an edge crowded or twisted.

## Whole buildings

Without `solids`, a building is sent whole. A terrace is then one building, and it isn't closed,
since three faces meet around a party wall.

### Party walls

A party wall is one that two houses share corner for corner, whether it's sent once or twice. Their
other faces are outer faces. The server goes by this rule: **a party wall is a flat, upright wall
that has a crowded edge, and a different room on each side.** Faces that meet in an inside corner
look into the same space. That space is a room if a roof or floor joins two of its walls, and its
walls make more inside corners than outside ones. Upright means within 5°.

The outer faces of a row or block are turned together. If any of its houses is whole, they face
outward. Otherwise they go the way that most of them arrived, and in a tie the way of the one that's
listed first. Party walls have no vote.

No outer face is turned for the sake of a party wall. Beside a gap, the wall shares an edge with
just one outer face, and that edge is a *seam*. If the wall can't agree with both houses, a seam is
listed as `twisted`, even if it arrived agreeing, but only where turning the wall itself wouldn't
help.

### Holes and strays

An edge is open if it has just one face. Each is listed once, in a hole or as a stray, and no hole
passes a vertex twice. A face that fills a hole in the order given agrees with its neighbors along
at least half of its edges. The outer rim of an open sheet, even of a lone triangle, is a hole too.

A gap beside a party wall runs along its open edges and closes along the wall's seams, in the order
of a face that would agree with the outer faces. No other edge with two faces is ever in a hole. A
floor that's missing from the middle of a block is a hole made of seams alone. Gaps that meet along
a party wall's open edge are one hole, and that edge is a stray.

Loops that touch at just one vertex are separate holes. Where they share more, in a building with
crowded edges, **the hole is their outline as seen from above, and their other edges are strays.**
So a floorless row or block of houses has one hole, along the feet of its outer walls, and the foot
of each party wall is a stray. The same goes for missing roofs. A building with no crowded edge has
no party wall, so all of its open edges are in holes.

## What's proved, and what's tested

### Proved

The proofs start once a line and its numbers have been read, and stop at the text of the reply. With
`solids`, they don't show that a part is a house, or that a gap gets filled. The rules below are
numbered as in NOTES.md.

1. Each corner ends within the tolerance of where it was sent, and nothing moves it after that. It
   goes to the nearest held vertex that's within the tolerance both before and after rounding. If
   there's none, it's only rounded.
2. A building's `v` lines come before its faces, which refer only to them. Each of its lists is
   written whole, and its first line counts them correctly.
3. The word is `closed` exactly when each edge of the faces that follow belongs to two of them.
4. Faces that share a vertex are held as one building. Once a building is sent, none of its vertices
   is ever held again, or within the tolerance of a corner that can still be accepted. A corner that
   rounds to west of the line is refused, and the line never goes back. A marker holds back no
   building that it has cleared.
5. A triangle is collapsed just when two of its corners weld together, and is only a duplicate if a
held face has the same corners. Any other is kept, and has come back once by the `end`, though it
may be turned over. With `solids`, it may instead come back twice, as shared within its group. Any
face that you didn't send is counted in `filled`. The totals add up to the triangles accepted.
6. The `twisted` lines are just the edges whose two faces disagree, and the `crowded` lines just
   those with three or more faces. No other way of turning the faces would mend a twisted edge
   without twisting another, except that turning an outer face might mend a seam. A building with no
   crowded edge has no seam. An edge is only twisted if it arrived so, or is a seam, but that isn't
   proved with `solids`, where cutting out a house also turns faces.
7. Each edge that has one face is listed once, in a hole or as a stray. A seam may be in one hole,
   and no other edge is listed. No hole passes a vertex twice.
8. A face that fills a hole in the order given agrees with its neighbors along at least half of its
   edges. Its neighbor on a seam is the outer face.
9. Filling keeps a house's vertices and faces. It repeats no face of that house, and makes no edge
   crowded or twisted. A new face may still lie on one that went to another part.

Rule 11 is proved in part. Only a corner that rounds to west of the line gets `behind_line`, and
rounding never puts two numbers in the opposite order. A number goes to the nearest millionth, with
halves away from zero, and its limit and sign are judged before it's rounded. Reading its digits is
only tested, and so is the shortcut that's taken for a number that needs no rounding.

The proofs cover the commands that finish, and don't show that one can't crash or run forever.
Indexes, sums and a few lookups are checked at run time, and so is that a shared face goes to two
different parts. A failed check resets that caller's connection. It's proved that no `error` is then
sent, where it could seem to finish a line that was cut off.

### Only tested

- Examples check how a line is parsed and passed on, and the wording of `ready`, `swept`, `done` and
  `error`. Drawn inputs check how a coordinate is spelled, and the counts `flipped` and
  `waiting_edges`.
- Rule 10 says that two spellings of a number get the same reply. Drawn numbers of up to 40 places
  are spelled in many ways, and checked against exact arithmetic. Drawn streams of them are checked
  against a slow model, and against rules 1 and 11.
- That model also checks how a tie between vertices is broken, that every duplicate is dropped, and
  that faces which don't touch stay separate buildings. Drawn streams check the order of buildings,
  and src/stream.tests reads their replies as a caller would and compares them with the model.
- The proofs hold whichever faces are taken for party walls. Drawn rows and blocks with gaps check
  the choice, and so do examples of courtyards, crescents, fins and eaves.
- The same rows and blocks check that a row's outer faces are turned together, by their vote, and
  never for a party wall's sake, and that a wall agrees with at least half of its seams.
- No proof says which side of a surface is its outside. Drawn blocks check that each whole house
  faces outward, whatever its neighbors' heights, ridges and gaps, and despite slivers and walls
  that are sent twice.
- Rules 7 and 8 would hold even if every open edge were a stray. Drawn heaps of triangles check that
  there are no strays without a crowded edge. Drawn rows and blocks check the outline, and that
  filling the holes closes their outer faces.
- With `solids`, tests check which faces make a house, which way it faces, and the order and group
  numbers of parts. Drawn blocks check the houses' faces and volumes, with gaps, or with uneven
  heights and diagonals.
- Rules 12 and 13 say that a house which lacks a triangle or its floor, or arrives sealed, comes
  back as a solid. Drawn houses with eaves, parapets, porches, balconies and arches are sent less a
  triangle or their floor, and compared with the whole house, alone, on the ground and in pairs.
  Drawn boxes overlap, or meet along edges.
- Examples check which gaps are filled. Drawn stars and sets of squares check that the new faces
  cover a gap once and have some area.
- Tests of the server check that the text reaches the caller, and the quota, timeouts, a full
  server, shutdown, the read-ahead and several callers at once. test/city.py, which needs Python,
  streams a million triangles through the built server.

## Speed

A stream uses one core, and its memory follows what's held. These times were measured with the
client on the same machine. In the first two rows, a marker follows each street of houses. In the
others, everything is held until the end.

| Model | Triangles | Without `solids` | With `solids` |
|-|-|-|-|
| Separate whole houses | 2 million | 2.4 s, 6 MB | 2.7 s, 6 MB |
| Separate floorless houses | 2 million | 2.5 s, 6 MB | 3.5 s, 6 MB |
| One closed solid | 4 million | 11 s, 0.8 GB | 12 s, 1.5 GB |
| A floorless terrace | 4 million | 12 s, 1.2 GB | 13 s, 1.5 GB |
| A block with gaps | 3.8 million | 11 s, 1.7 GB | 14 s, 1.5 GB |
| A block whose neighbors mix their diagonals | 3.9 million | 23 s, 1.7 GB | 15 s, 1.0 GB |
| Lone triangles | 4 million | 24 s, 4.1 GB | 35 s, 4.1 GB |

Those numbers had four places. With doubles printed in full, the first row takes 4.3 s without
`solids`. The time to fill a gap grows with the square of its edges, and is 0.1 to 0.2 s for 2,000.

## Limits

The server has only shapes to go by. In these cases, it's known to give an answer that you may not
want.

### Welding

- The same corner, sent twice, can land on two vertices, if a nearer one has arrived in between. A
  triangle that's repeated is then kept twice.
- Corners that are sent exactly a tolerance apart may not be welded, since rounding counts as
  moving. With `weld 0.01`, those at 0.0000004 and 0.0100004 become two vertices.

### Finding houses, with `solids`

- A `closed` part may not be a house, and nothing warns of it. A parapet with no thickness is given
  a lid and comes back as a second closed solid, and so does a skirt below a floor.
- A two-sided model can give a house twice, in the same place, if the back of each side is split
  along the other diagonal.
- A floorless house on a closed block of terrain isn't cut out. The two come back as one solid.
- A floorless house with no upright walls, such as a dome or a pyramid, is taken for the ground and
  stays open, unless its foot is a triangle.
- A surface whose only gap is a triangle is a house, unless it's within 5° of lying flat on that
  triangle along all three edges. That's 30° if a wall stands on it, or it has a crowded edge. So
  ground with three edges may be taken for a house if it's steeper.
- A canopy that joins two walls may be taken for a house's roof, and so may the ground above a
  cliff. A partition, or a floor between two stories, makes two houses.
- Faces have to be joined by edges. A wall that a house's gaps have all but cut off may be left out
  of it, or a neighbor's may be taken in through a gap. The house then usually stays open. A hollow
  under a house, which only its missing floor joined to it, is a second house.
- Beside a gap of more than one triangle, a balcony's floor may be taken for the ground. With such a
  gap, a floorless house with eaves all round may not be found.
- If a party wall has a gap, its two houses may be one. If one of two walls that lie against each
  other has a gap or a sliver, either house may be left open, or the two may be joined.
- Houses that overlap may be left open if they share a face, or one has a larger gap. If two cross
  along a whole loop of shared edges, nothing says which halves go together, and they may be too.
- A yard inside a single floorless house is only cut out if its paving is as low as that house's
  foot. Otherwise it's a well in the roof, and the new floor goes under it.
- Floorless houses that only meet at their corners round a paved yard may not be cut apart if their
  heights differ. Leave out the paving, or send their floors.

### Filling gaps, with `solids`

- A gap that isn't flat is left if it has an upright edge, as when it runs from a missing floor up
  into a wall, or the foot has a step. So a floorless box stays open if it also lacks one triangle
  at the foot of a wall.
- A missing pitched roof is filled somehow between its eaves and gables, and may not get its ridge.
- A floorless house that has lost the whole roof inside its parapet is taken to have a courtyard.
  It comes back as a thin closed ring.
- New faces avoid the house's existing edges one at a time, without going back. So a gap that such
  an edge crosses may be left, though there was a way.

### Finding party walls, without `solids`

- A house is taken for a yard if it has no roof or floor left that joins two walls. A walled yard
  that's paved is taken for a house with no roof.
- A wall that leans, or has lost all of its crowded edges, or has a gap that joins its two rooms, is
  treated as an outer wall. So are the walls of neighbors whose corners don't all match.
- A terrace whose fronts and backs lean by 7° can hide its gaps, though its party walls are upright.
  A triangle that's missing beside a party wall may then be in no hole.
- If a party wall runs straight on into an outer wall, and the face that should meet them there is
  missing, both are taken for the party wall.

### Listing holes, without `solids`

- The server can't tell a courtyard from a house, so the hole under a ring of houses covers the
  courtyard too. Strays can therefore make loops, around a courtyard or a house in the middle of a
  block.
- Rarely, a floorless block whose neighbors use different diagonals gets a hole under its middle
  house as well as its outline. Filling both would lay that floor twice.
- Loops that are upright or cross each other from above have no true outline. Which of them are
  holes then depends on the order of arrival, and a real gap may be left as strays. If the loops
  include a seam, or there's no crowded edge, they're all holes, but that order can decide how
  they're split.
- A hole can't close along a crowded edge, or along a wall that isn't taken for a party wall. So a
  gap is left as strays if it borders two party walls on one edge, as at a block's inside corner, or
  a wall that each house splits along a different diagonal.
