# Reviews

## 2027-01-08, at 1c06b67

Tried on the built server: 100,000 drawn spellings against exact arithmetic, and the edges of the
limits on numbers, exponents and lines. Some 80,000 drawn houses, rows and blocks of known volume,
with gables, slopes, noise, ground, courtyards, overhangs, T-junctions and missing faces. Groups of
up to 465,000 triangles in seven awkward shapes, none of which took 4 s. Thirty callers at once, the
same streams with and without markers, junk, a stream cut short, silence and a shutdown.

Two bugs were found, both with `solids`. The rounding had none.

### Bug 1: a floorless house with a porch in a recess is cut into two open parts

This is a U-shaped house, 15 by 12 by 6 high, with a porch 3 high at the back of its recess. It
lacks only its floor, and every face arrives facing outward.

    weld 0.01 solids
    tri 0 0 0 15 0 0 15 0 6
    tri 0 0 0 15 0 6 0 0 6
    tri 15 0 0 15 12 0 15 12 6
    tri 15 0 0 15 12 6 15 0 6
    tri 15 12 0 0 12 0 0 12 6
    tri 15 12 0 0 12 6 15 12 6
    tri 0 12 0 0 8 0 0 8 6
    tri 0 12 0 0 8 6 0 12 6
    tri 0 4 0 0 0 0 0 0 6
    tri 0 4 0 0 0 6 0 4 6
    tri 5 8 0 5 4 0 5 4 3
    tri 5 8 0 5 4 3 5 8 3
    tri 5 4 3 10 4 3 10 8 3
    tri 5 4 3 10 8 3 5 8 3
    tri 10 8 3 10 4 3 10 4 6
    tri 10 8 3 10 4 6 10 8 6
    tri 5 8 3 0 8 0 5 8 0
    tri 5 8 3 0 8 6 0 8 0
    tri 5 8 3 10 8 6 0 8 6
    tri 5 8 3 10 8 3 10 8 6
    tri 5 4 3 10 4 6 10 4 3
    tri 5 4 3 0 4 6 10 4 6
    tri 5 4 3 0 4 0 0 4 6
    tri 5 4 3 5 4 0 0 4 0
    tri 0 4 6 0 0 6 15 0 6
    tri 15 12 6 0 12 6 0 8 6
    tri 15 12 6 0 8 6 10 8 6
    tri 15 0 6 15 12 6 10 8 6
    tri 15 0 6 10 8 6 10 4 6
    tri 15 0 6 10 4 6 0 4 6
    end

**Right:** one `closed` part of volume 900, with `faces=36 shared=0 filled=6`. README.md says that a
porch or a recess is no house, and the one gap is flat and has eight edges. With its floor sent, it
does come back as one solid.

**Seen:** two `open` parts, with `faces=14` and `faces=26`, each with `shared=10 filled=0`. The first
is the open air in the recess. It takes the porch's roof and front, turned inward, so the house
loses them and gets no floor. It's the same with a porch from 0.5 to 5 high, a tolerance from 0 to
0.1, or the house turned by 30°.

### Bug 2: one missing triangle tears a balcony's floor out of its house

This is a house 10 by 12 by 6 high, with a floor, and a balcony set into its west side. It lacks only
`tri 0 4 3 0 8 3 0 0 0`, in the wall below the balcony.

    weld 0.01 solids
    tri 0 0 0 10 0 0 10 0 6
    tri 0 0 0 10 0 6 0 0 6
    tri 10 0 0 10 12 0 10 12 6
    tri 10 0 0 10 12 6 10 0 6
    tri 10 12 0 0 12 0 0 12 6
    tri 10 12 0 0 12 6 10 12 6
    tri 0 12 0 10 12 0 10 0 0
    tri 0 12 0 10 0 0 0 0 0
    tri 0 4 3 2 4 3 2 8 3
    tri 0 4 3 2 8 3 0 8 3
    tri 2 8 3 2 4 3 2 4 6
    tri 2 8 3 2 4 6 2 8 6
    tri 0 4 3 0 4 6 2 4 6
    tri 0 4 3 2 4 6 2 4 3
    tri 0 8 3 2 8 3 2 8 6
    tri 0 8 3 2 8 6 0 8 6
    tri 0 8 6 0 12 6 0 12 0
    tri 0 8 3 0 8 6 0 12 0
    tri 0 8 3 0 12 0 0 0 0
    tri 0 4 3 0 0 0 0 0 6
    tri 0 0 6 0 4 6 0 4 3
    tri 0 4 6 0 0 6 10 0 6
    tri 10 0 6 10 12 6 0 12 6
    tri 0 12 6 0 8 6 2 8 6
    tri 10 0 6 0 12 6 2 8 6
    tri 10 0 6 2 8 6 2 4 6
    tri 10 0 6 2 4 6 0 4 6
    end

**Right:** one `closed` part of volume 696, with `faces=28 filled=1`. README.md says that a gap with
three edges is filled. The balcony's floor isn't "all but cut off", since it's joined to the house
along three of its four sides.

**Seen:** two `open` parts, with `filled=0`. The balcony's floor is a building of its own, with
`faces=2`, and the house has `faces=25` and a larger hole than it arrived with.

If the missing triangle is instead `tri 0 4 3 2 8 3 0 8 3`, half of the balcony's floor, the right
answer is the same. The house then closes, but with `filled=2`, and the half that was sent comes
back as a second building, lying on the new faces.

### For the owner to decide

README.md or NOTES.md names each of these, and each was seen. They could still hurt a caller.

- **`weld 0` refuses doubles in full.** `0.30000000000000004` gets `bad_number` and ends the stream,
  though the ticket says to accept any count of places. So does any tolerance under 0.0000005.
- **Corners that are sent exactly a tolerance apart may not weld.** With `weld 0.01`, 0.0000004 and
  0.0100004 become two vertices, at 0 and 0.01. So do 0 and 0.010000000000000002.
- **The same corner sent twice can land on two vertices.** With `weld 0.01`, corners at x = 0, 0.008,
  0.012 and 0.008 go to 0, 0, 0.012 and 0.012. A repeated triangle is then kept twice.
- **With `solids`, a `closed` part may not be a house, and nothing warns of it.** A paved yard among
  eight houses comes back as a ninth solid. A floorless house 10 by 10 that has lost the roof inside
  its parapet comes back as a thin ring, of volume 59 where the house has about 810. Two stories
  with a floor between them come back as two houses.
- **With `solids`, some simple houses stay open:** a floorless pyramid, and a floorless box that also
  lacks one triangle at the foot of a wall.
- **Without `solids`, filling the holes as listed can do harm.** The hole under a floorless ring of
  houses covers the courtyard. Rarely, a floorless block whose neighbors use different diagonals
  gets a hole under its middle house as well as its outline, so that floor would be laid twice.

## 2027-01-08, second review, at 6308d43

The code is the same as in the review above, so its two bugs still stand. This one looked at other
shapes and at slow callers, on the built server:
- Some 80 houses and rows with hips, eaves, parapets, towers, arches and windows. They were sent
  whole, floorless and less one triangle, with and without `solids`, and in other units.
- Neighbors that are staggered, stacked or overlapping, and 24,000 layouts of houses on the ground.
- Callers that read slowly or late, half-close, or go on sending after `end` or an error. None lost
  any of its reply, unless it read nothing for a minute.
- Gaps of 2,000 edges, 22,500 courtyards, 200,000 faces on one edge, and dense soups. None took 6 s.

Four more bugs were found, all with `solids`. Every face in their inputs arrives facing outward.

### Bug 3: a house with eaves all round loses its roof, or gets no floor

This house is 10 by 10 by 6 high, under a hipped roof that overhangs by 1. Whole, it comes back as
one solid of volume 744. Here it lacks only one side of its roof, `tri -1 -1 6 11 -1 6 5 5 9`.

    weld 0.01 solids
    tri 10 0 0 0 0 0 0 10 0
    tri 0 10 0 10 10 0 10 0 0
    tri 10 0 0 0 0 6 0 0 0
    tri 0 0 6 10 0 0 10 0 6
    tri 10 10 0 10 0 6 10 0 0
    tri 10 0 6 10 10 0 10 10 6
    tri 10 10 0 0 10 0 0 10 6
    tri 0 10 6 10 10 6 10 10 0
    tri 0 10 0 0 0 0 0 0 6
    tri 0 0 6 0 10 6 0 10 0
    tri 11 -1 6 -1 -1 6 0 0 6
    tri 0 0 6 10 0 6 11 -1 6
    tri 11 -1 6 10 0 6 10 10 6
    tri 10 10 6 11 11 6 11 -1 6
    tri 11 11 6 0 10 6 -1 11 6
    tri 0 10 6 11 11 6 10 10 6
    tri 0 0 6 -1 -1 6 -1 11 6
    tri -1 11 6 0 10 6 0 0 6
    tri 5 5 9 11 -1 6 11 11 6
    tri -1 11 6 5 5 9 11 11 6
    tri -1 -1 6 5 5 9 -1 11 6
    end

**Right:** one `closed` part of volume 744, with `faces=22 filled=1`. README.md says that a gap with
three edges is filled, and the rest of the roof is joined to the walls all round.

**Seen:** a `closed` flat-topped box of volume 600, with `faces=12 filled=2`. The roof and eaves are
a second building, `open` with `faces=11`. So a caller who takes the closed solids gets a volume
that's a fifth too small. The house comes back in two parts for 16 of its 22 triangles, if that one
alone is missing.

With the whole roof, and without the first two triangles, which are the floor, it stays `open` with
`faces=20 holes=1 filled=0`. It should close with `filled=2`, since its upright walls go round a roof
and the gap is a flat square. Both faults show with an overhang from 0.05 to 1, level or sloping.
Neither does if the eaves have an upright edge board.

### Bug 4: one missing triangle turns the air inside a parapet into a closed building

This house is 10 by 10 by 9 high, with a parapet 0.5 thick and 1 high. It lacks only
`tri 0 0 9 10 0 0 10 0 9`, in its south wall.

    weld 0.01 solids
    tri 10 0 0 0 0 0 0 10 0
    tri 0 10 0 10 10 0 10 0 0
    tri 10 0 0 0 0 9 0 0 0
    tri 10 10 0 10 0 9 10 0 0
    tri 10 0 9 10 10 0 10 10 9
    tri 10 10 0 0 10 0 0 10 9
    tri 0 10 9 10 10 9 10 10 0
    tri 0 10 0 0 0 0 0 0 9
    tri 0 0 9 0 10 9 0 10 0
    tri 10 0 9 0.5 0.5 9 0 0 9
    tri 0.5 0.5 9 10 0 9 9.5 0.5 9
    tri 10 0 9 9.5 9.5 9 9.5 0.5 9
    tri 9.5 9.5 9 10 0 9 10 10 9
    tri 10 10 9 0 10 9 0.5 9.5 9
    tri 0.5 9.5 9 9.5 9.5 9 10 10 9
    tri 0.5 0.5 9 0 10 9 0 0 9
    tri 0 10 9 0.5 0.5 9 0.5 9.5 9
    tri 9.5 0.5 8 0.5 0.5 8 0.5 0.5 9
    tri 0.5 0.5 9 9.5 0.5 9 9.5 0.5 8
    tri 9.5 9.5 8 9.5 0.5 8 9.5 0.5 9
    tri 9.5 0.5 9 9.5 9.5 9 9.5 9.5 8
    tri 9.5 9.5 8 0.5 9.5 9 0.5 9.5 8
    tri 0.5 9.5 9 9.5 9.5 8 9.5 9.5 9
    tri 0.5 9.5 8 0.5 0.5 9 0.5 0.5 8
    tri 0.5 0.5 9 0.5 9.5 8 0.5 9.5 9
    tri 9.5 0.5 8 0.5 9.5 8 0.5 0.5 8
    tri 0.5 9.5 8 9.5 0.5 8 9.5 9.5 8
    end

**Right:** one `closed` part of volume 819, with `faces=28 shared=0 filled=1`. README.md says that a
well in a roof is no house, and that a yard is only cut out if it's as low as the house's foot.

**Seen:** two `closed` parts, each with `shared=8`. The first is the air above the roof, of
volume 81. It takes the real roof as its floor, and the house gets an invented roof, with
`filled=3`. Nothing warns of it. It happens for 8 of the 28 triangles, on houses from 10 to 30 wide,
and also when the house is turned, shuffled and partly flipped.

### Bug 5: paving a yard leaves the four houses round it uncut

After `weld 0.01 solids`, send four floorless boxes of 6 by 6, with each side two triangles. Those
from (6,0), (0,6) and (12,6) are 9 high, and the one from (6,12) is 12 high. Pave the yard between
them with `tri 12 6 0 6 12 0 6 6 0` and `tri 6 12 0 12 6 0 12 12 0`.

**Right:** four `closed` houses, of volumes 324, 324, 324 and 432, each with `filled=2`, and the yard
as a further part. README.md says that each house is a part. The four do close if the paving is left
out, or their floors are sent, or they're all 9 high.

**Seen:** one part, `open vertices=26 faces=42 holes=4 strays=0 crowded=2 twisted=3 flipped=12`, with
`filled=0`. No house is cut out or gets a floor, and 12 faces that arrived right are turned over.

### Bug 6: two whole boxes that overlap at a corner are both broken open

After `weld 0.01 solids`, send an L-shaped house as two whole wings, with each side two triangles.
One box is from (0,0,0) to (6,10,8), and the other from (0,0,0) to (10,4,8). They share one upright
edge, and no other vertex.

**Right:** two `closed` parts, of volumes 480 and 320. Each arrived sealed, with no gap or sliver,
and README.md says that a sealed space is a house. They do come back so if the second is 5 high.

**Seen:** two `open` parts, with `faces=4` and `faces=20`, each with a hole that the input didn't
have. It's the same with a tower from (0,0,0) to (6,4,12) as the second box.

### For the owner to decide

Each of these was seen, and follows from a rule in README.md. They could still hurt a caller.

- **With `solids`, a parapet with no thickness makes a second solid.** Four bare walls 1 high, on the
  edge of a flat roof of 6 by 10, are given a lid and come back `closed`, with volume 60. So does a
  skirt below the floor.
- **With `solids`, a two-sided model can give each house twice.** If the back of each wall, roof and
  floor is split along the other diagonal, a box comes back as two `closed` boxes in the same place.
- **With `solids`, a floorless house on a closed block of terrain isn't cut out.** The two come back
  as one solid.
- **Without `solids`, a terrace whose fronts and backs lean can hide its gaps,** though its party
  walls are upright. In a row of three that lean by 7°, 16 of the 28 outer triangles aren't listed
  as a hole when they're missing.
