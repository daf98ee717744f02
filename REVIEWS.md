# Reviews

## 2027-01-08, at 1c06b67

Tried on the built server: 100,000 drawn spellings against exact arithmetic, and the edges of the
limits on numbers, exponents and lines. Some 80,000 drawn houses, rows and blocks of known volume,
with gables, slopes, noise, ground, courtyards, overhangs, T-junctions and missing faces. Groups of
up to 465,000 triangles in seven awkward shapes, none of which took 4 s. Thirty callers at once, the
same streams with and without markers, junk, a stream cut short, silence and a shutdown.

Two bugs were found, both with `solids`. The rounding had none.

### Bug 1: a floorless house with a porch in a recess is cut into two open parts

This is a U-shaped house, 15 by 12 by 6 high, with a porch 3 high at the back of its recess. It
lacks only its floor, and every face arrives facing outward.

    weld 0.01 solids
    tri 0 0 0 15 0 0 15 0 6
    tri 0 0 0 15 0 6 0 0 6
    tri 15 0 0 15 12 0 15 12 6
    tri 15 0 0 15 12 6 15 0 6
    tri 15 12 0 0 12 0 0 12 6
    tri 15 12 0 0 12 6 15 12 6
    tri 0 12 0 0 8 0 0 8 6
    tri 0 12 0 0 8 6 0 12 6
    tri 0 4 0 0 0 0 0 0 6
    tri 0 4 0 0 0 6 0 4 6
    tri 5 8 0 5 4 0 5 4 3
    tri 5 8 0 5 4 3 5 8 3
    tri 5 4 3 10 4 3 10 8 3
    tri 5 4 3 10 8 3 5 8 3
    tri 10 8 3 10 4 3 10 4 6
    tri 10 8 3 10 4 6 10 8 6
    tri 5 8 3 0 8 0 5 8 0
    tri 5 8 3 0 8 6 0 8 0
    tri 5 8 3 10 8 6 0 8 6
    tri 5 8 3 10 8 3 10 8 6
    tri 5 4 3 10 4 6 10 4 3
    tri 5 4 3 0 4 6 10 4 6
    tri 5 4 3 0 4 0 0 4 6
    tri 5 4 3 5 4 0 0 4 0
    tri 0 4 6 0 0 6 15 0 6
    tri 15 12 6 0 12 6 0 8 6
    tri 15 12 6 0 8 6 10 8 6
    tri 15 0 6 15 12 6 10 8 6
    tri 15 0 6 10 8 6 10 4 6
    tri 15 0 6 10 4 6 0 4 6
    end

**Right:** one `closed` part of volume 900, with `faces=36 shared=0 filled=6`. README.md says that a
porch or a recess is no house, and the one gap is flat and has eight edges. With its floor sent, it
does come back as one solid.

**Seen:** two `open` parts, with `faces=14` and `faces=26`, each with `shared=10 filled=0`. The first
is the open air in the recess. It takes the porch's roof and front, turned inward, so the house
loses them and gets no floor. It's the same with a porch from 0.5 to 5 high, a tolerance from 0 to
0.1, or the house turned by 30°.

### Bug 2: one missing triangle tears a balcony's floor out of its house

This is a house 10 by 12 by 6 high, with a floor, and a balcony set into its west side. It lacks only
`tri 0 4 3 0 8 3 0 0 0`, in the wall below the balcony.

    weld 0.01 solids
    tri 0 0 0 10 0 0 10 0 6
    tri 0 0 0 10 0 6 0 0 6
    tri 10 0 0 10 12 0 10 12 6
    tri 10 0 0 10 12 6 10 0 6
    tri 10 12 0 0 12 0 0 12 6
    tri 10 12 0 0 12 6 10 12 6
    tri 0 12 0 10 12 0 10 0 0
    tri 0 12 0 10 0 0 0 0 0
    tri 0 4 3 2 4 3 2 8 3
    tri 0 4 3 2 8 3 0 8 3
    tri 2 8 3 2 4 3 2 4 6
    tri 2 8 3 2 4 6 2 8 6
    tri 0 4 3 0 4 6 2 4 6
    tri 0 4 3 2 4 6 2 4 3
    tri 0 8 3 2 8 3 2 8 6
    tri 0 8 3 2 8 6 0 8 6
    tri 0 8 6 0 12 6 0 12 0
    tri 0 8 3 0 8 6 0 12 0
    tri 0 8 3 0 12 0 0 0 0
    tri 0 4 3 0 0 0 0 0 6
    tri 0 0 6 0 4 6 0 4 3
    tri 0 4 6 0 0 6 10 0 6
    tri 10 0 6 10 12 6 0 12 6
    tri 0 12 6 0 8 6 2 8 6
    tri 10 0 6 0 12 6 2 8 6
    tri 10 0 6 2 8 6 2 4 6
    tri 10 0 6 2 4 6 0 4 6
    end

**Right:** one `closed` part of volume 696, with `faces=28 filled=1`. README.md says that a gap with
three edges is filled. The balcony's floor isn't "all but cut off", since it's joined to the house
along three of its four sides.

**Seen:** two `open` parts, with `filled=0`. The balcony's floor is a building of its own, with
`faces=2`, and the house has `faces=25` and a larger hole than it arrived with.

If the missing triangle is instead `tri 0 4 3 2 8 3 0 8 3`, half of the balcony's floor, the right
answer is the same. The house then closes, but with `filled=2`, and the half that was sent comes
back as a second building, lying on the new faces.

### For the owner to decide

README.md or NOTES.md names each of these, and each was seen. They could still hurt a caller.

- **`weld 0` refuses doubles in full.** `0.30000000000000004` gets `bad_number` and ends the stream,
  though the ticket says to accept any count of places. So does any tolerance under 0.0000005.
- **Corners that are sent exactly a tolerance apart may not weld.** With `weld 0.01`, 0.0000004 and
  0.0100004 become two vertices, at 0 and 0.01. So do 0 and 0.010000000000000002.
- **The same corner sent twice can land on two vertices.** With `weld 0.01`, corners at x = 0, 0.008,
  0.012 and 0.008 go to 0, 0, 0.012 and 0.012. A repeated triangle is then kept twice.
- **With `solids`, a `closed` part may not be a house, and nothing warns of it.** A paved yard among
  eight houses comes back as a ninth solid. A floorless house 10 by 10 that has lost the roof inside
  its parapet comes back as a thin ring, of volume 59 where the house has about 810. Two stories
  with a floor between them come back as two houses.
- **With `solids`, some simple houses stay open:** a floorless pyramid, and a floorless box that also
  lacks one triangle at the foot of a wall.
- **Without `solids`, filling the holes as listed can do harm.** The hole under a floorless ring of
  houses covers the courtyard. Rarely, a floorless block whose neighbors use different diagonals
  gets a hole under its middle house as well as its outline, so that floor would be laid twice.
