// Streams that sit on a tie or a threshold, where a small change would give another answer.
import ./testing/boxes { box, lacking, lower_half }
import ./testing/houses { apron, house, meter, spot, spots, square, walls_on }
import ./testing/returned { only }
import ./testing/sending { reply_to_end, sent }
import ./testing/shapes { at, cone, moved, tri }
import ./testing/terraces { Terrace }

test "a corner that's as near to one vertex as to another goes south, or else down" {
  (winner, loser, vertex) =
    each(("0 -0.006 0", "0 0.006 0", at(0, -6000, 0)), ("0 0 -0.006", "0 0 0.006", at(0, 0, -6000)))
  var lines: List<Text> = ["tri {loser} 1 0 0 1 1 0", "tri {winner} 2 0 0 2 1 0"]
  if each(false, true) { lines.reverse() }
  reports = reply_to_end(lines + ["tri 0 0 0 3 0 0 3 1 0"], :plain).reports
  expect reports.map(report => (report.number, report.faces.size)) == [(1, 1), (2, 2)]
  expect reports[1].faces.all(face => face.any(number => reports[1].vertices[number - 1] == vertex))
}

test "a corner that's sent again goes to a nearer vertex that has arrived since" {
  again = "tri 0.008 0 0 0 5 0 0 0 6"
  reply = reply_to_end(["tri 0 0 0 0 5 0 0 0 5", again, "tri 0.012 0 0 0 5 0 0 0 7", again], :plain)
  [report] = reply.reports else panic("they all share a corner")
  expect report.header.contains(" vertices=6 faces=4 ")
  expect report.faces.map(face => report.vertices[face[0] - 1].x) == [0, 0, 12_000, 12_000]
  expect reply.last_line.contains(" duplicates=0 ")
}

test "a party wall may lean by just under 5 degrees, and no more" {
  (top, counts) = each((6_690_000, "holes=1 strays=0"), (6_710_000, "holes=0 strays=2"))
  pair = Terrace(house(0) + house(6)).without([lower_half(house(0), :south)])
  leaning = moved(pair.outer + pair.party + pair.party, p => {
    if p.x == 6 * meter and p.z > 0 { at(top, p.y, p.z) } else { p }
  })

  expect only(sent(leaning, :plain)).says("open vertices=12 faces=21 {counts} crowded=3 twisted=0")
}

test "a surface that rises from a triangle is ground if it's almost flat, and otherwise a house" {
  foot = spots([(0, 0), (12, 0), (0, 12)])
  ground = only(sent(cone(foot, at(3 * meter, 3 * meter, 200_000))))
  expect ground.says("open faces=3 holes=1 filled=0")

  tent = only(sent(cone(foot, at(3 * meter, 3 * meter, 300_000))))
  expect tent.says("closed faces=4 filled=1") and (tent.volume() - 7.2).abs() < 1e-6
}

test "a floorless pyramid on a square stays open" {
  expect only(sent(cone(spots(square(0, 12)), spot(6, 6, 6)))).says("open faces=4 holes=1 filled=0")
}

test "a house comes before a fin whose east end ties with its own" {
  parts = sent([tri(spot(0, 0), spot(6, 0), spot(6, -4))] + house())
  expect parts.size == 2
  expect parts[0].says("closed faces=12 group=1") and parts[1].says("open faces=1 group=1")
}

test "a parapet with no thickness is given a lid, and is a second solid" {
  parts = sent(house() + walls_on([(0, 0), (6, 0), (6, 10), (0, 10)], foot: 8, top: 9))
  expect parts.size == 2 and parts.all(one => one.says("closed faces=12 shared=2"))
  expect parts.any(one => one.says("filled=0") and one.holds(480))
  expect parts.any(one => one.says("filled=2") and one.holds(60))
}

test "a floorless house on a closed block of terrain is one solid with it" {
  base = lacking(box(spot(-10, -10, -2), spot(20, 20)), [:roof])
  terrain = base + apron(square(0, 10), square(-10, 20))
  solid = only(sent(terrain + lacking(box(spot(0, 0), spot(10, 10, 6)), [:floor])))
  expect solid.says("closed vertices=16 faces=28 filled=0") and solid.holds(2400)
}
