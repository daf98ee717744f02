// Houses that each arrive sealed, and share no face.
import ./houses { box, house, spot }
import ./solids { sent_each_way }

test "two wings that overlap and share an edge each come back as they arrived" {
  (corner, volume) = each((spot(10, 4, 8), 320), (spot(6, 4, 12), 288))
  parts = sent_each_way(house() + box(spot(0, 0), corner))
  expect parts.size == 2 and parts.all(one => one.says("vertices=8 faces=12 shared=0 filled=0"))
  expect parts.any(one => one.holds(480)) and parts.any(one => one.holds(volume))
}
