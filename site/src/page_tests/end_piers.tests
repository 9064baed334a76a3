// A line whose survey stops at an ordinary pier, with a seat for another type beyond it.
import test_tabs
import ../rules/records { Pier }
import ./helpers/actions { enter_girder, open_project, paste }
import ./helpers/lines { gantry_line, plain_line }
import ./helpers/readings { joined, order_rows, read_order }

with test_tabs

const all_centred: List<Text> = ["P0–P1 G1 centred", "P1–P2 G2 centred", "P2–P3 G3 centred"]

type OddSeat = far_behind | just_behind | far_ahead

test "a girder that fits exactly is released, centred, whatever the seat beyond the end" {
  var records = gantry_line(days: [1, 2, 3])
  match each(OddSeat.all) {
    :far_behind => records.piers[0].back_seat = 700
    :just_behind => records.piers[0].back_seat = 635
    :far_ahead => records.piers[3].ahead_seat = 700
  }

  tab = open_project(records)
  expect read_order(tab) == all_centred
  expect order_rows(tab).map(row => row.joints) == ["open / 100", "100 / 100", "100 / open"]
}

test "only the bearings limit the length to cast between two end piers" {
  var records = gantry_line(days: [1])
  (records.piers[0].back_seat, records.piers[1].ahead_seat) = (700, 565)
  records.girders["G1"].length = 32_631
  tab = open_project(records)
  expect read_order(tab) == ["P0–P1 HOLD"]
  expect joined(tab, ".topic-hold li").contains("It needs a 32 m box of 32,570 to 32,630 mm")
}

test "an abutment's joint limits the length to cast, and an end pier's doesn't" {
  var records = plain_line([], [1])
  records.piers[0] = Pier {
    name: "P0",
    chainage: 999_950,
    back_seat: 650,
    ahead_seat: 650,
    is_abutment: true,
  }

  records.piers[1].ahead_seat = 700
  tab = open_project(records)
  expect read_order(tab) == ["P0–P1 HOLD"]
  expect joined(tab, ".topic-hold li").contains("It needs a 32 m box of 32,575 to 32,625 mm")

  enter_girder(tab, "G1", 32_625)
  expect read_order(tab) == ["P0–P1 G1 3 mm ahead"]
  expect order_rows(tab).map(row => (row.bearings, row.joints)) == [("−10 / +15", "90 / open")]
}

test "adding the next pier gets the joint checked" {
  var records = gantry_line(days: [1, 2, 3])
  records.piers[0].back_seat = 635
  tab = open_project(records)
  expect read_order(tab) == all_centred
  paste(tab, "Piers", ["Q,,DK0+967.300"])
  expect read_order(tab).has("P0–P1 G1 10 mm back")
}
