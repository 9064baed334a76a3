// Which span gets a spare that could serve either of two.
import test_tabs
import ../rules/records { Records }
import ./helpers/actions { open_project, pin, redate }
import ./helpers/lines { add_girder, in_days, plain_line }
import ./helpers/readings { joined, read_order }

with test_tabs

// G1 and G3 are too short for any span, and there's one spare.
fn line_with_one_spare(days: [Int]) -> Records {
  var records = plain_line([32_550, 32_600, 32_550], days)
  add_girder(edit records, "S1", 32_600)
  records.girders["S1"].ready = in_days(0)
  records
}

test "the only spare goes to tomorrow's span, on a line that's erected backward" {
  tab = open_project(line_with_one_spare([21, 10, 1]))
  expect read_order(tab) == ["P2–P3 S1 centred", "P1–P2 G2 centred", "P0–P1 HOLD"]
  expect joined(tab, ".notes li").contains("It needs a 32 m box of 32,570 to 32,630 mm")
}

test "on one date the spare goes to the lower chainage, and it follows the dates unless it's pinned" {
  tab = open_project(line_with_one_spare([1, 1, 1]))
  expect read_order(tab) == ["P0–P1 S1 centred", "P1–P2 G2 centred", "P2–P3 HOLD"]
  is_spare_pinned = each(false, true)
  pin(tab, if is_spare_pinned { "P0–P1" } else { "P1–P2" })
  redate(tab, "P0–P1", 21)
  expect read_order(tab)
    == if is_spare_pinned {
      ["P1–P2 G2 centred", "P2–P3 HOLD", "P0–P1 S1 centred"]
    } else {
      ["P1–P2 G2 centred", "P2–P3 S1 centred", "P0–P1 HOLD"]
    }
}
