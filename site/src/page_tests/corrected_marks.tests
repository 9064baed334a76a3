// What becomes of the spans' intended girders when a mark is corrected.
import test_tabs
import ./helpers/actions { edit_row, enter_girder, open_project, pin }
import ./helpers/lines { plain_line }
import ./helpers/readings {
  intended_girders, notice, order_rows, ordered_girders, print_again, read_order,
}

with test_tabs

test "a girder that was entered under another span's mark goes to its own once that's corrected" {
  tab = open_project(plain_line([32_600], [1, 2, 3]))
  enter_girder(tab, "G2", 32_604)
  edit_row(tab, "Girders", "G2", "Mark", "G3")
  expect intended_girders(tab) == ["G1", "G2", "G3"]
  enter_girder(tab, "G2", 32_598)
  expect read_order(tab) == ["P0–P1 G1 centred", "P1–P2 G2 centred", "P2–P3 G3 centred"]

  edit_row(tab, "Girders", "G1", "Mark", "G1A")
  expect intended_girders(tab) == ["G1A", "G2", "G3"]
}

test "a pin follows its girder to another span's mark, and the intended girders stay" {
  tab = open_project(plain_line([32_600, 32_600], [1, 2, 3]))
  pin(tab, "P1–P2")
  edit_row(tab, "Girders", "G2", "Mark", "G3")
  expect notice(tab) == print_again("P1–P2") and intended_girders(tab) == ["G1", "G2", "G3"]
  expect ordered_girders(tab) == "G1 G3 HOLD" and order_rows(tab)[1].basis == "Pinned"
}
