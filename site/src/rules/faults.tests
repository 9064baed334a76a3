import ./fixtures { line, march, short_box }

test "an intended girder that can't serve its span is left out, with the reason" {
  var records = line([0, 0, 0, 0, 0, 0, 0])
  records.spans[0].intended = none
  records.spans[1].intended = "G9"
  records.girders["G2"].kind = short_box
  records.girders["G3"].ready = march(14)
  records.spans[5].intended = "G4"
  intended = check_intended(records)
  expect intended.layout.map(it => it?.girder.mark) == [none, none, none, none, "G4", none, "G6"]
  expect intended.faults == [
    [:nothing_intended],
    [:not_measured],
    [:wrong_kind("24 m")],
    [:not_ready(march(14))],
    [],
    [:needed_on(4)],
    [],
  ]
}

test "a bad joint is a fault of both its spans" {
  expect check_intended(line([0, 16, 16, 0])).faults
    == [[], [:bad_joint(2, 84)], [:bad_joint(2, 84)], []]
  expect check_intended(line([-32])).faults
    == [[:wrong_length(-32), :bad_joint(0, 116), :bad_joint(1, 116)]]
}

test "an erected girder is checked where it stands, and is no longer free for its intended span" {
  var records = line([0, 0, 0])
  records.spans[2].decision = :erected("G0", 165_450 - 16)
  expect check_intended(records).faults == [
    [:needed_on(2)],
    [:bad_joint(2, 84)],
    [:off_seat(:back, -16), :off_seat(:ahead, -16), :bad_joint(2, 84), :bad_joint(3, 116)],
  ]
}
