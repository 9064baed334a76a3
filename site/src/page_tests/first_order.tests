// The example in README.md, which has to change if this does.
import test_tabs { open_tab }
import ./helpers/actions { paste }
import ./helpers/readings { OrderRow, joined, view_order }

test "three pasted lists give an order with a swap and a hold" with test_tabs {
  tab = open_tab("/")
  tab.click("New")
  paste(tab, "Piers", ["P0,,DK1+000.000", "P1,,DK1+032.720", "P2,,DK1+065.400", "P3,,DK1+098.100"])
  paste(tab, "Girders", [
    "G1,32 m box,32580,2027-03-01",
    "G2,32 m box,32620,2027-03-01",
    "G3,32 m box,32550,2027-03-01",
  ])
  paste(tab, "Spans", [
    "P0,32 m box,2027-03-10,G1",
    "P1,32 m box,2027-03-11,G2",
    "P2,32 m box,2027-03-12,G3",
  ])

  expect view_order(tab) == [
    OrderRow {
      number: "1",
      date: "2027-03-10",
      span: "P0–P1",
      girder: "G2",
      length: "32,620",
      shift: "centred",
      back_end: "DK1+000.050",
      bearings: "0 / 0",
      joints: "open / 100",
      basis: "Suggested swap",
    },
    OrderRow {
      number: "2",
      date: "2027-03-11",
      span: "P1–P2",
      girder: "G1",
      length: "32,580",
      shift: "centred",
      back_end: "DK1+032.770",
      bearings: "0 / 0",
      joints: "100 / open",
      basis: "Suggested swap",
    },
    OrderRow {
      number: "3",
      date: "2027-03-12",
      span: "P2–P3",
      girder: "HOLD",
      basis: "Unresolved",
    },
  ]
  expect joined(tab, ".notes li")
    == "P2–P3: G3 is 50 mm shorter than the seats call for, and they can take up 30. It needs a 32 m box of 32,570 to 32,630 mm, ready by 2027-03-12."
}
