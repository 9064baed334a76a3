# Reviews

Each finding below has since been fixed, or accepted by the owner. README.md says what holds today.

## 2027-01-09, at fcb5b43

Three bugs, all in how the plan is worked out again after a change. None puts a girder out of tolerance or loses saved work. I found no bug in the sheet for chosen days.

### What I tried

- **The built page, in Chromium.** Days typed a key at a time, half typed, impossible and backward, with and without a run, and while a second tab delayed a span. Orders of 600, 1,200 and 2,600 spans had every row, and opened in under two seconds. Long names in the print layout, downloads, exported lists imported again, numeric marks after a reload, a project file cut short, replacing a project and opening it again, full storage, double clicks, and Ctrl+Z in a field and under a dialog.
- **The search, through a test that isn't committed.** 170,000 generated lines of 3 to 21 spans were erected a span at a time, as ordered. Before each step I tried each pin, the length to cast, the delay that's offered and an unrelated girder. Erecting as ordered never held a released span or made it wait, even beside held pins, and nothing panicked or hung.

### The cases' line

Every case below was seen in Chromium. The piers are ordinary, from P0 at DK1+000.000, 32.700 m apart, with every seat 600 mm. All spans are 32 m box (inset 550), and G1, G2 and so on are intended in that order. Bearings may be 15 mm out, and joints are 90 to 110 mm. Today is day 0. East goes from P0 to the last pier, at 2 a day. The yard has only the girders that a case lists, and they've been ready for a month unless it says otherwise.

### Bugs

**1. Entering the girder that the page asks for makes the gantry stop sooner.**

- Input: five spans due on days 1 to 5, with East. P3 alone is 10 mm back. G1 is 32,570 (ready on day 2), G4 is 32,605 and G5 is 32,575. The order releases G5, G4 and G1 on the first three spans. East stops at P3–P4, which "needs a 32 m box of 32,590 to 32,640 mm". Add N1, 32,615, ready on day 4.
- Right: four spans are released, with G5, G4, G1 and N1. Pinning those, all centred, shows that they're in tolerance. One more girder in the yard takes away no choice, and the owner has decided that keeping a gantry moving outranks fewer holds and fewer swaps. There's no other run, or span outside one, to want a spare.
- Seen: only two are released, both with other girders than before (G4 and G1). P2–P3 is now on hold and asks for another girder to be cast, and N1's span waits. The page gives no message.
- It's rare: 127 times in about 75,000 generated lines with one run.

**2. Taking the delay that the page offers leaves the span on hold.**

- Input: five spans due on days 1 to 5, with East. P1, P2 and P5 are each 10 mm back. G2 is 32,605, G3 is 32,595, G4 is 32,570 (ready on day 6) and G5 is 32,600. The order releases G2, G3 and G5. East stops at P3–P4, and the page says "G4 would fit, but isn't ready until" day 6. Press Delay… there, and accept day 6.
- Right: P3–P4 is released with G4. README.md says that the page "names an unused girder that would fit if the span waited for it". Pinning G2 centred, G3 8 mm ahead, G5 10 mm ahead and G4 centred releases all four.
- Seen: the dates move, and the first three spans all change girders, to G5, G2 and G3. P3–P4 is still on hold, and now needs 32,585 to 32,630, which G4 isn't. The two days' delay has gained nothing, and the page gives no message.
- It's rarer: 8 times in the same lines.

**3. A span that was released at the last recording, with its intended girder, goes on hold when a girder is entered for another.**

- Input: four spans due on days 0 to 3, with no run. G1 and G4 are 32,600. Record G1 as ordered. The order holds P1–P2 and P2–P3, and releases P3–P4 with G4, "As intended". Add N1, 32,600, ready on day 2, which is what P2–P3 asks for.
- Right: N1 goes on P2–P3, P3–P4 keeps G4, and only P1–P2 is on hold. README.md says that the search "doesn't trade a span that was released at the last recording for a plan with fewer swaps or holds". Spares go by date, but G4 isn't one, since it's on its intended span.
- Seen: G4 goes to P1–P2, N1 to P2–P3, and P3–P4 is on hold. That's no fewer holds than the right answer has. The page gives no message, and the crew's sheet still sends G4 to P3–P4.
- It's common where two spans are on hold and there's no run. If the owner would rather have the earlier span filled, README.md's decision needs rewriting instead.

### For the owner to decide

These are gaps that README.md or a claim names, or that could be deliberate.

1. **Should a length to cast allow for the girders that the same sheet releases?** Take TICKET.md's case 4, with the first two spans due on days −1 and 0. The sheet says to erect G1 and G2 centred, and to cast 32,630 to 32,690 for P2–P3. Record those two just so, and the range becomes 32,635 to 32,685, with no message. A girder cast at 32,688 on the sheet's word is then of no use there. With both neighbours up it's 32,640 to 32,680. In a run, the span before a hold is always to go up first.
2. **Should any change that alters a released row say "Print the order again"?** Only a recording does, and a week's sheet will outlast several entries from the yard. Take four spans due on days 0 to 3, with East, the piers +15, −20, −10, 0 and −20 mm out, and G1 to G4 of 32,595, 32,615, 32,630 and 32,570. Record P0–P1 as ordered, and the next two rows have G3 and G2. Add a girder of 24,600, which fits nowhere. They now have G2 and G3, and all three shifts have changed, with no message.
3. **May pinning a suggestion, just as it's shown, put another span on hold where there's no run?** The owner has accepted this where it stops a gantry sooner. Take three spans due on days 1 to 3, with G1 (ready on day 2) and G3, both 32,600. The plan has G3, G1 and a hold. Pin P1–P2, and it becomes a hold, G1 and G3. Tomorrow's span has lost its girder, with no message.
4. **Should a sheet with a first day warn of earlier spans that aren't up?** Take five spans due on days −2 to 2, with East, G1 to G5 of 32,600, and nothing recorded. Days 0 to 6 release P2–P3 first, with "0 on hold" and no note, though the gantry is still at P0.
5. **Should a recording name every span that it changed?** With more than four, it says "P1–P2, P2–P3, P3–P4 and 5 more". It does say to print again.
6. **Should a paste refuse a cell that runs over several rows?** Paste girders with tabs and a Remarks column, where two rows in a row have a ditto mark (") there. The second is read as part of the first's remark, so its new length of 32,680 is dropped, and the order releases it at its old 32,600. The only sign is that the preview counts one row fewer.
7. **Should a download have the notes when there are no runs?** It has HOLD, but not the reason or the length to cast, and nothing on a girder that was erected out of tolerance.

## 2027-01-09, at d6755b1

A second look at the same code, where the review above didn't go. Two more bugs, one in correcting a girder's mark and one at the end of a line. Neither puts a girder out of tolerance. I didn't try the three above again.

### What I tried

All of it was on the built page, in Chromium.

- **About 8,500 random steps on 626 lines** of 3 to 9 spans, with three types, uneven seats, abutments, four sets of tolerances and runs in either direction. The steps were trials, pins, Pin all suggestions, Unpin, recordings, delays, new measurements, renamed and removed girders, added and removed piers, and reloads, with some undone and redone. After each, I worked out the order's bearings and joints again from the saved survey. All were in tolerance, no erected girder moved, and nothing panicked. Each pin gave the plan that its trial had shown.
- **56 hard lines of 600 spans:** half cast, cast 14 or 20 mm long, tight tolerances, many late girders, or none intended. The slowest opened in about four seconds.
- **Paper,** as an A4 PDF of 60 spans with long names, printed from dark mode. Nothing was cut off on the pages that I looked at, and the headings repeat.
- **Entry:** two dozen odd pastes, dates typed a key at a time in each dialog, two-figure years, Enter pressed three times on New and on Record as erected, one file opened twice, a searched list exported, and another time zone.

The cases use the line that's described above.

### Bugs

**1. Correcting a mistyped mark overwrites a span's intended girder.**

- Input: three spans due on days 1 to 3, with no run. G1 is 32,600, and G2 and G3 aren't measured yet. G3 comes from the yard at 32,604, and is entered as G2 by a slip. Edit that girder, and change its mark to G3. Later, add the real G2, at 32,598.
- Right: the spans still intend G1, G2 and G3, and each is released with its own girder, since all three fit. She changed no span. A span names its girder "whether or not it's cast yet", and G3 was already another span's.
- Seen: the spans now intend G1, G3 and G3, with no message, and nothing records that P1–P2 was meant to have G2. The order sends G3 to P1–P2 "As intended", and holds P2–P3 because "G3 is taken by P1–P2". Once the real G2 is entered, it goes to P2–P3 as a "Suggested spare". So the two go up on each other's spans, and neither row says that it's a swap.
- Changing the mark back gives G1, G2 and G2. Only Undo, or entering the span's intended girder again, mends it.

**2. A girder that fits exactly is held if the line ends at a pier where the type changes.**

- Input: three spans due on days 1 to 3, with East, and G1 to G3 of 32,600. The project also has the type 40 m box (40,600, inset 650). The survey stops at P0, whose back seat is 700 mm, for the 40 m box beyond it.
- Right: all three are released, centred, and P0's joint is open. README.md says that a line may end at an ordinary pier, and "that pier's joint stays open". G1 has both bearings on their seats' centres, and a 40 m box on its own seat would close the joint at 100 mm. Add a pier at DK0+959.300 with seats of 700, and no girder for that span, and the page itself releases all three.
- Seen: nothing is released. P0–P1 is on hold because "G1 leaves a joint at P0 that no girder could close. No length would fit", and the other two wait. Pinning G1 doesn't release it.
- With a back seat of 626 to 640, G1 is instead ordered 1 to 15 mm back, for that same joint. If the owner is content for the span beyond the end to count as the same type, README.md and the hold's note need to say so.

### For the owner to decide

1. **Should a gantry that stops try a swap with a span before the stop?** README.md names this gap, but the owner has decided that keeping a gantry moving outranks fewer swaps. Take three spans due on days 1 to 3, with East, and P2 and P3 each 25 mm ahead. G1 is 32,620 and G3 is 32,590. One span is released, and P1–P2 asks for a girder to be cast. Pin G3 on P0–P1, and G1 goes to P1–P2, so two are released.
2. **Should the sheet say which way "ahead" is for a shift?** Its key says only that a bearing's + is toward rising chainage. Take three spans due on days 2, 1 and 0, with a run from P3 to P0, G2 of 32,624, and the others 32,600. Row 1 says "2 mm ahead", which is backward for that gantry. A crew that goes by its own direction gets a joint of 86 mm, and not 90.
3. **Should a paste warn of a column that has figures but no heading?** It does for a heading that it doesn't know. Paste the headings Mark, Length and a blank, as a merged cell gives, over G1, 32600 and 32680. The 32680 is dropped, and the preview says only "1 unchanged".
