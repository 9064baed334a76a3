# Cast Girders Against Spans

This is a web page for the engineer who has to put precast girders on a rail viaduct, when neither the girders nor the piers came out quite as drawn. She enters the survey of the piers and the measured girders. The page checks whether each girder fits where it was meant to go, and suggests swaps and small lengthwise shifts for those that don't. It then prints an erection order, which tells the crew what to put where, and what can't go up yet.

There's no server, and the project is kept in the browser.

## Running it

The page is written in Stet, whose pages are experimental, and it has been tried only in Chromium.

    stet run --watch    # serves it at http://127.0.0.1:8080
    stet prove          # proves the claims
    stet test           # runs the tests, some of them in Chromium
    stet release        # writes the site to site/dist

## From a survey to a printed order

A **span** is the gap between two piers, and one girder bridges it. The girder has a **bearing** near each end, which rests on a **seat** on the pier. A **joint** is the gap between the ends of two girders. A girder is **in tolerance** if its bearings are near enough to the centres of their seats, and its joints are neither too narrow nor too wide.

The page opens on a made-up sample. To enter a viaduct of three spans:

**1.** Press **New**. Under **Tolerances**, a new project lets a bearing be 15 mm out, and a joint be 90 to 110 mm wide. Those figures suit this example, but they aren't from any standard, so use your own for real work.

**2.** Under **Piers**, press **Import…**, paste these rows, and press **Import these**. Each has a pier's name, a blank cell to say that it's an ordinary pier, and its **chainage**, which is its distance along the railway.

```
P0,,DK1+000.000
P1,,DK1+032.720
P2,,DK1+065.400
P3,,DK1+098.100
```

**3.** Do the same under **Girders**. Each row has a girder's name, which is called its **mark**, and then its type, its length in millimetres and the day on which it's ready.

```
G1,32 m box,32580,2027-03-01
G2,32 m box,32620,2027-03-01
G3,32 m box,32550,2027-03-01
```

**4.** Do the same under **Spans**. Each row has the pier where a span starts, the span's type, the day on which it's due and its **intended** girder, which is the one that was meant for it.

```
P0,32 m box,2027-03-10,G1
P1,32 m box,2027-03-11,G2
P2,32 m box,2027-03-12,G3
```

**5.** Open **Erection order**, and press **Print** or **Download CSV**. The order has these rows:

| No. | Date | Span | Girder | Length | Shift | Back end at | Bearings | Joints | Basis |
|-|-|-|-|-|-|-|-|-|-|
| 1 | 2027-03-10 | P0–P1 | G2 | 32,620 | centred | DK1+000.050 | 0 / 0 | open / 100 | Suggested swap |
| 2 | 2027-03-11 | P1–P2 | G1 | 32,580 | centred | DK1+032.770 | 0 / 0 | 100 / open | Suggested swap |
| 3 | 2027-03-12 | P2–P3 | HOLD | | | | | | Unresolved |

The first span is 20 mm long and the second is 20 mm short, so G1 and G2 have changed places. A joint is "open" where there's no girder on its other side. G3 is too short for any span, so a note says that P2–P3 needs a girder of 32,570 to 32,630 mm.

For a real viaduct, **Export** gives a template of each list, and **Save file** downloads a copy of the project. The other screens help to settle the order:

- **Plan** draws the line, either as intended or as planned. Choose a span to see it close up, and to try another girder or shift. The joints move as you do, and the page says which other spans would change. Press **Pin** to keep your choice, and the rest is planned round it.
- **Runs** is where you say which spans each launching gantry erects, and in which direction. You can then **Delay** one of those spans on Plan, and the later dates follow.
- As each girder goes up, choose its span on Plan and press **Record as erected…**.

## Words used below

- The **plan** says which girder goes on each span, and where it lies. The **search** works it out again after every change.
- A **shift** is how far a girder lies from where it would be centred between its seats. **Ahead** is toward rising chainage, whichever way a gantry goes, and **back** is the other way.
- A **pin** is the engineer's own choice of a span's girder and shift, and a **trial** is one that she's only trying out. A **suggestion** is the search's choice.
- A span is **left** until its girder is recorded as erected. It's **open** if it's neither pinned nor erected, and **empty** if the plan has no girder for it.
- A **spare** is any girder that isn't on its intended span. The page calls it a **swap** if another span intends it.
- A **run** is the stretch of the line that one gantry erects, a span at a time.
- The order says one of three things about each span that's left. It's **on hold**, which Plan calls **unresolved**, if it has no girder that can go up in tolerance. It **waits** if it has one, but its gantry is stopped. Otherwise it's **released**, which means that its girder may go up.
- A **held pin** is a pin on a span that's on hold.
- A **sheet** is the order as it's printed or downloaded, either whole or for one run or some days.

## What's proved, and what's only tested

Stet proves the following for every input:

- A girder serves at most one span, of its own type, and never before it's ready.
- An erected girder is never moved or reassigned.
- Every girder that's suggested or released is in tolerance, and its figures in the order are those that the survey gives.
- The order never sends a gantry past a span that has no girder.

In the rules below, each sentence in bold is proved too, and the file with its claim is named. Take the rest as only tested, even where it explains a proved rule. These are the main things that no proof covers:

- Reading what's typed or imported is only tested. So is all that the page draws, words, counts, prints and downloads, and so is saving a project and reading it back.
- No proof says that the search finds the best plan. The tests compare it with trying every possibility, as "Choosing girders" describes.
- No proof says that a plan gets no worse after a change, except as "Keeping releases" describes.
- No proof says that the page never panics, or that the search ends. The search checks, as it runs, that each girder it puts down has room.

## The rules

### The project

**A girder serves at most one span, of its own type, and never before its ready date.** That holds for pins, erected girders and suggestions (project.stet, plan.stet).

**No two piers or runs share a name, no two girders share a mark, no span is in two runs, and every type that's used is in the project's list** (project.stet). The rules for a project are checked at every change and on whatever is opened, and it's proved that the check refuses just what breaks them.

That proof compares names byte for byte. Marks and piers' names are kept in capitals, so g104 is G104, and a file that has them otherwise isn't opened. A run's name keeps its capitals as typed, but two can't differ only in case. Full-width letters and invisible characters don't make a new name, and a name keeps its first spelling. A project file isn't checked for such look-alikes.

When a mark is corrected, the spans that intended the old mark follow it. But **if a span already intends the new mark, in any spelling, every span's intended girder is left alone** (edits.stet).

Adding or removing a pier replaces the spans that it splits or joins, so their dates, intended girders and pins are lost. The page says which, and Undo brings them back. A run stays between the same two piers as others are added, removed or renamed.

In an import, a figure's heading can be followed only by its unit. That's m for a chainage, mm or m for a length, and mm for the rest. A column with no heading is dropped, and ditto marks can join two pasted rows into one.

### Saving

**A change is saved only if the project's check has passed, and never over a saved project that can't be read. Only New, Open and Sample replace a whole project, and they ask first if there's saved work** (app.stet). This proof rests on Stet's experimental model of a page. It's only tested that what's written is the project that was checked, and that the page can tell whether there's saved work and whether it can be read.

If the saved project can't be read, the page shows the sample, which can't then be changed. Save file downloads what was saved.

A tab that has missed another tab's change has its own change refused, and then catches up. Two tabs that save within a few milliseconds can still overwrite each other, since a browser has no lock on its storage.

### Tolerance and pins

The viaduct is one line, in whole millimetres. A girder's bearings are a fixed inset from its ends, which its type gives. Curves, skew, levels, temperature and breaks in chainage aren't allowed for.

A line ends at an abutment's wall, or at an ordinary pier if the survey goes no further. Nothing is known of what's beyond that pier, so only the bearing has a limit there, until the next pier is added.

**An intended pairing passes only if its girder is of the right type, is ready, and is in tolerance when centred** (faults.stet). That a good one is never reported as missing or taken is only tested.

**Every suggestion has both bearings and both joints in tolerance** (plan.stet, planner.stet). Beside an empty span, a girder has to leave a joint that a later girder could close with its own bearing in tolerance.

A pin may be out of tolerance, but its span is then on hold. So is a neighbour whose joint only that pin could close. The neighbours are still planned round the pin, since the designer may yet accept it. An unresolved one names the pin, and asks for it to be changed if no length would fit. The search doesn't look for a shift that would free such a neighbour, but a trial shows whether one would.

If a pinned girder turns out to be late, missing or of the wrong type, its span is unpinned and the page says so. **Pin all suggestions passes over the spans that are on hold** (decisions.stet), but it does pin those that wait. Printing pins nothing.

### Choosing girders

Where the search's aims clash, pins come first, then keeping releases, and then keeping the gantries moving. Fewer holds, fewer swaps and giving spares out by date come after those.

**If shifts are enough to put its intended girder on every open span, nothing is swapped,** except to keep a release (planner.stet). This says nothing once any one span can't have its intended girder.

**A span is never left empty if an unused girder could serve it, with the other suggestions shifting to make room** (planner.stet). This says nothing of swaps.

If a spare could serve either of two spans that have no other girder, it goes to the one that's due first, and on one date to the lower chainage. Spares are given out like this across the whole line, in a run or not, and the gantries are then kept moving with what remains. Apart from that, the search doesn't empty a later span to fill an earlier one, though a pin can.

To fill a span, the search moves the girders of at most three others, and it makes only a limited number of tries at moving two or three. So a span may be unresolved although some chain of swaps would fill it. These things are tested, on lines with no runs:

- On lines of up to 40 spans, the shifts are the smallest by their sum of squares, spares go by date, and no span is left empty that one swap and a spare could fill.
- On lines of four spans of one type, no span is left empty that any arrangement could have filled as well.
- On lines of 600 spans, which are the longest tested, a misfit that one swap would mend is mended, however far apart the two spans are.

### Gantries

A run can go in either direction, and its gantry can't pass a gap. **It stops at the first span left in its run that's on hold, or is dated earlier than one left before it. The spans that wait are just those from there on that aren't erected or on hold** (gantry.stet). A span in no run never waits. Plan shows a waiting span's girder and joints as planned.

A gantry that would stop at an empty span takes an unused girder, or else a later span's spare, or else the nearest later girder in its run that fits. So one missing girder can bring all the rest of a run forward by a span. A span that the gantry reaches doesn't give up its girder to fill the gap that this leaves.

**A gantry stops at an empty span only if no girder could go there, even one that's suggested for a later span of its run** (planner.stet). The next section has the exceptions. The spans before the stop, and those outside the run, may shift for this but keep their girders. So swapping those by hand might take the gantry further.

A delayed span takes the date that's chosen, even if that day is full. The later spans of its run follow it, at no more than the run's number of girders a day, which is used for nothing else. **A delay never brings a date forward, and changes only the dates of its span and of those left after it in that run** (delays.stet). The page offers the date of a late girder that would fit the span, or else of its intended girder, if that's late. The span may still need pins before it's released.

### Keeping releases

A change can give a released span another girder or shift, and one such as a new date, a measurement or an unpin can put it on hold. Since the crew may already have a sheet, there are two protections against that.

**Adding girders, or pinning suggestions as they stand, never takes back a release** (memory.stet, planner.stet). Girders may change spans, but of two plans that are equally good, the earlier one stays. No other rule counts a girder as fitting if it would leave such a span with a joint that only a held pin could close. So a new girder can be left unused, even if it has a length that the page asked for, though it can still be pinned. It's only tested that the forms, imports and buttons change nothing else, and that a reload keeps the releases.

Once a girder is recorded just as it was planned, the crew is said to be *on plan*. **While the crew is on plan, a released span neither goes on hold nor waits. Nor does any span lose its girder, unless that releases one more span or gives every open span its intended girder** (planner.stet). Girders then move for a gantry only if that releases a span and takes none back, judged for all the runs together. The proof leaves out the spans beside a pin that's out of tolerance, and those after them in a run. It's only tested that a recording puts the crew on plan, and that a gantry is still kept moving then, if there's no held pin and its stop isn't also dated too early.

Both protections last through recordings as planned, pins that agree with the plan, corrected names and a change to a run's number of girders a day. A new girder keeps the releases, but the crew is no longer on plan. Any other change ends both, and so does an import that also changes other spans, or girders that were already there. Even then, a span that was released at the last recording isn't given up just for fewer swaps or holds. Undo and Redo bring back exactly the plan that there was.

### Lengths to cast

An empty span says what range of lengths to cast for it, within the 1 to 200 m that any girder can have. It also names an unused girder that would fit, but is late. **Any length in that range would fit as the plan now stands, and no other would. The late girder would fit too** (advice.stet). For this the other spans keep their girders, the open ones may shift, and the empty ones stay empty.

The range can narrow when a neighbour is pinned or erected, even just as ordered, so cast to its middle. It isn't proved that the next plan uses the new girder there, or the late one after a delay. Beside a held pin, the range says that it counts on that pin.

Two empty spans that count on the same room each keep their whole range, with a warning to enter one girder before casting the next. One late girder may be named for both.

### The erection order

- **It has each span that's left exactly once, by date. One day's spans go by rising chainage, except that a run's go in its direction** (order.stet).
- **Each girder that it releases is the plan's, and is in tolerance without counting on one that waits or is on hold. A girder is held only if it's out of tolerance, or would be once the pins that are out of tolerance were taken away** (order.stet).
- **It releases a span of a run only if every span before it in that run is erected, or is released higher up the order** (order.stet).
- **Plan and the order agree on which spans are on hold and which wait** (plan.stet, advice.stet).
- **A row's length, shift, back end, bearings and joints are those that the survey gives, and none is beyond its limit. A row that waits or is held has no girder or figures, and a joint beside it has no width** (order_sheet.stet). **A download's figures read back as those numbers,** apart from the back end.

### Sheets

A sheet can be for one run, and from a First day to a Last day. Both days are included, and a blank one sets no limit. If the last is before the first, there's nothing to print or download. These choices change nothing that's saved or planned, Undo passes over them, and they're forgotten on leaving Erection order.

**A sheet has a row for just those spans left that are due on its days and are in its run. Each is the whole order's row, with the same number, girder and figures, and they're in the same sequence** (order_sheet.stet, days.stet).

A sheet's heading and its download's name give its run and days. Its counts and notes are of its own rows, except that the count already erected ignores the days. If a row waits, a note says where that gantry stops, and why. Notes on erected girders appear only while both days are blank.

If a sheet releases a span of a run, it says which earlier spans have to go up first. **Those are just the earlier spans of that run that are neither erected nor due on its days, so a gantry has no others to cross that the sheet doesn't release** (order.stet). A sheet says nothing of earlier spans that are in no run, though its joints count on them. Leave the first day blank to take them in.

A download has notes only if the project has runs, in which case it has two more columns, for the run and the notes. The spans that have to go up first are noted on their run's first row. A stop that has no row of its own is noted on its run's first waiting row. In any download, a name such as 007 has a ' before it, so that a spreadsheet leaves it alone.

### Recording an erection

**An erection is recorded with the girder, the shift and the day that were entered,** in its dialog or in an import (erection.stet, lists.stet). **An imported row that gives an erected girder or shift is either refused, or ends with that girder erected on its span.** If the row has no date, it takes the span's.

A girder is recorded as it was built, even out of tolerance. A waiting span can be recorded after a warning, since a crane may have done it.

**No change, including an undo or an import, alters an erected girder's piers, position, length, date or type, and every plan has it where it stands** (project.stet, plan.stet). Its type can be renamed, but keeps its bearing inset. Its piers can be surveyed again, which doesn't move it. So a recording can't be corrected. It clears Undo, and the only way back is a file that was saved earlier.

### The notice to print again

When a change makes the crew's sheet wrong, the page names the spans and says to print again (reprint.stet).

- **After a recording, it finds just the spans left whose girder, ordered shift, hold or wait has changed.**
- **After any other change, it finds just the spans that were released, and that now have another girder or shift, wait, are on hold or have gone.** Knowing a span again once piers are added or removed is only tested.

A corrected mark counts as another girder. A span isn't named just for a new name, date, length, back end or length to cast. The notice uses the names from before the change, and gives up to four of them, or else three and how many more.

Only the tab that made the change shows it. An import, Undo and Redo count as changes, but a trial, New, Open and Sample don't.

## The code

It's all in site/src.

| Where | What's there |
|-|-|
| rules | The rules, with no state or views. planner.stet makes a plan, with the search in pairing.stet and its parts. memory.stet says what each kind of change keeps of the last plan, and order.stet turns a plan into an order. |
| rules/proofs | The lemmas that the claims rest on. |
| entry | Reading forms and spreadsheets. |
| store.stet, desk.stet | The saved project, and what's being looked at or tried. |
| order_sheet.stet, words.stet | The crew's sheet, and the sentences that explain a plan. |
| views | The screens and dialogs. |
| page_tests | Each feature, tested through the page. Its helpers are what the engineer starts from, does and sees. Other tests are beside the files that they test. |

Some definitions look like copies of the code that they check, such as rules/survey.stet, `is_in_tolerance`, `adds_or_pins` and the tests' models. Keep them apart from it, or one slip would change both.

The page uses Stet's look, data tables, dialogs, tabs, toasts, tooltips, shortcuts, uploads, icons and undo. These parts were left out:

- extra/data_table's grid isn't used, because a form or a previewed import can refuse a change as a whole and say why.
- extra/zoomable isn't used, because the line only needs to scroll, and the close-up magnifies the errors and not the picture.
- combobox and menus.Select aren't used, because a plain select can show the girders in two groups, sorted by fit.
- extra/sortable isn't used, because the order follows from the dates.
- extra/panes isn't used, because the panels stack on a phone and the page scrolls as a whole.
