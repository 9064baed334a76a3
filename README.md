# Cast Girders Against Spans

A web page, with no server, for the engineer who has to put precast girders on a rail viaduct when neither the girders nor the piers came out quite as drawn. It checks each intended pairing, suggests swaps and small lengthwise shifts for the misfits, and prints an erection order with the spans that are still unresolved.

It's written in Stet, whose pages are experimental, and has been tried only in Chromium.

    stet run --watch    # serves it at http://127.0.0.1:8080
    stet prove          # proves the claims
    stet test           # runs the tests, some of them in Chromium
    stet release        # writes the site to site/dist

## Using it

It opens on a made-up sample, with one gantry run. Press **New** for a viaduct of your own.

1. Fill in **Tolerances**, **Piers**, **Girders** and **Spans**. The last three can be pasted from a spreadsheet, and their **Export** gives a template.
2. On **Plan**, compare the line *as intended* with the line *as planned*, and choose a span to see it close up.
3. Try another girder or shift. The joints move as you do, and the page says which other spans would change. **Pin** what you decide, and the rest is planned round it.
4. An unresolved span says what length to cast, and names an unused girder that would fit if the span waited for it.
5. Under **Runs**, say which spans each launching gantry erects, and in which direction. Plan says where each gantry stops, and the spans from there on wait. **Delay** a span, and the later dates in its run follow.
6. Print the **Erection order**, for the whole line or for one run. Give a **First day**, a **Last day** or both for a sheet of just those days' work. Record each girder as it goes up. If that changes another span's girder, ordered shift, hold or wait, the page names the span, so that you can print again. Any other change does the same for the spans that were released.

The project is kept in the browser. **Save file** downloads a copy.

## The rules, and what's proved

An **open** span is one that's neither pinned nor erected. A span is **released** if the erection order gives it a girder to put up. The crew is **on plan** after a girder is recorded just as it was planned, until almost any other change (the decisions below say which).

The rules in bold are proved for every input. Their files are in site/src, and most are in its rules folder. They share two gaps:

- **What's typed and what's shown are only tested.** That's reading fields and splitting an import into rows, and all that the page draws, words, counts, prints and downloads.
- **The plan is worked out again after every change, and no proof says that it stays the same or gets no worse.** The exceptions are the rules on erecting as ordered, and on adding a girder or pinning a suggestion. Any change can give a released span another girder or shift, and one such as a delay or a new measurement can put it on hold. The page then says so.

### The project

- **A girder serves at most one span, of its own type, and never before its ready date.** That holds for pins, for erected girders and for suggestions (project.stet, plan.stet).
- **An erected girder is never moved or reassigned.** No change to a project, including an undo or an import, alters which piers it's on, its position, its length, its date or its type, and every plan has it where it stands. Its type can be renamed, but keeps its bearing inset. This is checked on every change, and it's proved that the check refuses just the changes that break a rule (project.stet).
- **No two piers or runs share a name, no two girders share a mark, no span is in two runs, and every type that's used is in the project's list.** The same check covers this, and also whatever is opened (project.stet). The proof compares names byte for byte. Knowing a name in another spelling, such as g104 or Ｇ１０４ for G104, is only tested, and a project file isn't checked for full-width look-alikes, which the owner accepts. That a run keeps its piers as others are added, removed or renamed is only tested.
- **A change is saved only if that check has passed, and never over a saved project that can't be read. Only New, Open and Sample replace a whole project, and only after a yes if there's saved work** (app.stet). This rests on Stet's experimental model of a page. That what's written is the project that was checked, and knowing whether there's saved work and whether it can be read, are only tested.
- **An erection is recorded with the girder, the shift and the day that were entered,** in its dialog or in an import (erection.stet, sheets.stet). An imported row that gives an erected girder or shift is never passed over: it's refused, or that girder ends up erected on its span.
- **If a span already intends a girder's new mark, in any spelling, changing the mark leaves every span's intended girder alone** (edits.stet). Otherwise the spans that intended the old mark follow it, which is only tested.
- **A delay never brings a date forward, and changes no entry but the dates of its span and of those left after it in that run** (delays.stet). Which day each later span takes, which delays are refused and the date that's offered are only tested.

### The plan

- **An intended pairing passes only if its girder is of the right type, is ready, and is in tolerance when centred** (faults.stet). That a fair pairing isn't reported as missing or taken, and which fault is named, are only tested.
- **Every suggested placement has both bearings and both joints in tolerance.** Beside an empty span there's no joint yet, so the girder has to leave one that a later girder could close with its own bearing in tolerance. An ordinary pier at the end of the line has no limit on its joint (plan.stet). The plan checks each placement that the search offers, and it's proved that it never has to refuse one (planner.stet).
- **Adding girders, or pinning suggestions as they stand, never takes back a release,** though girders may change spans (decisions.stet, planner.stet). It's proved that such a change notes the releases in the project, and that the plan keeps them. That the page's forms, imports and buttons change nothing else, and that a reload keeps the releases, are only tested. This rule comes before those below: none of them counts a placement that would leave such a span with a joint that only a held pin could close.
- **If shifts are enough to put its intended girder on every open span, nothing is swapped,** unless that would take back a released span while the crew is on plan (planner.stet). This says nothing once any one span can't have its intended girder.
- **A span is never left empty if an unused girder could serve it,** with the other suggestions shifting to make room (planner.stet). This says nothing of swaps.
- **Erecting a girder just as ordered never puts a released span on hold, or makes it wait. Nor does another span lose its girder, unless that releases one more span or gives every open span its intended girder** (planner.stet). Shifts may still change. It's proved that the plan keeps to this while the crew is on plan. That a recording puts the crew on plan, and remembers that plan, is only tested. So are the spans beside a pin that's out of tolerance, and those after them in a run.
- **A gantry stops at the first span left in its run that's unresolved, or is dated earlier than one left before it. The spans that wait are just those from there on that aren't erected or unresolved** (gantry.stet).
- **A gantry stops at an empty span only if no girder could go there, even one that's suggested for a later span of its run** (planner.stet). The spans before the stop, and those outside the run, may shift for this but keep their girders, so swapping those might take the gantry further. While the crew is on plan, girders are moved for a gantry only if that releases a span and takes none back, judged for all the runs together. That a gantry is still kept moving then, if there's no held pin and its stop isn't also dated too early, is only tested.
- **A girder of any length in the range to cast would fit its span as the plan now stands, and no other length would. A late girder that's named would fit too** (advice.stet). The other spans keep their girders for this, the open ones may shift, and the empty ones stay empty. So the range can narrow when a neighbour is pinned or erected, even just as ordered. Nor is it proved that the next plan uses the girder there, once it's entered or the span is delayed. The warning that two spans count on the same room is only tested.
- **Plan and the erection order always agree on which spans are unresolved and which wait, and Pin all suggestions passes over the unresolved ones** (plan.stet, advice.stet, decisions.stet).

### The erection order

- **The order has each span that isn't erected exactly once, by date,** and on one date by rising chainage or in its run's direction (order.stet).
- **Each girder that it releases is the plan's, and is in tolerance without counting on one that waits or is on hold.** A girder is held only if it's out of tolerance, or would be once the pins that are out of tolerance were taken away (order.stet).
- **It never releases a span of a run unless every span before it in that run is erected, or is released higher up the whole order** (order.stet).
- **Nor does a sheet for some days, unless every span before it is erected, is released on that sheet, or is among those that have to go up first. Those are just the earlier spans of the run that are neither erected nor due on its days** (order.stet). The note that gives how many, and the first and last in the gantry's direction, is only tested, on the screen, on paper and in the download.
- **A row's length, shift, back end, bearings and joints are those that the survey gives, and no shift, bearing or joint is beyond its limit** (order_sheet.stet). A row that waits or is held has no girder or figures, and a joint beside it is given as "open". The download's cells read back as those numbers, apart from the back end. Writing that as a chainage, and putting each cell under its heading, are only tested.
- **A sheet has a row for each span left that's due on the chosen days, unless the span is outside the chosen run, and has no others. Each is the whole order's row, with the same number, girder and figures, and they're in the same sequence** (order_sheet.stet, days.stet). Which notes go with a sheet, and that choosing days changes nothing that's saved or planned, are only tested.
- **After a recording, the page finds just the spans left whose girder, hold, wait or ordered shift changed** (order.stet). It names up to four, or else three and how many more. A change in a length to cast isn't among these. The warning before a waiting span is recorded is only tested.
- **After any other change, it finds just the spans that were released and now have another girder or shift, wait, are on hold or have gone** (order.stet). Knowing a span again once piers are added or removed is only tested. So is showing the notice, which every change does, including an import, Undo and Redo. A trial, New, Open and Sample don't.

### What isn't proved

No proof says that the page never panics, or that the search ends. The search checks at run time that each girder it puts down has room.

The rest is only tested:

- **That the search finds a good plan.** These tests have no runs. On lines of up to 40 spans, with mixed types and either kind of end, it's compared with trying every shift: the shifts are the smallest by their sum of squares, and no span is left empty that one swap and a spare could fill. On lines of four spans of one type, no span is left empty that any arrangement could have filled as well. On lines of 600 spans, the longest tested, one misfit that a plain swap would mend is mended, however far apart the two spans are. A repair disturbs at most three other spans, and one that disturbs two or three has a limited number of tries, so "unresolved" doesn't mean that no chain of swaps exists.
- **Where a spare could serve either of two spans that have no other girder, the earlier date gets it, and on one date the lower chainage.** That's compared with trying every shift, before and after the dates are changed. A spare here is any girder that isn't on its intended span. Pins come first, and so do the plan that the crew is on and the releases that a new girder or a pinned suggestion has to keep. A span that a gantry reaches may keep its girder too, as the decisions below say.
- That a tab which has missed another's change can't overwrite it. Two tabs that save within a few milliseconds of each other still can, since a browser has no lock on its storage. The owner accepts that.
- Saving the project in the browser or to a file, and reading it back.

## What was decided where the brief is silent

- **The geometry is one line, in whole millimetres.** A girder's bearings are a fixed inset from its ends, which its type gives. Curves, skew, levels, temperature and breaks in chainage aren't allowed for. The starting tolerances are examples, and aren't from any standard.
- **A shift** is measured from where the girder is centred between its seats.
- **A line ends at an abutment's wall, or at an ordinary pier** if the survey goes no further. Nothing is known of what goes beyond that pier, so its joint stays open and sets no limit, on a placement or on a length to cast. The bearing's limit stands. Adding the next pier gets that joint checked.
- **A pin may be out of tolerance,** but its span is then unresolved and on hold. So is any neighbour whose joint only that pin could close. An unresolved span beside a held pin names it, and any length to cast there says that it counts on the pin. If no length would fit, it asks for the pin to be changed or removed first. If new facts make a pinned girder late, missing or of the wrong type, the pin is released and the page says so.
- **The crew is on plan** from when a girder is recorded just as it was planned, until any change but another such recording, a pin that agrees with the plan or a corrected name. A run's daily number doesn't count either. An import that also changes other spans is such a change. After that the search is free again, but it doesn't trade a span that was released at the last recording for a plan with fewer swaps or holds.
- **The releases that a new girder or a pinned suggestion has to keep** last through the same changes as the crew's being on plan. Any other change frees the search again, and so does an import that also changes a girder that was there. Undo and Redo bring back just the plan that there was. Of two plans that are equally good, the one from before the new girder stays.
- **A new girder is left unused if it fits only by making a released span count on a held pin,** even if it's in the range that was given to cast. She can still pin it.
- **The notice to print again** goes by what the crew's sheet says. It has a span's name from before the change, and a corrected mark counts as another girder. A span isn't named for a new name, date, length or back end alone. Only the tab that made the change shows it.
- **A run's name** keeps its capitals as typed, but two can't differ only in case or width. A pier that's added or removed inside a run leaves the run between the same two piers.
- **A waiting span's joints** are shown on Plan as planned, and the order leaves them open.
- **A delayed span** takes the date that's chosen even if that day is full.
- **One run's order** keeps its rows' numbers from the whole line's. In a project with runs, the download has two more columns at its end, for the run and the notes.
- **The chosen days** are blank again once she leaves Erection order, as the chosen run is. A download has them in its name. If the span where a gantry stops has no row in it, the stop is in the notes of that run's first waiting row.
- **The note on spans that have to go up first** is on its run's first row in a download. A sheet says nothing of earlier spans that are in no run, though its joints count on those going up as ordered. Leave the first day blank to take them in.
- **An erected girder is recorded as it was built,** even out of tolerance. Its piers can be surveyed again, which doesn't move it.
- **Marks and piers' names** are kept in capitals, so g104 is G104. A project file that breaks this rule or any other isn't opened. Full-width letters and invisible characters don't make a new name, and a name keeps its first spelling. In a download, one such as 007 has a ' before it, so that a spreadsheet leaves it alone.
- **A figure's heading in an import** can be followed only by its unit: m for a chainage, mm or m for a length, and mm for the rest. An imported erection with no date takes its span's planned date.
- **Adding or removing a pier** replaces the spans that it splits or joins, with their dates, intended girders and pins. The page says which, and Undo brings them back.
- **A saved project that can't be read** is left where it is, and the sample is shown but can't be changed. Save file downloads what was saved. New, Open and Sample ask before they replace it.
- **A change made in a tab that's out of date** is refused, and the tab catches up.
- **A length to cast** is from 1 to 200 m, like any girder's.

## What the owner has decided

- **Lines are erected in either direction.** Spares go by date, and one day's spans are listed by rising chainage, except that a run's go in its direction.
- **A gantry can't pass a gap.** It stops at the first span left in its run that's unresolved, or is dated earlier than the span left before it. From there on, each span that isn't erected or unresolved waits, with its planned girder. One can still be recorded, after a warning, since a crane may have done it.
- **Keeping a gantry moving outranks fewer holds, fewer swaps and spares by date.** Only pins, the rule on erecting as ordered and the next decision come first.
- **Adding a girder, or pinning a suggestion as it stands, keeps every release.** That comes before spares by date, and before moving another gantry.
- **A gantry that would stop takes an unused girder, then a later span's spare, and then the nearest later girder that fits.** So one missing girder can bring all the rest of its run forward by a span.
- **Spares go by date first, even away from a run,** and the gantries are then kept moving with what's left. A span that a gantry reaches doesn't give up its girder to fill a gap that this leaves.
- **A waiting span's suggestion** is pinned by Pin all suggestions, like any other.
- **The date that's offered for a delay** is that of the late girder that would fit the span, or else of its intended girder, if that's late.
- **A run's daily number is used only for delays.**
- **Printing pins nothing.**
- **Days are only a way of looking at the order.** Both are included, and a blank one sets no limit. They never change the project or the plan, they aren't saved, and Undo passes over them. Each span left that's due on them has its row, with the number, girder and figures that it has in the whole order. If the last day is before the first, there are no rows, and nothing to print or download.
- **A sheet for some days** names them, and its counts and notes are of its own rows, apart from the count already erected. If a row waits, it also says where that gantry stops, and why. If it releases a row in a run, it says which of that run's earlier spans have to go up first. Notes on erected girders appear only while both days are blank.
- **Neighbours are planned round a held pin,** since she may be asking the designer to accept it.
- **Nearby empty spans keep their whole ranges to cast,** with a warning to enter one girder before casting the next. One late girder may be named for both.
- **The search needn't empty a later span to fill an earlier one, except where a gantry stops.** She can pin that. Spans in no run are still released beyond a hold.
- **The search needn't look for a shift that frees a span beside a held pin.** A trial shows whether one would.
- **A range to cast can narrow as its neighbours go up,** so cast to its middle.
- **An offered delay may need pins to release its span.**
- **A gantry needn't try swaps before its stop.**
- **Long lists of changed spans are cut short.**
- **"Ahead" is toward rising chainage,** whichever way a gantry goes.
- **A download has no notes without runs.**
- **A paste drops a column with no heading, and ditto marks can join its rows.**
- **A recorded erection can't be corrected, nor can its type's bearing inset.** Recording one clears Undo, and the way back is a file that was saved earlier.

## The code

site/src/rules has the rules and the search, and site/src/entry reads forms and spreadsheets. Neither has any state or views. store.stet has the saved project, desk.stet has what's being tried, and site/src/views draws them. The lemmas are in rules/proofs, and rules/survey.stet has the measurements that claims use, which must stay apart from the code that they check.

The page uses Stet's look, data tables, dialogs, tabs, toasts, tooltips, shortcuts, uploads, icons and undo. These parts were left out:

- **extra/data_table's grid,** since one form for both adding and editing, with a previewed import for bulk, can refuse a change as a whole and say why.
- **extra/zoomable,** since the line is a long strip that only needs to scroll, and the close-up magnifies errors and not the picture.
- **combobox and menus.Select,** since the girders come sorted by fit in two groups, which a plain select shows.
- **extra/sortable,** since the order follows from the dates, and **extra/panes,** since the panels stack on a phone and the page scrolls as a whole.
