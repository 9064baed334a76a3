# Cast Girders Against Spans

A web page, with no server, for the engineer who has to put precast girders on a rail viaduct when neither the girders nor the piers came out quite as drawn. It checks each intended pairing, suggests swaps and small lengthwise shifts for the misfits, and prints an erection order with the spans that are still unresolved.

It's written in Stet, whose pages are experimental, and has been tried only in Chromium.

    stet run --watch    # serves it at http://127.0.0.1:8080
    stet prove          # proves the claims
    stet test           # runs the tests, some of them in Chromium
    stet release        # writes the site to site/dist

## Using it

It opens on a made-up sample. Press **New** for a viaduct of your own.

1. Fill in **Tolerances**, **Piers**, **Girders** and **Spans**. The last three can be pasted from a spreadsheet, and their **Export** gives a template.
2. On **Plan**, compare the line *as intended* with the line *as planned*, and choose a span to see it close up.
3. Try another girder or shift. The joints move as you do, and the page says which other spans would change. **Pin** what you decide, and the rest is planned round it.
4. An unresolved span says what length to cast, and names an unused girder that would fit if the span waited for it.
5. Print the **Erection order**, and record each girder as it goes up.

The project is kept in the browser. **Save file** downloads a copy.

## The rules, and what's proved

These are proved for every input, in site/src/rules:

- **A girder serves at most one span, of its own type, and never before its ready date.** That holds for pins, for erected girders and for suggestions (project.stet, plan.stet).
- **Every suggested placement has both bearings and both joints in tolerance.** Beside an empty span there's no joint yet, so the girder has to leave one that a later girder could close with its own bearing in tolerance (plan.stet). The search only offers placements, and the plan checks each one. It's proved that the check takes just those that keep the rules.
- **An erected girder is never moved or reassigned.** No change to a project, including an undo or an import, alters its piers, its position, its length or its date, and every plan has it where it stands. This is checked on every change, and it's proved that the check refuses just the changes that break a rule (project.stet). **New**, **Open** and **Sample** aren't changes, but replace the whole project, and ask first if anything has been saved.
- **The erection order has each span that isn't erected exactly once, by date.** It names a girder just when that's in tolerance, and otherwise holds the span (order.stet).

The rest is only tested:

- **That the search finds a good plan.** On lines of three to five spans it's compared with trying everything: the shifts are the smallest by their sum of squares, nothing is swapped if shifts are enough, and no span is left empty that could have been filled as well. On a longer line a repair disturbs at most three other spans and has a limited number of tries, so "unresolved" means that nothing was found, and not that nothing exists. The longest line tested has 600 spans.
- The check of the intended pairings, the lengths to cast, and turning a shift into a position.
- Reading what's typed or imported, saving, and all that the page draws, says and prints.

## What was decided where the brief is silent

- **The geometry is one line, in whole millimetres.** A girder's bearings are a fixed inset from its ends, which its type gives. Curves, skew, levels, temperature and breaks in chainage aren't allowed for. The starting tolerances are examples, and aren't from any standard.
- **A shift** is measured from where the girder is centred between its seats. Ahead is toward rising chainage.
- **A line ends at an abutment's wall, or at an ordinary pier** if the survey goes no further. That pier's joint stays open.
- **A pin may be out of tolerance,** but its span is then unresolved and on hold. If new facts make a pinned girder late, missing or of the wrong type, the pin is released and the page says so.
- **An erected girder is recorded as it was built,** even out of tolerance. Its piers can be surveyed again, which doesn't move it.
- **Marks and piers' names** are kept in capitals, so g104 is G104.

Two questions for the owner:

- *Should a mistaken record of an erection be correctable?* Here it isn't, and recording one clears Undo. The way back is a file that was saved earlier.
- *Should an early span take a later span's girder, if that leaves the later one empty?* It would keep a launching gantry moving. The search never does it, but the engineer can pin it. The order doesn't know how girders are carried, so it still lists the spans beyond a hold.

## The code

site/src/rules has the rules and the search, and site/src/entry reads forms and spreadsheets. Neither has any state or views. store.stet has the saved project, desk.stet has what's being tried, and site/src/views draws them.

The page uses Stet's look, data tables, dialogs, tabs, toasts, tooltips, shortcuts, uploads, icons and undo. These parts were left out:

- **extra/data_table's grid,** since one form for both adding and editing, with a previewed import for bulk, can refuse a change as a whole and say why.
- **extra/zoomable,** since the line is a long strip that only needs to scroll, and the close-up magnifies errors and not the picture.
- **combobox and menus.Select,** since the girders come sorted by fit in two groups, which a plain select shows.
- **extra/sortable,** since the order follows from the dates, and **extra/panes,** since the panels stack on a phone and the page scrolls as a whole.
