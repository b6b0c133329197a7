# Weather Balloon Profile

Adjust a morning's balloon readings, and see whether a bubble of surface air stalls, makes a cloud or keeps climbing. The chart shades where the bubble is warmer or colder than its surroundings, and the sky beside it shows the cloud. The page reports the cloud's base and top, the rising energy (CAPE), the lid's strength (CIN) and the surface warmth and the afternoon high that are needed to break through.

- **Drag a dot** to change a temperature or a dew point, or a grip to move a level. The arrow keys work too, with Shift for larger steps. Escape abandons a drag, and Ctrl+Z undoes.
- **Draw** a curve with one stroke up the chart, or type exact values in the table, where levels can also be added and removed.
- **Set the afternoon high,** by its slider or its field, to mix the lowest air as sunshine would.
- **Lift or sink the air aloft** by 100 m a press, as a front or high pressure would.
- **Release a bubble** to watch it rise, and **Restore morning** to start again.
- **Choose** one of six invented days, or import your own heights, temperatures and dew points. Your work is kept in the browser.

It's written in Stet, whose pages are experimental, and has only been tried in Chromium. There's no server.

    stet run --watch    # serves the page, with Node 22.15 or later
    stet test           # the page tests need Chromium
    stet prove
    stet release        # writes the site to site/dist

## The rules

- **A bubble starts with 12.5 J/kg,** which is 5 m/s. It spends that where it's cold, and gains more only where it's a warm cloud.
- **A warm layer of cloud with less than 1 J/kg is slight.** It's still shaded, and the bubble still gains its energy. But it counts for nothing in the rising energy, the lid, where the bubble was last warm, or how far it would reach past the lid.
- **A cloud that settles ends where the bubble was last warm.** If it never was, it ends where its energy runs out. A top can still jump where a layer passes 1 J/kg, or where the bubble just clears a lid.
- **A cloud towers only if the bubble was last warm at least 3 km above its base.** One that just coasts that far makes a cloud, then stalls.
- **A bubble has broken through** if its cloud towers, or if it gets to the highest reading with energy left, however low that is. If it's no longer buoyant there, and its cloud towers, its top is where it was last warm. Any other bubble that gets there has an unknown top.
- **The top is unknown whenever the parcel is buoyant at the highest reading,** however slightly, and even over a lid. The verdict still says where the bubble stalls, and the sky draws its cloud that far, under a question mark.
- **The lid's strength** is all the cold air below the warm layer that has the most rising energy. So Fair weather's is 0 J/kg, though its cloud is capped.
- **Moisture aloft only affects the bubble through an afternoon's mixing,** which changes the ground's dew point. The parcel itself never mixes, and there's no virtual temperature correction, so the shading is exactly the gap between two curves. Tools that make that correction usually report somewhat more energy.
- **A heading is a line with no digits above an import's first reading.** It's refused if one of its words is ft, feet, km, F, degF or Fahrenheit, or else NaN, and is otherwise skipped. A word is a whole run of the letters a to z, in either case. Other names for units, such as kft or TempF, aren't noticed, and "Fécamp" is refused for its F.
- **An imported height may have decimals if they're all zeros,** as in 350.0. Any other fraction is refused, and nothing is rounded. The table's field for a height takes no decimals.
- **Where two dots overlap,** a drag to the right takes the temperature, and one to the left takes the dew point.

### Entries and presses

- **A control stays with its level** as a high, an undo or another edit adds, removes or moves levels, and so does the focus. A mixed layer's added top is a new level for each high.
- **A press acts on the level that she saw under it,** even if it also ends an entry that moves things. It does nothing if that level has gone, or if its button has moved from under her.
- **Touching a slider, or starting a drag or a stroke, first ends any entry** as Enter would, by finger as by mouse. So the two are made in her order, and are two steps to undo. Scrolling from anywhere else leaves her typing alone.

### The afternoon

Sunshine stirs the lowest air, and mixes its moisture. The afternoon high does that to the *unmixed readings*, which are the morning's with any adjustments by hand.

- **The layer.** A line starts at the high, and cools by 9.8° a kilometer. The layer's top is the first whole meter at which that line is no warmer than the unmixed temperature curve. A level is added there, on that curve, unless there is one. With 200 levels, the top is the next reading up instead. Levels below the top take the line's temperature. Both are rounded to the nearest tenth, with halves going up.
- **Its moisture** is the mixing ratio of the unmixed dew point curve, averaged by height from the ground to the top. Each level of the layer, the top included, takes that average's dew point at its own pressure, but no more than its temperature and no less than -120 °C. The pressures are the unmixed readings'. A dew point above the boiling point at its height has no mixing ratio, and saturates the layer.
- **The range** starts at the unmixed ground temperature, which mixes nothing. It ends at 60 °C, or at the warmest high whose top is within the readings. A high that's typed outside it stops at the end, and the page says why.
- **Each high starts from the unmixed readings again.** A day keeps both through undo, a change of day and a reload. Restore morning drops the mixing.
- **Any other adjustment of a mixed afternoon makes the result her new unmixed readings,** even by a surface slider. The page shows that while she's still dragging. One that ends with no reading changed leaves the mixing alone.
- **The afternoon high to break through** is the coolest in the range at which the bubble does. If none does, it's "Over 60.0 °C" when the range gets that far, and otherwise "Unknown". Its note is "No warming needed" if the unmixed bubble is through, and otherwise always "With the lowest air mixed".
- **The two warmths differ.** The surface warmth heats only the ground of the readings that are shown, so the bubble keeps all of its moisture. The afternoon high also mixes in the air above, which is usually drier, so the cloud starts higher and more warmth is needed. Loaded gun needs 33.6 °C at the surface alone, but a high of 36.4 °C.

### Lifting and sinking

"Lift 100 m" raises every level between the ground and the highest reading by 100 m, and takes 1.0° from its temperature and 0.2° from its dew point. "Sink 100 m" does the opposite. These are the rates for clear air, and they're used even where it's saturated.

- **A press is an adjustment by hand** of the readings that are shown, and one step to undo. It never changes the ground's reading or the highest one, and never adds or removes a level.
- **Degrees stop at -120 and 60 °C, and a dew point stops at its temperature.** So a lift takes more than 0.2° from the dew point of air that it saturates.
- **A level with no room stops a meter short** of the ground, the highest reading or a level that has stopped, as it does in a drag. Its degrees still change in full, and the other levels still move 100 m. A note by the buttons says when there's no room. It isn't a toast, which could cover them on a phone.
- **The opposite button only reverses a press that met none of those limits.** Undo always does.
- **A button is disabled if it would change nothing.** That's when only two levels are shown, or when every height and degree is at its limit.

## What's proved and what's tested

The rules below are proved for every input. They share three gaps, which are only tested:

- **The controls and the screen.** The proofs start from a change, such as "set this level to 8.0 °C". They don't show that a control asks for the right change to the right level, that the page saves the result and keeps it for undo, or that it draws the right readings and words.
- **The physics.** The proofs take as given the parcel's temperature, the energy that it gains or spends, the mixed dew points, and the heights of a cloud's base and top. So "breaks through" means by the page's own sums.
- **Longer histories.** Several undos in a row, a reload and another tab's work are only tested, except where a rule names them.

### Proved of the readings

These are in profile.stet, sounding.stet, roster.stet, desk.stet and change.stet, and the last is in app.stet.

- **The dew point never exceeds the temperature.** A dew point that's raised stops there, and a temperature that's lowered takes the dew point with it.
- **Levels stay in strict height order.** Changing, moving, adding or removing one leaves the others alone.
- **Lifting and sinking never change the ground's reading or the highest one, and never add or remove a level.** Every other level's height and degrees change as "Lifting and sinking" says, and none goes the wrong way or more than 100 m.
- **Restoring brings back the open day's morning readings exactly,** and drops the mixing. A sample's morning is always the sample's own, even after many undos, a reload or another tab's work.
- **No adjustment, high, restoring or change of day alters any day's morning readings,** and work on one day alters no other.
- **One undo takes back the last change exactly,** if that changed anything. This includes a lift or a sink, and brings back any mixing. A redo straight afterward takes back the undo.
- **The ids that the controls go by are never shared, and a high never passes one to a level at another height.** That an id follows a level that's moved, and that each control uses its own level's, are only tested.
- **Only readings that the import accepted are imported.** Which text it accepts, and that it reads the numbers correctly, is only tested. So is that a refusal leaves your work and its undo history alone.

### Proved of the forecast

These are in forecast.stet, fate.stet, layers.stet, breakthrough.stet and wording.stet.

- **If the parcel is warmer than the highest reading when it's lifted there, the cloud top reads "Unknown",** and its note gives no height. If a lid stops a deep cloud lower down, the verdict says only where the bubble stops.
- **Otherwise, a cloud that settles has its top reported.** Before it's rounded, that's never above the highest reading.
- **A cloud that settles ends at the top of the last warm layer with at least 1 J/kg that the bubble got through, if there's one.** It towers only if there is, and just when that's at least 3 km above its base. That one with no such layer ends where its energy runs out is only tested.
- **A lid is given just when a warm layer of cloud has at least 1 J/kg,** and any height that it would reach past the lid is the top of such a layer. Splitting the path into layers, and leaving the slight ones out of the rising energy, are only tested.
- **The rising energy begins "At least" just when the cloud top reads "Unknown",** even if it's 0.
- **The verdict's headline never says that a bubble stalls unless it runs out of energy within the readings.** One that runs out is never taken to climb out of them. Whether a bubble that gets to the highest reading cold is given a top is only tested.
- **The surface warmth is called reached just when the bubble breaks through.** It then breaks through at every tenth of a degree from that warmth up to the present temperature. The warmth is never below the dew point, and unless it's at the dew point, a tenth less stalls.
- **For a bubble that stalls, the surface warmth is the first warmer tenth that breaks through,** if there's one up to 60 °C.
- **Working out a forecast never crashes or loops forever,** whatever the readings. Nor does mixing them, or finding their high to break through. Drawing the result is only tested.

### Proved of the afternoon

These are in sounding.stet, change.stet, mixing.stet and breakthrough.stet.

- **Highs never pile up.** Setting one leaves the unmixed readings alone, and gives the same day whichever high came before. The lowest high gives the unmixed readings exactly.
- **A high stops at the ends of its range.** That runs from the unmixed ground temperature up to the warmest high whose line still meets the readings, or to 60 °C if that comes first.
- **Mixing never lowers a reading's temperature, never moves or removes a reading, and changes none above the layer's top.** It adds no level but the top. The ground takes the high, and each level below the top takes the line's temperature, to the nearest tenth. That the top itself has the right height and temperature is only tested.
- **An adjustment by hand makes its result the unmixed readings.** If it changes none of the readings that are shown, it leaves the mixing alone.
- **The high to break through is the coolest in the range at which the bubble does.** It needs no warming just when the unmixed bubble is through. If no high is found, none in the range breaks through, and that counts as over 60 °C just when the range gets that far. That the search is given the unmixed readings is only tested.

### Checked in other ways

The compiler checks that the page saves through just one function, `saved.make` (app.stet), and that only the import dialog calls `saved.open_own` (package.stet). That the rest of saved.stet never asks for an import is only tested.

Saved work is checked at run time, as it's read. If a profile breaks a rule, a high is outside its range, or a sample's morning isn't that sample's, none of it is loaded. The page warns of that, and the next change replaces it, leaving a copy in the browser's storage under `desk.unread`.

### Only tested

- **The physics,** including the rising energy and the lid's strength. Nothing has been compared with real weather, or with an operational tool.
  - Every figure is compared with a slow model that solves the same equations a meter at a time, on the samples and on generated days (physics.tests). The cloud and the energies are compared on their mixed afternoons too. The cloud base agrees to 1 m. The rest have to match a bubble within 0.005° of the model's, which is about 0.1% of a storm's rising energy. More is allowed where the air changes by several degrees in 100 m, since the page's steps are less exact there.
  - Thirteen days are compared with reference/forecast.py, which uses other equations (forecast.tests). They agree to 1% in height and 0.3° in warmth. The page's rising energy is lower, by up to 4% on the samples and 5% on the rest, mostly because it uses the textbook rate for saturated air.
  - The parcel is also checked against textbook rates and Bolton's equivalent potential temperature.
- **The mixing's arithmetic.** It's compared with a slow model that tries each meter, on the samples and on generated readings (mixing.tests). The top and the temperatures agree exactly, and a dew point is within 0.07° of the model's unrounded one. The high to break through is checked against the slow model of the bubble (physics.tests).
- **Runs of lifts and sinks** are compared with a plain model, on generated readings that may be crowded (profile.tests).
- **Entries and presses.** Each of a level's controls is used by mouse, finger and keyboard as a high changes the levels (presses.tests). Each kind of slide follows each kind of unfinished entry (slides.tests). Touch is emulated in Chromium, and hasn't been tried on a real phone.
- **All that the page shows and does,** including its figures, curves, shading and sky, interrupted drags, the undo keys, saving, two tabs at once and a tab that has missed a save.
- **Importing.** Good readings are taken exactly, and a bad line or heading is refused by its number.

## Limits

A profile has 2 to 200 levels, up to 40 km above the ground, with temperatures in tenths of a degree from -120 to 60 °C. Its lowest and highest levels can't be moved or removed. Heights are above the ground on the page, and above the sea in files. The surface pressure is the standard one for the ground's elevation. There's room for one imported sounding at a time. Heights that are worked out are rounded to ten meters, which may show a cloud top up to 5 m above the highest reading.

Finding the warmth takes a climb for each tenth of a degree between it and the present temperature, so dragging is slower when they're far apart. Finding the high to break through takes a mixing and a climb for each tenth too. It's repeated as readings are dragged, but not as the high slides. On a desktop that adds 1 to 10 ms to a move on the samples, with Winter fog the slowest, and about 0.4 s on the worst 200 levels that were tried.

The table's "was" hints are left out where the longest wouldn't fit, as on a phone or in a window of 1,024 px.

Undo goes back 200 steps, and each press of an arrow key is one. Tabs share one desk, so a change in one drops the others' undo history, drags and half-typed entries. A tab that has missed a save catches up at its next change, and says that the change wasn't made. Saved work stays in the browser's local storage, under `desk`, and later versions of the page must still load it. A browser that's killed can lose its last minute of saves there.

## The code

It's in site/src. The rules are in files with no vars or views: profile, sounding and desk hold the readings, roster says which level is which, and change has all that can be done to them; air, mixing, parcel, layers, fate, breakthrough and forecast do the physics; and frame, handle and gesture do the chart's geometry. saved.stet makes and saves those changes, and the views start at app.stet.

Changing a sample's readings would make saved work unreadable, so `stet check` stops that. Add a new sample instead. The same goes for narrowing the high's range.

The page uses Stet's look, data table, undo, dialog, file button, toasts, tooltips, shortcuts and icons. It leaves out:

- the data table's grid, which refuses an entry that breaks a rule, where this page stops it at the limit as a drag does;
- extra/zoomable, since a drag on the chart edits it and can't also pan it;
- extra/panes, since the chart and the sky are one picture.
