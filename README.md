# Weather Balloon Profile

Adjust a morning's balloon readings, and see whether a bubble of surface air stalls, makes a cloud or keeps climbing. The chart shades where the bubble is warmer or colder than its surroundings, and the sky beside it shows the cloud. The page reports the cloud's base and top, the rising energy (CAPE), the lid's strength (CIN) and the surface warmth and the afternoon high that are needed to break through.

- **Drag a dot** to change a temperature or a dew point, or a grip to move a level. The arrow keys work too, with Shift for larger steps. Escape abandons a drag, and Ctrl+Z undoes.
- **Draw** a curve with one stroke up the chart, or type exact values in the table, where levels can also be added and removed.
- **Set the afternoon high,** by its slider or its field, to mix the lowest air as sunshine would.
- **Lift or sink the air aloft** by 100 m a press, as a front or high pressure would.
- **Release a bubble** to watch it rise, and **Restore morning** to start again.
- **Choose** one of six invented days, or import your own heights, temperatures and dew points. Your work is kept in the browser.

It's written in Stet, whose pages are experimental, and has only been tried in Chromium. There's no server.

    stet run --watch    # serves the page, with Node 22.15 or later
    stet test           # the page tests need Chromium
    stet prove
    stet release        # writes the site to site/dist

## The rules

- **A bubble starts with 12.5 J/kg,** which is 5 m/s. It spends that where it's cold, and gains more only where it's a warm cloud.
- **It has broken through** if its cloud is 3 km deep, or if it gets to the highest reading with energy left, however low that is. If it's no longer buoyant there, and its cloud was at least 3 km deep where it was last warm, that height is its top. Any other bubble that gets there has an unknown top.
- **The top is unknown whenever the parcel is buoyant at the highest reading,** even over a lid. The verdict still says where the bubble stalls, and the sky draws its cloud that far, under a question mark.
- **The lid's strength** is all the cold air below the warm layer that has the most rising energy. So Fair weather's is 0 J/kg, though its cloud is capped.
- **Moisture aloft only affects the bubble through an afternoon's mixing,** which changes the ground's dew point. The parcel itself never mixes, and there's no virtual temperature correction, so the shading is exactly the gap between two curves. Tools that make that correction usually report somewhat more energy.
- **A heading is a line with no digits above an import's first reading.** It's refused if one of its words is ft, feet, km, F, degF or Fahrenheit, or else NaN, and is otherwise skipped. A word is a whole run of the letters a to z, in either case. Other names for units, such as kft or TempF, aren't noticed, and "Fécamp" is refused for its F.
- **Where two dots overlap,** a drag to the right takes the temperature, and one to the left takes the dew point.

### The afternoon

Sunshine stirs the lowest air, and mixes its moisture. The afternoon high does that to the *unmixed readings*, which are the morning's with any adjustments by hand.

- **The layer.** A line starts at the high, and cools by 9.8° a kilometer. The layer's top is the first whole meter at which that line is no warmer than the unmixed temperature curve. A level is added there, on that curve, unless there is one. With 200 levels, the top is the next reading up instead. Levels below the top take the line's temperature. Both are rounded to the nearest tenth, with halves going up.
- **Its moisture** is the mixing ratio of the unmixed dew point curve, averaged by height from the ground to the top. Each level of the layer, the top included, takes that average's dew point at its own pressure, but no more than its temperature and no less than -120 °C. The pressures are the unmixed readings'. A dew point above the boiling point at its height has no mixing ratio, and saturates the layer.
- **The range** starts at the unmixed ground temperature, which mixes nothing. It ends at 60 °C, or at the warmest high whose top is within the readings. A high that's typed outside it stops at the end, and the page says why.
- **Each high starts from the unmixed readings again.** A day keeps both through undo, a change of day and a reload. Restore morning drops the mixing.
- **Any other adjustment of a mixed afternoon makes the result her new unmixed readings,** even by a surface slider. The page shows that while she's still dragging. One that ends with no reading changed leaves the mixing alone.
- **The afternoon high to break through** is the coolest in the range at which the bubble does. If none does, it's "Over 60.0 °C" when the range gets that far, and otherwise "Unknown". Its note is "No warming needed" if the unmixed bubble is through, and otherwise always "With the lowest air mixed".
- **The two warmths differ.** The surface warmth heats only the ground of the readings that are shown, so the bubble keeps all of its moisture. The afternoon high also mixes in the air above, which is usually drier, so the cloud starts higher and more warmth is needed. Loaded gun needs 33.6 °C at the surface alone, but a high of 36.4 °C.

### Lifting and sinking

"Lift 100 m" raises every level between the ground and the highest reading by 100 m, and takes 1.0° from its temperature and 0.2° from its dew point. "Sink 100 m" does the opposite. These are the rates for clear air, and they're used even where it's saturated.

- **A press is an adjustment by hand** of the readings that are shown, and one step to undo. It never changes the ground's reading or the highest one, and never adds or removes a level.
- **Degrees stop at -120 and 60 °C, and a dew point stops at its temperature.** So a lift takes more than 0.2° from the dew point of air that it saturates.
- **A level with no room stops a meter short** of the ground, the highest reading or a level that has stopped, as it does in a drag. Its degrees still change in full, and the other levels still move 100 m. A note by the buttons says when there's no room. It isn't a toast, which could cover them on a phone.
- **The opposite button only reverses a press that met none of those limits.** Undo always does.
- **A button is disabled if it would change nothing.** That's when only two levels are shown, or when every height and degree is at its limit.

## What's proved and what's tested

These are proved for every input, and each says where its proof stops:

- **The dew point never exceeds the temperature.** A dew point that's raised stops there, and a temperature that's lowered takes the dew point with it. (profile.stet)
- **Levels stay in strict height order.** Changing, moving, adding or removing one leaves the others alone, and levels that keep the rules always make a profile. Which level and value a drag or an entry picks is only tested. (profile.stet)
- **Restoring brings back the open day's morning readings exactly.** For a sample, those are always the sample's own, after any amount of undo, a reload or another tab's work. (desk.stet)
- **No adjustment, high, restoring or change of day alters any day's morning readings,** and work on one day alters no other. That each control asks for the right change is only tested. (desk.stet, change.stet)
- **Undo straight after a change brings back every day as it was,** and so does redo straight after an undo. That imported readings come through several undos in a row, or a reload, is only tested. (change.stet)
- **If the lifted parcel is warmer than the highest reading, the cloud top reads "Unknown".** Its note then gives no height, and a deep cloud's verdict says only where the bubble stops. Otherwise a cloud that settles has its top reported, and before it's rounded, that's never above the highest reading. The parcel's temperature is only tested, and so are the other verdicts, the chart's marker, the sky, and putting the words on the page. (forecast.stet, wording.stet)
- **The rising energy begins "At least" just when the cloud top reads "Unknown",** even if it's 0. Its number, the sum up to the highest reading, is only tested. (wording.stet)
- **The verdict's headline never says that a bubble stalls unless it runs out of energy within the readings,** and one that runs out is never taken to leave them. The energy that each step gains or costs is only tested, and so is whether a bubble that gets to the highest reading cold has a top. (fate.stet, wording.stet)
- **When the warmth is called reached, a bubble breaks through at every tenth of a degree from it up to the present temperature.** It's called reached just when the bubble is through. It's never below the dew point, and unless it's at the dew point, a tenth less stalls. A stuck bubble is given the first warmer tenth that breaks through, if there's one up to 60 °C. How far a bubble gets is only tested, and so are giving the note the present temperature, printing the degrees, and the chart's marker. (breakthrough.stet, wording.stet)
- **Highs never pile up.** Setting one leaves the unmixed readings alone, and gives the same day whichever high came before. A high stops at the ends of its range, and the lowest shows the unmixed readings exactly. That the page draws the day's mixed readings, and that a high comes through a reload, is only tested. (sounding.stet, change.stet)
- **Mixing never lowers a reading's temperature, never moves or removes a reading, and changes none above the layer's top.** It adds no level but the top. The ground takes the high, and each level below the top takes the line's nearest tenth. The range ends at 60 °C, or at the warmest high whose line is no warmer than some reading. That the top is the first meter where the line meets the curve is only tested, and so are a new level's temperature and all the mixed dew points. (mixing.stet)
- **Any other adjustment makes its result the unmixed readings, unless it changes none that are shown,** and then it changes nothing. Restoring drops the mixing. (sounding.stet, change.stet)
- **Lifting and sinking never change the ground's reading or the highest one, and never add or remove a level.** Every other level's height and degrees change just as the rules above say, and none goes the wrong way or more than 100 m. That each button asks for its own shift of the readings that are shown is only tested, and so is the note about room. (profile.stet)
- **One undo takes back a lift or a sink that changed a reading,** exactly, and brings back any mixing. That a button is disabled when it would change none is only tested, and so are several undos in a row. (change.stet)
- **At the high that's found to break through, the bubble does, and at no cooler high in the range.** If none is found, none in the range does, and that counts as over 60 °C just when the range gets that far. It's found to need no warming just when the unmixed bubble is through. How far a bubble gets is only tested, and so are giving the search the unmixed readings, and the figure's words. (breakthrough.stet)
- **Readings that are refused are never imported.** That a refusal changes nothing else, in the saved work or the undo history, is only tested. (app.stet)
- **Every profile gets a forecast,** without a panic or an endless loop. The same goes for mixing it to any high in its range, and for finding its high to break through. (forecast.stet, mixing.stet, breakthrough.stet)

The compiler checks that the page saves only through the function that makes those changes (app.stet), and that only the import dialog calls `state.open_own` (package.stet). That the rest of state.stet never asks for an import is only tested.

Saved work is checked at run time, as it's read. If a profile breaks a rule, a high is outside its range, or a sample's morning isn't that sample's, none of it is loaded. The page warns of that, and the next change replaces it, leaving a copy in the browser's storage under `desk.unread`.

These are only tested:

- **The physics,** including the rising energy and the lid's strength. Nothing has been compared with real weather, or with an operational tool.
  - Every figure is compared with a slow model that solves the same equations a meter at a time, on the samples and on generated days (physics.tests). The cloud base agrees to 1 m. The rest have to match a bubble within 0.005° of the model's, which is about 0.1% of a storm's rising energy. More is allowed where the air changes by several degrees in 100 m, since the page's steps are less exact there.
  - Thirteen days are compared with reference/forecast.py, which uses other equations (forecast.tests). They agree to 1% in height and 0.3° in warmth. The page's rising energy is lower, by up to 4% on the samples and 5% on the rest, mostly because it uses the textbook rate for saturated air.
  - The parcel is also checked against textbook rates and Bolton's equivalent potential temperature.
- **The mixing's arithmetic.** It's compared with a slow model that tries each meter, on the samples and on generated readings (mixing.tests). The top and the temperatures agree exactly, and a dew point is within 0.07° of the model's unrounded one. The high to break through is checked against the slow model of the bubble (physics.tests).
- **Runs of lifts and sinks** are compared with a plain model, on generated readings that may be crowded (profile.tests).
- **All that the page shows and does,** including its figures, curves, shading and sky, interrupted drags, the undo keys, saving, two tabs at once and a tab that has missed a save.
- **Importing.** Good readings are taken exactly, and a bad line or heading is refused by its number.

## Limits

A profile has 2 to 200 levels, up to 40 km above the ground, with temperatures in tenths of a degree from -120 to 60 °C. Its lowest and highest levels can't be moved or removed. Heights are above the ground on the page, and above the sea in files. The surface pressure is the standard one for the ground's elevation. There's room for one imported sounding at a time. Heights that are worked out are rounded to ten meters, which may show a cloud top up to 5 m above the highest reading.

Finding the warmth takes a climb for each tenth of a degree between it and the present temperature, so dragging is slower when they're far apart. Finding the high to break through takes a mixing and a climb for each tenth too. It's repeated as readings are dragged, but not as the high slides. On a desktop that adds 1 to 10 ms to a move on the samples, with Winter fog the slowest, and about 0.4 s on the worst 200 levels that were tried.

The table's "was" hints are left out where the longest wouldn't fit, as on a phone or in a window of 1,024 px.

Undo goes back 200 steps, and each press of an arrow key is one. Tabs share one desk, so a change in one drops the others' undo history, drags and half-typed entries. A tab that has missed a save catches up at its next change, and says that the change wasn't made. Saved work stays in the browser's local storage, under `desk`, and later versions of the page must still load it. A browser that's killed can lose its last minute of saves there.

## The code

It's in site/src. The rules are in files with no vars or views: profile, sounding and desk hold the readings, and change has all that can be done to them; air, mixing, parcel, layers, fate, breakthrough and forecast do the physics; and frame, handle and gesture do the chart's geometry. state.stet makes and saves those changes, and the views start at app.stet.

Changing a sample's readings would make saved work unreadable, so `stet check` stops that. Add a new sample instead. The same goes for narrowing the high's range.

The page uses Stet's look, data table, undo, dialog, file button, toasts, tooltips, shortcuts and icons. It leaves out:

- the data table's grid, which refuses an entry that breaks a rule, where this page stops it at the limit as a drag does;
- extra/zoomable, since a drag on the chart edits it and can't also pan it;
- extra/panes, since the chart and the sky are one picture.
