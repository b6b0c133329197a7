# Weather Balloon Profile

A morning's balloon readings are stale by afternoon. This page lets a forecaster adjust them, and see whether a bubble of surface air stalls, makes a cloud or keeps climbing. It reports the cloud's base and top, the rising energy (CAPE), the strength of any lid of warm air (CIN), and how warm it must get for the bubble to break through. There's no server, and your work is kept in the browser.

## Try it

You need Stet, and Node 22.15 or later. Stet's pages are experimental, and this one has only been tried in Chromium. Run this in the project's folder, and open the address that it prints:

    stet run --watch

1. Click **Import**, paste these lines, and click **Use these**. Each is a *level*: a height above the sea in meters, then a temperature and a dew point in °C.

   ```
   200,24,18
   1000,19,15
   1800,17,6
   5200,-10,-20
   11200,-52,-62
   14200,-58,-75
   ```

2. Read the verdict beside the chart. It says "It stalls in clear air", and the afternoon high to break through is 33.0 °C.
3. Type `33` as the **Afternoon high**, and press Enter. The air is now "Mixed up to 1,773 m", and the verdict is "It keeps climbing", with a cloud from 2,310 m to 11,210 m above the ground.
4. Click **Restore morning**. The imported readings come back, and the bubble stalls again.

You can also choose one of six invented days. To adjust a day by hand, drag a dot or a level's grip, draw a curve with one stroke, or use the table. The arrow keys move dots and grips too, with Shift for larger steps. Escape abandons a drag, and Ctrl+Z undoes. **Release a bubble** shows it rising.

## The rules, and which are proved

A proved rule holds for every input, but the proofs leave three things to the tests:

- **They don't cover the controls or the screen.** They start from a change, such as "set this level to 8.0 °C". That a control asks for the right change, and that the page saves it, keeps it for undo and draws it, is only tested.
- **They take the physics as given,** including the bubble's temperature and energy, the mixed dew points and a cloud's heights. So "breaks through" means by the page's own sums.
- **They cover one change at a time.** Several undos, a reload and another tab's work are only tested, unless a rule names them.

### The readings

These rules are proved:

- The dew point never exceeds the temperature. A raised dew point stops there, and a lowered temperature takes the dew point with it.
- Levels stay in strict height order. Changing, moving, adding or removing one leaves the others alone.
- Restoring brings back the morning exactly, and drops any mixing. A sample's morning is always its own, even after many undos, a reload or another tab's work.
- No adjustment, high, restoring or change of day alters any day's morning, and work on one day alters no other.
- One undo exactly takes back the last change, if that changed anything, and a redo straight afterward takes back the undo.
- Only readings that the import accepted are imported.

These are only tested:

- An import takes good readings exactly, and refuses a bad line by its number without touching your work or its undo history. A height's decimals must all be zeros, as in 350.0. The table's field for a height takes none.
- A line with no digits above the first reading is a heading. It's refused if it has the word ft, feet, km, F, degF or Fahrenheit, or else NaN, and is otherwise skipped. A word is a whole run of the letters a to z in either case, so kft and TempF pass, but "Fécamp" doesn't.

### The bubble

A bubble starts with 12.5 J/kg, which is 5 m/s. It spends that where it's colder than the air, and gains more only where it's a warm cloud. A warm layer of cloud with under 1 J/kg is *slight*. It's shaded and the bubble gains its energy, but it doesn't count toward the rising energy, the lid, where the bubble was last warm or how far it would reach. A bubble has *broken through* if its cloud towers, or if it gets to the highest reading with energy left.

These rules are proved:

- A cloud that settles ends where the bubble was last warm, if it ever was. It *towers* just when that's at least 3 km above its base.
- If the bubble would be warmer than the air at the highest reading, however slightly and even over a lid, the top reads "Unknown". Its note gives no height, and a tower's verdict says only where the bubble stops. Otherwise a settled cloud's top is reported, and lies within the readings before it's rounded.
- The rising energy begins "At least" just when the top is unknown, even if it's 0.
- The headline says that a bubble stalls only if it runs out of energy within the readings, and one that runs out never climbs out of them.
- A lid is given just when a warm layer of cloud is more than slight, and any height "past the lid" is the top of such a layer. Finding the layers is only tested.
- For a bubble that stalls, the *surface warmth* is the first warmer tenth of a degree that breaks through, if there's one up to 60 °C. It's called reached just when the bubble is through, and every tenth from there to the present temperature then breaks through. It's never below the dew point, and unless it's there, a tenth less stalls.
- Working out a forecast, a mixing or the high to break through never crashes or loops forever.

These are only tested:

- A cloud that was never warm ends where its energy runs out.
- A bubble that gets to the highest reading has an unknown top, unless it's no longer warm there and its cloud towers. That cloud settles.
- If a lid stops the bubble while the top is unknown, the verdict says where, and the sky draws any cloud that far, under a question mark.
- The lid's strength is all the cold air below the warm layer with the most rising energy. So Fair weather's is 0 J/kg, though its cloud is capped.
- The bubble never mixes, so moisture aloft only matters once an afternoon mixes it down. There's no virtual temperature correction, so the shading is exactly the gap between two curves, and other tools usually report more energy.

### The afternoon

Sunshine stirs the lowest air. The afternoon high does that to the *unmixed readings*, which are the morning's with any adjustments by hand. A line starts at the high and cools by 9.8° a kilometer, and the mixed layer ends where that meets them.

These rules are proved:

- Each high starts from the unmixed readings, so highs never pile up.
- A high stops at the ends of its range. That runs from the unmixed ground temperature, which mixes nothing, to the warmest high whose line meets the readings, or to 60 °C if that comes first.
- Each level below the layer's top takes the line's temperature, to the nearest tenth, with halves going up. Mixing never cools, moves or removes a reading, changes none above the top, and adds no level but the top.
- An adjustment by hand makes its result the new unmixed readings. If it changes no reading, the mixing stays.
- The *high to break through* is the coolest in the range at which the bubble does, and needs no warming just when the unmixed bubble is through. If there's none, it's over 60 °C when the range gets that far, and otherwise unknown.

These are only tested:

- The top is the first whole meter at which the line is no warmer than the unmixed curve. A level is added there, on that curve and rounded in the same way, unless there is one. With 200 levels, the top is the next reading up.
- The layer's moisture is the unmixed mixing ratio, averaged by height up to the top. Each level, the top included, takes that average's dew point at its own unmixed pressure, kept between -120 °C and its temperature. A dew point above the boiling point saturates the layer.
- A day keeps its high and its unmixed readings through undo, a change of day and a reload.
- The page says why a typed high stopped. A drag, even of a surface slider, shows as it goes that it will end the mixing.
- The high to break through is sought from the unmixed readings. Its note is "No warming needed", or else always "With the lowest air mixed".
- That high is usually above the surface warmth, which heats only the ground of the shown readings and mixes in no drier air. Loaded gun needs 33.6 °C at the surface, but a high of 36.4 °C.

### Lifting and sinking

These rules are proved:

- A lift raises each level between the ground and the highest reading by 100 m, and takes 1.0° from its temperature and 0.2° from its dew point. A sink does the opposite. These are clear air's rates, even where it's saturated. Neither changes those two ends, or adds or removes a level.
- Degrees stop at -120 and 60 °C, and a dew point at its temperature. A level with no room stops a meter short of the next, but its degrees change in full, and the others still move 100 m.

These are only tested:

- A press is one adjustment by hand. Undo always reverses it, but the opposite button only does if it met no limit.
- A button is disabled if it would change nothing, as with two levels. A note beside it says when there's no room, since a toast could cover it on a phone.

### The controls

It's proved that levels never share an id, and that a high never passes one to a level at another height. These rules are only tested:

- A control and the focus stay with their level as levels are added, removed or moved. A mixed layer's added top is a new level for each high.
- A press acts on the level that you saw under it, even if it ends an entry that moves things. It does nothing if that level has gone, or its button has moved away.
- Touching a slider, or starting a drag or a stroke, first ends any entry as Enter would, so they're two steps to undo. Scrolling from elsewhere leaves your typing alone.
- Where two dots overlap, a drag to the right takes the temperature, and one to the left takes the dew point.
- Tabs share their work, so a change in one drops the others' undo history, drags and half-typed entries. A tab that has missed a save catches up at its next change, and says that the change wasn't made.

### Other checks

The compiler checks that the page only saves through `saved.make`, and that only the import dialog calls `saved.open_own`. That the rest of saved.stet never asks for an import is only tested.

Saved work is checked each time that it's read from the browser's local storage, under `desk`. If a profile, a high or a sample's morning breaks its rule, none of it is loaded, and the page warns you. The next change replaces it, and leaves a copy under `desk.unread`.

### How the numbers are tested

Nothing has been compared with real weather, or with an operational tool.

- Every figure is compared with a slow model of the same equations, on the samples and on generated days (physics.tests). The cloud and the energies are compared on mixed afternoons too. The cloud base agrees to 1 m. The rest match a bubble within 0.005° of the model's, with more allowed where the air changes by several degrees in 100 m.
- Thirteen days are compared with reference/forecast.py, which uses other equations. They agree to 1% in height and 0.3° in warmth, and the page's rising energy is up to 5% lower. The bubble is also checked against textbook rates and Bolton's formula.
- Mixing, lifting and sinking have plain models too. They agree exactly, except that a mixed dew point may be 0.07° from the model's unrounded one.

## Limits

- A profile has 2 to 200 levels, up to 40 km above the ground, in tenths of a degree from -120 to 60 °C. Its lowest and highest levels can't be moved or removed. The surface pressure is the standard one for the ground's elevation.
- Heights are above the ground on the page, and above the sea in files. Those that are worked out are rounded to ten meters, which may show a top up to 5 m above the highest reading. A top can jump where a layer passes 1 J/kg, or the bubble just clears a lid.
- Readings that end inside the lid give figures that look complete, and very short readings break through.
- A file that isn't UTF-8 is refused, and the dialog keeps its earlier text. A file whose lines end in a bare carriage return is refused too.
- A first row such as `NA,NA,NA` or `,,` is skipped as a heading. So is a heading that names another quantity, such as dew point depression.
- A second import replaces the first for good, once the page is reloaded.
- Undo goes back 200 steps, and each press of an arrow key is one. A browser that's killed can lose its last minute of saves.
- The warmth and the high to break through are found by trying each tenth of a degree, so dragging is slower when they're far off. The high adds 1 to 10 ms to a move on the samples, and added about 0.4 s on the worst 200 levels that were tried.
- The table's "was" hints are left out where the longest wouldn't fit, as on a phone or at 1,024 px.
- Touch has only been emulated, and not tried on a real phone.

## The code

    stet test       # the page tests need Chromium
    stet prove
    stet release    # writes the site to site/dist

It's all in site/src, where the views start at app.stet.

- The rules and their claims are in files with no vars or views. profile, sounding, desk and change hold the readings, and roster gives each level its id. air, mixing, parcel, layers, fate, breakthrough and forecast do the physics, and wording puts it into words. frame, handle and gesture do the chart's geometry.
- saved.stet makes each change, and slot.stet stores it and follows other tabs. dragging.stet and sliding.stet give preview.stet a draft until they end, and shown.stet is the saved day with that draft applied. pressing.stet puts an entry and a press in order.
- The tests share helpers.tests for readings, and screen.tests for the page.

Later versions must still load saved work. Changing a sample's readings or narrowing the high's range would break that, so `stet check` stops both. Add a new sample instead.

The page uses Stet's look, data table, undo, dialog, file button, toasts, tooltips, shortcuts and icons. It leaves out the data table's grid, which refuses an entry that this page stops at its limit. It leaves out extra/zoomable, since a drag edits the chart, and extra/panes, since the chart and the sky are one picture.
