# Weather Balloon Profile

Adjust a morning's balloon readings, and see whether a bubble of surface air stalls, makes a cloud or keeps climbing. The chart shades where the bubble is warmer or colder than its surroundings, and the sky beside it shows the cloud. The page reports the cloud's base and top, the rising energy (CAPE), the lid's strength (CIN) and the surface warmth needed to break through.

- **Drag a dot** to change a temperature or a dew point, or a grip to move a level. The arrow keys work too, with Shift for larger steps. Escape abandons a drag, and Ctrl+Z undoes.
- **Draw** a curve with one stroke up the chart, or type exact values in the table, where levels can also be added and removed.
- **Release a bubble** to watch it rise, and **Restore morning** to start again.
- **Choose** one of six invented days, or import your own heights, temperatures and dew points. Your work is kept in the browser.

It's written in Stet, whose pages are experimental, and has only been tried in Chromium. There's no server.

    stet run --watch    # serves the page, with Node 22.15 or later
    stet test           # the page tests need Chromium
    stet prove
    stet release        # writes the site to site/dist

## Open questions about the brief

- **Is the top unknown even if a lid stops the bubble?** The page says so whenever the parcel is buoyant at the highest reading. The verdict still says where the bubble stalls.
- **What is breaking through?** Here it's making a cloud 3 km deep, or still climbing where the readings end. A bubble starts with 12.5 J/kg, which is 5 m/s. It spends that where it's cold, and gains more only where it's a warm cloud.
- **Should moisture aloft affect the bubble?** Here it doesn't. The parcel never mixes, and there's no virtual temperature correction, so the shading is exactly the gap between two curves. Tools that make that correction usually report somewhat more energy.

## The rules

These are proved for every input:

- **The dew point never exceeds the temperature.** A dew point that's raised stops there, and a temperature that's lowered takes the dew point with it. (profile.stet)
- **Levels stay in strict height order.** Changing, moving, adding or removing one leaves the others alone. (profile.stet)
- **Restoring makes the profile identical to the readings that its sounding was made from.** That the page keeps hold of the right sounding, through undo and reloads, is only tested. (sounding.stet)
- **If the lifted parcel is warmer than the highest reading, the cloud top is unknown.** A top that's reported is never above that reading. The parcel's temperature itself is only tested. (forecast.stet)
- **The warmth that's reported does break through, and nothing cooler does,** counting up from the present temperature, or from the dew point if the bubble is already through. Deciding whether a bubble breaks through is only tested. (breakthrough.stet)

These are only tested:

- **The physics.** The samples' figures are compared with reference/forecast.py, which uses another method. They agree to 1% in height, 4% in rising energy and 0.3° in warmth. The parcel is also checked against textbook rates and Bolton's equivalent potential temperature. Nothing has been compared with real weather, or with an operational tool.
- **All that the page shows and does,** including its figures, curves, shading and sky, interrupted drags, undo, saving and two tabs at once.
- **Importing.** Good readings are taken exactly, and a bad line is refused by its number.

## Limits

A profile has 2 to 200 levels, up to 40 km above the ground, with temperatures in tenths of a degree from -120 to 60 °C. Its lowest and highest levels can't be moved or removed. Heights are above the ground on the page, and above the sea in files. The surface pressure is the standard one for the ground's elevation. There's room for one imported sounding at a time.

## The code

It's in site/src. The rules are in files with no vars or views: profile, sounding and desk hold the readings; air, parcel, layers, fate, breakthrough and forecast do the physics; and frame, handle and gesture do the chart's geometry. state.stet has every change to the readings, and the views start at app.stet.

The page uses Stet's look, data table, undo, dialog, file button, toasts, tooltips, shortcuts and icons. It leaves out:

- the data table's grid, which refuses an entry that breaks a rule, where this page stops it at the limit as a drag does;
- extra/zoomable, since a drag on the chart edits it and can't also pan it;
- extra/panes, since the chart and the sky are one picture.
