# Reviews

## 2027-01-08, of f761a71

I built the page and drove it in Chromium by mouse, touch and keyboard, from 320 to 1,920 px wide. I tried:

- 1,150 random lifts, sinks, highs, warmths and undos on the six samples and 40 imports, with reloads and restoring. Shifts and mixed temperatures matched a model of my own, and no proved rule broke.
- Half-typed and odd entries, German and French numbers, drags that leave the chart, and the buttons' places over runs of presses.
- Imports at each limit, repeated text, odd headings and line endings, and 200 levels, where a press took at most a quarter of a second.
- Two tabs, replacing an import and undoing that, and saved work that was cut short.

### Bugs

**1. After a high is typed, the next click in the table can change or remove the wrong level.**

- *Input:* On Loaded gun's morning, type 34 as the afternoon high, without pressing Enter. Click the table's temperature at 3,000 m, replace its text with 8.0, and press Enter.
- *Right answer:* 3,000 m becomes 8.0 °C and 2,200 m stays 15.0, since that's the cell she clicked. The verdict is "It stalls in clear air", with a lid of 34 J/kg, as it is if she presses Enter after the high.
- *What it did:* The cursor went to the row below, with the pointer still over 3,000 m. So 2,200 m became 8.0 °C, and 3,000 m stayed 8.9. The verdict was "It keeps climbing", with a lid of 0 J/kg. There was no warning, and it was saved. A tap on a phone picks the wrong row too.
- *Removing does the same:* From the morning, enter a high of 30. Type 42 without Enter, and click "Remove the level at 2,200 m". The level at 3,000 m was removed, and 2,200 m stayed.

**2. A good file whose lines end in a bare carriage return is refused, for a fault that it doesn't have.** This is minor, and loses nothing.

- *Input:* Import, "Open a file" with the bytes `350,24.5,17\r900,20,15\r3000,7,-3\r`, as in a Macintosh CSV, and then "Use these".
- *Right answer:* Three levels. The dialog shows three good lines, and README.md says that good readings are taken exactly.
- *What it did:* It said "Line 1: Give three numbers: the height, the temperature and the dew point.", though line 1 showed just that.

### For the owner to decide

Each of these follows README.md, but could mislead a forecaster or cost her work. A slash separates the lines of an import.

- **A missing ground that isn't spelled NaN is skipped.** `NA,NA,NA / 760,22.4,18.8 / 1560,16,15.2` makes 760 m the ground without a word. So does a first row of `,,`.
- **Feet can still pass as meters.** `HeightFt,TempC,DewC / 0,30,22 / 3281,20,15 / 19685,-15,-25` "stalls in clear air" with 0 J/kg. In meters, that day keeps climbing with at least 1,180 J/kg.
- **Readings that end inside the lid look complete.** Loaded gun up to 2,200 m gives a plain "5 J/kg" and a lid of 4 J/kg, where the whole day has 2,545 and 105.
- **Very short readings break through.** `0,10,5 / 100,15,5` is a strong inversion, but says "It keeps climbing" and "No warming needed".
- **A level with no room goes on warming.** Six sinks of Winter fog leave -2.0 °C at the ground, 3.4 at 1 m and 10.8 at 2 m. The note mentions only the room.
- **A second import replaces the first, and its adjustments.** The dialog says so and Undo brings them back, but after a reload they're gone.

## 2027-01-08, a second look, of ae9bf8a

The code is as it was for the review above, so its bugs are still open. I drove the built page in Chromium, where touch was emulated, and looked where that review didn't:

- The physics, on 200 imported days up to 32 km deep, against a model of my own with other equations. Cloud bases agreed to 6 m, and rising energies over 500 J/kg to 11%. One verdict differed, for a cloud 30 m short of 3 km deep.
- Every tenth of the high's range on all six samples. Each first broke through at the high that's reported, and none stalled again above it.
- 1,327 random drags, strokes, slides, keys, entries and undos, by mouse and touch. After each, the table, chart, sliders and figures matched a fresh load of what was saved.
- Typing that's left unfinished as a slide, a drag or a scroll of 200 rows begins. Ctrl+Z in the import dialog, the Back button after another tab's work, and full storage.
- Files in other encodings, numbers as other programs write them, and importing a download.

### Bugs

**1. On a touch screen, sliding the high moves a typed entry to another level.** This is the reverse of bug 1 above: the entry comes first, and she picks the right cell. It doesn't happen with a mouse.

- *Input:* On Loaded gun's morning, 390 px wide, tap the table's temperature at 3,000 m and replace it with 8.0, without Enter. Slide the afternoon high to 35.0 with a finger, and tap "Release a bubble".
- *Right answer:* 3,000 m is 8.0 °C, and 2,200 m stays 15.0. It's "Mixed up to 1,851 m" and "It stalls in clear air", with a lid of 24 J/kg, as it is if she presses Enter first.
- *What it did:* 2,200 m became 8.0 °C, and 3,000 m went back to 8.9. It said "Not mixed" and "It keeps climbing", with a lid of 0 J/kg. There was no warning, and it was saved. A typed dew point or height goes to the wrong level too.

**2. The cloud top jumps down and up by hundreds of meters as the high rises by tenths.**

- *Input:* Open Winter fog, whose caption says to warm the ground. Press the right arrow on the high's slider, again and again.
- *Right answer:* A top that changes little, since the readings hardly do. In my model the bubble runs out of energy at 344 m for a high of -1.9, and that rises steadily to 380 m for -1.2. The guide says that a bubble spends its 12.5 J/kg where it's cold, and at -1.8 it has nearly all of that left at 40 m.
- *What it did:* For the highs from -1.9 to -1.2, the top was 340, 40, 40, 360, 80, 90, 370 and 120 m. At -1.8 it said "The bubble saturates at 30 m, but warmer air stops it at 40 m". From 29.9 to 30.0, a cloud 690 m deep became one whose base and top were both 5,000 m.
- *Is it meant?* fate.tests ends a shallow cloud where it was last buoyant, which README.md and the guide don't say. But at the low tops here, the bubble is never 0.1° warmer than the air, which is less than a reading can show.

**3. On a touch screen, a high that was typed earlier replaces one that she slides to.**

- *Input:* On Loaded gun's morning, type 34 as the high, without Enter. Slide the high to 38.0 with a finger, and tap "Release a bubble".
- *Right answer:* A high of 38.0, which was her last choice, and "It keeps climbing".
- *What it did:* After the slide, the field still said 34, beside the forecast for 38.0. The tap then set the high back to 34 and saved it, and the verdict became "It stalls in clear air".

**4. A whole height that's written with ".0" is refused, for not being whole.** This is minor, and loses nothing.

- *Input:* Import `350.0,24.5,17.0 / 900.0,20.0,15.0`, as a program writes a column of floats.
- *Right answer:* Two levels. The heights are whole meters, and a temperature of `24.50` is accepted.
- *What it did:* It said "Line 1: A height has to be in whole meters, and within 40 km of the ground."

### For the owner to decide

- **A heading that names other quantities is skipped.** `height_m,temp_c,dewpoint_depression_c / 0,30,8 / 1000,21,4 / 1500,18,6` gives the ground a dew point of 8 °C, where the file means 22. Columns headed `rh_pct` or `hPa` are also taken as dew points or heights, if their numbers fit.
- **A good file that isn't UTF-8 "couldn't be read as text".** That includes UTF-16, and a Windows CSV with "°C" in its heading. The dialog still holds the last import's text, so "Use these" then imports that again and drops her adjustments to it.
