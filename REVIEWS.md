# Reviews

## 2027-01-08, of f761a71

I built the page and drove it in Chromium by mouse, touch and keyboard, from 320 to 1,920 px wide. I tried:

- 1,150 random lifts, sinks, highs, warmths and undos on the six samples and 40 imports, with reloads and restoring. Shifts and mixed temperatures matched a model of my own, and no proved rule broke.
- Half-typed and odd entries, German and French numbers, drags that leave the chart, and the buttons' places over runs of presses.
- Imports at each limit, repeated text, odd headings and line endings, and 200 levels, where a press took at most a quarter of a second.
- Two tabs, replacing an import and undoing that, and saved work that was cut short.

### Bugs

**1. After a high is typed, the next click in the table can change or remove the wrong level.**

- *Input:* On Loaded gun's morning, type 34 as the afternoon high, without pressing Enter. Click the table's temperature at 3,000 m, replace its text with 8.0, and press Enter.
- *Right answer:* 3,000 m becomes 8.0 °C and 2,200 m stays 15.0, since that's the cell she clicked. The verdict is "It stalls in clear air", with a lid of 34 J/kg, as it is if she presses Enter after the high.
- *What it did:* The cursor went to the row below, with the pointer still over 3,000 m. So 2,200 m became 8.0 °C, and 3,000 m stayed 8.9. The verdict was "It keeps climbing", with a lid of 0 J/kg. There was no warning, and it was saved. A tap on a phone picks the wrong row too.
- *Removing does the same:* From the morning, enter a high of 30. Type 42 without Enter, and click "Remove the level at 2,200 m". The level at 3,000 m was removed, and 2,200 m stayed.

**2. A good file whose lines end in a bare carriage return is refused, for a fault that it doesn't have.** This is minor, and loses nothing.

- *Input:* Import, "Open a file" with the bytes `350,24.5,17\r900,20,15\r3000,7,-3\r`, as in a Macintosh CSV, and then "Use these".
- *Right answer:* Three levels. The dialog shows three good lines, and README.md says that good readings are taken exactly.
- *What it did:* It said "Line 1: Give three numbers: the height, the temperature and the dew point.", though line 1 showed just that.

### For the owner to decide

Each of these follows README.md, but could mislead a forecaster or cost her work. A slash separates the lines of an import.

- **A missing ground that isn't spelled NaN is skipped.** `NA,NA,NA / 760,22.4,18.8 / 1560,16,15.2` makes 760 m the ground without a word. So does a first row of `,,`.
- **Feet can still pass as meters.** `HeightFt,TempC,DewC / 0,30,22 / 3281,20,15 / 19685,-15,-25` "stalls in clear air" with 0 J/kg. In meters, that day keeps climbing with at least 1,180 J/kg.
- **Readings that end inside the lid look complete.** Loaded gun up to 2,200 m gives a plain "5 J/kg" and a lid of 4 J/kg, where the whole day has 2,545 and 105.
- **Very short readings break through.** `0,10,5 / 100,15,5` is a strong inversion, but says "It keeps climbing" and "No warming needed".
- **A level with no room goes on warming.** Six sinks of Winter fog leave -2.0 °C at the ground, 3.4 at 1 m and 10.8 at 2 m. The note mentions only the room.
- **A second import replaces the first, and its adjustments.** The dialog says so and Undo brings them back, but after a reload they're gone.
