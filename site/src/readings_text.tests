import ./helpers { Row, levels_of, mended_profile }

test "commas, tabs and spaces all separate, and heights are taken from the first" {
  read = parse_readings("m T Td\r\n 350\t21.5\t14\r\n\r\n900, 17, -0.5\r\n2000   9.1  -3\r\n")
  expect read.elevation == 350
  expect read.levels == levels_of([(0, 21.5, 14.0), (550, 17.0, -0.5), (1650, 9.1, -3.0)])
}

test "a bad line is refused by its number" {
  (text, problem, line) = each(
    ("0,9,5\n100,9", Problem.wrong_cell_count, 2),
    ("0,9,5\n100,,9,5", Problem.wrong_cell_count, 2),
    ("O,9,5\n100,9,5\n200,9,5", Problem.bad_height, 1),
    ("0,9,5\nNaN,NaN,NaN\n200,9,5", Problem.bad_height, 2),
    ("0,NaN,NaN\n100,9,5\n200,9,5", Problem.bad_temperature, 1),
    ("0,9,5\n40001,9,5", Problem.bad_height, 2),
    ("-9,9,5\n9223372036854775807,9,5", Problem.bad_height, 2),
    ("9000,9,5\n9100,9,5", Problem.bad_ground, 1),
    ("0,9,5\n100,9.25,5", Problem.bad_temperature, 2),
    ("0,9,5\n100,9,-9999", Problem.bad_temperature, 2),
    ("0,9,5\n\n100,9,9.1", Problem.too_moist, 3),
    ("0,9,5\n100,9,5\n100,8,5", Problem.out_of_order, 3),
  )
  expect parse_readings(text) fails Unreadable { problem, line }
}

fn complaint_about(text: Str) -> (Int?, Text)? {
  _ = parse_readings(text) catch error { return (error.line, error.problem.message) }
  none
}

// Those after nan are harmless, though each has one of the others in it, or is a part of one.
type Word =
  | ft
  | feet
  | km
  | f
  | degf
  | fahrenheit
  | nan
  | aloft
  | ftp
  | fee
  | kmh
  | of
  | ff
  | deg
  | degc
  | fahrenheits
  | nantes
  | rennan
  | m

const gaps: List<Text> = [" ", "\t", ",", "_", " (°", "), ", "/", "-", "@", "[", "`", "\{", "é"]

// Each bit of `capitals` says whether one letter is in upper case.
data Written { word: Word, capitals: u16, gap: u8 }

fn heading_of(words: [Written]) -> Text {
  var line = ""
  for index, written in words {
    if index > 0 { line.add(gaps[written.gap % gaps.size]) }
    for at in 0..written.word.name.size {
      letter = written.word.name[at..at + 1]
      line.add(if (written.capitals >> at) % 2 == 1 { letter.upper_ascii() } else { letter })
    }
  }

  line
}

type Heading = List<Written> where it.size <= 3

test "a heading is refused just when one of its words is another unit or NaN" (
  headings: List<Heading>,
) {
  var skipped = List<Text>()
  for heading in headings {
    text = (skipped + [heading_of(heading), "m T Td", "0,9,5", "100,8,5"]).join("\n")
    line = skipped.size + 1
    if heading.any(it => it.word is :ft | :feet | :km | :f | :degf | :fahrenheit) {
      expect complaint_about(text)
        == (line, "Heights have to be in meters, and temperatures in °C.")
    } else if heading.any(it => it.word == :nan) {
      expect complaint_about(text) == (line, "A reading is missing here.")
    } else {
      expect parse_readings(text).levels == levels_of([(0, 9.0, 5.0), (100, 8.0, 5.0)])
      skipped.push(heading_of(heading))
    }
  }
}

test "there have to be from 2 to 200 readings" {
  lines = List.filled_by(201, i => "{i},9,5")
  expect parse_readings(lines[..each(0, 1)].join("\n")) fails Unreadable { problem: :too_few, .. }
  expect parse_readings(lines[..200].join("\n")).levels.size == 200
  expect parse_readings(lines.join("\n")) fails Unreadable { problem: :too_many, line: 201 }
}

test "what's written reads back exactly" (
  elevation: Elevation,
  first: Row,
  second: Row,
  others: List<Row>,
) {
  written = mended_profile(first, second, others, elevation: elevation)
  expect parse_readings(write_readings(written)) == written
}

test "a whole height may be written with decimals" {
  expect write_readings(parse_readings("350.0,24.5,17.0\n900.00,20.0,15.0")).lines()[1..]
    == ["350,24.5,17.0", "900,20.0,15.0"]
  expect complaint_about("350.0,24.5,17.0\n900.5,20.0,15.0")
    == (2, "A height has to be in whole meters, and within 40 km of the ground.")
}

// Each height gets its own number of zeros, and then one of them gets another digit among its own.
test "a height is read exactly if its decimals are all zeros, and is otherwise refused" (
  elevation: Elevation,
  first: Row,
  second: Row,
  others: List<Row>,
  zeros: u8,
  chosen: u8,
  digit: u8,
) {
  levels = mended_profile(first, second, others).levels
  var heights = List.filled_by(
    levels.size,
    i => "{elevation + levels[i].height}.{"0".repeat(1 + (Int(zeros) + i) % 30)}",
  )
  expect parse_readings(lines_with(heights, levels)) == Profile.from_levels(elevation, levels)

  index = chosen % levels.size
  heights[index] = "{elevation + levels[index].height}.{"0".repeat(zeros % 30)}{1 + digit % 9}{"0".repeat(chosen % 3)}"
  expect parse_readings(lines_with(heights, levels)) fails Unreadable {
    problem: :bad_height,
    line: index + 1,
  }
}

fn lines_with(heights: [Text], levels: [Level]) -> Text {
  List
    .filled_by(levels.size, i => "{heights[i]},{levels[i].temperature},{levels[i].dew_point}")
    .join("\n")
}

test "no other way of writing a height is taken for a whole one" {
  height = each("900.", ".0", "900.0.0", "900.-0", "9e2", "900.0e1", "900. 0")
  expect parse_readings("-9,9,5\n{height},9,5") fails Unreadable { problem: :bad_height, line: 2 }
}
