import ./helpers { Row, levels_of, mended_profile }

test "commas, tabs and spaces all separate, and heights are taken from the first" {
  read = parse_readings("m T Td\r\n 350\t21.5\t14\r\n\r\n900, 17, -0.5\r\n2000   9.1  -3\r\n")
  expect read.elevation == 350
  expect read.levels == levels_of([(0, 21.5, 14.0), (550, 17.0, -0.5), (1650, 9.1, -3.0)])
}

test "a bad line is refused by its number" {
  (text, problem, line) = each(
    ("0,9,5\n100,9", Problem.wrong_cell_count, 2),
    ("0,9,5\n100,,9,5", Problem.wrong_cell_count, 2),
    ("O,9,5\n100,9,5\n200,9,5", Problem.bad_height, 1),
    ("0,9,5\n40001,9,5", Problem.bad_height, 2),
    ("-9,9,5\n9223372036854775807,9,5", Problem.bad_height, 2),
    ("9000,9,5\n9100,9,5", Problem.bad_ground, 1),
    ("0,9,5\n100,9.25,5", Problem.bad_temperature, 2),
    ("0,9,5\n100,9,-9999", Problem.bad_temperature, 2),
    ("0,9,5\n\n100,9,9.1", Problem.too_moist, 3),
    ("0,9,5\n100,9,5\n100,8,5", Problem.out_of_order, 3),
  )
  expect parse_readings(text) fails Unreadable { problem, line }
}

test "there have to be from 2 to 200 readings" {
  lines = List.filled_by(201, i => "{i},9,5")
  expect parse_readings(lines[..each(0, 1)].join("\n")) fails Unreadable { problem: :too_few, .. }
  expect parse_readings(lines[..200].join("\n")).levels.size == 200
  expect parse_readings(lines.join("\n")) fails Unreadable { problem: :too_many, line: 201 }
}

test "what's written reads back exactly" (
  elevation: Elevation,
  first: Row,
  second: Row,
  others: List<Row>,
) {
  levels = mended_profile(first, second, others).levels
  written = Profile.from_levels(elevation, levels) else panic("valid")
  expect parse_readings(write_readings(written)) == written
}
