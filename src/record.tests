import ./lab { Fraction }

const settings = "settings --room 20 --oven-max 700 --min-step 10 --max-step 50 --max-rise 0.2\n"
const readings = "20 6 0 8 100\n70 5.9 0 7.9 101\n"

fn awaited(record: [u8]) -> Int? { (replay(record) else panic("it's empty")).awaited() }

// Returns "N: REASON", or "accepted".
fn verdict(record: [u8]) -> Text {
  _ = replay(record) catch bad { return "{bad.number}: {bad.reason}" }
  "accepted"
}

expect settings_line(Lab {}) == settings
expect settings_line(Lab { max_rise: Fraction(0) }).ends_with(" --max-rise 0\n")
expect settings_line(Lab { max_rise: Fraction(1) }).ends_with(" --max-rise 1\n")
expect entry_line(120, Entry.parse(" 5.30\t0  71e-1 +104\r")) == "120 5.30 0 71e-1 +104\n"
expect entry_line(120, Entry.parse(" Done ")) == "done\n"

test "any settings read back as they were written" (lab: Lab) {
  expect replay(settings_line(lab))?.lab == lab
}

const listing = settings.replace("\n", " --include 100,130\n")

expect settings_line(Lab { include: [100, 130] }) == listing
expect replay(listing)?.lab == Lab { include: [100, 130] }

test "a list in the settings has to be one that the lab can use" {
  (list, reason) = each(
    ("100,100", "--include repeats 100 °C"),
    ("100,105", "--include has 105 °C, which steps of 10 to 50 °C can't reach from 100 °C"),
  )

  expect verdict(listing.replace("100,130", list) + readings) == "1: {reason}"
}

test "a record with nothing but blank lines is empty" {
  expect replay(each("", "\n", " \r\n\u{a0}\n", "\u{feff}")) is none
}

test "a record says where its specimen has got to" {
  expect awaited(settings) == 20
  expect awaited(settings + readings) == 120
  expect awaited(settings + readings + "110 5.3 0 7.1 104\n") == 130
  expect awaited(settings + readings + each("done\n", " DONE \n\n", "120 1 0 0 121\n")) is none
  expect awaited(settings + "done\n") is none
}

test "blank lines and extra white space are allowed" {
  record = each(
    "\n \n{settings}\n{readings}\t\n",
    "\u{feff}" + (settings + readings).replace("\n", "\r\n"),
    " " + (settings + readings).replace(" ", " \t ").replace("\n", " \n ") + "\n",
  )

  expect awaited(record) == 120
}

test "the first line has to be five valid settings, in order" {
  line = each(
    "6 0 8 100\n",
    "done\n",
    "settings\n",
    settings.trim_prefix("settings ") + "",
    settings.replace(" --max-rise 0.2", ""),
    settings.replace("0.2", "0.2 --room 20"),
    settings.replace("--min-step 10 --max-step 50", "--max-step 50 --min-step 10"),
    settings.replace("--room 20", "--room=20"),
    settings.replace("--room 20", "--room --help"),
    settings.replace("--room 20", "--room -1"),
    settings.replace("--room 20", "--room 20.5"),
    settings.replace("--room 20", "--room 691"),
    settings.replace("--min-step 10", "--min-step 0"),
    settings.replace("--min-step 10", "--min-step 51"),
    settings.replace("0.2", "20"),
    settings.replace("0.2", "0.1234567"),
    settings.replace("0.2", "0.2 --include"),
    settings.replace("0.2", "0.2 --include 100, 130"),
    settings.replace("0.2", "0.2 --include 100 --include 130"),
    settings.replace("--room", "--include 100 --room"),
  )

  expect verdict("\n" + line + readings)
    == "2: expected five valid settings, as in: {settings.trim()}"
}

test "a later line has to be done, or a temperature and a reading that could follow" {
  no_entry = "expected done, or a whole temperature and a reading"
  bad_step = "that temperature isn't a step that the lab allows after the one before"
  (line, reason) = each(
    ("pause", no_entry),
    ("done now", no_entry),
    (settings.trim(), no_entry),
    ("120.5 5.3 0 7.1 104", no_entry),
    ("99999999999999999999 5.3 0 7.1 104", no_entry),
    ("120 done", "expected 4 numbers with spaces between them, but found 1"),
    ("120 5.3 0 7.1", "expected 4 numbers with spaces between them, but found 3"),
    ("120 5.3 0 7,1 104", "z has to be a number, such as -1.5 or 2.4e-6"),
    ("120 1.5e308 1.5e308 0 104", "that magnetization is too large to work with"),
    ("121 5.3 0 7.1 104", bad_step),
    ("79 5.3 0 7.1 104", bad_step),
    ("-120 5.3 0 7.1 104", bad_step),
  )

  expect verdict("{settings}{readings}\n{line}\nrubbish") == "5: {reason}"
}

expect verdict(settings + "25 6 0 8 100\n") == "2: the first temperature has to be the room's"
expect verdict(settings + "20 0 0 0 100\n").starts_with("2: the first magnetization can't be zero")
expect verdict(concat([settings, [0xff], "\n"])).starts_with("2: expected done")

test "nothing can follow done, a stop or the oven's maximum" {
  ended = each(
    settings + "20 6 0 8 100\ndone\n",
    settings + readings.replace("101", "131"),
    settings.replace("700", "79") + readings,
  )

  expect verdict(ended + each("done\n", "120 5.3 0 7.1 104\n", "70 5.9 0 7.9 101\n"))
    == "4: nothing can follow done, a stop or the oven's maximum"
}

test "a record that's cut off inside any line is refused at that line" {
  record = settings + readings + " \ndone\n"
  cut = record[..each(1..record.size)]
  expect verdict(cut)
    == if cut.ends_with("\n") {
      "accepted"
    } else {
      "{cut.count("\n") + 1}: it has no line break, so a crash may have cut it short"
    }
}

test "any bytes after the settings are accepted or refused, without a crash" (rest: List<u8>) {
  expect not verdict(concat([settings, readings, rest])).is_empty()
}
