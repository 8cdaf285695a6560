// The command line. A setting that's left out is none here, since it may come from a record.
import cli
import ./lab { Celsius, Degrees, Fraction, Lab }
import ./temperature_list { list_text, read_list, with_list }

// Proposes each temperature for the thermal demagnetization of one specimen.
pub data Options {
  room: Celsius?,      // the temperature of the first reading, in °C (20 by default)
  oven_max: Celsius?,  // the oven's maximum, in °C (700 by default)
  min_step: Degrees?,  // the smallest step (10 by default)
  max_step: Degrees?,  // the largest step (50 by default)
  // the allowed rise in susceptibility, as a fraction of the first (0.200000 by default)
  max_rise: Fraction?,
  // temperatures that the steps must include, in whole °C and rising order, such as 540,560,580
  include: Text?,
  record: cli.File?,  // keep the specimen's record in this file, and resume from it
}

pub Options is cli.Cli {
  room as "--room CELSIUS",
  oven_max as "--oven-max CELSIUS",
  min_step as "--min-step DEGREES",
  max_step as "--max-step DEGREES",
  max_rise as "--max-rise FRACTION",
  include as "--include LIST",
  record as "--record FILE"
}

// A repeated option's last value counts, but a second list would drop the first one's temperatures.
pub fn Options.from_command_line() -> Options fails cli.Error {
  options = cli.read<Options>("advisor")

  // These can't be values, which have to be joined to their options if they start with a dash.
  // Declaring a List would count them too, but the help would then say that it can be repeated.
  if Env.args().count(word => word.cut('=').0 == "--include") > 1 {
    fail cli.invalid(
      "advisor",
      "--include can only be given once, so give one list, such as 540,560,580",
    )
  }

  options
}

// Returns the settings for a new specimen.
pub fn Options.lab(self) -> Lab fails cli.Error {
  claim if succeeds { @agrees_with(result) }
  claim if succeeds and @include is none { result.include.is_empty() }

  usual = Lab {}
  (room, oven_max) = (@room else usual.room, @oven_max else usual.oven_max)
  (min_step, max_step) = (@min_step else usual.min_step, @max_step else usual.max_step)
  if min_step > max_step {
    fail cli.invalid("advisor", "--min-step is above --max-step")
  }

  if min_step > oven_max - room {
    fail cli.invalid("advisor", "there's no room for a step between --room and --oven-max")
  }

  lab = Lab { room, oven_max, min_step, max_step, max_rise: @max_rise else usual.max_rise }
  list = @include else return lab
  with_list(lab, read_list(list)) catch bad { fail cli.invalid("advisor", bad.message()) }
}

pub spec fn Options.agrees_with(self, lab: Lab) -> Bool {
  (@room is none or @room == lab.room)
    and (@oven_max is none or @oven_max == lab.oven_max)
    and (@min_step is none or @min_step == lab.min_step)
    and (@max_step is none or @max_step == lab.max_step)
    and (@max_rise is none or @max_rise == lab.max_rise)
    and (@include is not some(list) or (read_list(list) returns listed and listed == lab.include))
}

// Describes the first option that differs from a record's setting, if any does.
pub fn Options.disagreement(self, recorded: Lab) -> Text? {
  claim (result is none) == @agrees_with(recorded)

  difference("--room", @room, recorded.room)
    else difference("--oven-max", @oven_max, recorded.oven_max)
    else difference("--min-step", @min_step, recorded.min_step)
    else difference("--max-step", @max_step, recorded.max_step)
    else difference("--max-rise", @max_rise, recorded.max_rise)
    else list_difference(try @include, recorded.include)
}

fn difference<T: Equal + Shown>(option: Str, given: T?, recorded: T) -> Text? {
  number = try given
  if number == recorded { return none }
  mismatch(option, "{number}".without_trailing_zeros(), "{recorded}".without_trailing_zeros())
}

fn list_difference(given: Str, recorded: [Celsius]) -> Text? {
  temperatures = read_list(given) catch bad { return bad.message().unquoted() }
  if temperatures == recorded { return none }
  listed = if recorded.is_empty() { "not set" } else { list_text(recorded, ",") }
  mismatch("--include", given, listed)
}

fn mismatch(option: Str, given: Str, recorded: Str) -> Text {
  "{option} is {recorded} in the record, but {given} was given"
}
