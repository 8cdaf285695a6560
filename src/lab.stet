// The lab's settings, which come from the command line or from a record.
import cli
import ./reach { adds_up, can_climb }

pub type Celsius = Int where it >= 0, "can't be below 0"
pub type Degrees = Int where it >= 1, "has to be at least 1"

// The upper limit catches a percentage typed in place of a fraction, which would never stop
// anything.
pub type Fraction = Decimal(6) where 0 <= it <= 1, "has to be a fraction from 0 to 1, such as 0.2"

pub data Lab {
  room: Celsius = 20,           // the temperature of the first reading, in °C
  oven_max: Celsius = 700,      // the oven's maximum, in °C
  min_step: Degrees = 10,       // the smallest step
  max_step: Degrees = 50,       // the largest step
  max_rise: Fraction = 0.2,     // the allowed rise in susceptibility, as a fraction of the first
  include: List<Celsius> = [],  // the temperatures that the steps must include
}
  where min_step <= max_step,
    min_step <= oven_max - room,
    every at in 0..include.size {
      include[at] <= oven_max
        and can_climb(min_step, max_step, if at == 0 { room } else { include[at - 1] }, include[at])
    }

// Steps that the lab allows lead from `low` to exactly `high`, or the two are the same.
pub spec fn Lab.leads(self, low: Int, high: Int) -> Bool {
  adds_up(@min_step, @max_step, high - low)
}

pub type BadList =
  | empty
  | unreadable
  | too_cold(listed: Int, room: Int)
  | too_hot(listed: Int, oven_max: Int)
  | repeated(listed: Int)
  | falling(before: Int, listed: Int)
  | out_of_reach(before: Int, listed: Int, min_step: Int, max_step: Int)

pub fn BadList.message(self) -> LogLine {
  match self {
    :empty => "--include needs at least one temperature"
    :unreadable =>
      "--include has to be whole temperatures with only commas between them, such as 540,560,580"
    :too_cold(listed, room) => "--include has {listed} °C, which isn't above the room's {room} °C"
    :too_hot(listed, oven_max) =>
      "--include has {listed} °C, which is above the oven's maximum of {oven_max} °C"
    :repeated(listed) => "--include repeats {listed} °C"
    :falling(before, listed) =>
      "--include has to be in rising order, but {listed} °C follows {before} °C"
    :out_of_reach(before, listed, min_step, max_step) => "--include has {listed} °C, which steps of {min_step} to {max_step} °C can't reach from {before} °C"
  }
}

pub fn read_list(text: Str) -> List<Int> fails BadList {
  if text.is_empty() { fail BadList.empty }
  text.split(',').map(item => item.to_int() else fail BadList.unreadable)
}

// Returns these settings with this list of temperatures, if steps can include them all.
pub fn Lab.including(self, temperatures: [Int]) -> Lab fails BadList {
  claim succeeds == every at in 0..temperatures.size {
    before = if at == 0 { @room } else { temperatures[at - 1] }
    before < temperatures[at] <= @oven_max and @leads(before, temperatures[at])
  }

  claim if succeeds {
    result.include == temperatures and result == Lab { ..self, include: result.include }
  }

  var include = List<Celsius>()
  for listed in temperatures {
    before = include.last() else @room
    if listed <= @room { fail BadList.too_cold(listed, @room) }
    if listed > @oven_max { fail BadList.too_hot(listed, @oven_max) }
    if listed == before { fail BadList.repeated(listed) }
    if listed < before { fail BadList.falling(before, listed) }
    if not can_climb(@min_step, @max_step, before, listed) {
      fail BadList.out_of_reach(before, listed, @min_step, @max_step)
    }

    include.push(listed)
  }

  Lab { ..self, include }
}

// A record's settings are read as a command line's are.
pub Lab is cli.Cli

pub fn Lab.as_options(self) -> Text {
  include = if @include.is_empty() { "" } else { " --include {@listed(",")}" }
  "--room {@room} --oven-max {@oven_max} --min-step {@min_step} --max-step {@max_step} "
    + "--max-rise {fraction_text(@max_rise)}{include}"
}

pub fn Lab.listed(self, separator: Str) -> Text {
  @include.map(listed => "{listed}").join(separator)
}

// Reads all five settings and any list, in the order that `as_options` gives them.
pub fn Lab.from_options(words: [Str]) -> Lab? fails BadList {
  ["--room", _, "--oven-max", _, "--min-step", _, "--max-step", _, "--max-rise", _, ..] =
    words else return none

  lab = cli.parse<Lab>("advisor", words[..10]) catch _ { return none }
  match words[10..] {
    [] => lab
    ["--include", list] => lab.including(read_list(list))
    else => none
  }
}

pub fn fraction_text(fraction: Fraction) -> Text { fraction.text().without_trailing_zeros() }
