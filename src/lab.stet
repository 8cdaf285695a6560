// The lab's settings, which come from the command line or from a record.
import cli
import ./reach { adds_up, can_climb }

pub type Celsius = Int where it >= 0, "can't be below 0"
pub type Degrees = Int where it >= 1, "has to be at least 1"

// The upper limit catches a percentage typed in place of a fraction, which would never stop
// anything.
pub type Fraction = Decimal(6) where 0 <= it <= 1, "has to be a fraction from 0 to 1, such as 0.2"

// options.stet describes each setting, in the words that --help prints.
pub data Lab {
  room: Celsius = 20,
  oven_max: Celsius = 700,
  min_step: Degrees = 10,
  max_step: Degrees = 50,
  max_rise: Fraction = 0.2,
  include: List<Celsius> = [],
}
  where min_step <= max_step,
    min_step <= oven_max - room,
    every at in 0..include.size {
      include[at] <= oven_max
        and can_climb(min_step, max_step, if at == 0 { room } else { include[at - 1] }, include[at])
    }

// Steps that the lab allows lead from `low` to exactly `high`, or the two are the same.
pub spec fn Lab.leads(self, low: Int, high: Int) -> Bool {
  adds_up(@min_step, @max_step, high - low)
}

// A record's settings are read as a command line's are.
pub Lab is cli.Cli
