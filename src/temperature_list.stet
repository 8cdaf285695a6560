// The list of temperatures that the steps must include: its text, and which lists can be used.
import ./lab { Celsius, Lab }
import ./reach { can_climb }

pub type BadList =
  | empty
  | unreadable
  | too_cold(listed: Int, room: Int)
  | too_hot(listed: Int, oven_max: Int)
  | repeated(listed: Int)
  | falling(before: Int, listed: Int)
  | out_of_reach(before: Int, listed: Int, min_step: Int, max_step: Int)

pub fn BadList.message(self) -> LogLine {
  match self {
    :empty => "--include needs at least one temperature"
    :unreadable =>
      "--include has to be whole temperatures with only commas between them, such as 540,560,580"
    :too_cold(listed, room) => "--include has {listed} °C, which isn't above the room's {room} °C"
    :too_hot(listed, oven_max) =>
      "--include has {listed} °C, which is above the oven's maximum of {oven_max} °C"
    :repeated(listed) => "--include repeats {listed} °C"
    :falling(before, listed) =>
      "--include has to be in rising order, but {listed} °C follows {before} °C"
    :out_of_reach(before, listed, min_step, max_step) => "--include has {listed} °C, which steps of {min_step} to {max_step} °C can't reach from {before} °C"
  }
}

pub fn read_list(text: Str) -> List<Int> fails BadList {
  if text.is_empty() { fail BadList.empty }
  text.split(',').map(item => item.to_int() else fail BadList.unreadable)
}

pub fn list_text(temperatures: [Celsius], separator: Str) -> Text {
  temperatures.map(listed => "{listed}").join(separator)
}

// Returns the lab's settings with this list of temperatures, if steps can include them all.
pub fn with_list(lab: Lab, temperatures: [Int]) -> Lab fails BadList {
  claim succeeds == every at in 0..temperatures.size {
    before = if at == 0 { lab.room } else { temperatures[at - 1] }
    before < temperatures[at] <= lab.oven_max and lab.leads(before, temperatures[at])
  }

  claim if succeeds {
    result.include == temperatures and result == Lab { ..lab, include: result.include }
  }

  var include = List<Celsius>()
  for listed in temperatures {
    before = include.last() else lab.room
    if listed <= lab.room { fail BadList.too_cold(listed, lab.room) }
    if listed > lab.oven_max { fail BadList.too_hot(listed, lab.oven_max) }
    if listed == before { fail BadList.repeated(listed) }
    if listed < before { fail BadList.falling(before, listed) }
    if not can_climb(lab.min_step, lab.max_step, before, listed) {
      fail BadList.out_of_reach(before, listed, lab.min_step, lab.max_step)
    }

    include.push(listed)
  }

  Lab { ..lab, include }
}
