expect read_list("540") == [540]
expect read_list("540,+560,0580") == [540, 560, 580]
expect read_list("") fails BadList.empty

test "a list has only whole numbers, with one comma between each two" {
  text = each("100.5", "100,", ",100", ",", "100,,130", "100, 130", "1e2", "99999999999999999999")
  expect read_list(text) fails BadList.unreadable
}

// Returns why the lab can't use this list, or "accepted".
fn verdict(lab: Lab, temperatures: [Int]) -> Text {
  accepted = with_list(lab, temperatures) catch bad { return bad.message().unquoted() }
  expect accepted.include.map(listed => Int(listed)) == temperatures
  "accepted"
}

expect verdict(Lab {}, [30, 40, 91, 700]) == "accepted"

test "a list has to rise from above the room's temperature to at most the oven's maximum" {
  expect verdict(Lab {}, [20]) == "--include has 20 °C, which isn't above the room's 20 °C"
  expect verdict(Lab {}, [100, -5]) == "--include has -5 °C, which isn't above the room's 20 °C"
  expect verdict(Lab {}, [100, 100]) == "--include repeats 100 °C"
  expect verdict(Lab {}, [130, 100])
    == "--include has to be in rising order, but 100 °C follows 130 °C"
  expect verdict(Lab {}, [100, 701])
    == "--include has 701 °C, which is above the oven's maximum of 700 °C"
}

test "a list is refused if the lab's steps can't land on it" {
  expect verdict(Lab {}, [29])
    == "--include has 29 °C, which steps of 10 to 50 °C can't reach from 20 °C"
  expect verdict(Lab {}, [100, 109])
    == "--include has 109 °C, which steps of 10 to 50 °C can't reach from 100 °C"

  narrow = Lab { min_step: 40 }
  expect verdict(narrow, [each(60, 70, 100, 120, 140)]) == "accepted"
  expect verdict(narrow, [each(59, 71, 99, 121, 139)]).contains("can't reach")
}
