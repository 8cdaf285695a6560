// A record that can't be opened, that others use or change, or whose disk fails.
import io
import sim
import server/scenarios {
  CommandResult, DiskFault, check_concurrent, main_host, power_loss, read_file, remove_file,
  run_command, set_disk_fault, start_command, write_file,
}
import /src/main { complaint, printed, with_tool }
import ./samples { flat, preamble, resumed, settings_line, two_readings }
import ./technician { expect_shown, press }

test "a record that can't be opened is named, with the reason" with scenarios {
  (file, reason) = each(("folder", "it's a folder"), ("nowhere/a.txt", "no such file or folder"))
  with_tool(() => {
    write_file("folder/a.txt", "")
    expect run_command("--record {file}")
      == CommandResult { exit_code: 2, stderr: "advisor: {file}: {reason}.\n" }
  })
}

// Other runs and other programs

const interfered = "advisor: a.txt: it was edited, replaced or removed during this run.\n"

test "a record is one run's until that's killed, and its removal is noticed" with scenarios {
  with_tool(() => {
    write_file("a.txt", two_readings)
    first = start_command("--record a.txt")
    expect_shown(first, "Heat to 120 °C")
    expect complaint("--record a.txt") == "advisor: a.txt: another run has it open."
    press(first, "5.3 0 7.1 104\n", "Heat to 145 °C")
    first.signal(:kill)
    expect first.wait_for_exit(1s) is not none

    third = start_command("--record a.txt")
    expect_shown(third, "Heat to 145 °C")
    so_far = third.stdout()
    remove_file("a.txt")
    third.type_text("5 0 6.6 105\n")
    expect third.wait_for_exit(1s) == 2 and third.stdout() == so_far
    expect third.stderr() == interfered and read_file("a.txt") is none
  })
}

type Interference = edited_in_place | added_to | cut | replaced_by_a_copy | moved | removed

fn interfere(interference: Interference) {
  match interference {
    :edited_in_place => io.open_to_write("a.txt").write_at(two_readings.size - 3, "3")
    :added_to => io.open_to_write("a.txt").add("done\n")
    :cut => io.open_to_write("a.txt").resize(settings_line.size)
    :replaced_by_a_copy => io.save("a.txt", io.read("a.txt"))
    :moved => io.rename("a.txt", "b.txt")
    :removed => io.remove("a.txt")
  }
}

test "the next save notices any change to the record, and leaves it so" with scenarios {
  with_tool(() => {
    write_file("a.txt", two_readings)
    app = start_command("--record a.txt")
    expect_shown(app, "Heat to 120 °C")
    if each(false, true) { press(app, "5.3 0 7.1 104\n", "Heat to 145 °C") }
    so_far = app.stdout()
    interference = each(Interference.all)
    main_host().run_function(() => interfere(interference) catch e { panic("{e}") })
    changed = (read_file("a.txt"), read_file("b.txt"))
    app.type_text(each("5 0 6.6 105\n", "done\n"))
    expect app.wait_for_exit(1s) == 2 and app.stdout() == so_far and app.stderr() == interfered
    expect (read_file("a.txt"), read_file("b.txt")) == changed
  })
}

test "a failed save withholds a stop, until that reading is typed again" with scenarios {
  with_tool(() => {
    app = start_command("--record a.txt")
    press(app, flat, "Heat to 70 °C")
    main_host().run_function(() => io.open_to_write("a.txt").add("\n") catch e { panic("{e}") })
    app.type_text("6 0 8 131\n")
    expect app.wait_for_exit(1s) == 2 and app.stderr() == interfered
    expect not app.stdout().contains("STOP")

    expect printed("--record a.txt", "6 0 8 131\n") == """
      {preamble}20 °C: remaining 1.0000, susceptibility 100
      Heat to 70 °C, cool, and measure.
      70 °C: remaining 1.0000, susceptibility 131
      STOP: new magnetic minerals are forming. Don't heat this specimen again.
      Susceptibility rose from 100 at 20 °C to 131 at 70 °C.
      That rise is more than 20% of the room-temperature value, 100.

      """
  })
}

test "two runs at once act as one after the other, or one gives way" with scenarios {
  with_tool(() => {
    if each(false, true) { write_file("a.txt", two_readings) }
    check_concurrent(
      "--record a.txt",
      "--record a.txt",
      busy: ["another run"],
      first_input: "5.3 0 7.1 104\n",
      second_input: each("5 0 6.6 105\n", "done\n"),
    )
  })
}

// A failing disk, kills and power cuts

test "a save that fails ends the run with no reply, and leaves the record as it was"
    with scenarios {
  with_tool(() => {
    write_file("a.txt", two_readings)
    app = start_command("--record a.txt")
    expect_shown(app, "Heat to 120 °C")
    fault = each("no room", "room for a part", "a failed sync")
    match fault {
      "no room" => set_disk_fault(:full)
      "room for a part" => main_host().edit_disk(disk => { disk.free_bytes = 3 })
      else => set_disk_fault(:error)
    }

    app.type_text(each("5.3 0 7.1 104\n", "done\n"))
    expect app.wait_for_exit(1s) == 2 and app.stdout() == resumed

    // Where no sync works, taking the line back can't be made to last.
    reason = if fault == "a failed sync" {
      "the system reported an error, and the unsaved line may be left at its end"
    } else {
      "the disk is full"
    }

    expect app.stderr() == "advisor: a.txt: {reason}.\n"
    expect read_file("a.txt") == two_readings
  })
}

test "a disk that fails at the start leaves the record as it was" with scenarios {
  (has_readings, fault) =
    each((false, DiskFault.full), (false, DiskFault.error), (true, DiskFault.error))
  with_tool(() => {
    write_file("a.txt", if has_readings { two_readings } else { "" })
    set_disk_fault(fault)
    expect complaint("--record a.txt").starts_with("advisor: a.txt: ")
  })
}

// Returns the part of the record that this output has replied to.
fn replied_to(stdout: Str) -> Text {
  replies = [
    ("Steps are", settings_line),
    ("20 °C: remaining", "20 6 0 8 100\n"),
    ("70 °C: remaining", "70 5.9 0 7.9 101\n"),
    ("Finished by", "done\n"),
  ]

  replies.filter(((reply, _)) => stdout.contains(reply)).map(((_, line)) => line).join("")
}

// Any two kinds of fault may meet. With all three, a kill just after a failed sync leaves a line
// that the next run can't tell from a saved one, and a power cut then loses it.
test "whatever fails, all that got a reply stays in the record" with scenarios {
  left_out = each(sim.FaultKind.error, sim.FaultKind.crash, sim.FaultKind.power_loss)
  with_tool(() => {
    first = simulate(except: [left_out], () => {
      run_command("--record a.txt", "6 0 8 100\n5.9 0 7.9 101\ndone\n")
    })

    if first.exit_code == 2 {
      (saved, replied) = (read_file("a.txt") else "", replied_to(first.stdout))
      if first.stderr.ends_with(", and the unsaved line may be left at its end.\n") {
        expect (two_readings + "done\n").starts_with(saved)
        expect saved.strip_prefix(replied) is some(rest) and rest.lines().size <= 1
      } else {
        expect saved == replied
      }
    }

    // A second run also replies to a line that the first one wrote just before it was killed.
    second = if each(false, true) { run_command("--record a.txt").stdout } else { "" }
    if left_out != :power_loss { power_loss() }
    expect (read_file("a.txt") else "").starts_with(replied_to(first.stdout + second))
  })
}
