// These tests run the real main on a simulated machine.
import tasks
import extra/tui
import server/scenarios {
  HostProcess, becomes_true, main_host, read_file, run_command, start_command, write_file,
}
import ./keys { down, escape, right }
import ./samples { example_assemblies, example_parts }

fn write_sheets() {
  write_file("shop/parts.csv", "part,stock,batch,lead_days\nBike,0,1,0\nSpoke,100,500,14\n")
  write_file("shop/assemblies.csv", "assembly,part,quantity\nBike,Spoke,72\n")
}

fn screen(program: HostProcess) -> Text {
  var pane = tui.Pane.new(80, 24, 0)
  _ = pane.push(program.terminal_output().bytes)
  pane.frame(0).text()
}

// Types the keys, and waits for the screen to show the text.
fn press(program: HostProcess, keys: Str, expected: Str) {
  program.type_text(keys)
  _ = becomes_true(5s, () => screen(program).contains(expected))
  expect screen(program).contains(expected)
}

fn start() -> HostProcess {
  program = start_command("shop", has_terminal: true)
  press(program, "", "Spoke")
  program
}

// Starts with `--today`, and waits for the screen to show the text.
fn start_on(today: Str, expected: Str) -> HostProcess {
  program = start_command("shop --today {today}", has_terminal: true)
  press(program, "", expected)
  program
}

// Starts on a fresh copy of the example workshop.
fn start_example(today: Str = "2027-01-06") -> HostProcess {
  write_file("shop/parts.csv", example_parts)
  write_file("shop/assemblies.csv", example_assemblies)
  start_on(today, "Spoke")
}

test "q quits, and Ctrl-C isn't a success" with scenarios {
  scenarios.run(main, autostart: false, () => {
    write_sheets()
    (key, code) = each(("q", 0), ("\x03", 130))
    program = start()
    program.type_text(key)
    expect program.wait_for_exit(5s) == code
  })
}

test "it says why it can't start" with scenarios {
  scenarios.run(main, autostart: false, () => {
    write_sheets()
    expect run_command("shop").stderr.contains("can't use the terminal")
    write_file("shop/assemblies.csv", "assembly,part,quantity\nBike,Bell,1\n")
    refused = run_command("shop", has_terminal: true)
    expect refused.exit_code == 1
    expect (refused.stdout + refused.stderr).contains(`row 2: "Bell" isn't in parts.csv`)
  })
}

test "what the screen has accepted outlasts a kill or a power cut" with scenarios {
  scenarios.run(main, autostart: false, () => {
    write_sheets()
    program = start()
    press(program, "10\r", "1000!")
    if each(true, false) { program.signal(:kill) } else { main_host().power_loss() }
    _ = program.wait_for_exit(5s)
    press(start(), "", "1000!")
  })
}

test "of two copies started together, only one opens the plan" with scenarios {
  scenarios.run(main, autostart: false, () => {
    write_sheets()
    copies = [start_command("shop", has_terminal: true), start_command("shop", has_terminal: true)]
    expect becomes_true(5s, () => copies.any(each => each.exit_code() == 1))
    expect copies.count(each => screen(each).contains("already open in another window")) == 1
    press(
      copies.first_where(each => each.exit_code() is none) else panic("both ended"),
      "10\r",
      "1000!",
    )
  })
}

test "a damaged plan is left alone" with scenarios {
  scenarios.run(main, autostart: false, () => {
    write_sheets()
    damaged = each(
      "",
      `{"demand":[{"part":"bike","week":"2027-03-02","quantity":1}]}`,
      `{"demand":[{"part":"bike","week":"2027-03-01","quantity":-1}]}`,
      `{"demand":[{"part":"Bike","week":"2027-03-01","quantity":1}]}`,
      `{"stock":{"Spoke":{"in_sheet":100,"on_hand":0}}}`,
    )
    write_file("shop/plan.json", damaged)
    refused = run_command("shop")
    expect refused.exit_code == 1 and refused.stderr.contains("plan.json is damaged")
    expect read_file("shop/plan.json") == damaged
  })
}

test "an order turns late at midnight, while the program is open" with scenarios {
  scenarios.run(main, autostart: false, () => {
    write_sheets()
    program = start()
    press(program, "\r\r10\r\t", "Place it today.")
    expect screen(program).contains("Today is 1 Mar 2027") and not screen(program).contains("LATE")
    main_host().move_clock(15h)
    _ = tasks.sleep(5s)
    press(program, "", "Late: it had to be placed 1 day ago.")
  })
}

test "the outlook and what to chase follow the date, while they're open" with scenarios {
  scenarios.run(main, autostart: false, () => {
    write_sheets()
    program = start()
    press(program, "\r10\ro", "15 Mar 2027")
    main_host().move_clock(15h)
    _ = tasks.sleep(5s)
    press(program, "", "16 Mar 2027")
    press(program, "\r", "1000 Spoke, expected 16 Mar 2027")
    main_host().move_clock(24h)
    _ = tasks.sleep(5s)
    press(program, "", "1000 Spoke, expected 17 Mar 2027")
  })
}

test "--today sets the date" with scenarios {
  scenarios.run(main, autostart: false, () => {
    write_sheets()
    _ = start_on("2030-05-17", "Today is 17 May 2030")
    expect run_command("shop --today 2030-02-30").exit_code == 2
  })
}

test "a figure in the sheet doesn't wipe out a receipt without asking" with scenarios {
  scenarios.run(main, autostart: false, () => {
    var program = start_example()
    press(program, right.repeat(5) + "40\r\t" + down + "c", "Confirmed order 1 for 1500 Spoke")
    write_file("shop/parts.csv", example_parts.replace("Spoke,900", "Spoke,850"))
    press(program, "r", "Received order 1 for 1500 Spoke")
    program.type_text("q")
    expect program.wait_for_exit(5s) == 0
    saved = read_file("shop/plan.json")

    program = start_on("2027-01-06", "Spoke: 2400 in stock, 850 in the sheet")
    program.type_text(each(escape, "q"))
    expect program.wait_for_exit(5s) == 0
    expect read_file("shop/plan.json") == saved

    program = start_on("2027-01-06", "Spoke: 2400 in stock, 850 in the sheet")
    press(program, "y" + down.repeat(7), "Spoke: 850 in stock, batches")
    press(program, "\t" + down + "\r", "Why buy 1500 Spoke on 11 Jan 2027")
  })
}

test "the plan is for the day on which the question is answered" with scenarios {
  scenarios.run(main, autostart: false, () => {
    write_sheets()
    var program = start()
    press(program, "s5\r", "The stock of Bike is now 5.")
    write_file("shop/parts.csv", "part,stock,batch,lead_days\nBike,1,1,0\nSpoke,100,500,14\n")
    if each(true, false) {
      program.type_text("l")
    } else {
      program.type_text("q")
      _ = program.wait_for_exit(5s)
      program = start_command("shop", has_terminal: true)
    }

    press(program, "", "Bike: 5 in stock, 1 in the sheet")
    main_host().move_clock(15h)
    _ = tasks.sleep(6s)
    press(program, "y", "Bike: 1 in stock, batches")
    expect screen(program).contains("Today is 2 Mar 2027")
  })
}

test "the start asks once about a part that has gone, and only about stock that has moved"
    with scenarios {
  scenarios.run(main, autostart: false, () => {
    write_sheets()
    write_file(
      "shop/plan.json",
      `{"stock":{"bell":{"in_sheet":9,"on_hand":0},"horn":{"in_sheet":9,"on_hand":9}}}`,
    )

    program = start_command("shop", has_terminal: true)
    press(program, "", "bell: 0 in stock, gone from the sheet")
    expect not screen(program).contains("horn")
    press(program, "y", "Demand")
    program.signal(:kill)
    _ = program.wait_for_exit(5s)
    press(start(), "", "Demand")
  })
}

test "a new day outlasts a load and a kill, and once it has passed the order comes today"
    with scenarios {
  scenarios.run(main, autostart: false, () => {
    var program = start_example()
    press(program, right.repeat(2) + "6\r10\r12\r\tc", "Confirmed order 1 for 1000 Spoke")
    press(program, "n2027-02-03\rl", "Loaded 12 parts")
    program.signal(:kill)
    _ = program.wait_for_exit(5s)

    program = start_on("2027-01-07", "Spoke")
    press(program, "e", "Exported")
    expect read_file("shop/outlook.csv") is some(text)
      and text.ends_with("2027-02-01,12,City bike,0,2027-02-10,9\r\n")
    program.signal(:kill)
    _ = program.wait_for_exit(5s)

    program = start_on("2027-02-05", "Spoke")
    press(program, "\t", "Promised for 3 Feb 2027.")
    expect screen(program).contains("Expected 5 Feb 2027.")
  })
}

test "the week's work in README.md goes as it says" with scenarios {
  scenarios.run(main, autostart: false, () => {
    var program = start_example("2027-01-08")
    press(program, right + "6\r" + right + right + "22\r", "22!")
    press(program, "\t\r", "Why buy 1000 Spoke on 4 Jan 2027, due 25 Jan 2027?")
    expect screen(program).contains("1440 needed on 25 Jan 2027, less 900 available")
    press(program, escape + "c", "Confirmed order 1 for 1000 Spoke, due 29 Jan 2027.")
    press(program, down + "c", "Confirmed order 2 for 4 City bike, due 11 Jan 2027.")
    program.type_text("q")
    expect program.wait_for_exit(5s) == 0

    program = start_on("2027-01-11", "Spoke")
    press(program, "\tr", "Received order 2 for 4 City bike into stock.")
    press(program, "\td", "Delivered 6 City bike from stock.")
    press(program, "e", "Exported")
    expect read_file("shop/outlook.csv") is some(text)
      and text.ends_with("days_late\r\n2027-02-01,22,City bike,0,2027-02-05,4\r\n")
  })
}
