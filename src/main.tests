// These tests run the real main on a simulated machine.
import extra/tui
import server/scenarios { HostProcess, becomes_true, run_command, start_command, write_file }

fn write_sheets() {
  write_file("shop/parts.csv", "part,stock,batch,lead_days\nBike,0,1,0\nSpoke,100,500,14\n")
  write_file("shop/assemblies.csv", "assembly,part,quantity\nBike,Spoke,72\n")
}

fn screen(program: HostProcess) -> Text {
  var pane = tui.Pane.new(80, 24, 0)
  _ = pane.push(program.terminal_output().bytes)
  pane.frame(0).text()
}

// Types the keys, and waits for the screen to show the text.
fn press(program: HostProcess, keys: Str, expected: Str) {
  program.type_text(keys)
  _ = becomes_true(5s, () => screen(program).contains(expected))
  expect screen(program).contains(expected)
}

fn start() -> HostProcess {
  program = start_command("shop", has_terminal: true)
  press(program, "", "Spoke")
  program
}

test "q quits, and Ctrl-C isn't a success" with scenarios {
  scenarios.run(main, autostart: false, () => {
    write_sheets()
    (key, code) = each(("q", 0), ("\x03", 130))
    program = start()
    program.type_text(key)
    expect program.wait_for_exit(5s) == code
  })
}

test "it says why it can't start" with scenarios {
  scenarios.run(main, autostart: false, () => {
    write_sheets()
    expect run_command("shop").stderr.contains("can't use the terminal")
    write_file("shop/assemblies.csv", "assembly,part,quantity\nBike,Bell,1\n")
    refused = run_command("shop", has_terminal: true)
    expect refused.exit_code == 1
    expect (refused.stdout + refused.stderr).contains(`row 2: "Bell" isn't in parts.csv`)
  })
}
