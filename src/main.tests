// These tests run the real main on a simulated machine.
import server/scenarios { CommandResult, run_command, start_command }

const packet = `
  bounds mantissa 8;
  record Packet { length: u16; payload: u8[1001] protected; secret: u8; }
  `

fn with_tool(scene: fn()) {
  scenarios.run(main, autostart: false, files: [("packet", packet)], scene)
}

fn run_on(arguments: Str, records: Str) -> CommandResult {
  run_command(arguments, input: "bounds mantissa 8;\n{records}")
}

fn printed(lines: Str, exit_code: u8 = 0) -> CommandResult {
  CommandResult { exit_code, stdout: "{lines}\n" }
}

fn refused(exit_code: u8, message: Str) -> CommandResult {
  CommandResult { exit_code, stderr: "padbounds: {message}\n" }
}

test "prints each record's layout" with scenarios {
  expected = `
    Packet: 1004 bytes aligned to 2
    offset  size  field    type
         0     2  length   u16
         2  1001  payload  u8[1001]
      1003     1  secret   u8
    `
  with_tool(() => {
    expect run_command("packet") == printed(expected)
    expect run_command("", input: packet) == printed(expected)
  })
}

test "--check lists the exposures, and exits with 1 if there are any" with scenarios {
  with_tool(() => {
    expect run_command("--check packet") == printed(
      "Packet.payload can reach 2 bytes of length, 1 byte of secret, 2 bytes past the record",
      exit_code: 1,
    )
    expect run_on("--check", `record A align 2 { a: u32[1000] protected; }`)
      == printed("A.a can reach 12 bytes before the record, 12 bytes past the record", exit_code: 1)
    expect run_on("--check", `record A { a: u32[250] protected; }`) == CommandResult {}
  })
}

test "input that can't be used exits with 2" with scenarios {
  with_tool(() => {
    expect run_command("x") == refused(2, "\"x\": no such file or folder")
    scenarios.write_file("binary", [u8(0xff)])
    expect run_command("binary") == refused(2, "the input isn't UTF-8")
    expect run_on("", "record 7") == refused(2, "line 2, column 8: expected a record's name")
    expect run_on("", `record A { a: u32 at 2; }`)
      == refused(2, "A.a is pinned at 2, which isn't a multiple of its alignment, 4")
    expect run_on("", `record A { a: u32; b: u8 at 3; }`)
      == refused(2, "A.b is pinned at 3, but there's no room for it before 4")
    expect run_on("", `record A { a: u16[0x1000000000000]; }`)
      == refused(2, "A doesn't fit in 2^48 bytes")
  })
}

test "a reader that goes away ends the tool with 141" with scenarios {
  with_tool(() => {
    process = start_command("packet")
    process.close_output()
    expect process.wait_for_exit(1m) == 141
  })
}
