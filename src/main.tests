// These tests run the real main on a simulated machine.
import server/scenarios { CommandResult, read_file, run_command, write_file }

fn with_tool(scene: fn()) {
  scenarios.run(main, autostart: false, files: [("one.s", "set r1, 1\n")], scene)
}

fn refusal(message: Str) -> CommandResult {
  CommandResult { exit_code: 2, stderr: "overtake: {message}\n" }
}

test "bytecode, text and standard input give the same program" with scenarios {
  with_tool(() => {
    listed = CommandResult { stdout: "set r1, 1                    ; 0\n" }
    expect run_command("assemble one.s -o one.bin") == CommandResult {}
    expect run_command("list one.bin") == listed
    expect run_command("list one.s") == listed
    expect run_command("list -", input: "set r1, 1") == listed
  })
}

test "a program that can't be read is refused" with scenarios {
  with_tool(() => {
    write_file("short.bin", "\x7fOVT")
    write_file("noise", [u8(0xff), 0xfe])
    expect run_command("list x") == refusal("\"x\": no such file or folder")
    expect run_command("list short.bin") == refusal("short.bin: the bytecode is cut short")
    expect run_command("list noise") == refusal("noise: this isn't bytecode or text")
    expect run_command("list -", input: "nop")
      == refusal("-: line 1: there's no instruction called 'nop'")
  })
}

test "assembling never overwrites the source, and says when it can't save" with scenarios {
  with_tool(() => {
    expect run_command("assemble one.s -o ./one.s") == refusal("--out would overwrite the program")
    expect read_file("one.s") == "set r1, 1\n"
    expect run_command("assemble one.s -o nowhere/one.bin").exit_code == 3
  })
}
