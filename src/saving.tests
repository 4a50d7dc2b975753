// What `assemble` may replace. test/run.sh has the cases that need real links, pipes and streams.
import file_details
import server/scenarios {
  CommandResult, check_concurrent, main_host, read_file, read_file_bytes, run_command,
  start_command, wait, write_file,
}

fn countdown(from: Int) -> Text {
  "; Counts down.\n      set r1, {from}\nloop: sub r1, r1, 1\n      bne r1, r0, loop\n"
}

// Ways for a file to start: as bytecode does, nearly so, or not at all.
const file_starts: List<Text> = [
  "", "\x7fOV2", "\x7fOVT", "\x7f", "\x7fOV", "\x7fOV3", "\x7fELF", " \x7fOV2", "\n", "halt\n",
]

test "assembling never overwrites the source" with scenarios {
  with_tool(() => {
    expect run_command("assemble one.s -o ./one.s") == refusal("--out would overwrite the program")
    expect read_file("one.s") == "set r1, 1\n"
  })
}

test "assembling doesn't overwrite a source that's bytecode either" with scenarios {
  with_tool(() => {
    write_file("p.bin", one_bytecode)
    expect run_command("assemble p.bin -o p.bin") == refusal("--out would overwrite the program")
    expect read_file_bytes("p.bin") == one_bytecode
  })
}

test "assembling doesn't replace text, wherever the program comes from" with scenarios {
  with_tool(() => {
    write_file("p.s", countdown(3))
    expect run_command("assemble {each("-", "one.s")} -o p.s", input: countdown(9))
      == refusal("--out would overwrite p.s, which isn't bytecode")
    expect read_file("p.s") == countdown(3)
    expect run_command("list p.s") == CommandResult {
      stdout: """
        set r1, 3                    ; 0
        sub r1, r1, 1                ; 1
        bne r1, r0, 1                ; 2

        """,
    }
  })
}

test "assembling replaces a file just if it's empty or begins as bytecode does" (rest: List<u8>)
    with scenarios {
  with_tool(() => {
    write_file("one.bin", one_bytecode)
    main_host().run_function(() => file_details.make_symlink("out", "link"))
    (program, out) = (each("-", "one.s", "one.bin"), each("out", "link"))
    for start in file_starts {
      before = concat([start, rest])
      write_file("out", before)
      outcome = run_command("assemble {program} -o {out}", input: "set r1, 1")
      if before.is_empty() or before.starts_with("\x7fOV2") or before.starts_with("\x7fOVT") {
        expect outcome == CommandResult {} and read_file_bytes("out") == one_bytecode
      } else {
        expect outcome == refusal("--out would overwrite {out}, which isn't bytecode")
        expect read_file_bytes("out") == before
      }
    }
  })
}

// That's what `tee p.s | overtake assemble - -o p.s` does.
test "assembling doesn't replace text that's saved while the program arrives" with scenarios {
  with_tool(() => {
    write_file("p.s", "")
    process = start_command("assemble - -o p.s")
    process.type_text(countdown(3))
    wait(1s)
    write_file("p.s", countdown(3))
    process.close_input()
    expect process.wait_for_exit(1m) == 2 and read_file("p.s") == countdown(3)
  })
}

test "assembling doesn't replace a file that it can't read" with scenarios {
  with_tool(() => {
    before = each(copy countdown(3).bytes, one_bytecode[..8] + [0])
    write_file("out", before)
    main_host().run_function(() => file_details.chmod("out", 0o200))
    expect run_command("assemble one.s -o out")
      == CommandResult { exit_code: 3, stderr: "overtake: \"out\": access is denied\n" }
    expect read_file_bytes("out") == before
  })
}

test "a pipe that gives nothing doesn't wipe good output" with scenarios {
  with_tool(() => {
    write_file("good.bin", "")
    for source in [countdown(3), "set r1, +5\nst1 [r1+3], r1\nld1 r2, [+8]\n"] {
      expect run_command("assemble - -o good.bin", input: source) == CommandResult {}
    }

    expect run_command("assemble - -o good.bin", input: "") == refusal("-: the program is empty")
    expect run_command("list good.bin") == CommandResult {
      stdout: """
        set r1, 5                    ; 0
        st1 [r1+3], r1               ; 1
        ld1 r2, [8]                  ; 2

        """,
    }
  })
}

test "a save that fails exits with 3" with scenarios {
  with_tool(() => {
    expect run_command("assemble one.s -o nowhere/one.bin").exit_code == 3
  })
}

test "two assemblies may save one file at the same time" with scenarios {
  with_tool(() => {
    if each(false, true) { write_file("out", "\x7fOVT") }
    check_concurrent("assemble one.s -o out", "assemble - -o out", second_input: countdown(3))
  })
}
