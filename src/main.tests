// These tests run the real main on a simulated machine.
import file_details
import server/scenarios { CommandResult, run_command, start_command }
import ./fixtures { noise, plain_chunks }

// The files have the same time, so their paths give their order.
fn with_store(scene: fn()) {
  form = noise(1, 3000)
  revised = concat([form, "已审核"])
  other = noise(2, 1000)
  files: List<(Str, [u8])> = [
    ("store/2025/报销单", form),
    ("store/2026/人事/通知", other),
    ("store/2026/报销单", revised),
    ("store/2026/报销单 副本", revised),
    ("store/空白", []),
  ]

  scenarios.run(main, autostart: false, files: files, scene)
}

test "the whole report" with scenarios {
  // All but the form's last chunk is repeated in its revision, whose own last chunk is new. The
  // files are short, so each different chunk is a sample.
  form_chunks = plain_chunks(noise(1, 3000))
  expect form_chunks[..form_chunks.size - 1].sum(chunk => chunk.size) == 2671
  expect form_chunks.size + 1 + plain_chunks(noise(2, 1000)).size == 13

  expected = """
        total   repeated     shared  file <- closest earlier relative
        3,000          0          -  2025/报销单
        1,000          0          -  2026/人事/通知
        3,009      2,671      2,671  2026/报销单 <- 2025/报销单
        3,009      3,009      3,009  2026/报销单 副本 <- 2026/报销单
            0          0          -  空白

        total   repeated  remaining   saved  folder
       10,018      5,680      4,338   56.6%  .
        3,000          0      3,000    0.0%  2025
        7,018      5,680      1,338   80.9%  2026
        1,000          0      1,000    0.0%  2026/人事

    Files: 5. Storing repeats once would save at least 5,680 of 10,018 bytes (56.6%).
    Samples: 13, from 1 chunk in 8 (more in short files).

    """
  with_store(() => {
    expect run_command("store") == CommandResult { stdout: expected }
  })
}

test "a small index says that it filled" with scenarios {
  with_store(() => {
    scenarios.write_file("store/长卷", noise(3, 200_000))
    result = run_command("store --memory 1K")
    expect result.exit_code == 0
    expect result.stdout.ends_with(" The index filled, so a larger --memory may find more.\n")
  })
}

expect parse_memory("1K") == 1024 and parse_memory("256M") == 256 << 20
expect parse_memory("2G") == 2 << 30 and parse_memory("1023") is none

test "what can't be read is named, and the rest is reported" with scenarios {
  with_store(() => {
    file_details.chmod("store/2025/报销单", 0)
    file_details.chmod("store/2026/人事", 0)
    result = run_command("store")
    expect result.exit_code == 1
    expect result.stderr
      == "repeats: can't read 2026/人事: access is denied\n"
        + "repeats: can't read 2025/报销单: access is denied\n"
    expect result.stdout.contains("would save at least 3,009 of 9,018 bytes (33.3%).")
  })
}

test "a wrong command line, or a store that can't be opened, exits with 2" with scenarios {
  with_store(() => {
    expect run_command("x")
      == CommandResult { exit_code: 2, stderr: "repeats: \"x\": no such file or folder\n" }
    for arguments in ["", "store/空白", "store -m 1023", "store -m much", "store -m 99999999P"] {
      result = run_command(arguments)
      expect result.exit_code == 2 and result.stdout == "" and result.stderr != ""
    }

    expect run_command("--help").stdout.contains("usage")
  })
}

test "a reader that goes away ends the tool with 141" with scenarios {
  with_store(() => {
    process = start_command("store")
    process.close_output()
    expect process.wait_for_exit(1m) == 141
  })
}
