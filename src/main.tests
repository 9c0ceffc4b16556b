// Tests of the command line, the messages and the exit codes. They run the real main on a simulated
// machine, as the tests in end_to_end/ do with the same helpers.
import file_details
import server/scenarios { CommandResult, run_command, start_command }
import ./fixtures { noise, sample }

// Each file's path and bytes. They all have the same time, so their paths give their order.
pub type Files = List<(Str, [u8])>

pub fn with_files(files: Files, scene: fn()) {
  scenarios.run(main, autostart: false, files: files, scene)
}

pub fn expect_report(arguments: Str, files: Files, stdout: Str, stderr: Str = "") {
  with_files(files, () => {
    expect run_command(arguments) == CommandResult { stdout, stderr }
  })
}

pub fn with_store(scene: fn()) {
  form = noise(1, 3000)
  revised = concat([form, "已审核"])
  other = noise(2, 1000)
  files: Files = [
    ("store/2025/报销单", form),
    ("store/2026/人事/通知", other),
    ("store/2026/报销单", revised),
    ("store/2026/报销单 副本", revised),
    ("store/空白", []),
  ]

  with_files(files, scene)
}

expect parse_memory("1K") == 1024 and parse_memory("256M") == 256 << 20
expect parse_memory("2G") == 2 << 30 and parse_memory("1023") is none

test "a wrong command line, or a store that can't be opened, exits with 2" with scenarios {
  with_store(() => {
    expect run_command("x")
      == CommandResult { exit_code: 2, stderr: "repeats: \"x\": no such file or folder\n" }
    for arguments in ["", "store/空白", "store -m 1023", "store -m much", "store -m 99999999P"] {
      result = run_command(arguments)
      expect result.exit_code == 2 and result.stdout == "" and result.stderr != ""
    }

    expect run_command("--help").stdout.contains("usage")
  })
}

test "the message names the option or the folder that's wrong" with scenarios {
  with_files([("store/form.txt", "1\n")], () => {
    for (arguments, name) in [("--memory 1023 store", "--memory"), ("nowhere", "nowhere")] {
      result = run_command(arguments)
      expect result.exit_code == 2 and result.stdout == "" and result.stderr.contains(name)
    }
  })
}

test "any other unit is a wrong command line" with scenarios {
  with_store(() => {
    for option in ["--unit KB", "--unit k", "--unit T", "--unit bytes", "--unit=", "--unit"] {
      result = run_command("store {option}")
      expect result.exit_code == 2 and result.stdout == "" and result.stderr.contains("--unit")
    }
  })
}

test "what can't be read is named, and the rest is reported" with scenarios {
  with_store(() => {
    file_details.chmod("store/2025/报销单", 0)
    file_details.chmod("store/2026/人事", 0)
    result = run_command("store")
    expect result.exit_code == 1
    expect result.stderr
      == "repeats: can't read 2026/人事: access is denied\n"
        + "repeats: can't read 2025/报销单: access is denied\n"
    expect result.stdout.contains("would save at least 3,009 of 9,018 bytes (33.3%).")
  })
}

test "a folder whose names can be read, but not its files, is named too" with scenarios {
  with_store(() => {
    file_details.chmod("store/2025", 0o444)
    result = run_command("store")
    expect result.exit_code == 1 and result.stderr == "repeats: can't read 2025: access is denied\n"
  })
}

test "a flaw and a failed read are each named once, and only the read changes the exit code"
    with scenarios {
  files: Files = [("store/a\n", "PK\u{3}\u{4}"), ("store/b", sample("form.docx"))]
  with_files(files, () => {
    file_details.chmod("store/b", 0)
    result = run_command("--unpack store")
    expect result.exit_code == 1
    expect result.stderr
      == "repeats: can't unpack a\\x0a: its directory is missing\n"
        + "repeats: can't read b: access is denied\n"
    expect result.stdout.contains(
      "0 of 2,895 bytes (0.0%).\nPackages: 0 unpacked, 1 measured as stored.\n"
    )
  })
}

test "a reader that goes away ends the tool with 141" with scenarios {
  with_store(() => {
    process = start_command("store")
    process.close_output()
    expect process.wait_for_exit(1m) == 141
  })
}
