// What stops a game from starting. locks.tests has more on the save's lock.
import server/scenarios { CommandResult, read_file, run_command, write_file }
import /src/main
import ./machine { expect_a_refusal, make_link, start }

fn refusal(words: Str) -> CommandResult {
  CommandResult { exit_code: 1, stderr: "necklace: can't use the save {words}\n" }
}

test "--seed with --save is a usage error" with scenarios {
  scenarios.run(main.main, autostart: false, () => {
    expect run_command("--seed 7 --save game").exit_code == 2 and read_file("game") is none
  })
}

test "a damaged save is named and left alone" with scenarios {
  scenarios.run(main.main, autostart: false, () => {
    start("--save good").quit()
    good = read_file("good") else panic("nothing was saved")
    write_file("halved", good[..good.size / 2])
    expect_a_refusal("halved", "ends too soon")
    write_file("raised", good.replace(`"par":2`, `"par":3`))
    expect_a_refusal("raised", "a false par")
    write_file("empty", "")
    expect_a_refusal("empty", "JSON")
    write_file("saves/other", good)
    expect run_command("--save saves").stderr.contains("it's a folder")
  })
}

test "a folder is refused, and gets no lock" with scenarios {
  scenarios.run(main.main, autostart: false, () => {
    write_file("d/other", "")
    expect run_command("--save d") == refusal("d: it's a folder") and read_file("d.lock") is none
  })
}

test "a save with too few levels is refused in one line, and left alone" with scenarios {
  scenarios.run(main.main, autostart: false, () => {
    short = `{"level":1,"levels":[]}`
    write_file("short", short)
    expect run_command("--save short") == refusal("short: it doesn't have 10 levels")
    expect read_file("short") == short
  })
}

test "a lock that's a broken link stops a new player too, and no save is made" with scenarios {
  scenarios.run(main.main, autostart: false, () => {
    make_link("s.lock", target: "no/such")
    expect run_command("--save s")
      == refusal("s: can't use its lock file s.lock: no such file or folder")
    expect read_file("s") is none
  })
}
