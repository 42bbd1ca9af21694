// What stops a game from starting, apart from the save's lock.
import server/scenarios { read_file, run_command, write_file }
import /src/main
import ./machine { expect_a_refusal, start }

test "--seed with --save is a usage error" with scenarios {
  scenarios.run(main.main, autostart: false, () => {
    expect run_command("--seed 7 --save game").exit_code == 2 and read_file("game") is none
  })
}

test "a damaged save is named and left alone" with scenarios {
  scenarios.run(main.main, autostart: false, () => {
    start("--save good").quit()
    good = read_file("good") else panic("nothing was saved")
    write_file("halved", good[..good.size / 2])
    expect_a_refusal("halved", "ends too soon")
    write_file("raised", good.replace(`"par":2`, `"par":3`))
    expect_a_refusal("raised", "a false par")
    write_file("empty", "")
    expect_a_refusal("empty", "JSON")
    write_file("saves/other", good)
    expect run_command("--save saves").stderr.contains("it's a folder")
  })
}
