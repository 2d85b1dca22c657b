// What `sessions` and `swings` list.
import server/scenarios { run_command }
import ../main { refusal, with_archive }

test "an archive lists its sessions" with scenarios {
  with_archive(() => {
    expect run_command("sessions a").stdout == """
      session  date        minutes
            1  2021-01-04        1
            2  2021-01-12        1

      2 sessions, 12,000 samples

      """
  })
}

test "a session lists its swings" with scenarios {
  with_archive(() => {
    lines = run_command("swings a --session 1").stdout.lines().map(line => copy line)
    expect lines.size == 18
    expect lines[0] == "       time  stroke    tempo  power"
    expect lines[8] == "    0:22.60  backhand    93%    84%"
    expect run_command("swings a --session 3")
      == refusal(2, "there's no such session, as the archive has 2 sessions")
  })
}
