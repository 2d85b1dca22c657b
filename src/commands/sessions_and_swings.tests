// What `sessions` and `swings` list.
import server/scenarios { CommandResult, run_command }
import ../main { refusal, with_archive, with_court }

test "an archive lists its sessions" with scenarios {
  with_archive(() => {
    expect run_command("sessions a").stdout == """
      session  date        minutes
            1  2021-01-04        1
            2  2021-01-12        1

      2 sessions, 12,000 samples

      """
  })
}

test "a session lists its swings" with scenarios {
  with_archive(() => {
    lines = run_command("swings a --session 1").stdout.lines().map(line => copy line)
    expect lines.size == 18
    expect lines[0] == "       time  stroke    tempo  power"
    expect lines[8] == "    0:22.60  backhand    93%    84%"
    expect run_command("swings a --session 3")
      == refusal(2, "there's no such session, as the archive has 2 sessions")
  })
}

test "the last session lists its swings, and there's none after it" with scenarios {
  with_court(() => {
    stdout = """
             time  stroke    tempo  power
          0:05.81  volley      89%    95%
          0:09.21  forehand    91%   119%
          0:12.53  volley      95%   119%
          0:14.59  backhand    95%    95%
          0:17.23  backhand    86%    98%
          0:19.32  forehand    86%    58%
          0:22.78  slice      107%    66%
          0:30.25  serve      102%    66%
          0:32.41  slice      112%    57%
          0:35.26  forehand   112%    69%
          0:37.87  slice      107%    94%
          0:41.03  backhand   114%    96%
          0:43.47  backhand   107%    93%
          0:46.31  forehand   112%    84%
          0:48.96  forehand    89%    75%
          0:51.82  forehand   101%    93%

      """
    expect run_command("swings court.rkt --session 2") == CommandResult { stdout }
    expect run_command("swings court.rkt --session 3")
      == refusal(2, "there's no such session, as the archive has 2 sessions")
  })
}
