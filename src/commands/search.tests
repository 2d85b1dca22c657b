// What `search` lists, with each of its options, and which examples it refuses.
import server/scenarios { CommandResult, run_command }
import ../main { backhands, listing, refusal, with_archive, with_club, with_court }
import ../plain
import ../plain_simulator

test "a search lists its strokes, and what each stage removed" with scenarios {
  with_archive(() => {
    stdout = """
      session  date               time  distance
            1  2021-01-04      0:22.60     0.000
            1  2021-01-04      0:25.12     0.142
            1  2021-01-04      0:28.39     0.211
            1  2021-01-04      0:44.60     0.198
            1  2021-01-04      0:46.74     0.209
            1  2021-01-04      0:48.77     0.160
            2  2021-01-12      0:12.90     0.220
            2  2021-01-12      0:16.00     0.202
            2  2021-01-12      0:18.46     0.108
            2  2021-01-12      0:29.49     0.143
            2  2021-01-12      0:32.49     0.208
            2  2021-01-12      0:43.88     0.185
            2  2021-01-12      0:49.32     0.225

      stage                  removed   share    left
      every window                            11,762
      motionless racket          396   3.37%  11,366
      endpoint bound           1,769  15.04%   9,597
      example's envelope       9,195  78.18%     402
      window's envelope           13   0.11%     389
      warp, abandoned early       35   0.30%     354
      warp, run to the end         1   0.01%     353
      overlap with a stroke      340   2.89%      13

      13 strokes in 2 sessions, 12,000 samples

      """
    expect run_command("{backhands} --threshold 0.3") == CommandResult { stdout }
    expect listing(run_command(backhands).stdout) == listing(stdout)
  })
}

test "an exhaustive search lists the same strokes" with scenarios {
  with_archive(() => {
    short = "{backhands} --length 0.3 --threshold 0.2"
    exhaustive = run_command("{short} --exhaustive").stdout
    expect listing(exhaustive) == listing(run_command(short).stdout)
    expect exhaustive.lines().any(
      line => line.words().list()[..min(3, line.words().count())] == ["endpoint", "bound", "0"]
    )
  })
}

// The example has 11 samples, and the band is rounded down.
test "a search lists the plain version's strokes for the options that it's given" with scenarios {
  set_time_limit(120s)
  (percent, band) = each((9, 0), (18, 1), (19, 2), (100, 11))
  samples = plain_simulator.session(1, 1, 6).flat_map(block => block.samples())
  expected = plain.strokes(plain.hits(samples, samples[2255..2266], band, 1100), 11)
  lines = expected.map(((start, distance)) => {
    time = "0:{((start + 5) / 100).zero_pad(2)}.{((start + 5) % 100).zero_pad(2)}"
    "      1  2021-01-04      {time}     {distance / 1000}.{(distance % 1000).zero_pad(3)}"
  })

  with_archive(() => {
    report = run_command("{backhands} --length 0.11 --band {percent} --threshold 1.1").stdout
    expect report.lines().filter(line => line.contains("2021-01-04")).join("\n") == lines.join("\n")
  })
}

test "an example matches itself exactly, up to either end of its session" with scenarios {
  with_archive(() => {
    for (example, time) in [("--at 0.6", "0:00.60"), ("--at 59.39 --length 1.21", "0:59.39")] {
      expect listing(run_command("search a --session 2 {example} --threshold 0").stdout)
        == "session  date               time  distance\n      2  2021-01-12      {time}     0.000"
    }
  })
}

test "a session's last window finds only itself at threshold 0" with scenarios {
  with_court(() => {
    stdout = """
      session  date               time  distance
            2  2021-01-11      0:59.84     0.000

      stage                  removed   share    left
      every window                            11,940
      motionless racket            0   0.00%  11,940
      endpoint bound               0   0.00%  11,940
      example's envelope           0   0.00%  11,940
      window's envelope            0   0.00%  11,940
      warp, abandoned early        0   0.00%  11,940
      warp, run to the end    11,939  99.99%       1
      overlap with a stroke        0   0.00%       1

      1 stroke in 2 sessions, 12,000 samples

      """
    arguments = "--session 2 --at 59.84 --length 0.31 --band 0 --threshold 0 --exhaustive"
    expect run_command("search court.rkt {arguments}") == CommandResult { stdout }
  })
}

test "the band may be as long as the example" with scenarios {
  with_court(() => {
    stdout = """
      session  date               time  distance
            1  2021-01-04      0:20.60     0.000
            1  2021-01-04      0:26.10     0.198
            1  2021-01-04      0:44.37     0.262
            1  2021-01-04      0:50.69     0.188
            2  2021-01-11      0:22.78     0.129
            2  2021-01-11      0:32.41     0.118
            2  2021-01-11      0:37.87     0.210

      stage                  removed   share    left
      every window                            11,920
      motionless racket            0   0.00%  11,920
      endpoint bound          11,313  94.91%     607
      example's envelope         134   1.12%     473
      window's envelope           21   0.18%     452
      warp, abandoned early      372   3.12%      80
      warp, run to the end         8   0.07%      72
      overlap with a stroke       65   0.55%       7

      7 strokes in 2 sessions, 12,000 samples

      """
    arguments = "--session 1 --at 0:20.60 --length 0.41 --band 100 --threshold 0.3"
    expect run_command("search court.rkt {arguments}") == CommandResult { stdout }
  })
}

const volleys = "search club.rkt --session 1 --at 0:20.77"

test "the default threshold finds all three of the club's volleys" with scenarios {
  with_club(() => {
    stdout = """
      session  date               time  distance
            1  2021-01-04      0:20.77     0.000
            3  2021-01-17      0:20.36     0.421
            3  2021-01-17      0:55.33     0.385

      stage                  removed   share    left
      every window                            17,643
      motionless racket        3,842  21.78%  13,801
      endpoint bound               0   0.00%  13,801
      example's envelope      13,268  75.20%     533
      window's envelope           22   0.12%     511
      warp, abandoned early      422   2.39%      89
      warp, run to the end         0   0.00%      89
      overlap with a stroke       86   0.49%       3

      3 strokes in 3 sessions, 18,000 samples

      """
    expect run_command(volleys) == CommandResult { stdout }
  })
}

test "a threshold that's given is used in place of the default" with scenarios {
  with_club(() => {
    stdout = """
      session  date               time  distance
            1  2021-01-04      0:20.77     0.000
            3  2021-01-17      0:55.33     0.385

      stage                  removed   share    left
      every window                            17,643
      motionless racket        3,842  21.78%  13,801
      endpoint bound             238   1.35%  13,563
      example's envelope      13,470  76.35%      93
      window's envelope            5   0.03%      88
      warp, abandoned early       28   0.16%      60
      warp, run to the end        16   0.09%      44
      overlap with a stroke       42   0.24%       2

      2 strokes in 3 sessions, 18,000 samples

      """
    expect run_command("{volleys} --threshold 0.4") == CommandResult { stdout }
  })
}

test "an exhaustive search has the same default threshold" with scenarios {
  with_club(() => {
    stdout = """
      session  date               time  distance
            1  2021-01-04      0:20.77     0.000
            3  2021-01-17      0:20.36     0.421
            3  2021-01-17      0:55.33     0.385

      stage                  removed   share    left
      every window                            17,643
      motionless racket        3,842  21.78%  13,801
      endpoint bound               0   0.00%  13,801
      example's envelope           0   0.00%  13,801
      window's envelope            0   0.00%  13,801
      warp, abandoned early        0   0.00%  13,801
      warp, run to the end    13,712  77.72%      89
      overlap with a stroke       86   0.49%       3

      3 strokes in 3 sessions, 18,000 samples

      """
    expect run_command("{volleys} --apart 0.1 --exhaustive") == CommandResult { stdout }
  })
}

test "an example that's missing or motionless is refused" with scenarios {
  with_archive(() => {
    no_session = "there's no such session, as the archive has 2 sessions"
    outside = "the example doesn't fit in its session, which runs from 0:00.00 to 1:00.00"
    motionless = "the racket is motionless in the example, so there's no stroke to look for"
    for (example, message) in [
      ("--session 0 --at 5", no_session),
      ("--session 3 --at 5", no_session),
      ("--session 1 --at 0.59", outside),
      ("--session 1 --at 59.41", outside),
      ("--session 1 --at 99999999:00", outside),
      ("--session 1 --at 58", motionless),
    ] {
      expect run_command("search a {example}") == refusal(2, message)
    }

    for option in ["--length 0.01", "--length 60.01", "--band 101", "--threshold 2.001"] {
      expect run_command("{backhands} {option}").exit_code == 2
    }
  })
}
