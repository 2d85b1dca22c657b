// What --apart does in `search` and `classify`. Its part in a damaged session is in damage.tests.
import server/scenarios { CommandResult, run_command, write_file }
import ../main { classify_club, notes, two_kinds, with_club, with_court }

test "--apart lists the closest hit, and counts those that it rules out as overlaps"
    with scenarios {
  with_club(() => {
    stdout = """
      session  date               time  distance
            1  2021-01-04      0:00.71     0.799
            1  2021-01-04      0:17.74     0.000
            1  2021-01-04      0:24.05     0.708
            2  2021-01-12      0:28.64     0.739
            2  2021-01-12      0:38.15     0.192
            2  2021-01-12      0:40.20     0.158
            2  2021-01-12      0:44.50     0.763
            2  2021-01-12      0:54.83     0.764
            2  2021-01-12      0:58.32     0.749
            3  2021-01-17      0:18.41     0.215
            3  2021-01-17      0:23.70     0.771
            3  2021-01-17      0:26.54     0.177
            3  2021-01-17      0:49.50     0.698
            3  2021-01-17      0:52.64     0.235

      stage                  removed   share    left
      every window                            17,913
      motionless racket        4,034  22.52%  13,879
      endpoint bound               1   0.01%  13,878
      example's envelope      12,573  70.19%   1,305
      window's envelope          594   3.32%     711
      warp, abandoned early      550   3.07%     161
      warp, run to the end        23   0.13%     138
      overlap with a stroke      124   0.69%      14

      14 strokes in 3 sessions, 18,000 samples

      """
    arguments = "--session 1 --at 0:17.74 --length 0.3 --threshold 0.8 --apart 1.5"
    expect run_command("search club.rkt {arguments}") == CommandResult { stdout }
  })
}

test "strokes that are exactly --apart apart are both listed" with scenarios {
  with_club(() => {
    stdout = """
      session  date               time  distance
            1  2021-01-04      0:08.67     0.000
            1  2021-01-04      0:11.65     0.217
            1  2021-01-04      0:14.43     0.191
            1  2021-01-04      0:26.72     0.198
            2  2021-01-12      0:08.32     0.111
            2  2021-01-12      0:11.74     0.189
            2  2021-01-12      0:13.99     0.215
            2  2021-01-12      0:26.38     0.198
            2  2021-01-12      0:32.01     0.188
            2  2021-01-12      0:34.82     0.220
            2  2021-01-12      0:51.42     0.236
            3  2021-01-17      0:09.95     0.166
            3  2021-01-17      0:12.20     0.158
            3  2021-01-17      0:15.50     0.218
            3  2021-01-17      0:58.39     0.189

      stage                  removed   share    left
      every window                            17,913
      motionless racket        4,034  22.52%  13,879
      endpoint bound          12,649  70.61%   1,230
      example's envelope       1,069   5.97%     161
      window's envelope           13   0.07%     148
      warp, abandoned early       15   0.08%     133
      warp, run to the end         5   0.03%     128
      overlap with a stroke      113   0.63%      15

      15 strokes in 3 sessions, 18,000 samples

      """
    arguments = "--session 1 --at 0:08.67 --length 0.3 --threshold 0.4 --apart 2.25"
    expect run_command("search club.rkt {arguments}") == CommandResult { stdout }
  })
}

test "a hundredth more rules one out, and a hit that it had ruled out is listed" with scenarios {
  with_club(() => {
    stdout = """
      session  date               time  distance
            1  2021-01-04      0:08.67     0.000
            1  2021-01-04      0:11.65     0.217
            1  2021-01-04      0:14.43     0.191
            1  2021-01-04      0:26.72     0.198
            2  2021-01-12      0:08.32     0.111
            2  2021-01-12      0:11.74     0.189
            2  2021-01-12      0:14.00     0.229
            2  2021-01-12      0:26.38     0.198
            2  2021-01-12      0:32.01     0.188
            2  2021-01-12      0:34.82     0.220
            2  2021-01-12      0:51.42     0.236
            3  2021-01-17      0:09.94     0.172
            3  2021-01-17      0:12.20     0.158
            3  2021-01-17      0:15.50     0.218
            3  2021-01-17      0:58.39     0.189

      stage                  removed   share    left
      every window                            17,913
      motionless racket        4,034  22.52%  13,879
      endpoint bound               0   0.00%  13,879
      example's envelope           0   0.00%  13,879
      window's envelope            0   0.00%  13,879
      warp, abandoned early        0   0.00%  13,879
      warp, run to the end    13,751  76.77%     128
      overlap with a stroke      113   0.63%      15

      15 strokes in 3 sessions, 18,000 samples

      """
    arguments = "--session 1 --at 0:08.67 --length 0.3 --threshold 0.4 --apart 2.26 --exhaustive"
    expect run_command("search club.rkt {arguments}") == CommandResult { stdout }
  })
}

const three_contacts =
  "forehand=1@0:08.67 backhand=1@0:17.74 slice=1@0:24.05 --length 0.3 --threshold 0.8"

test "--apart rules out hits whatever their names" with scenarios {
  with_club(() => {
    stdout = """
      session  date               time  distance  name
            1  2021-01-04      0:00.71     0.799  backhand
            1  2021-01-04      0:08.67     0.000  forehand
            1  2021-01-04      0:17.74     0.000  backhand
            1  2021-01-04      0:24.05     0.000  slice
            2  2021-01-12      0:08.32     0.111  forehand
            2  2021-01-12      0:13.99     0.215  forehand
            2  2021-01-12      0:28.64     0.178  slice
            2  2021-01-12      0:34.82     0.220  forehand
            2  2021-01-12      0:40.20     0.158  backhand
            2  2021-01-12      0:44.50     0.763  backhand
            2  2021-01-12      0:51.42     0.236  forehand
            2  2021-01-12      0:58.32     0.177  slice
            3  2021-01-17      0:12.20     0.158  forehand
            3  2021-01-17      0:18.41     0.215  backhand
            3  2021-01-17      0:26.54     0.177  backhand
            3  2021-01-17      0:49.50     0.159  slice
            3  2021-01-17      0:58.39     0.189  forehand

      forehand: 7 strokes
      backhand: 6 strokes
      slice: 4 strokes

      stage                  removed   share    left
      every window                            53,739
      motionless racket       12,102  22.52%  41,637
      endpoint bound              30   0.06%  41,607
      example's envelope      37,051  68.95%   4,556
      window's envelope        2,147   4.00%   2,409
      warp, abandoned early    1,817   3.38%     592
      warp, run to the end        87   0.16%     505
      overlap with a stroke      488   0.91%      17

      17 strokes in 3 sessions, 18,000 samples

      """
    arguments = "{three_contacts} --apart 4"
    expect classify_club(arguments) == CommandResult { stdout }
  })
}

test "at the loosest threshold, --apart alone thins out the hits" with scenarios {
  with_court(() => {
    stdout = """
      session  date               time  distance  name
            1  2021-01-04      0:09.00     0.000  volley
            1  2021-01-04      0:38.21     0.848  volley
            1  2021-01-04      0:56.65     0.890  volley
            2  2021-01-11      0:05.81     0.151  volley
            2  2021-01-11      0:30.25     0.000  serve
            2  2021-01-11      0:46.30     0.824  volley

      volley: 5 strokes
      serve: 1 stroke

      stage                  removed   share    left
      every window                            23,880
      motionless racket            0   0.00%  23,880
      endpoint bound               0   0.00%  23,880
      example's envelope           0   0.00%  23,880
      window's envelope            0   0.00%  23,880
      warp, abandoned early        0   0.00%  23,880
      warp, run to the end         0   0.00%  23,880
      overlap with a stroke   23,874  99.97%       6

      6 strokes in 2 sessions, 12,000 samples

      """
    arguments = "volley=1@9 serve=2@30.25 --length 0.31 --threshold 2 --apart 15"
    expect run_command("classify court.rkt {arguments}") == CommandResult { stdout }
  })
}

test "the session lines and the totals count the strokes that --apart leaves" with scenarios {
  with_club(() => {
    stdout = """
      session  date        strokes  median  closest         time  name
            1  2021-01-04        1   0.000    0.000      0:08.67  forehand
            1  2021-01-04        0       -        -            -  backhand
            1  2021-01-04        0       -        -            -  slice
            2  2021-01-12        1   0.111    0.111      0:08.32  forehand
            2  2021-01-12        0       -        -            -  backhand
            2  2021-01-12        0       -        -            -  slice
            3  2021-01-17        1   0.158    0.158      0:12.20  forehand
            3  2021-01-17        0       -        -            -  backhand
            3  2021-01-17        0       -        -            -  slice

      forehand: 3 strokes
      backhand: 0 strokes
      slice: 0 strokes

      stage                  removed   share    left
      every window                            53,739
      motionless racket       12,102  22.52%  41,637
      endpoint bound              30   0.06%  41,607
      example's envelope      37,051  68.95%   4,556
      window's envelope        2,147   4.00%   2,409
      warp, abandoned early    1,817   3.38%     592
      warp, run to the end        87   0.16%     505
      overlap with a stroke      502   0.93%       3

      3 strokes in 3 sessions, 18,000 samples

      """
    arguments = "{three_contacts} --apart 60 --by-session"
    expect classify_club(arguments) == CommandResult { stdout }
  })
}

test "an --apart that's no longer than the example changes nothing" with scenarios {
  command = each("search club.rkt --session 1 --at 17.74", "classify club.rkt {two_kinds}")
  with_club(() => {
    usual = run_command(command)
    expect usual.exit_code == 0
    for apart in ["0.02", "1.19", "1.2"] {
      expect run_command("{command} --apart {apart}") == usual
    }
  })
}

test "a bad --apart is refused by name, whatever the file holds" with scenarios {
  with_club(() => {
    write_file("notes.txt", notes)
    for file in ["club.rkt", "missing.rkt", "notes.txt"] {
      for command in [
        "search {file} --session 1 --at 0:08.67",
        "classify {file} forehand=1@0:08.67",
      ] {
        for value in [
          "60.01", "1.505", "0.01", "0", "-1", "0:02", "2s", "99999999999999999999", "",
        ] {
          ended = run_command("{command} --apart {value}")
          expect ended.exit_code == 2 and ended.stdout == "" and ended.stderr.contains("--apart")
        }
      }
    }
  })
}
