// What `classify` lists and sums up, and which examples it refuses.
import server/scenarios { CommandResult, run_command }
import ../main { classify_club, listing, refusal, with_club }

test "classify lists each stroke once, under its closest example" with scenarios {
  with_club(() => {
    stdout = """
      session  date               time  distance  name
            1  2021-01-04      0:17.74     0.000  backhand
            1  2021-01-04      0:24.05     0.000  slice
            2  2021-01-12      0:28.61     0.203  slice
            2  2021-01-12      0:38.06     0.238  backhand
            2  2021-01-12      0:40.10     0.214  backhand
            2  2021-01-12      0:54.85     0.230  slice
            2  2021-01-12      0:58.31     0.236  slice
            3  2021-01-17      0:18.36     0.221  backhand
            3  2021-01-17      0:23.68     0.193  slice
            3  2021-01-17      0:26.44     0.255  backhand
            3  2021-01-17      0:49.53     0.240  slice
            3  2021-01-17      0:52.57     0.223  backhand

      backhand: 6 strokes
      slice: 6 strokes

      stage                  removed   share    left
      every window                            35,286
      motionless racket        7,684  21.78%  27,602
      endpoint bound               0   0.00%  27,602
      example's envelope      21,029  59.60%   6,573
      window's envelope        2,351   6.66%   4,222
      warp, abandoned early    3,508   9.94%     714
      warp, run to the end         1   0.00%     713
      overlap with a stroke      701   1.99%      12

      12 strokes in 3 sessions, 18,000 samples

      """
    arguments = "backhand=1@0:17.74 slice=1@0:24.05 --threshold 0.8"
    expect classify_club(arguments) == CommandResult { stdout }
  })
}

test "a tie goes to the example given first, and a name with no strokes has a total"
    with scenarios {
  with_club(() => {
    stdout = """
      session  date               time  distance  name
            1  2021-01-04      0:05.80     0.174  kick-2
            2  2021-01-12      0:05.78     0.000  kick-2
            2  2021-01-12      0:23.02     0.186  kick-2
            2  2021-01-12      0:48.17     0.153  kick-2
            3  2021-01-17      0:06.53     0.192  kick-2
            3  2021-01-17      0:46.75     0.177  kick-2

      kick-2: 6 strokes
      Flat: 0 strokes

      stage                  removed   share    left
      every window                            35,286
      motionless racket        7,684  21.78%  27,602
      endpoint bound               0   0.00%  27,602
      example's envelope           0   0.00%  27,602
      window's envelope            0   0.00%  27,602
      warp, abandoned early        0   0.00%  27,602
      warp, run to the end    27,228  77.16%     374
      overlap with a stroke      368   1.04%       6

      6 strokes in 3 sessions, 18,000 samples

      """
    arguments = "kick-2=2@5.78 Flat=2@0:05.78 --exhaustive"
    expect classify_club(arguments) == CommandResult { stdout }
  })
}

test "classify takes the options of a search" with scenarios {
  with_club(() => {
    stdout = """
      session  date               time  distance  name
            1  2021-01-04      0:20.69     0.250  volley
            3  2021-01-17      0:20.43     0.271  volley
            3  2021-01-17      0:55.22     0.000  volley

      volley: 3 strokes

      stage                  removed   share    left
      every window                            17,823
      motionless racket        3,956  22.20%  13,867
      endpoint bound              57   0.32%  13,810
      example's envelope      13,328  74.78%     482
      window's envelope           38   0.21%     444
      warp, abandoned early      361   2.03%      83
      warp, run to the end         1   0.01%      82
      overlap with a stroke       79   0.44%       3

      3 strokes in 3 sessions, 18,000 samples

      """
    arguments = "volley=3@0:55.22 --length 0.6 --band 20 --threshold 0.5"
    expect classify_club(arguments) == CommandResult { stdout }
  })
}

test "one example finds just what a search finds" with scenarios {
  options = each("", "--threshold 0", "--length 0.11 --band 19 --threshold 2")
  with_club(() => {
    (strokes, some(ending)) = run_command("search club.rkt --session 1 --at 17.74 {options}").stdout
        .cut_text("\n\n")
      else panic("the search ends with its stages")
    lines = strokes.lines()[1..].map(line => "{line}  b\n")
    total = if lines.size == 1 { "b: 1 stroke" } else { "b: {lines.size.with_commas()} strokes" }
    expect classify_club("b=1@17.74 {options}") == CommandResult {
      stdout: "{strokes.lines()[0]}  name\n{lines.join("")}\n{total}\n\n{ending}",
    }
  })
}

test "--by-session sums up each session and name, and examples may share a name" with scenarios {
  with_club(() => {
    stdout = """
      session  date        strokes  median  closest         time  name
            1  2021-01-04        1   0.000    0.000      0:05.90  serve
            1  2021-01-04        1   0.000    0.000      0:20.77  volley
            1  2021-01-04        4   0.171    0.156      0:11.54  forehand
            2  2021-01-12        3   0.172    0.166      0:23.08  serve
            2  2021-01-12        0       -        -            -  volley
            2  2021-01-12        7   0.155    0.000      0:11.74  forehand
            3  2021-01-17        2   0.186    0.186      0:06.57  serve
            3  2021-01-17        2   0.000    0.000      0:20.42  volley
            3  2021-01-17        4   0.170    0.169      0:12.14  forehand

      serve: 6 strokes
      volley: 3 strokes
      forehand: 15 strokes

      stage                  removed   share    left
      every window                            70,572
      motionless racket       15,368  21.78%  55,204
      endpoint bound               0   0.00%  55,204
      example's envelope      52,408  74.26%   2,796
      window's envelope          320   0.45%   2,476
      warp, abandoned early    1,595   2.26%     881
      warp, run to the end         1   0.00%     880
      overlap with a stroke      856   1.21%      24

      24 strokes in 3 sessions, 18,000 samples

      """
    arguments = "serve=1@0:05.90 volley=1@0:20.77 forehand=2@0:11.74 volley=3@0:20.42 --by-session"
    expect classify_club(arguments) == CommandResult { stdout }
  })
}

test "classify has the same default threshold" with scenarios {
  with_club(() => {
    stdout = """
      session  date        strokes  median  closest         time  name
            1  2021-01-04        1   0.418    0.418      0:20.69  volley
            1  2021-01-04        1   0.000    0.000      0:17.74  backhand
            2  2021-01-12        0       -        -            -  volley
            2  2021-01-12        2   0.214    0.214      0:40.10  backhand
            3  2021-01-17        2   0.000    0.000      0:20.42  volley
            3  2021-01-17        3   0.223    0.221      0:18.36  backhand

      volley: 3 strokes
      backhand: 6 strokes

      stage                  removed   share    left
      every window                            35,286
      motionless racket        7,684  21.78%  27,602
      endpoint bound               0   0.00%  27,602
      example's envelope      26,479  75.04%   1,123
      window's envelope          262   0.74%     861
      warp, abandoned early      566   1.60%     295
      warp, run to the end         2   0.01%     293
      overlap with a stroke      284   0.80%       9

      9 strokes in 3 sessions, 18,000 samples

      """
    expect classify_club("volley=3@0:20.42 backhand=1@0:17.74 --by-session")
      == CommandResult { stdout }
  })
}

// Works out a session's line for a name, as words, from the words of the list of strokes.
fn summed_up(strokes: [List<Text>], session: Str, date: Str, name: Str) -> Text {
  own = strokes.filter(row => row[0] == session and row[4] == name).sorted_by(row => row[3][..])
  closest = own.first() else return "{session} {date} 0 - - - {name}"
  "{session} {date} {own.size} {own[(own.size - 1) / 2][3]} {closest[3]} {closest[2]} {name}"
}

fn rows(report: Str) -> List<List<Text>> {
  listing(report).lines()[1..].map(line => line.words().map(word => copy word))
}

test "the session lines and the totals agree with the list of strokes" with scenarios {
  options = each("--threshold 0", "--threshold 0.8", "--length 0.02 --threshold 2")
  arguments = "b=1@17.74 a=1@24.05 b=2@11.74 B=1@17.74 {options}"
  with_club(() => {
    listed = classify_club(arguments).stdout
    summed = classify_club("{arguments} --by-session").stdout
    strokes = rows(listed)
    var expected = List<Text>(), totals = ""
    for (session, date) in [("1", "2021-01-04"), ("2", "2021-01-12"), ("3", "2021-01-17")] {
      for name in ["b", "a", "B"] { expected.push(summed_up(strokes, session, date, name)) }
    }

    for name in ["b", "a", "B"] {
      totals.add("{name}: {strokes.count(row => row[4] == name).with_noun("stroke", "strokes")}\n")
    }

    expect rows(summed).map(row => row.join(" ")) == expected
    expect listed.contains("\n\n{totals}\n")
    expect summed.cut_text("\n\n").1 == listed.cut_text("\n\n").1
  })
}

test "classify takes 1 to 20 examples, whatever the file holds" with scenarios {
  with_club(() => {
    wrong_count = refusal(2, "classify takes 1 to 20 examples, such as backhand=1@0:22.60")
    twenty = List.filled_by(20, at => "n{at}=1@5.90").join(" ")
    for file in ["club.rkt", "missing.rkt"] {
      expect run_command("classify {file}") == wrong_count
      expect run_command("classify {file} --by-session") == wrong_count
      expect run_command("classify {file} {twenty} more=1@5.90") == wrong_count
    }

    expect classify_club(twenty).stdout.contains("\nn18: 0 strokes\nn19: 0 strokes\n\n")
  })
}

test "a malformed example is quoted, whatever the file holds" with scenarios {
  with_club(() => {
    form = "an example must be NAME=SESSION@TIME, such as backhand=1@0:22.60, with a name of 1 to "
      + "20 ASCII letters, digits and hyphens that begins with a letter"
    for text in ["2nd=1@0:08.67", "-kick=1@5", "--kick=1@5", "kick", "kick=1@1:60"] {
      expected = refusal(2, "\"{text}\": {form}")
      expect run_command("classify missing.rkt serve=1@0:05.90 {text}") == expected
      expect classify_club("lob=4@0:10 {text} 3rd=1@5") == expected
    }

    expect run_command("classify missing.rkt serve=1@0:05.90")
      == refusal(1, "\"missing.rkt\": no such file or folder")
  })
}

test "the first example that can't be used is refused, as a search refuses it" with scenarios {
  with_club(() => {
    no_session = "there's no such session, as the archive has 3 sessions"
    outside = "the example doesn't fit in its session, which runs from 0:00.00 to 1:00.00"
    motionless = "the racket is motionless in the example, so there's no stroke to look for"
    for (examples, message) in [
      ("serve=1@0:05.90 bench=1@0:50 lob=4@0:10", "\"bench=1@0:50\": {motionless}"),
      ("serve=1@0:05.90 lob=4@0:10 bench=1@0:50", "\"lob=4@0:10\": {no_session}"),
      ("lob=-1@10", "\"lob=-1@10\": {no_session}"),
      ("serve=1@0:05.90 late=3@0:59.41 --by-session", "\"late=3@0:59.41\": {outside}"),
    ] {
      expect classify_club(examples) == refusal(2, message)
    }
  })
}
