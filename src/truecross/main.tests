// These tests run the real main on a simulated machine.
import server/scenarios { CommandResult, run_command, write_file }

const readings = """
  sample,m1,m2,m3,m4,m5,m6,m7,m8,m9,m10,m11,m12
  M,AA,AA,AA,AA,AA,CC,CC,CC,CC,CC,CC,CC
  F,GG,GG,GG,GG,GG,CC,CC,CC,CC,CC,CC,CC
  a,AG,GA,AG,AG,AG,CC,CC,CC,CC,CC,CC,CC
  b,AA,AA,AA,AA,AA,CC,CC,CC,CC,CC,CC,CC
  c,AG,AG,,,,CC,CC,CC,CC,CC,CC,CC
  d,AG,AG,AG,AG,AG,CT,CC,CC,CC,CC,CC,CC
  """

const samples = "sample,mother,father\na,M,F\nb,M,F\nc,M,F\nd,M,F\n"

fn with_tool(scene: fn()) {
  files = [("readings.csv", readings), ("samples.csv", samples)]
  scenarios.run(main, autostart: false, files: files.map(x => (x.0, x.1.bytes)), scene)
}

fn verdict_line(options: Str, sample: Str) -> Text {
  output = run_command("readings.csv samples.csv {options}").stdout
  output.lines().first_where(line => line.starts_with("{sample} ")) else panic("no such sample")
}

test "the report has a line for each sample" with scenarios {
  with_tool(() => {
    run = run_command("readings.csv samples.csv")
    expect run.exit_code == 0 and run.stderr == ""
    expect run.stdout.lines().map(line => line.words().list().join(" ")).join("\n") == """
      Samples: 6
      parent 2
      undecided 2
      true cross 1
      self-pollination 1

      Markers: 12 of 12 used

      Trays: no positions were given, so none was tested

      sample verdict read not mother not father not self not cross cross only self only notes
      M parent 12 true crosses among its seedlings: 1 of 4
      F parent 12 true crosses among its seedlings: 1 of 4
      a true cross 12 0/12 0/12 5/12 0/12 5/5 0/5
      b self-pollination 12 0/12 5/12 0/12 5/12 0/5 5/5
      c undecided 9 0/9 0/9 2/9 0/9 2/2 0/2 too few markers read in it and its parents; to settle it, run m3
      d undecided 12 0/12 0/12 6/12 1/12 5/5 0/5 too many mismatches to accept, too few to rule out; repeat m6
      """
  })
}

test "the samples can be printed as CSV" with scenarios {
  with_tool(() => {
    lines = run_command("readings.csv samples.csv --csv").stdout.lines().map(line => Text(line))
    expect lines.size == 7 and lines[0].starts_with("sample,verdict,markers_read,not_mother,")
    expect lines[1] == "M,parent,12,,,,,,,,,,,,,true crosses among its seedlings: 1 of 4"
    expect lines[3] == "a,true cross,12,0,12,0,12,5,12,0,12,5,5,0,5,"
  })
}

test "a sample's name can't run as a formula, or control the terminal" with scenarios {
  with_tool(() => {
    write_file("odd.csv", "sample,m1\n=1+1,AA\nx\u{1b}[2J,AA\n")
    write_file("none.csv", "sample,mother,father\n")
    expect run_command("odd.csv none.csv --csv").stdout.contains("'=1+1")
    expect not run_command("odd.csv none.csv").stdout.contains("\u{1b}")
  })
}

test "the thresholds can be set" with scenarios {
  with_tool(() => {
    expect verdict_line("--min-markers 13", "a").contains("undecided")
    expect verdict_line("--min-markers 9 --min-distinguishing 2", "c").contains("true cross")
    expect verdict_line("--error-allowance 8.33", "d").contains("undecided")
    expect verdict_line("--error-allowance 8.34", "d").contains("true cross")
    expect verdict_line("--min-samples 1", "d").contains("true cross")
    expect verdict_line("--min-samples 1 --max-marker-mismatches 34", "d").contains("undecided")
  })
}

test "the report says why a marker was dropped" with scenarios {
  with_tool(() => {
    write_file("failed.csv", readings.replace(",,,,", ",?,,,"))
    output = run_command("failed.csv samples.csv --min-samples 1 --max-marker-failures 16").stdout
    expect output.contains("""
      Markers: 10 of 12 used
        m3  dropped: failed in 1 of 6 samples
        m6  dropped: mismatched in 1 of 3 seedlings that otherwise fit
      """)
  })
}

test "the report says what each tray's test found" with scenarios {
  with_tool(() => {
    write_file(
      "trays.csv",
      """
        sample,mother,father,tray,well
        a,,,T1,A1
        F,M,a,T1,A2
        M,,,T2,A1
        """,
    )
    command = "readings.csv trays.csv --tray-size 1x2"
    expect run_command(command).stdout.contains("""
      Trays: 2 of size 1x2
        T1  no rotation found: with a half turn, 1 of 1 seedlings fit better and 0 worse
        T2  not tested: no seedling could be judged both ways
      """)

    output = run_command("{command} --min-samples 1 --min-explained-by-turn 100").stdout
    expect output.contains("T1  LOOKS ROTATED: with a half turn")
    expect output.contains("its tray looks rotated; these may be the readings of a\n")
  })
}

test "a quarter turn is named, and the share that it has to mend can be set" with scenarios {
  with_tool(() => {
    // A turn clockwise would mend p, and leave q, r and s as wrong as they are.
    write_file("one.csv", "sample,m1\nM,AA\nF,GG\nN,CC\np,TT\nq,AG\nr,TT\ns,TT\n")
    write_file(
      "square.csv",
      """
        sample,mother,father,tray,well
        p,M,F,T1,A1
        q,N,F,T1,A2
        r,N,F,T1,B1
        s,N,F,T1,B2
        """,
    )
    command = "one.csv square.csv --tray-size 2x2"
      + " --min-markers 1 --min-distinguishing 1 --min-samples 1 --min-explained-by-turn"
    found = "with a quarter turn clockwise, 1 of 4 seedlings fit better and 0 worse"
    expect run_command("{command} 25").stdout.contains("T1  LOOKS ROTATED: {found}")
    expect run_command("{command} 25.01").stdout.contains("T1  no rotation found: {found}")
  })
}

test "a threshold that's out of range is refused" with scenarios {
  option = each("--min-distinguishing 0", "--error-allowance 100.01", "--error-allowance=-1")
  with_tool(() => {
    refused = run_command("readings.csv samples.csv {option}")
    expect refused.exit_code == 2 and refused.stdout == ""
  })
}

test "damaged sheets are refused or reported on, and never crash the program" (
  in_readings: Bool,
  position: u16,
  new_byte: u8?,
) with scenarios {
  placed = "sample,mother,father,tray,well\nM,,,T,A1\nF,,,T,A2\na,M,F,T,B1\nb,M,F,T,B2\n"
  var damaged = copy (if in_readings { readings } else { placed }).bytes
  index = Int(position) % damaged.size
  if new_byte is some(byte) { damaged[index] = byte } else { damaged.truncate(index) }

  with_tool(() => {
    write_file("samples.csv", placed)
    write_file(if in_readings { "readings.csv" } else { "samples.csv" }, damaged)
    run = run_command("readings.csv samples.csv --tray-size 2x2")
    expect (run.exit_code, run.stdout.is_empty(), run.stderr.is_empty()) is (0, false, true)
      | (2, true, false)
  })
}

test "bad input is named, and nothing is reported" with scenarios {
  with_tool(() => {
    expect run_command("readings.csv lost.csv")
      == CommandResult { exit_code: 2, stderr: "truecross: lost.csv: no such file or folder\n" }
    expect run_command("readings.csv readings.csv") == CommandResult {
      exit_code: 2,
      stderr: "truecross: readings.csv: line 1: there's no column named mother\n",
    }
  })
}
