// The command line: its defaults, its help and its mistakes.
import server/scenarios { CommandResult, read_file, run_command }
import ./harness { follow, with_tool }

test "the defaults are 12 pages and 5 mm" with scenarios {
  set_time_limit(120s)
  with_tool(() => {
    CommandResult { exit_code, stdout: listing, .. } = run_command("60 9")
    expect exit_code == 0
    expect listing == """
      rosette-60-01.svg  LRLLLLL x6  31 regions in 6 shapes, richness 186
      rosette-60-02.svg  LLLLRRRRL x6  31 regions in 6 shapes, richness 186
      rosette-60-03.svg  LLLLRLLLR x6  25 regions in 5 shapes, richness 125
      rosette-60-04.svg  LLRLLLLLL x6  25 regions in 5 shapes, richness 125
      rosette-60-05.svg  LLRRLLLLL x6  25 regions in 5 shapes, richness 125
      rosette-60-06.svg  LRRLRRRRR x6  25 regions in 5 shapes, richness 125
      rosette-60-07.svg  LRRRLRRRR x6  25 regions in 5 shapes, richness 125
      rosette-60-08.svg  LRRRRRRRR x6  19 regions in 4 shapes, richness 76
      rosette-60-09.svg  LRLLLLLLL x6  18 regions in 3 shapes, richness 54
      rosette-60-10.svg  LLLRLLRL x3  10 regions in 4 shapes, richness 40
      rosette-60-11.svg  LLLLLLR x6  13 regions in 3 shapes, richness 39
      rosette-60-12.svg  LLLRRRL x6  13 regions in 3 shapes, richness 39

      """

    expect [4, 5, 6].filter(mm => run_command("60 9 --min-width {mm}").stdout == listing) == [5]
  })
}

test "the help has the cover line" with scenarios {
  with_tool(() => {
    expect run_command(each("--help", "plan --help")).stdout.contains("cover ANGLE TURNS")
  })
}

test "a wrong command line exits with 2, and names the mistake" with scenarios {
  with_tool(() => {
    for (arguments, mistake) in [
      ("45 3", "ANGLE must be 60, 90 or 120"),
      ("right 3", "ANGLE"),
      ("90", "MAX_LENGTH"),
      ("90 0", "MAX_LENGTH"),
      ("90 3 --pages 0", "--pages"),
      ("90 3 --min-width 0", "--min-width"),
      ("90 3 4", "too many arguments for ANGLE MAX_LENGTH: expected 2"),
      ("plan", "FILE"),
      ("plan missing.txt", "missing.txt"),
      ("plan notes.txt --pages 12", "--pages"),
      ("-n 3 plan notes.txt", "--pages"),
      ("plan notes.txt --min-width 0", "--min-width"),
    ] {
      ran = run_command(arguments)
      expect ran.exit_code == 2 and ran.stdout == ""
      expect ran.stderr.lines()[0].contains(mistake)
    }
  })
}

test "--pages is refused even with a good plan" with scenarios {
  with_tool(() => {
    ran = follow("title One\nchapter Ours\ndraw 90 L\n", "--pages 3")
    expect ran.exit_code == 2 and ran.stdout == ""
    expect ran.stderr.lines()[0].contains("--pages can't be used with a plan")
    expect read_file("book/book.html") is none
  })
}
