// What a search for loose pages lists and saves.
import server/scenarios { CommandResult, read_file, run_command }
import ./harness { with_tool }
import ./page
import ./samples { figure_of }

test "it saves the richest figures, and lists them" with scenarios {
  with_tool(() => {
    expect run_command("90 3 --pages 2") == CommandResult {
      stdout: """
        rosette-90-01.svg  LLL x4  4 regions in 1 shape, richness 4
        rosette-90-02.svg  L x4  1 region in 1 shape, richness 1

        """,
      stderr: "length 1: 1 of 1 close\nlength 2: 1 of 2 close\nlength 3: 4 of 4 close\n",
    }

    expect read_file("book/rosette-90-01.svg") == page.render(figure_of(:quarter, "LLL"), 1)
    expect read_file("book/rosette-90-02.svg") == page.render(figure_of(:quarter, "L"), 2)
    expect read_file("book/rosette-90-03.svg") is none
  })
}

test "README.md's example prints what's shown there" with scenarios {
  set_time_limit(120s)
  with_tool(() => {
    ran = run_command("60 13 --pages 3")
    expect ran.exit_code == 0
    expect ran.stdout.lines() == [
      "rosette-60-01.svg  LLRRRRLRRRRRR x6  73 regions in 13 shapes, richness 949",
      "rosette-60-02.svg  LRLLLLLRRRRRL x6  73 regions in 12 shapes, richness 876",
      "rosette-60-03.svg  LRLLLLLLLLLLL x6  67 regions in 8 shapes, richness 536",
    ]
  })
}

test "with nothing to color it exits with 1, and keeps the earlier pages" with scenarios {
  with_tool(() => {
    expect run_command("90 1 --min-width 180").exit_code == 0
    expect run_command("90 1 --min-width {each(181, Int.max_value())}") == CommandResult {
      exit_code: 1,
      stderr: "length 1: 1 of 1 close\nrosettes: every figure has a region that's narrower than --min-width\n",
    }

    expect read_file("book/rosette-90-01.svg") is not none
  })
}
