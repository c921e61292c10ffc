// What a run does to its folder, even if the disk fails or another run is there too.
import server/scenarios { check_concurrent, read_file, run_command, write_file }
import ./harness { follow, messages_of, square_plan, with_tool }

// The names of the first few loose pages for 90 degrees.
fn page_names(count: Size) -> List<Text> {
  List.filled_by(count, index => "rosette-90-0{index + 1}.svg")
}

fn saved_pages() -> List<Text?> { page_names(3).map(name => read_file("book/{name}")) }

test "--out makes the folder that it names" with scenarios {
  with_tool(() => {
    expect run_command("120 1 --out class/spring").exit_code == 0
    expect read_file("class/spring/rosette-120-01.svg") is not none
  })
}

test "a folder is the same one however its path is spelled" with scenarios {
  with_tool(() => {
    out = each("a/.", "a/./.", "a/", "a/./", "./a/.", "a//.", "a/.//.")
    expect run_command("90 5 -n 5 --out {out}") == run_command("90 5 -n 5 --out plain")
    expect run_command("90 5 -n 2 --out {out}") == run_command("90 5 -n 2 --out plain")
    expect follow(square_plan, "--out {out}") == follow(square_plan, "--out plain")

    expect read_file("a/rosette-90-01.svg") is not none
    for name in page_names(5) + ["book.html"] {
      expect read_file("a/{name}") == read_file("plain/{name}")
    }
  })
}

test "a folder that can't be made exits with 3, before the search" with scenarios {
  with_tool(() => {
    ran = run_command("90 3 --out notes.txt")
    expect ran.exit_code == 3 and ran.stdout == ""
    expect ran.stderr.starts_with("rosettes: \"notes.txt\": ")
  })
}

test "a page that can't be saved exits with 3, and nothing is listed" with scenarios {
  with_tool(() => {
    write_file("book/rosette-90-02.svg/notes.txt", "a folder is in the page's way")
    ran = run_command("90 3")
    expect ran.exit_code == 3 and ran.stdout == ""
    expect ran.stderr.lines().last() == `rosettes: "book/rosette-90-02.svg": it's a folder`
  })
}

test "a full disk exits with 3, and keeps the earlier pages" with scenarios {
  with_tool(() => {
    expect run_command("90 3 --pages 3").exit_code == 0
    earlier = saved_pages()

    scenarios.set_disk_fault(:full)
    ran = run_command("90 5 --pages 2")
    expect ran.exit_code == 3 and ran.stdout == ""
    expect saved_pages() == earlier
  })
}

test "whatever stops a run, each page is whole, and another run mends the set" with scenarios {
  with_tool(() => {
    expect run_command("90 5 --pages 2").exit_code == 0
    wanted = saved_pages()
    expect run_command("90 3 --pages 3").exit_code == 0
    earlier = saved_pages()

    ran = simulate(() => run_command("90 5 --pages 2"))
    for index, saved in saved_pages() {
      expect saved == wanted[index] or (ran.exit_code != 0 and saved == earlier[index])
    }

    // The earlier run's last page only goes once the new pages are all there.
    expect saved_pages()[2] is not none or saved_pages() == wanted

    expect run_command("90 5 --pages 2").exit_code == 0
    expect saved_pages() == wanted
  })
}

test "two runs at once don't mix their pages" with scenarios {
  with_tool(() => check_concurrent("90 3 --pages 3", "90 5 --pages 2 {each("", "--out book/.")}"))
}

test "a shorter set of pages replaces a longer one, and leaves other files alone" with scenarios {
  with_tool(() => {
    others = ["rosette-60-03.svg", "rosette-90-3.svg", "rosette-90-03", "my-rosette-90-03.svg"]
    expect run_command("90 3 --pages 3").exit_code == 0
    for name in others { write_file("book/{name}", "mine") }

    ran = run_command("90 5 --pages 2")
    expect ran.exit_code == 0 and messages_of(ran) == ["rosettes: removed rosette-90-03.svg"]
    expect read_file("book/rosette-90-02.svg") is not none
    expect read_file("book/rosette-90-03.svg") is none
    for name in others { expect read_file("book/{name}") == "mine" }
  })
}

test "a page that was renamed to keep it outlasts the next run" with scenarios {
  with_tool(() => {
    expect run_command("90 5 --pages 1").exit_code == 0
    favorite = read_file("book/rosette-90-01.svg") else panic("the page wasn't saved")
    write_file("book/rosette-90-2026.svg", favorite)

    expect run_command("90 3 --pages 1").exit_code == 0
    expect read_file("book/rosette-90-2026.svg") == favorite
  })
}

test "each page that's removed is named, even one that was colored" with scenarios {
  with_tool(() => {
    expect run_command("90 5 -n 5").exit_code == 0
    fifth = read_file("book/rosette-90-05.svg") else panic("the page wasn't saved")
    write_file("book/rosette-90-05.svg", fifth.replace(`fill="none"`, `fill="red"`))

    ran = run_command("90 5 -n 2")
    expect ran.exit_code == 0 and ran.stdout.lines().size == 2
    expect read_file("book/rosette-90-05.svg") is none
    expect messages_of(ran) == [
      "rosettes: removed rosette-90-03.svg",
      "rosettes: removed rosette-90-04.svg",
      "rosettes: removed rosette-90-05.svg",
    ]

    expect messages_of(run_command("90 5 -n 2")) == []
  })
}

test "a page is named even if its removal can't be synced" with scenarios {
  with_tool(() => {
    expect run_command("90 5 -n 5").exit_code == 0
    scenarios.set_disk_fault(:error_after(each(0..10)), optional: true)
    messages = messages_of(run_command("90 1"))

    gone = page_names(5).filter(name => read_file("book/{name}") is none)
    expect messages.filter(line => line.starts_with("rosettes: removed "))
      == gone.map(name => "rosettes: removed {name}")
  })
}

// Part of a page, as it was saved before pages had a style.
const unstyled_page = """
  <svg xmlns="http://www.w3.org/2000/svg" width="210mm" height="279mm" viewBox="0 0 210 279" font-family="Helvetica, Arial, sans-serif" stroke-linejoin="round" stroke-linecap="round">
  <title>Rosette 2</title>
  <rect width="210" height="279" fill="white"/>
  <text x="15" y="20" font-size="8" font-weight="bold">Rosette 2</text>
  <text x="195" y="20" font-size="4" text-anchor="end">1 region in 1 shape</text>
  <polygon points="15.000,210.000 195.000,210.000 195.000,30.000 15.000,30.000" fill="none" stroke="black" stroke-width="0.6"/>
  <text x="70" y="223" font-size="5" font-weight="bold">Walking recipe</text>
  <text x="70" y="229" font-size="3.6">Start at the dot. Walk each number of steps, then turn 90° left or right.</text>
  <text x="70" y="234" font-size="3.6">Walk the whole list 4 times. A step in the big picture is 180.0 mm.</text>
  <text x="70" y="243" font-size="4.17" font-weight="bold" class="moves">1 left</text>
  </svg>
  """

test "a page that an earlier version saved is removed and named too" with scenarios {
  with_tool(() => {
    write_file("book/rosette-90-02.svg", unstyled_page)
    expect messages_of(run_command("90 1")) == ["rosettes: removed rosette-90-02.svg"]
    expect read_file("book/rosette-90-02.svg") is none
  })
}

test "a book that can't be saved exits with 3, unless the plan has a fault" with scenarios {
  with_tool(() => {
    ran = follow(square_plan, "--out notes.txt")
    expect ran.exit_code == 3 and ran.stdout == ""
    expect ran.stderr.starts_with("rosettes: \"notes.txt\": ")
    expect follow("{square_plan}best 1 90 1", "--out notes.txt").exit_code == 1
  })
}

test "on a full disk, a plan exits with 3 and keeps the earlier book" with scenarios {
  with_tool(() => {
    write_file("book/book.html", "earlier")
    write_file("plan.txt", square_plan)
    scenarios.set_disk_fault(:full)
    ran = run_command("plan plan.txt")
    expect ran.exit_code == 3 and ran.stdout == ""
    expect read_file("book/book.html") == "earlier"
  })
}

test "whatever stops a plan, book.html is the old one or the new one" with scenarios {
  set_time_limit(120s)
  with_tool(() => {
    write_file("book/book.html", "earlier")
    write_file("plan.txt", square_plan)
    scenarios.check_all_or_nothing("plan plan.txt")
  })
}

test "two plans at once leave one whole book" with scenarios {
  with_tool(() => {
    write_file("one.txt", square_plan)
    write_file("two.txt", "title Two\nchapter B\ndraw 60 L\n")
    check_concurrent("plan one.txt", "plan two.txt")
  })
}

test "a plan and loose pages leave each other's files alone" with scenarios {
  with_tool(() => {
    expect run_command("90 3 --pages 3").exit_code == 0
    loose = saved_pages()
    expect follow(square_plan).exit_code == 0
    expect saved_pages() == loose

    planned = read_file("book/book.html")
    expect run_command("90 3 --pages 1").exit_code == 0
    expect read_file("book/book.html") == planned
  })
}
