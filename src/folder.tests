import file_details
import system { FakeDisk }
import ./search { Request, Search, rank_figures }

with Fs, Disk, FileInfo, FileControl = FakeDisk.new(), Signals = sockets.FakeSignals.new()

type Pages = Int where 1 <= it <= 4

// Something that a teacher puts in the folder, under a name that a page could have.
data Keepsake { angle: Angle, number: Number, kind: Kind }
type Number = Int where 0 <= it <= 12
type Kind = file(List<u8>) | page_from(Angle, Pages) | folder | link

fn ranking_of(angle: Angle, count: Pages) -> Ranking {
  search = Search { count, angle, max_length: 5 }
  rank_figures(Request { search, min_width_mm: 5 }, _ => {})
}

fn Keepsake.put(self) {
  path: Path = "book/{page_name(@angle, @number)}"
  io.remove_tree(path)
  match @kind {
    :file(bytes) => io.save(path, bytes)
    :page_from(angle, number) => io.save(path, page.render(ranking_of(angle, 1).figures[0], number))
    :folder => io.make_folders(path)
    :link => file_details.make_symlink("elsewhere.svg", path)
  }
}

// It's a page that's under its own name, just as if a run had saved it.
fn Keepsake.is_page(self) -> Bool {
  @kind is :page_from(angle, number) and angle == @angle and number == @number
}

test "only the earlier run's pages go" (
  angle: Angle,
  earlier: Pages,
  later: Pages,
  keepsakes: List<Keepsake>,
) {
  io.make_folders("book")
  save_loose_pages("book", angle, ranking_of(angle, earlier))

  new_names = List.filled_by(later, index => page_name(angle, index + 1))
  var kept = Map<Text, system.Stat>()
  for keepsake in keepsakes {
    name = page_name(keepsake.angle, keepsake.number)
    if new_names.has(name) or kept.has(name) { continue }

    keepsake.put()
    if keepsake.is_page() and keepsake.angle == angle { continue }
    entry = io.list("book").first_where(entry => entry.name == name) else panic("it was put there")
    kept[name] = entry.stat
  }

  save_loose_pages("book", angle, ranking_of(angle, later))
  expect io.list_names("book") == (new_names + kept.keys()).sorted()
  for entry in io.list("book") {
    if kept.get(entry.name) is some(stat) { expect entry.stat == stat }
  }
}

// Standard error may fail too, so this looks at what's sent there, and not at what arrives.
test "whatever fails, just the pages that are gone are named" {
  io.make_folders("book")
  save_loose_pages("book", :quarter, ranking_of(:quarter, 4))
  earlier = io.list_names("book")

  shorter = ranking_of(:quarter, 1)
  simulate(() => {
    save_loose_pages("book", :quarter, shorter) catch _ {}
  })

  gone = earlier.filter(name => not io.exists("book/{name}"))
  expect Stderr.write.calls.map(call => call.args.bytes.utf8_lossy())
    == gone.map(name => "rosettes: removed {name}\n")
}
