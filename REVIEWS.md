# Reviews

## 2027-01-08, second review, at aeae12d
**Two bugs found.** The second is slight.

### Bugs
1. **A loose page that's printed from a browser at 100% shrinks, so regions come out under the least width.**
   - **Input:** run `90 13 --min-width 10`, and print book/rosette-90-05.svg (LRRRLLRRRRR) from Chromium
     at 100%, with the default margins. README.md only says "Print the pages at 100% on A4 or US Letter".
     For US Letter, `chromium --headless --print-to-pdf=page.pdf book/rosette-90-05.svg` shows it.
   - **Right answer:** one sheet, with a figure of 180 mm whose smallest squares are 10 mm wide. NOTES.md
     gives that size, rule 4 promises room for the dot, and the page itself says that a step is 10.0 mm.
   - **What it did,** measured in the PDF, and with no warning:

     | Paper | Sheets | Figure | Smallest squares |
     |-|-|-|-|
     | A4 | 1 | 163.6 mm | 9.1 mm |
     | US Letter | 2, and the second is blank | 168.4 mm | 9.4 mm |

     Two other loose pages shrank by the same amounts. At the A4 size, 3 of that search's 12 pages
     fail the first test, and so do 11 of the 12 from a plain `120 17`. Loose pages printed properly
     with the margins set to none, and so did this figure in a plan's book.html with the default margins.
2. **Loose pages can't be saved in a folder whose path ends in `/.`.**
   - **Input:** `90 1 --out a/.`
   - **Right answer:** it saves a/rosette-90-01.svg, since that path names a folder that can be written.
     `--out .` and `--out a/./` work, and so does a plan with `--out a/.`.
   - **What it did:** it made the folder, saved nothing, and exited with 3, saying "the path or the
     operation is invalid".

### For the owner to decide
1. **Should a no-break or a Japanese space count as a space in a plan?** Today neither does, and
   pasted text can have them. A line that holds only U+00A0 looks blank, but exits with 2.
   `draw 90 L Mia` with U+00A0 or U+3000 before the name is told that its TURNS are wrong. A stray
   U+00A0 after `draw 90 LRR ` is taken for a NAME, so that figure's line in the contents has no name.

### What I tried
- **Printing** to PDF in Chromium, on A4 and US Letter, measuring the figures in the PDF. Besides the
  loose pages, I printed books of 3, 15 and 332 pages. Each took one sheet to a page, at full size. I
  had no printer, other browser or SVG viewer.
- **Longer searches,** against a separate model with its own flood fill, shapes and dot. The 12 pages
  matched at all three angles, at lengths 13, 17 and 20 with 5 mm, and at 13 with 10 mm. `120 17` made
  the same files on one core as on four.
- **About 140 command lines:** options in other orders and spellings, the largest numbers, odd names
  for the folder and the plan, and a folder or a pipe where a page should go.
- **Texts:** UTF-16, bare carriage returns, Unicode spaces, closing tags, Turkish and Vietnamese names,
  two chapters with one title, and book.html given as a plan.
- **Stopping a save of loose pages,** by SIGINT and SIGKILL. Every page was whole, and a new run gave the
  right book. Each stop left a hidden, unfinished page, which a shorter run didn't remove. Removing the
  folder during a search is reported as an error.
- **Time,** on four cores: the slowest search to length 20 that I tried was `120 20 --min-width 1`, at
  18 s. `90 17 -n 100000` saved 57,933 pages in 52 s, with 1.4 GB of memory.

## 2027-01-08, at feb36e9
**No bug found.**

### For the owner to decide
1. **Should a figure that's exactly wide enough be kept?** Today it can be lost, since its step is
   rounded down to a micron (as NOTES.md says), and only the dot has an allowance for rounding.
   - `120 13 --min-width 6` leaves out LLRRLRLLLRRRL, of richness 869, which would come second. At a
     full 180 mm it meets the first test with exactly 6 mm, and takes the dot. Rounded, it has 5.9998 mm.
     Nine more lists that beat the last page's 580 are lost in the same way.
   - `120 13 --min-width 10`, the width suggested for crayons, loses LRRLRRLLLLR (133) and LRLRRLLL
     (125), which would be second and fourth.
   - So a pupil's `draw 120 LRLRRLLL` at `--min-width 10` is refused as "narrower than --min-width".
2. **Should a shorter book delete a page that the teacher has edited?** I ran `90 5 -n 5`, colored
   rosette-90-05.svg in place, and ran `90 5 -n 2`. The colored page was removed without a word.
   NOTES.md says so, but README.md only says that earlier pages are replaced. A renamed copy stayed.
3. **Should right-to-left texts be supported?** Every text is set as part of a left-to-right line. With
   `chapter כיתה ד, שלום!`, or an Arabic NAME, Chromium puts the closing "!" at the right, before the
   first word. The words themselves are in order.

### What I tried
- **Searches,** against a separate model that finds regions by flood fill and places its own dot. It
  covered every list that starts with L, up to length 13 at 90 and 120 degrees and 11 at 60. Listings
  matched at 13 widths from 1 to 30 mm, and so did the whole ranking at 1, 5 and 10 mm. No figure there
  turned up at two angles, and up to length 16 none is an enlarged copy of another.
- **400 random plans,** with covers, and draws of up to 24 turns. The model agreed on the line of all 171
  refusals, and on the figures, listing and contents' page numbers of all 229 books. Each saved figure
  followed its recipe, unmirrored, and filled its square.
- **Odd plans:** a misplaced, repeated or unclosed cover, an empty file, a byte order mark, CRLF, bad
  UTF-8, control characters, the largest numbers, and a plan from a pipe. I looked at one book in Chromium,
  with markup, emoji, Hebrew, Arabic, Cyrillic and 40 Ws in its texts. I didn't print it, and had no
  other browser, and no font for Hindi or Thai.
- **Files:** a linked folder, plan, page and book.html, oddly named files among the pages, eight runs
  at once, and a save of book.html that was cut short. No link's target or earlier book.html was harmed.
- **Time,** on four cores: `60 20` took 8 s and `60 23` took 108 s. Ten `best 30 60 17` lines took 10 s,
  and that search alone took 0.9 s.
