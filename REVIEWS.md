# Reviews

## 2027-01-08, at feb36e9
**No bug found.**

### For the owner to decide
1. **Should a figure that's exactly wide enough be kept?** Today it can be lost, since its step is
   rounded down to a micron (as NOTES.md says), and only the dot has an allowance for rounding.
   - `120 13 --min-width 6` leaves out LLRRLRLLLRRRL, of richness 869, which would come second. At a
     full 180 mm it meets the first test with exactly 6 mm, and takes the dot. Rounded, it has 5.9998 mm.
     Nine more lists that beat the last page's 580 are lost in the same way.
   - `120 13 --min-width 10`, the width suggested for crayons, loses LRRLRRLLLLR (133) and LRLRRLLL
     (125), which would be second and fourth.
   - So a pupil's `draw 120 LRLRRLLL` at `--min-width 10` is refused as "narrower than --min-width".
2. **Should a shorter book delete a page that the teacher has edited?** I ran `90 5 -n 5`, colored
   rosette-90-05.svg in place, and ran `90 5 -n 2`. The colored page was removed without a word.
   NOTES.md says so, but README.md only says that earlier pages are replaced. A renamed copy stayed.
3. **Should right-to-left texts be supported?** Every text is set as part of a left-to-right line. With
   `chapter כיתה ד, שלום!`, or an Arabic NAME, Chromium puts the closing "!" at the right, before the
   first word. The words themselves are in order.

### What I tried
- **Searches,** against a separate model that finds regions by flood fill and places its own dot. It
  covered every list that starts with L, up to length 13 at 90 and 120 degrees and 11 at 60. Listings
  matched at 13 widths from 1 to 30 mm, and so did the whole ranking at 1, 5 and 10 mm. No figure there
  turned up at two angles, and up to length 16 none is an enlarged copy of another.
- **400 random plans,** with covers, and draws of up to 24 turns. The model agreed on the line of all 171
  refusals, and on the figures, listing and contents' page numbers of all 229 books. Each saved figure
  followed its recipe, unmirrored, and filled its square.
- **Odd plans:** a misplaced, repeated or unclosed cover, an empty file, a byte order mark, CRLF, bad
  UTF-8, control characters, the largest numbers, and a plan from a pipe. I looked at one book in Chromium,
  with markup, emoji, Hebrew, Arabic, Cyrillic and 40 Ws in its texts. I didn't print it, and had no
  other browser, and no font for Hindi or Thai.
- **Files:** a linked folder, plan, page and book.html, oddly named files among the pages, eight runs
  at once, and a save of book.html that was cut short. No link's target or earlier book.html was harmed.
- **Time,** on four cores: `60 20` took 8 s and `60 23` took 108 s. Ten `best 30 60 17` lines took 10 s,
  and that search alone took 0.9 s.
