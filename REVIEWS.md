# Reviews

**Still open** are bugs 4, 6, 7 and 8 of the first review, and bugs 2, 3 and 5 of the second. The
other bugs have been fixed. A paste now reads or refuses any oversize heading, and the owner has
settled the other questions as the page behaves.

## 2027-01-08, at d6cd2bb

I ran the built page in Chromium, by mouse, keys and emulated touch, and in English, French and
German. I had no real phone or spreadsheet. The year is 2027.

**Tried, and found right.** On 250 random plans, with one route or two, I read every shelf back from
the page and checked the order, heights, limit, totals, years and best possible spacing against a
separate model. No proved rule failed. I also tried the edges of heights in the form and the paste,
the CSV with odd names, sorting, printing 205 subjects, drawing routes, Undo, replacing a plan and
getting it back, full storage, and files that are cut short or break a rule. A change took 5 seconds
with 1,000 subjects on 9,000 shelves, and 2 with 100 on 29,000. The slowest took 13, with 100
subjects that far outran the floor and could use only every other shelf.

### Bugs, worst first

1. **On a touch screen, an opening that's been typed is lost without a word.**
   - Input: in the sample, tap bookcase 7, change its second opening from 15 to 9, and then tap
     bookcase 3. Tapping the bare floor loses an entry too.
   - Right: the opening is 9 and Art runs out in 2031, as after Enter or Close. With a mouse,
     clicking another bookcase keeps the entry.
   - Seen: the opening is still 15, and Art runs out in 2037. So its 14.5-inch books stay on shelves
     that were just measured at 9.

2. **A paste can read feet a thousand times too large or too small.**
   - Input: paste `500⇥Science⇥64⇥0,125⇥11`, where ⇥ is a tab, in any of the three languages. Or
     give a length of `0,500`, or in a German browser `1.200`.
   - Right: the line is refused, as the form refuses each of those as a length. Nobody writes 125
     as 0,125, and in German 1.200 is twelve hundred.
   - Seen: Science grows 125 ft a year, and the dialog says only "1 subject, 64 ft in all." The
     lengths become 500 ft and 1.2 ft.

3. **A paste can drop a subject.**
   - Input: these rows, whose notes have ditto marks. Commas and a row of headings do the same.

         500⇥Science⇥10⇥1⇥10⇥measured in May
         510⇥Math⇥20⇥1⇥10⇥"
         520⇥Astronomy⇥30⇥1⇥10⇥"

   - Right: three subjects and 60 ft, or a refusal. README.md says that a paste gives the subjects
     that were meant, or is refused.
   - Seen: "2 subjects, 30 ft in all", with no error, and Astronomy is gone. Ditto marks for two
     names merge their rows, so that one call number gets the other's figures. A first row of
     `FIC⇥Fiction⇥unknown⇥TBD⇥n/a` vanishes too.

4. **"Readers can't get to" names the wrong side.**
   - Input: five one-sided bookcases of two 36-inch bays, placed in feet from the north-west corner.
     Facing south are 1 at (30, 0), 2 at (0, 0), 3 at (40, 0) and 4 at (0, 4). Facing east, 5 is at
     (6, 0). That walls in 2A, and nothing else.
   - Right: the notice names 2A alone, whatever the route's order.
   - Seen: with the route 2A, 1A, 3A, 4A, 5A, it says "Readers can't get to 1A", which is on open
     floor, and nothing of 2A. With 1A, 2A, 3A, 4A, 5A, it names "2A and 3A".

5. **An invisible character misfiles a subject.**
   - Input: add Math to the sample, by the form or a paste, with the call number 510 after a
     zero-width space (U+200B), as text that's copied from a web page can have.
   - Right: it's filed after 500, or refused, since subjects always stay in call number order.
   - Seen: it's shelved last, and the last label reads "913 – 510", with no warning.

6. **A touch that's interrupted leaves the page showing two fill limits.**
   - Input: with the limit at 35%, slide it to 45% by a finger, and have the system cancel the touch.
   - Right: the page goes back to 35%, or keeps 45%.
   - Seen: it shows 45%, while the headline and the saved plan are still for 35%.

7. **The advice says to raise a fill limit that's at 100%.**
   - Input: set the sample's limit to 100%, and paste `999⇥More⇥2000⇥0⇥9`.
   - Right: it advises only what can be done.
   - Seen: "Add a bookcase to the route, or raise the fill limit."

8. **A full-width hyphen (U+FF0D) doesn't make a range.**
   - Input: subjects at `500－599` and `600－699` that share a side.
   - Right: the label reads "500 – 699", since README.md says that any dash makes a range.
   - Seen: "500－599 – 600－699".

### For the owner to decide

These follow README.md or the dialog's hints, but could hurt. Shelves here hold 2.55 ft.

1. **Should a paste say which headings it ignores?** Under "Oversize length", "Oversize growth" and
   "Oversize height", which are the form's own words, all the oversize books are dropped with no
   warning. With "Feet a year" before "Feet", the two figures are swapped.
2. **Should a comma paste refuse more?** Under six headings that end with "Notes", the row
   `500,Science,1,200,2.6,11` is taken as 1 ft of 2.6-inch books that grow 200 ft a year.
3. **Should a shortened end that isn't understood be refused?** `E184.A1-Z9`, `FIC Mc-O'N` and
   `005.1-9` are taken, and their labels end at "Z9", "O'N" and "9".
4. **Should the overflow be the fewest feet?** Subjects of 2.6, 2.6, 2.6 and 2.55 ft on four shelves
   leave 5.15 ft in boxes, and two subjects with no shelf. A shelf each would leave 0.15 ft.
5. **May small subjects share a shelf?** Eight of 0.5 ft don't fit on seven shelves.
6. **Should equal call numbers be tried in another order?** Take 5 ft of 15-inch books and 15 ft of
   10-inch ones, both at 700, on six 11-inch shelves and then two of 15. If the tall ones were
   entered first, they're all in boxes. If second, everything fits.
7. **Should the advice name the tall subject that pushed another off the route?** Take 5 ft of
   15-inch books and then 5 ft of 10-inch ones, on 28 11-inch shelves and then two of 15. The second
   subject is in boxes, and the advice is to add a bookcase or raise the limit, with 28 shelves empty.

Volume numbers and ends such as PR are filed as README.md says, and the owner has settled those.

## 2027-01-08, a second look, at 26f3bb3

I looked where the review above didn't, in the built page in Chromium. Touch was emulated, and I had
no real phone, printer or spreadsheet. The code hasn't changed, so that review's bugs and questions
are still open. They aren't repeated here. The year is 2027, and ⇥ is a tab.

**Tried, and found right.** In about 2,300 random steps by mouse and keys, some in the middle of a
drag, nothing panicked. Every 15 steps the forecast matched a fresh tab's, and Undo and Redo went all
the way back and forward. I also tried double clicks, a bookcase's fields with entries that are
refused, the form in eight locales, about 80 sets of call numbers, the largest figures, two tabs,
blocked storage, files with a byte order mark or a repeated bookcase, and printing in dark mode. With
300 two-sided bookcases, a change took under a second, and adding them all to the route took two.

### Bugs, worst first

1. **Pinching to zoom changes the saved plan.**
   - Input: in the sample on a touch screen, choose "Draw oversize route". Put one finger in the
     aisle between bookcases 4 and 5, and a second between 6 and 7. Spread them until the second has
     crossed 7.
   - Right: the floor zooms, as the same pinch does under "Arrange". At the least, nothing changes.
   - Seen: it doesn't zoom, 7A and 7B go to the oversize route, and "50.8 ft of books have no shelf
     in 2027". Under "Draw route", pinching inward across 7 swaps 7A and 7B, and the headline stays
     the same, so it's easy to miss. Under "Arrange", a pinch that begins on bookcases 7 and 8 moves
     8 by four feet. Undo mends each, until the page is reloaded.

2. **The advice asks for taller openings when those wouldn't help.**
   - Input: a route of one 36-inch bay, with openings of 8, 11, 11 and 11, and the limit at 85%.
     Paste `100,Paperbacks,1,0,7`, `200,Religion,3,0,10` and `300,Law,3,0,10`.
   - Right: it advises more shelves or a higher limit. No shelf is skipped, and with every opening at
     60 inches, the same 0.45 ft are in boxes.
   - Seen: "Law will need 10-inch openings, and too few come at its place on the route", while the
     table has 0 under "Too low" for every subject.

3. **A side that's walled in gets no notice if it's alone on its route.**
   - Input: three one-sided bookcases of two 36-inch bays, placed in feet from the north-west corner.
     Facing south are 1 at (0, 0) and 2 at (0, 4). Facing east, 3 is at (6, 0). The main route is 2A,
     3A, and the oversize route is 1A. Give a subject some oversize books.
   - Right: "Readers can't get to 1A", since it's shut in on all four sides.
   - Seen: there's no notice, and the labels send readers to "oversize at 1A". In bug 4 above, the
     notice named the wrong side. Here there's none at all.

4. **A no-break space (U+00A0) beside a call number gives a wrong label, or a wrong total.** Text
   that's copied from a web page often has one, and so do a web table's blank cells.
   - Input: give the call numbers `920 A-Z` with one after them, in the form or a paste. Or paste
     `⇥Total⇥795⇥31⇥19` into the sample, with one in the first cell.
   - Right: as with a plain space, the label reads "920 A – 920 Z", and the row is refused for having
     no call number.
   - Seen: the label reads "920 A – Z". The row becomes a subject whose call number is blank, and the
     collection doubles to 1,590 ft. `FIC A-D` with one after it, and `QA1 – 75` with one on each side
     of the dash, are refused as ending before they begin.

5. **A paste drops the apostrophe from a name such as '90s music.**
   - Input: paste `781⇥'90s music⇥1⇥1⇥9`.
   - Right: the name is kept as it's written, as `'Tis` is.
   - Seen: the subject is "90s music".

### For the owner to decide

1. **Should an open page keep its plan when the browser's data is cleared?** I cleared the site's
   data through Chromium's debugging protocol, with a plan on the screen. The page turned into the
   sample within a second, with no message and nothing to undo, so the last copy was gone.
2. **Should a paste warn of subjects that are there already?** Pasting the sample's own CSV back,
   without ticking "Replace", says only "14 subjects, 795 ft in all", and leaves 28 subjects and
   1,590 ft. That's what a librarian would do after editing the sheet.
3. **Should a paste notice that names come before call numbers,** as they do in the page's own table?
   Under the headings "Subject" and "Call numbers", `Science⇥500-599⇥64⇥2.6⇥11` is taken with Science
   as its call number. The subjects are then shelved by name: Art, Computing, Science.
4. **Should the labels' screen warn of a subject that has no shelf?** Put 500-599, 700-779 and 800-899
   on one side, with the 700s too tall for it. The label reads "500 – 899", and nothing on that
   screen says that the 700s are all in boxes.
5. **Should the advice say that books still to be bought fit no shelf?** For 0 ft of 25-inch maps that
   grow 2 ft a year, on 11-inch shelves, it says that they run out in 2028 however the room is shared.
   It never mentions their height.
6. **Should the table show a whole range on the screen?** In a window 1,400 pixels wide, it cuts
   `REF 000-REF 999` to "REF 000-RE…", with room to spare. It prints in full.
