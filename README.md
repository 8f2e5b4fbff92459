# Shelving With Room to Grow

This page tells a librarian which shelves will fill first. You give it each subject's length and
yearly growth, place the bookcases on a floor plan, and draw the route that readers walk. It shelves
the subjects along that route in call number order, with the most room where growth is fastest. Then
it gives the year that each one runs out of room, and prints labels for the ends of the bookcases.

## Running it

You need Stet, and Node 22.15 or later. Run this in the project's folder, and open the address that
it prints.

    stet run --watch

To publish the page, run `stet release`, which writes it to site/dist. It needs no server of its own.

Your plan is kept in your browser. **Clearing the browser's data clears the plan,** even while it's
open, so keep a copy by choosing "Save to a file" from the Plan menu.

## An example

Your first visit opens a sample library, measured in the current year. The years below are those
that you see in 2027. The headline says "Art will run out of room first, in 2037", since Art's
tallest books keep all of it on the few tall shelves. Here is how to shelve those books apart.

1. Click Art in the list beside the floor plan. Change its length to 100, its growth to 3 and its
   tallest book to 11.
2. Under "Oversize books", enter 12 for the length, 0.4 for the growth and 14.5 for the height, and
   press "Save". The headline is now "12 ft of books have no shelf in 2027", because oversize books
   need a route of their own.
3. Choose "Draw oversize route". Beside "Take from the main route", click 8B, which is side B of
   bookcase 8.

The headline is now "Atlases will run out of room first, in 2039". The list shows that Art runs out
in 2043 and Oversize Art in 2074, and the totals show that all 795 ft are shelved. "End labels" has
the new label for 8B.

## Planning your own library

Choose "Start an empty plan" from the Plan menu, which is also where you give the room's size.

1. **Enter the subjects.** Each needs its call numbers, a name, its length in feet, the feet that it
   gains in a year, and its tallest book. You can also paste them from a spreadsheet.
2. **Place the bookcases.** Add one and drag it into place, or click it to change its bays and
   shelves. While it has the focus, the arrow keys move it, T turns it, F flips it, Enter goes to its
   measurements and Delete removes it.
3. **Draw the route.** Choose "Draw route", and drag through the bookcases' sides in walking order.
4. **Read the forecast.** Slide through thirty years, color the floor by the years left, or try
   another fill limit. Every shelf is drawn from the front, under the floor plan.
5. **Print** the end labels, and the table of subjects with their years.

That is all you need to begin. The rest of this file says [what is proved](#what-is-proved),
[what is only tested](#what-is-only-tested) and [what the limits are](#limits), and ends with
[the rules in detail](#the-rules-in-detail) and a guide to [the code](#the-code).

## What is proved

The proofs begin with the plan as the page holds it, and end with the figures that are worked out
from it, as far as a thousand years ahead. A *section* is one subject's run of shelves on one route,
and *overflow* is the books that have no shelf, which the page shows as in boxes.

These hold of every plan, for regular and oversize books alike.

- **Subjects stay in call number order** along each route. Call numbers under the same letters go by
  the value of their numbers, however long, so QA9 comes before QA76, and 641.59 before 641.6.
- **Shelved length plus overflow is exactly the collection,** and each subject, to a hundredth of a
  foot. A subject's length is what adding its growth a year at a time gives, and is never negative.
- **No shelf has books that are taller than its opening, or is filled past the limit.**
- **A section's year is the first in which some of its books don't fit.** If it has none, they always
  fit. It counts as out of room in just the years when it has overflow. The headline's year is the
  first in which any book has no shelf.
- **Each kind of books keeps to its own route,** and no side is on both. Changing one kind's figures
  never moves a book of the other, while the subjects stay in the same order.
- The list of sections leaves out none that ever has books, or that runs out.
- A label names just the subjects that have a shelf on its side, in order, though such a shelf may be
  empty. A regular label points to the first side that has a shelf for a subject's oversize books, or
  to nothing if there's none.
- Each shelf on a route is counted once, and no other is. The drawings are given each of those
  shelves, on its own side, with just the books that were put on it. Each bay's totals, and the
  subjects in each side's caption, agree with those.

These compare the page's way of dividing a route's shelves with every other way that keeps the
subjects' order, the heights and the limit, with one subject to a shelf.

- **Everything is shelved today, if any way can do it.** If none can, no subject could have less
  overflow unless another had more.
- **No way puts off the first overflow for longer than spacing by growth does, up to a century.**
- **Even spacing gives a first shelf, that's tall enough, to each growing subject with no books yet.**
  It goes without only if that would put more of some subject's present books in boxes, or take an
  earlier subject's first shelf.

These hold of what you enter, once it has been read.

- Adding, changing or removing a subject leaves all the others as they were. A change or a removal is
  refused as out of date just when the subject is no longer as its form showed it.
- When a route is redrawn, the other route loses just the sides that were drawn through.
- Bookcases stay inside the room, and no two share any floor.
- A height in centimeters is rounded up to a tenth of an inch, so it counts as fitting just the
  openings that the book really fits.
- Two call numbers that are the same but for odd spaces and characters with no width are filed
  alike, have the same two ends for a label, and get the same answer when they're checked as a range.

Working out the sections and filling the shelves are proved to finish without a panic, if memory
lasts. The other proofs cover a calculation that finishes, and that it does is only tested.

## What is only tested

**Getting your entries into the plan, saving it, and showing the figures on the screen are only
tested,** and so is every rule that isn't listed above.

| What | How it's tested |
|-|-|
| Filing by letters, case, cutters and prime marks, and finding where a range begins | 18,876 call numbers whose order is known, each written eight ways, and generated numbers of over 400 digits |
| The call numbers on a label | Generated plans, and every pair of 48 call numbers as a range |
| Which characters count as unseen, and that a blank call number or name is refused | Thirty characters, at every place in thirteen call numbers and nine pastes |
| Which subjects overflow, and that a new subject gets just one shelf and never changes that | Every way of dividing a few shelves among three subjects |
| How spare room is shared after the first overflow, and that books are spread evenly | Examples |
| Each route is shelved as if it were the only one, and saving a form keeps equal call numbers in order | Generated plans |
| The year that the advice gives for the other spacing, and who runs out then | Generated plans, with one route and with two |
| A paste gives the subjects that were meant, or is refused, and the CSV pastes back | Generated rows, with stray quotation marks, headings in any order, and feet in five notations |
| A height is read as it's written, or refused, and alike by the form and a paste | Every tenth of a centimeter and of an inch, and examples in English and French |
| A finger keeps any measurement that a mouse keeps, and a pinch never changes the plan | Three fields that are left in nine ways, and six gestures, with emulated touch |
| A plan opens as it was saved, isn't replaced without your say, and can be saved even if it's unreadable | Ten plans that are replaced in every way, and examples with a second tab and with full storage |
| The screen shows what it's given | Six scrambled plans, whose shelves, totals, years and labels are read back from the page |
| The forecast takes seconds | Ten plans of a thousand subjects |
| A redrawn route's order, whether readers can get to a side, the headline's words, a label's directions, the signs, the table and the controls | Mostly examples |

## Limits

- **The page has been tried only in Chromium,** and Stet's pages are experimental.
- **Large plans are slow.** On a floor of 9,000 shelves, a change takes about half a second with 100
  subjects, two seconds with 500, and seven with 1,000.
- **Volume numbers aren't understood.** All that follows the class number is filed as cutters are, so
  KF105 v.10 comes before KF105 v.2. Write v.02 instead.
- **An end such as PR or 641 is one call number,** and not its whole class. So a side that has PR and
  PR2750-3112 is labeled "PR – PR3112". Write the class as a range instead, such as PR1-9680.
- **Only a pointer can show one shelf's figures.** By the keys, read each subject's place and room in
  the table of subjects, and press Enter on a bookcase for its measurements.

These seven bugs are known, and haven't been fixed.

1. "Readers can't get to" can name the wrong side. If a route begins at a side that's walled in, the
   notice names the next stop instead. If that side comes later, the notice names both.
2. A side that's walled in gets no notice if it's alone on its route.
3. If the system cancels a touch on the fill limit's slider, the page goes on showing the new limit,
   while the headline and the saved plan keep the old one.
4. The advice can say to raise a fill limit that's already at 100%.
5. The advice can ask for taller openings when no shelf is being skipped, so they wouldn't help.
6. A full-width hyphen (U+FF0D), as in 500－599, doesn't make a range.
7. A paste drops the apostrophe from a name such as '90s music.

## The rules in detail

### Shelving

- A section begins on a fresh shelf, and its books are spread evenly along it. Readers go down each
  bay, and then on to the bay at its right.
- Sections stay put as the years pass, so what outgrows one is overflow even if its neighbor has room.
- Growth is the same number of feet each year, and is negative for a subject that's being weeded. If
  that one overflows today, its year is this year, but it's only red until its books fit again.
- A section's tallest book decides which shelves all of it can use, and may be just as tall as the
  opening. For clearance, add it to the height.
- Spacing by growth gives the growing subjects about the same years of room, as far as the tall
  shelves allow. It stops at a century's worth and leaves any other shelves spare, so past a century
  even spacing can last longer.
- Even spacing shares the spare room by length, after giving out first shelves. A subject that has no
  books and isn't growing gets none.
- If today's books don't all fit, the end of the collection overflows. But tall books overflow
  instead, where skipping ahead for them would leave more feet of other books unshelved. The total
  isn't always the least possible, since boxing a subject's last few books could free a shelf.
- Subjects that have the same call number aren't tried in another order.

### Oversize books

- A subject has all three oversize figures or none, and they're in addition to its regular ones.
- Both routes have the plan's one fill limit and spacing. Books never cross over, even to an empty
  shelf that's tall enough.
- Oversize books are a section of their own, which is listed after the regular sections and has its
  subject's color. If the subject's regular length and growth are both 0, that's its only section.
- The advice says which route is short, or both. It says to draw a route for books that have none,
  even if they're still to be bought.

### The floor plan and the labels

- A stroke that begins on a side that's on the route changes what comes next. A click adds a side, or
  leaves it out. "Start over" clears only the route that you're drawing.
- Putting a side on one route takes it off the other, and one Undo restores both. A side that's on
  neither is reported as missed, and that notice adds it to the main route.
- The main route is dotted and has round signs, and the oversize route is solid and has square ones.
- A sign stands where each section begins, but one that would cover an earlier sign is left out, as
  when two subjects begin in the same bay. The list of sections and the labels still name both.
- If you point at a subject in the list, or tab to it, the others fade. If you do both, the one that
  you reached last counts.
- A bookcase's measurement is taken when you press Enter or leave its field, by the keys, the mouse
  or a finger. Openings and bay widths are in inches alone.
- Once a second finger is down, anywhere on the page, no gesture changes the plan, and whatever the
  first was dragging goes back. Under "Arrange", a pinch on the bare floor zooms.
- A label gives the whole range of each subject on its side, since lengths can't tell which call
  number falls at the end of a bookcase. It runs from its first subject's first call number to the
  latest at which any of them ends, both in full, and names the sides where a subject continues.
- Oversize labels come last, say "Oversize", and go by the oversize route alone.

### Call numbers

Call numbers are filed by their letters, then their number, and then their cutters, which are read
as decimals. Case doesn't count, 020.50 is filed as 20.5, 641.5/945 as 641.5945, Ref. as REF, and
C15K47 as C15 K47. Any kind of space counts as a plain one, and a character with no width as nothing.

A subject has one call number, or a range such as 500-599. The ends of a range are joined by a
hyphen, a minus sign, or a dash from U+2010 to U+2015, such as an en or em dash. The second end may
be shortened in three ways. **Write any other end in full,** as in A-D, QA76-QB and FIC A-FIC D.

| An end that | Is read like this | So | Ends at |
|-|-|-|-|
| is only letters | It replaces the letters that finish the start, if a space or a dot sets them off | 920 A-Z, FIC A-D, PR6050.A-Z | 920 Z, FIC D, PR6050.Z |
| begins with a dot | It replaces the start from its last dot on, or is added to a start that has none | 641.5-.59, 641-.59 | 641.59 |
| begins with a digit | It keeps the start's leading letters | QA1-75, REF 000-999 | QA75, REF 999 |

The form and a paste refuse a call number or a name with nothing to see, a range that ends before it
begins, such as 930-99, a second dash, and a prefix that's joined on by one, such as REF-500. CD-ROM
can't be told from a range, so write it with a space. A saved plan that has such a call number still
opens, and the labels' screen points it out. One with nothing to see is filed first, and is left out
of its label's range.

### Heights

- A plain number is inches, from 1 to 60, whatever its column's heading says.
- Centimeters, such as "23 cm", are from 2.6 to 152.4, whole or with one decimal place. The space may
  be left out, case doesn't count, and a period may follow. Anything else, such as "230 mm" or
  "23 x 33 cm", is refused.
- Only the inches are kept and shown, at 2.54 cm to the inch. So 28 cm, which is 11.02 inches, becomes
  11.1, and skips an 11-inch opening.
- A height may have the digits of any script, direction marks, no-break spaces, and a decimal comma if
  your browser's language has one. A zero-width space gets it refused.

### Pasting, and the CSV

A paste gives every row, or is refused with a line's number and adds nothing. It adds to the subjects
that are there, even to equal ones, unless you tick "Replace".

- The first five columns go by position, whatever their headings say. They are the call numbers, the
  name, the feet, the feet a year and the tallest book.
- The first row is taken for headings if it has no digit in its first cell, and three different words
  for its figures. The dialog then says so, and quotes that cell.
- Oversize figures are read from later columns, in any order or case, that are headed "Oversize feet",
  "Oversize feet a year" and "Oversize tallest in inches", or "Oversize length", "Oversize growth" and
  "Oversize height". "Oversize where" and "Oversize runs out" are ignored. Any other heading that
  begins with "Oversize" is refused by name, and so is a figure that has two columns.
- A cell is blank if it has only spaces of any kind, and characters with no width.
- Each line is one row. A cell that begins with a quotation mark is refused unless it's closed before
  a tab or the line's end, so write out a ditto mark, and take any line break out of a cell. A mark
  inside a cell, as in `12" records`, is kept.
- If commas part the columns, put quotes around a name or number that has one, and give any column
  after the fifth a heading. A row with a comma in quotes needs a cell for every heading.
- Pasted feet have a decimal point and no unseen characters, though the form takes your language's
  decimal comma. They may have commas for thousands, unless the first digit is 0, as in 0,125. If your
  language has a decimal comma, three digits after a comma or a period are refused too, so write
  1.200 as 1200 or as 1.2.
- The downloaded CSV has one row for each subject, with the oversize columns if any subject needs
  them, and pastes back in any language. It has a space for any tab or line break in a name. If a
  saved plan has a subject that the form would refuse, its line is refused too.

### Keeping and replacing a plan

- The last 200 changes can be undone, until the page is reloaded or another tab changes the plan. A
  form can't be saved once another tab has changed what it shows.
- Before "Start an empty plan", "Open the sample" or "Open a file" replaces your plan, the page names
  it and asks. You can save it to a file and go on, go on without saving, or cancel, as Escape does.
  The file has the plan as it stands when you answer, with any change from another tab.
- Nothing is asked if the plan is the unchanged sample, has neither subjects nor bookcases, or is the
  same as the one being opened. A sample that's measured in another year counts as changed, even if
  it was only left over from that year.
- If the plan in the browser can't be read, the page says so. A plan that's open stays open, and
  otherwise the page shows the sample. The warning saves that text to a file, exactly as it was kept,
  and so does the Plan menu for as long as the browser has it. If there are several, the menu numbers
  them, with the latest last.

## The code

Run `stet test` for the tests, some of which need Chromium, and `stet prove` for the proofs. In the
code, one side of a bookcase is a *face*, and books are of the regular or the oversize *kind*. These
paths are under site/src.

- **rules/** has the rules, with no vars or views. Start at pour.stet, spacing.stet and forecast.stet,
  which have most of the claims. A forecast is for one route, and outlook.stet puts the two together.
  subject.stet says what may be saved and entered, spreadsheet/ has the paste and the CSV, and proofs/
  has the longer lemmas.
- **state/** has what the page remembers. Anything that a pointer drags goes through gesture.stet.
- **views/** draws it. Each file's tests are beside it, and page tests share the steps in steps.tests.

The page uses Stet's look, data table, sortable list, zoomable frame, undo history, file button,
icons, dialogs, menus, tabs, toasts, tooltips and shortcuts. It leaves three parts that might fit.

- **Panes** fill their parent, and this page scrolls, and becomes one column on a phone.
- **The data table's grid** edits rows that exist. Adding a subject needs a form anyway, and the same
  form opens from beside the floor plan.
- **Sortable's dragging helper** has a finger rest before it lifts anything, and a bookcase or a pen
  should follow at once.
