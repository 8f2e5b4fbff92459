# Shelving With Room to Grow

A floor plan for a library. It pours the collection through the bookcases in call number order,
leaves the most room where growth is fastest, and tells you the year that each section runs out.
It runs in the browser, with no server. It's written in Stet, whose pages are experimental, and has
been tried only in Chromium.

    stet run --watch    # serves the page, and needs Node 22.15 or later
    stet test           # runs the tests, some of which need Chromium
    stet prove          # proves the claims
    stet release        # writes the site to site/dist

## Using it

The first visit opens a sample library. Press play to watch it fill. Then enter Art's tall books as
oversize, put 8B on the oversize route, and see how long Art lasts.

1. **Enter the subjects,** each with its call numbers, its length, its yearly growth and its tallest
   book, in inches or centimeters. You can also paste them from a spreadsheet.
2. **Place the bookcases.** Drag one to move it, or click it to change its bays and shelves. While
   it has the focus, the arrow keys move it, T turns it, F flips it, Enter goes to its measurements
   and Delete removes it. A measurement is taken when you press Enter or leave its field, by the keys,
   the mouse or a finger.
3. **Draw the route** by dragging through the bookcases' sides in walking order. A stroke that begins
   on a side that's on the route changes what comes next. A click adds a side, or leaves it out.
4. **Read the forecast.** Slide through thirty years, color the floor by the years left, and try
   another fill limit. Under the floor plan, every shelf is drawn from the front. Point at a subject
   in the list, or tab to it, and the others fade. If you do both, the one you reached last counts.
5. **Print** the end labels, and the table of subjects with their years.

On a touch screen, a touch changes nothing in the plan once a second finger is down, anywhere on the
page. Whatever the first was dragging goes back. Under "Arrange", a pinch on the bare floor zooms.

The plan is kept in the browser, and the last 200 changes can be undone until the page is reloaded or
another tab changes it. A form can't be saved once another tab has changed what it shows. The Plan
menu sizes the room, saves and opens files, and starts afresh. **Clearing the browser's data clears
the plan,** even while it's open, so save it to a file first.

Before "Start an empty plan", "Open the sample" or "Open a file" replaces your plan, the page names
it and asks: save it to a file and go on, go on without saving, or cancel, as Escape does. The file
has the plan as it stands when you answer, with any change from another tab. Nothing is asked if the
plan is the unchanged sample, has neither subjects nor bookcases, or is the same as the one being
opened. A sample that's measured in another year counts as changed, even if it was only left over
from that year.

If the plan in the browser can't be read, the page says so. A plan that's open stays open, and
otherwise the page shows the sample. The warning saves that text to a file, exactly as it was kept,
and so does the Plan menu for as long as the browser has it. If the browser has several, the menu
numbers them, with the latest last.

On a floor of 9,000 shelves, a change takes about half a second with 100 subjects, two seconds with
500, and seven with 1,000.

### Pasting

A paste gives every row, or is refused with a line's number and adds nothing.

- **The first five columns go by position,** whatever their headings say: call numbers, name, feet,
  feet a year, and the tallest book.
- **The first row is taken for headings** if it has no digit in its first cell, and three different
  words for its figures. The dialog then says so, and quotes that cell.
- **A paste adds to the subjects that are there,** even to equal ones, unless you tick "Replace".
- **Each line is one row, and quotation marks never reach past a tab or the end of a line.** A cell
  that begins with a mark is quoted, and the paste is refused unless it's closed by then. So write
  out a ditto mark, and take any line break out of a cell. A mark inside a cell, as in `12" records`,
  is kept.
- **If commas part the columns,** put quotes around a name or number that has one, and give any
  column after the fifth a heading. A row with a comma in quotes needs a cell for every heading.
- **A cell is blank** if it has only spaces of any kind, and characters with no width.
- **Feet have a decimal point,** and may have commas for thousands, unless the first digit is 0, as in
  0,125. If your browser's language has a decimal comma, three digits after a comma or a period are
  refused too, so write 1.200 as 1200 or as 1.2.
- **The downloaded CSV pastes back in any language.** It has a space for any tab or line break in a
  name. Only a saved plan can have a subject that the form would refuse, and its line is refused too.

### Heights in centimeters

Give a tallest book, regular or oversize, in inches or as the catalog has it, such as "23 cm". The
form and a paste take the same heights.

- **Centimeters** are from 2.6 to 152.4, whole or with one decimal place. The space before "cm" may
  be left out, case doesn't count, and a period may follow.
- **A plain number is inches,** from 1 to 60, whatever its column's heading says. One paste may mix
  the two. Anything else, such as "230 mm" or "23 x 33 cm", is refused.
- **Centimeters are rounded up** to a tenth of an inch, at 2.54 to the inch, so that no book is given
  a shelf that's too low. So 28 cm, which is 11.02 inches, becomes 11.1, and skips an 11-inch opening.
- **Only the inches are kept,** and the table, the advice, the CSV and the form show those. Openings
  and bay widths are entered in inches alone.
- A height may have the digits of any script, and a decimal comma if your browser's language has one.

### Oversize books

A subject's few tall books can be shelved apart, in a second run of call numbers.

- **Figures.** Give their length, growth and tallest book in the subject's form: all three, or none.
  They're in addition to its regular figures.
- **Two routes.** Choose "Draw oversize route", and draw it as you do the main one. On the floor
  plan, the main route is dotted and has round signs, and the oversize route is solid and has square
  ones. A side is on one route at most, so putting it on one takes it off the other, and one Undo
  restores both. "Start over" clears only the route that you're drawing. A side that's on neither is
  reported as missed, and that notice adds it to the main route.
- **Shelving.** Each route keeps every rule below, under the plan's one fill limit and spacing. Books
  never cross over, even to an empty shelf that's tall enough. What doesn't fit is overflow.
- **The forecast.** They're a section of their own, such as "Oversize Art", which is listed after the
  regular sections, has its subject's color, and runs out by itself. A subject that has oversize
  figures, and 0 for both its regular length and growth, is listed only as oversize. The totals, the
  headline and the advice take in both routes. The advice says which is short, or both, and says to
  draw a route for books that have none, even if they're still to be bought.
- **Labels.** Oversize labels come last, say "Oversize", and go by the oversize route alone. A regular
  label says where each of its subjects' oversize books begin, if they have a shelf.
- **Spreadsheets.** A paste reads the columns headed "Oversize feet", "Oversize feet a year" and
  "Oversize tallest in inches", or the form's "Oversize length", "Oversize growth" and "Oversize
  height", anywhere after the fifth, in any order or case. Three blank cells mean none. A row that has
  only some is refused, and so is a figure that has two columns. If any subject has oversize figures,
  the CSV adds those columns, and then "Oversize where" and "Oversize runs out", which a paste ignores.
  Any other heading that begins with "Oversize" is refused by name. The CSV keeps one row to a
  subject, so pasting it gives the same subjects.

### Writing a range

A subject has one call number, or a range such as 500-599. A range's end may be shortened in three
ways. **Write any other end in full,** since it's read as it's written, as in A-D, QA76-QB and
FIC A-FIC D.

| An end that | Is read like this | So | Ends at |
|-|-|-|-|
| is only letters | It replaces the letters that finish the start, if a space or a dot sets them off | 920 A-Z, FIC A-D, PR6050.A-Z | 920 Z, FIC D, PR6050.Z |
| begins with a dot | It replaces the start from its last dot on, or is added to a start that has none | 641.5-.59, 641-.59 | 641.59 |
| begins with a digit | It keeps the start's leading letters | QA1-75, REF 000-999 | QA75, REF 999 |

The form and the paste refuse a range that ends before it begins, such as 930-99, a second dash, and
a prefix that's joined on by one, such as REF-500. If a saved plan has one, the labels' screen says
so. CD-ROM can't be told from a range, so write it with a space.

Call numbers are filed by their letters, then their number, and then their cutters, which are read
as decimals. Case doesn't count, 020.50 is filed as 20.5, 641.5/945 as 641.5945, Ref. as REF, and
C15K47 as C15 K47. Any dash makes a range.

In a call number, any kind of space counts as a plain one, and a character with no width as nothing.
That goes for a saved plan too. If it has a call number with nothing else, that subject is filed
first and left out of its label's range, and the labels' screen names it.

### Limits

- **Volume numbers aren't understood,** since subjects are ranges and not single books. All that
  follows the class number is filed as cutters are, so KF105 v.10 comes before KF105 v.2. Write v.02
  instead.
- **An end such as PR or 641 is one call number,** and not its whole class. So a side that has PR and
  PR2750-3112 is labeled "PR – PR3112". Write the class as a range instead, such as PR1-9680.
- **Only a pointer can show one shelf's figures.** By the keys, read each subject's place and room in
  the table of subjects instead, and press Enter on a bookcase for its bays' width and its openings.

## The rules

The proofs begin with the plan as the page holds it, and end with the figures that are worked out
from it. **Getting your entries into the plan, and showing the figures on the screen, are only
tested.** REVIEWS.md lists cases where those have gone wrong, and says which are still open.

These are proved for every plan, as far as a thousand years ahead.

- **No shelf has both regular and oversize books,** since each kind keeps to its own route, and no
  side is on both.
- **Changing the figures of one kind never moves a book of the other,** while the subjects stay in
  the same order. That saving a form keeps the order of equal call numbers is only tested.
- **Shelved length plus overflow is exactly the collection,** oversize books included.
- **The headline's year is the first in which any book of either kind has no shelf.**
- The list of sections leaves out none that ever has books, or that runs out.
- A regular label points to the first side that has a shelf for its subject's oversize books, or to
  nothing if there's none.

These are proved of each route by itself, for its own kind of books. Where a rule compares ways of
dividing the shelves, it means those that keep the subjects' order, the heights and the limit, with
one subject to a shelf. Subjects that have the same call number aren't tried in another order.

- **Subjects stay in call number order** along the route. Of that order, it's proved that call
  numbers under the same letters go by the value of their numbers, however long. So QA9 comes before
  QA76, and 641.59 before 641.6. The rest is only tested: letters, cutters, case, prime marks, and
  where a range begins.
- **Each subject's shelved length plus its overflow is exactly its length,** to a hundredth of a
  foot. That length is what adding its growth a year at a time gives, and is never less than zero.
- **No shelf has books that are taller than its opening, or is filled past the limit.**
- **A section's year is the first in which some of its books don't fit on its shelves.** If it has
  no year, they always fit. It counts as out of room in just the years when it has books in boxes.
- **Everything is shelved today, if any way of dividing the shelves can do it.**
- **If today's books don't all fit, no subject could have fewer feet in boxes unless another had
  more.** The total may not be the least possible. Which subjects overflow is only tested, and so is
  that a new subject's first shelf never changes that.
- **No way of dividing the shelves puts off the first overflow for longer than spacing by growth
  does, up to a century.** Past that, even spacing can last longer.
- **Even spacing gives a first shelf, that's tall enough, to each growing subject with no books yet.**
  It goes without only if that would put more of some subject's present books in boxes, or take an
  earlier subject's first shelf.
- **A side that holds any of a subject's books names it on its label.** A label names just the
  subjects that have a shelf on its side, in order, though such a shelf may be empty. The call
  numbers on a label are only tested.
- The drawings have every shelf on the route, on its own side, with just the books that were poured
  onto it. Each bay's totals, and the subjects in each side's caption, agree with those.
- The shelves that are counted are just those on the route. None is missed, or counted twice.

These are proved of changes to a plan.

- When a route is redrawn, the other route loses just the sides that were drawn through. That the
  redrawn route gets those sides, in the order that you drew them, is only tested.
- Adding, changing or removing a subject leaves all the others as they were. A change or a removal is
  refused as out of date just when the subject is no longer as its form showed it.
- Bookcases stay inside the room, and no two share any floor. Whether readers can get to them is only
  tested.

This is proved of a height in centimeters, once its number has been read.

- **It's rounded up to a tenth of an inch,** so it counts as fitting just the openings that the book
  really fits.

This is proved of call numbers.

- **Two that are the same but for odd spaces and characters with no width are filed alike,** have the
  same two ends for a label, and get the same answer when they're checked as a range. Which characters
  those are, and that a blank call number is refused, are only tested.

Working out the sections and filling the shelves are proved to finish without a panic, if memory
lasts. The other proofs cover a calculation that finishes, and that it does is only tested.

### What's only tested

| What | How |
|-|-|
| Reading a call number's letters, prime marks and cutters, and finding where a range begins | Examples, and 18,876 call numbers whose order is known from their parts, each written eight ways. Generated numbers of over 400 digits, with prime marks and without |
| Who overflows when today's books don't all fit | Examples. For three subjects on six shelves, no other way of stopping tall books at low shelves leaves fewer feet over |
| A new subject gets just one shelf, the earliest come first, and each subject has the same feet in boxes as it would otherwise | Examples, and every division of up to 14 shelves among three subjects |
| How the spare room is shared, beyond putting off the first overflow, and that books are spread evenly | Examples |
| A label's range takes in both ends of every subject's range, and reaches no further | Generated plans, and every pair of 48 call numbers as a range |
| A paste gives the subjects that were meant, or is refused | Examples, and generated rows with tabs or commas. Quotation marks in every pair of names and notes of three rows, every three or four of nine oversize headings, and twenty first rows |
| Pasted feet are read as they were meant, or refused | 72 figures in up to five notations, with either decimal mark. Examples in English, French and German |
| Characters that can't be seen don't count in a call number, a heading or a blank cell | Thirty of them, at every place in thirteen call numbers and nine pastes. Examples in the form and in saved plans |
| A finger keeps any measurement that a mouse keeps | Three fields, each left in nine ways. Touch is emulated, here and in the next row |
| A pinch never changes the plan | Six gestures, each with a second finger in three places and at four moments |
| A height is read as it's written, or refused, and reads back unchanged from a form or the CSV | Every tenth of a centimeter up to 200, every tenth of an inch from 1 to 60, and examples |
| The form and a paste read a height alike | They share one reader. Examples go through both, in English and French |
| The CSV reads back as the same subjects, and the oversize columns are found in any order | Examples, and generated names, figures and orders |
| Each route is shelved just as if it were the only one, and lists just the subjects that it should | Generated plans |
| Plans from before there were oversize books keep their answers, labels and CSV | One saved plan |
| The forecast takes seconds | Ten plans of a thousand subjects |
| The year that the advice gives for the other spacing is the one that you see on switching to it, and so is who runs out if it says that's the same | Generated plans, with one route and with two |
| A plan that's been worked on is never replaced without your say | Ten plans that each have one change, replaced in all three ways with all three answers. Examples with a second tab, and with full storage |
| A plan that can't be read can be saved as it was | Five texts, through changes, reloads and full storage, and eleven that are kept at once |
| The screen shows what it's given | On six scrambled plans, two of them with both routes, the order, the lengths, the heights, the limit, the totals, the years and the labels' names are read back from the page. Scale and color have examples |
| The headline's words, a label's directions, the table, the walking line, the files and the controls | Mostly examples |

## Where the brief was silent

- A section is one subject's run of shelves on one route. It begins on a fresh shelf, and its books
  are spread evenly along it. Readers go down each bay, and then on to the bay at its right.
- Sections stay put as the years pass, so what outgrows one is overflow even if its neighbor has room.
- Growth is the same number of feet each year. It may be negative, for a subject that's being weeded.
  If that one overflows today, its year is this year, but it's only red until its books fit again.
- A section's tallest book decides which shelves all of it can use, and may be just as tall as the
  opening. For clearance, add it to the height.
- Spacing by growth gives the growing subjects about the same years of room, as far as the tall
  shelves allow. It stops at a century's worth, and leaves any other shelves spare.
- Even spacing shares the spare room by length. Before that, a growing subject of no length gets just
  one shelf, with the earlier call numbers first. One that isn't growing gets none.
- If today's books don't all fit, the end of the collection overflows. But tall books overflow
  instead, where skipping ahead for them would leave more feet of other books unshelved. That isn't
  always the fewest feet in boxes, since boxing the last few books of a subject could free a shelf.
- A label gives the whole range of each subject on its side, since lengths can't tell which call
  number falls at the end of a bookcase. It names the sides where the subject continues. It runs from
  the first call number of its first subject to the latest at which any of them ends, both in full.

## The code

site/src/rules has the rules, with no vars or views: start at pour.stet, spacing.stet and
forecast.stet, which has most of the claims above. A forecast is for one route, and outlook.stet puts
the two together. The longer lemmas are in site/src/rules/proofs. site/src/state has what the page
remembers, and site/src/views draws it. In the code, one side of a bookcase is a *face*, and books
are of the regular or the oversize *kind*.

The page uses Stet's look, data table, sortable list, zoomable frame, undo history, file button,
icons, dialogs, menus, tabs, toasts, tooltips and shortcuts. It leaves three parts that might fit:

- **Panes** fill their parent, and this page scrolls, and becomes one column on a phone.
- **The data table's grid** edits rows that exist. Adding a subject needs a form anyway, and the same
  form opens from beside the floor plan.
- **Sortable's dragging helper** has a finger rest before it lifts anything, and a bookcase or a pen
  should follow at once.
