# Who Writes to Whom

This web page is for an alumni officer who has a class to write to before a reunion, and a few
volunteers to write the letters. It shares the class among them, so that people hear from someone
who knew them and nobody gets all the long-silent, who haven't been heard from since graduation.
Each writer gets a yearbook page to work from, with a reason beside every name. There's no server,
and the class is saved only in the browser.

## From a roster to the printed pages

Run `stet run` in this folder, and open http://127.0.0.1:8080. The page begins with an invented
class of 96, on which you can try anything.

1. Press *Paste in your own roster*, and paste these rows. Your own can come from a spreadsheet or
   a CSV file.

   ```
   Name,Letters,Silent,Staircase,Choir,Subject
   Ann,3,,A (1-3),,Law
   Bob,6,,B,Chapel,Law
   Cat,1,,C,Chapel,Art
   Dan,,yes,A (1-3),,Law
   Eve,,,A (1-3),,Art
   Fay,,,A (1-3),,Art
   ```

   Ann, Bob and Cat have offered to write three letters, six and one, and Dan is long-silent. The
   brackets hold years of study.
2. Type a title for the pages, and press *Use this roster*. The **Desk** then shows each writer's
   pile, with the long-silent in red, and a card of their names:
   - Ann writes to Dan, Eve and Fay, who were on her staircase from first to third year.
   - Bob writes to Ann, who read Law with him, and to Cat, who sang with him.
   - Cat writes to Bob.
3. Change what you like. Choose a name to pin it to a writer or to forbid a pair, or drag it to
   another writer's card. *Withdraw…* and *Share out afresh…* show who would move before they do.
4. Go to **Pages**, choose *Every page* and press *Print*, or press *Copy* for an email. Then press
   *Mark as handed out*, and you'll be told if a page changes later.
5. As the letters go out, tick *posted* beside each name on the desk, which counts them. **Class**
   lists everyone with their writer and whether the letter is posted, to search or download. To
   correct the class, edit its rows in **Roster**.

## The rules

### The brief's rules

The owner's brief, in SPEC.md, has four rules, and they come before all the others.

1. Every classmate has exactly one writer, or is shown as unplaced with a reason.
2. Nobody gets more letters than they offered to write, counting those that are posted.
3. Neither of a forbidden pair ever writes to the other.
4. Withdrawing a writer moves only that writer's names.

### Who writes to whom

Volunteers are classmates, so they get a letter too, but never from themselves. Nobody is unplaced
while a writer who may write to them has a letter to spare. If letters run short, they go by
*need*: the long-silent need one most, even if they volunteer, and other volunteers need one least.

The aims, in order, are to place as many as possible by need, to give each writer the same number
of the long-silent, to leave the fewest with a stranger, and to find the closest ties while
spreading the work.

Each shared year scores 5 points for a staircase or a boat, 3 for a house, a choir or a team, and 2
for a society or a subject. A tie with no years counts as one year, and a pair's ties count for at
most 40. For the long-silent, ties and strangers count double. A writer's *n*th letter costs
8 × *n* ÷ their offer, rounded down.

### Changes on the desk

A change moves few names, since pages may have been handed out. It does just what this table says,
and alters no other name, pin, posted mark, forbidden pair, withdrawal or offer. A *movable* name is
one that's neither pinned nor posted. A name that's passed on may be left unplaced.

| Change | What it does | Who else may move |
|-|-|-|
| Pin | It pins the classmate to the writer. It's refused only if the writer may not write to them, another has posted the letter, or the whole offer is pinned or posted to others. | One movable name of a full writer, and the unplaced, to the classmate's former writer |
| Unpin | It releases the pin. | Nobody |
| Forbid | It keeps the pair apart, and parts them even if they're pinned. It's refused only if one has posted to the other. | The unplaced, to one of the pair |
| Allow | It forgets the pair. | One of the pair who's unplaced, to the other |
| One more letter | It raises the offer by one, up to 1,000. Enlisting a classmate is the same. | The unplaced, to that writer |
| One letter fewer | It lowers the offer by one, unless that's the last letter or the whole offer is pinned or posted. | One movable name of a full writer |
| Mark as posted | It marks the name if it has a writer, or all of one writer's names. | Nobody |
| Unmark | It removes the mark. A withdrawn writer passes the name on, and it joins those that they'll come back to. | Nobody |
| Withdraw | It passes on all of the writer's unposted names, remembers them and releases all the writer's pins. | Nobody |
| Withdraw, with a successor | It does the same, and each name goes to the successor, unless they may not write to it or their offer ends up full. They keep their own names, and none of the new ones is pinned. | Nobody |
| Bring back | It returns the remembered names, except any that are now pinned, posted or forbidden. If the offer is too small, it returns those in most need. Other withdrawn writers still remember their names, apart from any that this returns. | The unplaced |
| Share out afresh | It matches everyone again, but keeps the pinned pairs and posted letters. | Any movable name |

- Sharing afresh prefers the present writers where it's otherwise a draw. After any other change, a
  writer may get one more long-silent name than is even, if that spares the classmate a stranger.
  There, a step from even weighs 6, and a stranger 5.
- A posted letter still counts toward its writer's share of the long-silent.
- A writer who comes back doesn't take a name that has gone back to one who withdrew before them.
- A dragged name is pinned to the writer on whose card it's let go. Anywhere else, it goes back.
- If a forbidden pair leaves someone unplaced, only their own dialog says so. Elsewhere their reason
  is "No writer who could take them has a letter to spare." A writer's page and the download never
  mention a pin or a forbidden pair, and the download gives no reason for the unplaced.

### Taking over from a writer

A withdrawal's dialog asks *Who takes over*, if there's another writer and a name to pass on. It
begins at *Share them out* each time, and the choice isn't remembered, so a letter that's unmarked
later is shared out.

The successor gets the names whatever their ties, and however many are long-silent. If they have
room for only some, they get those that best serve the aims, and the rest are shared out where
there's room. So choosing a successor never leaves more people unplaced, or more of the long-silent.

The dialog then says how many names they can take, and how many letters their offer is short. It
says that the rest are shared out only if they all get a writer, and never mentions a forbidden
pair.

### Who gives way

There are two rules for which movable name a full writer gives up.

**On the desk,** a pin or a lowered offer passes on the name that leaves the class best off. That
takes in the letter which a pin frees, since it may go to that name or to someone unplaced. In
order, it's the name that:

1. leaves the fewest unplaced, and then leaves out those in least need;
2. is like for like, which means long-silent if such a name is being pinned, and otherwise in touch;
3. leaves the fewest with a stranger;
4. keeps the most points of ties, without the cost of a writer's *n*th letter.

**In a corrected roster** that lowers an offer and keeps the present pairs, the writer keeps posted
letters first, then pins, and then the long-silent. If a name that's left over finds no other
writer, the one to give way is the movable name in least need. Of equals, it's one whom another
writer has room for, and then the one with the weakest tie.

### The writers' pages

A page lists the long-silent first, and asks the writer to begin with them. It marks the posted
letters, and leaves them out of that request.

*Mark as handed out* records the names and addresses of the pages on show, in place of any earlier
record. Printing and copying mark nothing. The desk and Pages then call a page changed just while
its names or addresses differ from the record, and *Changed pages* shows only those.

A changed page says who's new, who's no longer needed and who has a new address, on screen, in print
and when it's copied. It never says why, or who has a name now. An address that has been added or
erased counts as new. The record lasts through a withdrawal and return.

### Reading a roster

Only the Name column has to be there. Letters holds a volunteer's offer, Silent says yes or no, and
Address goes on the writer's page. Staircase, House, Boat, Choir, Team, Society and Subject make
ties. Any other column is reported and left out.

- Names of people or of groups are the same if they differ only in capitals, or in how a space, an
  apostrophe or an accent was typed. Namesakes need telling apart, or the roster is refused.
- A semicolon separates a cell's entries, and so does a comma outside brackets. Years belong only to
  the entry that they follow, so `Chess, Drama (2, 4)` is Chess throughout and Drama in two years.
- Name, Address and Subject keep their commas, so "Politics, Philosophy and Economics" is one
  subject. Between subjects, a comma separates only straight after a closing bracket. In a CSV file,
  any cell with a comma needs quotes.
- Under the headings for ties, these count as "no", whatever their capitals: "no", "no.", "n",
  "false", "0", "none", "nil", "null", "n/a", "#N/A", "na", "n.a.", "unknown", "not known", "tbc",
  "ditto", "#REF!", "✗", "☐", and a run of dashes, dots, queries or ditto marks.
- These name no group: "yes", "y", "true", "x", "1", and years alone. They make a tie under Boat and
  Choir, since a college has its boat club and its choir. Elsewhere they're left out, as is anything
  else with no letter or digit, such as "✔", and the summary says which headings have them.
- Years alone mean the same with or without brackets, so `1-3` is `(1-3)`. Without brackets, list
  them as `1 & 3`. A number such as `12`, `03` or `1887` is a name.
- As exceptions, a single letter or digit always names a staircase or a house, and a single digit
  under Boat or Choir isn't a year.
- A roster is refused if a cell has a tab inside it, though tabs around a cell's text are ignored.
  It's also refused if stray quotes would run its cells together.

### Correcting a roster

A corrected roster recognizes people by name, so a respelled classmate is a new one. It can keep the
present pairs or share out afresh.

- It keeps each forbidden pair and posted letter if both names remain, and each withdrawal if the
  writer still has an offer. It keeps as many pins as the offers allow. Its summary warns of any of
  these that would be lost, and of any offer that would change.
- If it has some of the present class but not all, the summary names the first ten who are missing,
  in the present order, and counts the rest. It lists forgotten posted letters in the same way. The
  roster can still be used.
- It's refused at the first line that gives a writer fewer Letters than the posted ones that it
  keeps.
- A writer's record of what was handed out is kept just if the roster still has their name.

### The title

A title that's typed is kept, even if the invented class is filled in afterward. Otherwise a roster
keeps the present title if it has someone from the present class, and is "Class reunion" if not.

Filling in the invented class offers its title. That, and the desk's notice that it's invented,
belong only to a roster in which more than half the people have its names. Any other is titled as if
there had been no invented class. So a real class that was saved with that title opens as "Class
reunion", unless it was typed.

### Saving

Every change is saved, with both kinds of mark, and can be undone. Edits in Roster aren't saved
until the roster is used, so the page asks before it replaces typed rows, and the browser asks
before it leaves.

A saved class opens with its pairs and ties as they were, and with no marks if it was saved before
there were any. Its cells are read by today's rules when its roster is next used, which needs no
edit.

## The limits

- Stet's pages are experimental, and this one has only been tried in Chromium.
- A class can have up to 1,000 people. Undo goes back 100 changes, until the page is reloaded.
- The download isn't a backup, and can't be read back as a roster.
- Nothing warns that a roster erases addresses or long-silent marks, or replaces a whole class that
  has only handed-out pages to lose.
- In a CSV file, stray quotes are caught only if they're ditto marks in different rows, so any other
  quote that's closed rows later swallows those rows. Under headings with tabs, a row with commas is
  one name.
- The roster that's in use is shown with commas, so to add rows from a spreadsheet, paste the whole
  of it again. If an old save has a tab in an address, its roster is refused until that's removed.
- A group's name with a comma in it is read as two entries, except under Subject.
- Any word that the rules don't list is taken for a group's name, so two people with "unsure" under
  Choir sang together. A "yes" doesn't tie with a named choir or boat.
- Only ' and ’ count as apostrophes, the Turkish ı and İ don't match I and i, and a zero-width space
  makes a different name.
- The aims are weights, which keep their order for 30 writers and 100 long-silent, or a dozen and
  300. Beyond that, a long chain of swaps could outweigh an earlier aim. With 600 long-silent, a
  contrived chain of 30 writers leaves one classmate with a stranger, so that 29 keep their closest
  friend.
- A raised offer goes to the unplaced first, so a successor may need more letters than the dialog
  says.
- An onlooker could infer a forbidden pair from an unplaced reason or a refused drag.
- During a drag, a gap opens in the nearest card, and a screen reader announces a drop there even if
  the name goes back.

## What is proved, and what is only tested

The proofs hold for every class and any series of changes. They don't rule out a crash or a hang,
and don't cover what's drawn, printed, copied or downloaded.

### Proved

**The brief's four rules are proved.** Everyone has one writer or is unplaced, no offer is exceeded,
no forbidden pair occurs, and a withdrawal moves only that writer's names. Each writer's list, and
the list of the unplaced, has just the right names, once each. Each of the unplaced is given the one
reason that fits, which blames a forbidden pair or mentions a spare letter only if there is one.

Of the desk, these are proved too:

- Nobody writes their own letter, or is unplaced while a writer could take them.
- Each change does what the table says, and no more. So none takes a posted letter from its writer
  until it's unmarked, or forgets a forbidden pair until it's allowed. A withdrawn writer has only
  posted letters.
- If a pin or a lowered offer costs someone their letter, none of the movable names that their
  writer keeps is in less need, or could go to a writer who still has room.
- An unplaced reason's usual wording never has "forbid" in it, and no view but the classmate's
  dialog can use the wording that does.
- Nothing alters the saved sharing but a change on the desk, a corrected roster, Undo or Redo. This
  relies on Stet's experimental model of pages.

Of the pages and the class list, these are proved:

- A page lists each name that it's given once, with the address and any posted mark, and the
  long-silent first.
- Marking pages as handed out records their present names and addresses, and alters no other record.
  A page is then up to date just if it has the same ones, and only a changed page has notes. The
  lists of who's new, no longer needed or at a new address have just the right names.
- The rows of the class list have everyone beside their writer, and say "yes" for just the posted.
  As they go into the download, they give no reason for the unplaced.

Of a roster that's accepted, whether it keeps the present pairs or not, these are proved:

- It has no namesakes, and the new class is just the people that were read. None of its cells has a
  tab inside it, and nobody is in a group with no name, except under Boat or Choir.
- If it has some of the present class but not all, there's a warning about just those who are
  missing.
- A forbidden pair stays forbidden if both names are still there, and has a warning if not.
- Nobody who had withdrawn is writing again under the same name. If that name is no longer a
  volunteer's, there's a warning.
- A posted letter stays posted between the same two names, or else there's a warning about it.
- A writer who's still there keeps their record of what was handed out, and nobody else who was
  there gains one, so long as the earlier class had no namesakes.
- The one step that drops the invented title from a real class drops no other, and none that was
  typed.

One rule is **checked at run time**. A saved class isn't read if it breaks an offer, a forbidden
pair or a withdrawal, has a posted letter with no writer, or leaves someone unplaced who could have
a writer.

### Only tested

- The quality of the matching is only tested, and so is any choice of name or writer that the table
  leaves open. That includes the brief's even spread and close ties, and who inherits or takes over
  a withdrawn writer's names. On generated classes of seven, the first sharing and each kind of
  change are compared with trying every sharing. Larger classes have only examples.
- That no other name would have been better to give way on the desk is tested by trying each in
  turn, on generated classes of 6 to 12 and on two of 1,000.
- Generated sessions test that a successor leaves no more unplaced than sharing out, and that
  writers who withdraw and come back, in any order, end up with their own names.
- Generated corrections test who gives way in a roster, and that it keeps every posted letter, pin,
  pair and remembered name that it can, warns of lost pins, invents no decision and is refused for
  too few Letters.
- The rest of reading and writing a roster is only tested. That includes that every row is read,
  which entries name no group, and which spellings count as the same name wherever a proof speaks
  of names.
- The wording of every reason, note, warning and refusal is only tested, as is that no page or
  download mentions a pin or a forbidden pair. So are finding and scoring ties, the desk's totals,
  which title a roster gets and when a class is called invented.
- All that the page draws and its controls do is only tested. That includes giving a page the right
  writer's names, doing what a preview showed, dragging, saving, Undo and a second tab. It also
  includes that each control asks for the right change, starts from the latest sharing and keeps the
  record of handed-out pages.

The sizes up to which the aims keep their order were worked out by hand. How many sheets the pages
print on, and the speed, were only **measured by hand**. In a class of 1,000 with 12 to 100 writers,
a mark takes about 0.1 s, or 0.25 s if all of them volunteer. A preview follows the choice of a
successor in 0.1 to 0.2 s.

## For the next programmer

    stet run --watch    # serves the page, and follows your edits
    stet prove          # proves the claims
    stet test           # runs the tests, some of them in Chromium
    stet release        # writes the site to site/dist

The rules are in site/src/rules, which has no vars or views. Begin with ledger.stet, which holds
the hard rules, and outcomes.stet, which says what each change has to do. Then changes.stet and
plan.stet make the changes, and matching.stet chooses the writers. Who gives way is in
passing_on.stet for the desk, and cutting_back.stet for a roster. A roster is read by roster.stet,
cells.stet and entries.stet, and revision.stet carries the decisions over to it.

The state is in reunion.stet, draft.stet and navigation.stet, and the views are in site/src/views.
The page tests are in site/src, and share helpers.tests and classes.tests.

The page uses Stet's look, data table, sortable board, code field, undo, uploads, avatars, icons,
dialogs, toasts, tabs, tooltips and shortcuts. It leaves out the combobox and menus for choosing a
writer, since the officer needs to compare all the writers at once, and each has two buttons. *Who
takes over* is a plain select, since the list is short, and its arrow keys then step through the
previews.
