# Who Writes to Whom

A web page that shares a reunion class among volunteer letter writers, so that people hear from
someone who knew them and nobody gets all the long-lost classmates. It has no server, and the class
is saved only in the browser. It's written in Stet, whose pages are experimental, and has only been
tried in Chromium.

    stet run --watch    # serves it at http://127.0.0.1:8080
    stet prove          # proves the claims
    stet test           # runs the tests, some of them in Chromium
    stet release        # writes the site to site/dist

## Using it

It opens with an invented class of 96 and a dozen writers. Its title, and the desk's notice that it's
invented, belong only to a roster in which more than half the people have its names. Any other is
titled as if there had been no invented class: it keeps the present title if it has someone from the
present class, and is otherwise "Class reunion". A title that's typed is kept, even if the invented
class is filled in afterward. A real class that was saved with the invented title opens as "Class
reunion", unless that title is typed again.

- **Desk** shows each writer's pile, with the long-silent in red. Choose a name to pin or forbid a
  pair, or drag it to another writer's card to pin it there. A name that's let go anywhere else goes
  back, even though a gap has opened in the nearest card. *Withdraw…* shows who would inherit the
  letters before anything changes, and lets one writer take them over. Undo goes back up to 100
  changes, until the page is reloaded.
- **Pages** has each writer's yearbook page, with a reason beside every name, to print or to copy.
- **Class** lists everyone, to search or download.
- **Roster** takes up to 1,000 rows from a spreadsheet or a CSV file. Edits aren't saved until the
  roster is used, so the page asks before it replaces typed rows, and the browser before it leaves.

      Name,Letters,Silent,Staircase,Choir,Address
      Ann Lee,8,,B (1); D (2-3),Chapel Choir (1),
      Bob Roy,,yes,D (2),,1 Mill Lane

  *Letters* is a volunteer's offer, and the brackets hold years of study. The other columns that
  make ties are House, Boat, Team, Society and Subject. Any others are reported and left out.

  Under all seven, these count as "no" and make no tie, whatever their capitals: "no", "no.", "n",
  "false", "0", "none", "nil", "null", "n/a", "#N/A", "na", "n.a.", "unknown", "not known", "tbc",
  "ditto", "#REF!", "✗", "☐", and a run of dashes, dots, queries or ditto marks.

  Under Staircase, House, Team, Society and Subject, nor does an entry that names no group: "yes",
  "y", "true", "x", "1", anything else with no letter or digit, such as "✔", or years alone. A single
  letter or digit does name a staircase or a house. The summary says which headings have such
  entries, and they're left out once the roster is used. Under Boat and Choir they make a tie, since
  a college has its boat club and its choir. **The limit is that any other word is taken for a
  group's name,** so two people with "unsure" under Choir sang together.

  Years alone mean the same with or without brackets, so `1-3` is `(1-3)`. But a single digit under
  Staircase, House, Boat or Choir isn't a year, and nor is a number such as `12`, `03` or `1887`.
  Without brackets, list years as `1 & 3`, since a comma would separate two entries.

  Under Staircase, House, Boat, Choir, Team and Society, a comma outside brackets separates entries
  just as a semicolon does. Years belong only to the entry that they follow, and a comma inside
  brackets lists years, so `Chess, Drama (2, 4)` is Chess throughout and Drama in two years. The
  limit is that a name with a comma in it is read as two entries, so leave its comma out. Name,
  Address and Subject keep their commas, so "Politics, Philosophy and Economics" is one subject.
  Subjects are separated by a semicolon, or by a comma straight after a closing bracket. In a CSV
  file, any cell with a comma needs quotes.

  A roster is refused if a cell has a tab inside it, whatever separates its columns. The roster
  that's in use is shown with commas, so to add rows from a spreadsheet, paste the whole of it again.
  Tabs around a cell's text are ignored. It's also refused if stray quotes would run its cells
  together, though in a CSV file that can only be told of ditto marks in different rows.

## Taking over from a writer

The dialog that *Withdraw…* opens asks *Who takes over*, if there's another writer and a name to pass
on. It begins at *Share them out* each time. Choose a writer, and the names that the withdrawal
passes on go to them, whatever their ties and however many are long-silent.

- The names aren't pinned. Like any that were inherited, they may move again, and they return if the
  writer comes back. The choice isn't remembered, so a letter that's unmarked later is shared out.
- **The brief's rules come first.** The chosen writer never gets more letters than they offered,
  their own letter, or a name that they're kept apart from. Their offer isn't raised, and none of
  their own names gives way. They take as many as they can, and the dialog says how many. The rest
  are shared out where there's room, and it says so only if they all get a writer. It says how many
  letters their offer is short, but never mentions a forbidden pair.
- If they have room for only some, they get those that leave the class best off, by the aims under
  "How it chooses". So choosing a writer never leaves more people unplaced, or more of the
  long-silent, than sharing the names out would.

## Posted letters

On the desk, tick *posted* beside a name, or mark all of a writer's at once. Marking moves nobody
and leaves pins alone. The desk counts the posted letters, and the class list and its download have
a Posted column. A writer's page marks those names, and leaves them out of "Please begin with".

- A posted letter stays with its writer until it's unmarked or undone, or a roster that warned of it
  is used. It counts toward their offer and their long-silent, and never gives way.
- Pinning it to another writer is refused, and so is forbidding that pair, from either side. A
  writer whose whole offer is pinned or posted can't take another's name, or one letter fewer.
- A withdrawn writer keeps their posted letters, though not the pins on them. One that's then
  unmarked is passed on like the rest, and returns if they do. A writer who comes back doesn't get a
  name that someone else has posted.
- A corrected roster keeps a posted letter if both names remain, ahead of any pin. Otherwise its
  summary names the first ten whose letters would be forgotten, and counts the rest. It's refused at
  the first line that gives a writer fewer Letters than the posted ones that it keeps.

## Handed-out pages

In Pages, *Mark as handed out* remembers the names and addresses of the pages on show, in place of
any earlier record. Printing and copying mark nothing.

- The desk and Pages show each page as not handed out, up to date or changed. It's changed just
  while its names or addresses differ from those handed out. *Changed pages* shows only those.
- A changed page says who's new, who's no longer needed and who has a new address, on screen, in
  print and when copied. It never says why, or who has a name now. An address that has been added or
  erased counts as new.
- The record lasts through a withdrawal and return, and through a corrected roster that still has
  the writer's name. If a roster drops or respells the writer, their record goes too. A respelled
  classmate is new, and their old spelling is no longer needed, but a change of capitals isn't a
  respelling.

Both kinds of mark are saved with the class, and Undo covers them. A class that was saved before
there were marks opens with neither.

## How it chooses

The aims, in order, are to place as many as possible (the long-silent first), to give each writer
the same number of the long-silent, to leave the fewest with a stranger, and to find the closest
ties while spreading the work. Each shared year scores 5 for a staircase or a boat, 3 for a house,
a choir or a team, and 2 for a society or a subject. A tie with no years counts as one year. For
the long-silent, ties and strangers count double. A pair's ties count for at most 40 points, and a
writer's *n*th letter costs 8 × *n* ÷ their offer, rounded down. Sharing afresh prefers the present
writers where it's otherwise a draw.

The aims are weights, which are far enough apart for 30 writers and 100 long-silent, or a dozen and
300. Beyond that, a long enough chain of swaps could add up to outweigh an earlier aim. With 600
long-silent, a contrived chain of 30 writers leaves one classmate with a stranger, so that 29 keep
their closest friend.

The brief left these open. A *movable* name is one that's neither pinned nor posted.

- Volunteers are classmates, so they get a letter too, never from themselves. If letters run short,
  they're the first to go without.
- A forbidden pair is forbidden in both directions, and forbidding overrides a pin. If it leaves
  someone unplaced, only their own dialog says so. Elsewhere their reason is "No writer who could
  take them has a letter to spare."
- A change moves few names, since pages may already have been handed out. A pin to a full writer
  passes on one of their movable names, as does lowering a full writer's offer. A new or larger
  offer takes in only the unplaced, and so does a letter that a change frees. *Share out afresh…*
  matches everyone again, and shows the moves first.
- The name that a pin, or an offer lowered on the desk, passes on is chosen by how the class would
  end up. That includes the letter that a pin frees, which may go to that name or to someone
  unplaced. Strangers and ties are counted as above, without the cost of a writer's *n*th letter.
  In order, it's the name that:
  1. leaves the fewest unplaced, then the fewest long-silent among them, and then the fewest others
     who aren't volunteers;
  2. is like for like: long-silent if such a name is being pinned, and otherwise in touch;
  3. leaves the fewest with a stranger;
  4. keeps the most points of ties.
- If an offer is lowered in the roster, the present pairs are kept, and a name that's left over finds
  no other writer, the one to give way is whichever of that writer's movable names needs a letter
  least: volunteers first, then others who are in touch, and the long-silent last. A long-silent
  volunteer counts as long-silent. Of equals, it's one whom another writer has room for, and then
  the one with the weakest tie to the writer.
- After such a small change, a writer may get one more long-silent name than is even, if that
  spares the classmate a stranger. There, a step from even weighs 6, and a stranger 5.
- Withdrawing releases the writer's pins. One who comes back gets their names back, apart from any
  that have been pinned, posted or forbidden since, or have gone back to a writer who withdrew
  before them. If a roster has lowered their offer meanwhile, they get those who need a letter most.
  If it takes the offer away, they're no longer a volunteer, and it warns that the withdrawal will
  be forgotten.
- A corrected roster recognizes people by name, so namesakes need telling apart. It warns before a
  respelled name loses a pin, a withdrawal or a forbidden pair.
- If a roster has some of the present class but not all, its summary names the first ten who are
  missing, in the present order, and counts the rest. A respelled name is missing under its old
  spelling. The roster can still be used.
- Names of people or of groups are the same if they differ only in capitals, or in how a space, an
  apostrophe or an accent was typed. The limits are that only ' and ’ count as apostrophes, and that
  the Turkish ı and İ don't match I and i.
- A saved class opens with its pairs and ties as they were. Its cells are read by today's rules when
  its roster is next used, which needs no edit.

## The rules, and how they're checked

These are **proved** of the code in site/src/rules, for every class and any series of changes. The
proofs don't rule out a crash or a hang, and don't cover what's drawn, printed, copied or downloaded.
Where a rule compares names, which spellings count as the same is only tested. A *change on the
desk* is one of those in the table below, so it doesn't include Undo or a corrected roster.

- Every classmate has exactly one writer or is unplaced, and nobody writes their own letter. Each
  writer's list, and the list of the unplaced, has just the right names, once each.
- Nobody is unplaced while a writer who may write to them has a letter to spare.
- Each unplaced classmate is given the one reason that fits. It blames a forbidden pair, or mentions
  a spare letter, only if there is one. Its usual wording never has "forbid" in it, and no view but
  the classmate's dialog can use the wording that does. That the words fit the reason is only tested.
- Nobody has more letters than they offered, counting those that are posted.
- No change on the desk takes a posted letter from its writer, or unmarks it, except unmarking that
  very one. A writer who has withdrawn has only posted letters.
- Neither of a forbidden pair writes to the other, and no change on the desk forgets the pair until
  it's allowed.
- A writer's page lists each name that it's given once, with the address and any posted mark, and
  the long-silent first. Giving it the right writer's names and notes is only tested.
- The rows of the class list have everyone beside their writer, and say "yes" for just the posted.
- The rows that the download is made from give no reason for the unplaced. On screen, the class
  list gives the same reason as the desk.
- Marking pages as handed out records their present names and addresses, and changes no other
  page's record.
- A handed-out page is up to date if it has the same names and addresses as then. Otherwise it's
  changed, and only a changed page has notes.
- The lists of who's new, no longer needed or at a new address have just the right names. Turning
  them into the notes is only tested.

Each change on the desk is proved to do what this table says. It moves no other name, and changes no
other pin, posted mark, forbidden pair, withdrawal or offer. Where the table doesn't say which name
moves, or which writer gets it, that choice is only tested. A name that's passed on may be left
unplaced.

| Change | What it does | Who else may move |
|-|-|-|
| Withdraw | Moves all of the writer's unposted names, remembers them and releases all the writer's pins | Nobody |
| Withdraw, with a writer taking over | The same, and each name goes to that writer, unless they may not write to it or their offer ends up full. They keep their own names, and none of the new ones is pinned | Nobody |
| Bring back | Returns the remembered names, except any now pinned, posted or forbidden. If the offer is too small, it returns those who need a letter most. Other withdrawn writers still remember all their names, apart from any that this returns | The unplaced |
| Pin | Pins the classmate to the writer. It's refused only if the writer may not write to them, another has posted the letter, or the whole offer is pinned or posted to others | One movable name of a full writer, and the unplaced, to the classmate's former writer |
| Unpin | Releases the pin | Nobody |
| Mark as posted | Marks the name if it has a writer, or all of one writer's names | Nobody |
| Unmark | Removes the mark. A withdrawn writer gives the name up, and it joins those that they'll come back to | Nobody |
| Forbid | Keeps the pair apart, and parts them even if pinned. It's refused only if one has posted to the other | The unplaced, to one of the pair |
| Allow | Forgets the pair | One of the pair who's unplaced, to the other |
| One more letter | Raises the offer by one, up to 1,000 | The unplaced, to that writer |
| One letter fewer | Lowers it by one, unless it's the last letter or the whole offer is pinned or posted | One movable name of a full writer |
| Share out afresh | Keeps the pinned pairs and posted letters. That it finds a better sharing is only tested | Any movable name |

If a pin, or an offer lowered on the desk, costs someone their letter, two things are proved of the
movable names that their writer keeps. None needs a letter less, and no writer who still has room
may write to any of them.

Of a corrected roster, whether it keeps the present pairs or is shared afresh, these are proved:

- A roster that's accepted has no namesakes, and the new class is just the people that were read.
  That every row is read is only tested.
- None of the cells that it was read from has a tab inside it. The refusal's line and wording are
  only tested.
- Nobody in it is in a group with no name, except under Boat or Choir. Which entries count as having
  no name, and the warning about them, are only tested.
- If it has some of the present class but not all, there's a warning about just those who are
  missing. Its wording is only tested.
- A forbidden pair stays forbidden if both names are still there. If not, there's a warning for it.
- Nobody who had withdrawn is writing again under the same name. If that name is no longer a
  volunteer's, there's a warning for it.
- A posted letter stays posted, between the same two names, or else there's a warning about it.
  That it does stay whenever both names remain, the warning's wording, and the refusal of too few
  Letters are only tested.
- A writer who's still there keeps their record of what was handed out, and nobody else who was
  there gains one, so long as the earlier class had no namesakes.

It's also proved that nothing else alters the saved sharing: only a change on the desk, a corrected
roster, Undo or Redo. That relies on Stet's experimental model of pages. It's only tested that each
control asks for the right change, starts from the latest sharing and keeps the record of handed-out
pages.

One rule is **checked at run time**: a saved class isn't read if it breaks an offer, a forbidden
pair or a withdrawal, has a posted letter with no writer, or leaves someone unplaced who could have
a writer.

These are **only tested**:

- The quality of the matching, including the even spread, the closest ties and who inherits a
  withdrawn writer's letters. On generated classes of seven, with pins, posted letters, forbidden
  pairs and withdrawals, the first sharing and each kind of change are compared with trying every
  sharing, for all the aims. Larger classes have only examples. The sizes up to which the aims keep
  their order were worked out by hand.
- Which names a writer takes over if they have room for only some, which is compared in the same
  way, and that choosing them leaves no more unplaced than sharing out. The dialog's note of how many
  they can take, and of whether the rest are shared out, is only tested too, as is that Withdraw does
  what the preview showed.
- That after a pin, or an offer lowered on the desk, no other choice of name would have done better.
  On generated classes of 6 to 12, and two of 1,000, that's compared with trying each name in turn.
- That when a roster makes one name give way, it finds a writer if any with no greater need could
  have.
- That a corrected roster keeps as many pins and present pairs as its offers allow, remembers
  withdrawn writers' names, warns of lost pins, invents no decision, and leaves out whoever needs a
  letter least. That's tried on generated corrections, after generated sessions at the desk.
- That writers who withdraw and come back, in any order, end up with their own names.
- Which title a roster gets, and when the desk calls a class invented. The one step that drops the
  invented title from a real class is proved to drop no other, and none that was typed.
- Finding, scoring and wording ties, the desk's totals, "Please begin with", and the rest of reading
  and writing a roster.
- That a writer's page and the download never mention a pin or a forbidden pair.
- All that the page draws and its controls do, including dragging, saving, Undo, a second tab
  and asking about unsaved work.

How many sheets the pages print on, and how quick a mark or a preview is, were only **measured by
hand**. In a class of 1,000 with 12 to 100 writers, a mark takes about 0.1 s, including drawing. If
all 1,000 volunteer, it takes about 0.25 s. The preview follows a choice of who takes over in 0.1 to
0.2 s.

## The code

site/src/rules has no vars or views. Begin with ledger.stet, which holds the hard rules, and then
outcomes.stet, which says what each change has to do, plan.stet, matching.stet and passing_on.stet.
handouts.stet compares pages with those handed out. The state is in reunion.stet, draft.stet and
navigation.stet, and the views are in site/src/views.

It uses Stet's look, data table, sortable board, code field, undo, uploads, avatars, icons, dialogs,
toasts, tabs, tooltips and shortcuts. It leaves out the combobox and menus for choosing a writer,
since the officer needs to compare all the writers at once, and each has two buttons. *Who takes
over* is a plain select, since the list is short, and its arrow keys then step through the previews.
