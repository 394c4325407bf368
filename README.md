# Who Writes to Whom

A web page that shares a reunion class among volunteer letter writers, so that people hear from
someone who knew them and nobody gets all the long-lost classmates. It has no server, and the class
is saved only in the browser. It's written in Stet, whose pages are experimental, and has only been
tried in Chromium.

    stet run --watch    # serves it at http://127.0.0.1:8080
    stet prove          # proves the claims
    stet test           # runs the tests, some of them in Chromium
    stet release        # writes the site to site/dist

## Using it

It opens with an invented class of 96 and a dozen writers.

- **Desk** shows each writer's pile, with the long-silent in red. Choose a name to pin or forbid a
  pair, or drag it to another writer to pin it there. *Withdraw…* shows who would inherit the
  letters before anything changes. Undo goes back up to 100 changes, until the page is reloaded.
- **Pages** has each writer's yearbook page, with a reason beside every name, to print or to copy.
- **Class** lists everyone, to search or download.
- **Roster** takes up to 1,000 rows from a spreadsheet or a CSV file.

      Name,Letters,Silent,Staircase,Choir,Address
      Ann Lee,8,,B (1); D (2-3),Chapel Choir (1),
      Bob Roy,,yes,D (2),,1 Mill Lane

  *Letters* is a volunteer's offer, and the brackets hold years of study. The other columns that
  make ties are House, Boat, Team, Society and Subject. Any others are reported and left out.

  Under Staircase, House, Boat, Choir, Team and Society, a comma outside brackets separates entries
  just as a semicolon does. Years belong only to the entry that they follow, and a comma inside
  brackets lists years, so `Chess, Drama (2, 4)` is Chess throughout and Drama in two years. The
  limit is that a name with a comma in it is read as two entries, so leave its comma out. Name,
  Address and Subject keep their commas, so "Politics, Philosophy and Economics" is one subject.
  Subjects are separated by a semicolon, or by a comma straight after a closing bracket. In a CSV
  file, any cell with a comma needs quotes.

## How it chooses

The aims, in order, are to place as many as possible (the long-silent first), to give each writer
the same number of the long-silent, to leave the fewest with a stranger, and to find the closest
ties while spreading the work. Each shared year scores 5 for a staircase or a boat, 3 for a house,
a choir or a team, and 2 for a society or a subject. A tie with no years counts as one year. For
the long-silent, ties and strangers count double.

The brief left these open:

- Volunteers are classmates, so they get a letter too, never from themselves. If letters run short,
  they're the first to go without.
- A forbidden pair is forbidden in both directions, and forbidding overrides a pin.
- A change moves few names, since pages may already have been handed out. A pin to a full writer
  passes on one of their unpinned names, and a new or larger offer takes in only the unplaced.
  *Share out afresh…* matches everyone again, and shows the moves first.
- If the name that a pin or a lowered offer would pass on finds no other writer, the one to give way
  is whichever of that writer's unpinned names needs a letter least: volunteers first, then others
  who are in touch, and the long-silent last. A long-silent volunteer counts as long-silent. Of
  several who could give way in that name's place, it's the one with the weakest tie to the writer.
  The same goes for an offer that's lowered in the roster, when the present pairs are kept.
- After such a small change, a writer may get one more long-silent name than is even, if that
  spares the classmate a stranger.
- Withdrawing releases the writer's pins. One who comes back gets their names back, apart from any
  that have been pinned or forbidden since.
- A corrected roster recognizes people by name, so namesakes need telling apart. It warns before a
  respelled name loses a pin, a withdrawal or a forbidden pair.
- A saved class opens with its pairs and ties as they were. If it holds a list with commas as a
  single name, that's split when its roster is next used, which needs no edit.

## The rules, and how they're checked

These are **proved** of the code in site/src/rules, for every class and any series of changes. The
proofs cover calls that return, and don't rule out a panic.

- Every classmate has exactly one writer or is unplaced. Each writer's list, and the list of the
  unplaced, has just the right names, once each. Turning those into pages is only tested.
- Nobody is unplaced while a writer who may write to them has a letter to spare.
- The reason given for someone's being unplaced is true of every writer. Which one is picked when
  several are true is only tested.
- Nobody has more letters than they offered, and no change on the desk raises an offer unless it's
  asked to.
- Neither of a forbidden pair writes to the other, and no change on the desk forgets the pair until
  it's allowed. Carrying it over to a corrected roster is only tested.
- Withdrawing a writer moves all of that writer's names and nobody else's.
- A pin that's accepted takes effect. It outlasts sharing afresh, a lowered offer and the pinning of
  other classmates.
- A pin, or an offer that's lowered on the desk, never leaves someone newly unplaced while their
  former writer keeps an unpinned name who needs a letter less. For an offer that's lowered in the
  roster, that's only tested.

These are **only tested**:

- The quality of the matching, including the even spread. On generated classes of seven, it's
  compared with trying every sharing, for all the aims but the last.
- Finding, scoring and wording ties, and reading and writing a roster.
- That a writer's page and the download never mention a pin or a forbidden pair.
- All that the page draws and its controls do, including dragging, saving, Undo and a second tab.

## The code

site/src/rules has no vars or views. Begin with ledger.stet, which holds the hard rules, and then
plan.stet and matching.stet. The state is in reunion.stet, draft.stet and navigation.stet, and the
views are in site/src/views.

It uses Stet's look, data table, sortable board, code field, undo, uploads, avatars, icons, dialogs,
toasts, tabs, tooltips and shortcuts. It leaves out the combobox and menus for choosing a writer,
since the officer needs to compare all the writers at once, and each has two buttons.
