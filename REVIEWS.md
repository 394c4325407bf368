# Reviews

## 2027-01-08, at b34c346

I found four bugs, each seen in the built page in Chromium. None of them breaks a proved rule.

### What I tried

- About 1,200 random changes on 63 classes of ten, including 266 withdrawals, most of them with a
  writer taking over where there was one. After each, I checked the offers, forbidden pairs, posted
  letters and the desk's cards against what was saved. For withdrawals I also checked the preview,
  who moved, Undo, Redo and the names that came back. Nothing failed.
- Five classes of 1,000, with 12 to 1,000 writers. With a dozen, no step took over 1.5 s. The slowest
  was sharing afresh when all 1,000 volunteer, which took 19 s on a busy machine.
- Double clicks, two tabs, full storage, damaged saves, odd pastes, a CSV file, corrected rosters,
  the download, printing and a phone's screen. I didn't try dragging.

### Bugs, worst first

**1. The withdrawal's dialog gives away a forbidden pair.** Use this roster, forbid Eve and Bob,
open Ann's withdrawal and choose Bob to take over.

    Name,Letters,Silent,Staircase,Choir,Subject
    Ann,3,,A (1-3),,Law
    Bob,6,,B,Chapel,Law
    Cat,1,,C,Chapel,Art
    Dan,,yes,A (1-3),,Law
    Eve,,,A (1-3),,Art
    Fay,,,A (1-3),,Art

- *Right:* Eve is shown as unplaced, with no word of the pair. SPEC.md has pairs forbidden quietly,
  and README.md says that this dialog "never mentions a forbidden pair". Ann and Bob may be watching.
- *Seen:* under "Bob can take only 2 of the 3 names", Eve's row says "The only writers with a letter
  to spare are forbidden to write to them." Her row says the same with *Share them out*.

**2. Only two ways of typing an apostrophe count as the same.** README.md says that names are the
same if they differ only in how an apostrophe was typed. That holds for ' and ’, but not for ‘, ´, ʼ
or a backtick.

- Under `Name,Letters,Society`, use the rows `Ann,2,'87 Club` and `Bob,,‘87 Club`, as a word
  processor would write it. *Right:* they were in the club together. *Seen:* Bob's reason is "same
  class, no closer tie on record", with no warning. `Women's VIII` and `Women´s VIII` under Boat lose
  their tie too.
- Under `Name,Letters`, use `Ann O'Dowd,1` and `Ann O´Dowd,`. *Right:* it's refused as a name that's
  listed twice. *Seen:* it's accepted, and she's given her own letter to write.

**3. A real class gets the invented title, and is called invented.** On a first visit, press *Fill
with the invented class* in Roster, then open a CSV file of the roster in bug 1, or paste it over
the rows, and use it. Or go straight to Roster and paste a class that shares one name with the
invented one, such as Harriet Bell.

- *Right:* the desk doesn't call a real class invented, and the made-up college isn't on its pages.
  That's how it goes when the roster in bug 1 is pasted in directly.
- *Seen:* the desk says "This class is invented, so try anything", and the writers' pages are headed
  "Thornmere College, Class of 1987". The title does show in its field beforehand.

**4. Years alone make a tie if they have no brackets.** Under `Name,Letters,Sport`, use `Ann,2,1-3`
and `Bob,,1-3`.

- *Right:* no tie, and the summary names Sport. README.md and the guide beside the roster say that
  years alone name no group, and `(1-3)` is treated so.
- *Seen:* there's no warning, and Ann's page says "1-3 together" and "Team 1-3" under Bob's name.

### For the owner to decide

These follow README.md or aren't ruled out by it, but each could hurt someone.

- **Should a corrected roster warn that it erases addresses or long-silent marks?** One that's pasted
  without its Address and Silent columns has no warning. Nor has a draft in a second tab that undoes
  the first tab's correction of who's long-silent.
- **Should a respelled name keep its decisions?** Correct Ann to Anne, and her posted letters are
  forgotten, so her page asks for them again. Respell a classmate and share afresh, and they can go
  to the writer they were kept apart from. Both have a warning, but no way to say it's one person.
- **Is "Their offer is 7 letters short" right while others are unplaced?** In the invented class,
  withdraw Raymond Chan and Tunde Adeyemi, and choose Daniel Roth to take over from Desmond Wilde. It
  says that, and "the names are shared out", though all eight would be unplaced. Give Daniel seven
  more letters, and five go to the unplaced, so he's still five short.
- **Should a long-silent newcomer displace a volunteer?** Add one to a class whose writers are all
  full, and keep the present pairs. The newcomer is unplaced, while the volunteers keep their letters.
- **Should more placeholders make no tie?** Two people with "nil" or "#REF!" under Choir "sang
  together". "Not known" under Society makes a tie too, and "N" for no under House gives "under
  the same roof". None has a warning.
- **Should a CSV file's doubtful quotes and commas have a warning?** An address whose quote isn't
  closed until a later row's end swallows the rows up to there, and those classmates vanish. Under
  `Name,Letters,Society,Address`, the row `Ann,2,Chess, Drama` gives Ann the address "Drama".
- **Should there be a backup?** The download has no addresses, ties, pins or forbidden pairs, and
  isn't a roster. If the saved class can't be read, the desk says so and shows the invented one. The
  next change saves that, and the old text stays in the browser where the page can't get it back.

## 2027-01-08, second review, at 73b75b4

I looked where the review above didn't, and found three more bugs, each seen in the built page in
Chromium. None breaks a proved rule. The code hasn't changed since that review, so its findings stand.

### What I tried

- Dragging by mouse, finger and keyboard, and by tapping a handle and then a place. That included an
  empty card, refused drops, a class of 1,000, and an Undo or another tab's change during a drag.
- The first sharing of 40 random classes of 40 to 250, with 6 to 25 writers, against a separate
  solver written from README.md's aims. Each was as good as the best.
- 146 random corrected rosters, with the rows shuffled, after pins, forbidden pairs, withdrawals and
  both kinds of mark. I checked what was kept, the warnings about pins, and the names, addresses and
  notes on 428 writers' pages. Nothing failed.
- Adding rows to a roster that's in use, about 40 odd pastes, files that are cut short or in other
  encodings, the class list's search, Ctrl+Z in fields and dialogs, and printing long addresses.

### Bugs, worst first

**1. Rows that are added from a spreadsheet become nonsense names, with no warning.** Paste the
ticket's roster from a spreadsheet, under `Name, Letters, Silent, Staircase, Choir, Subject`, and use
it. Go back to Roster, which now shows it with commas, and paste two latecomers from the same
spreadsheet after the last row. Here → is a tab.

    Gus→→yes→B→Chapel→Law
    Hal→4→→C→→Art

- *Right:* the rows are refused, or read as a long-silent Gus and a volunteer Hal. README.md says
  that a paste is refused "if a cell has a tab in it".
- *Seen:* the summary says "8 classmates, 1 long-silent, and 3 volunteers", and the roster can be
  used. Cat's page then asks her to write to "Gus yes B Chapel Law", who isn't long-silent and has no
  ties. Bob's has "Hal 4 C Art", whose offer is lost. Ann's own row, pasted again this way, isn't
  refused as listed twice, so she gets two letters.

**2. A name that's dropped on a writer's pile is pinned to a different writer.** In the invented
class, in a window of 1280 by 900, scroll so that the piles and the first cards both show. Drag Colin
Bagshaw from Tunde Adeyemi's card to Desmond Wilde's pile, and let go on its envelopes or his name.

- *Right:* Colin is pinned to Desmond, or nothing happens. README.md says that the desk "shows each
  writer's pile", and to "drag it to another writer to pin it there".
- *Seen:* he's pinned to Carys Edwards, whose card is below that pile. Dropped on Carys's own pile,
  he's pinned to Harriet Bell. Letting go over the Undo button pins him to Carys too. A gap does open
  in the card that gets him, and the message names its writer.

**3. A Turkish name in capitals is taken for another person.** Under `Name,Letters`, use
`Emre Yılmaz,1` and `EMRE YILMAZ,`. `İpek Işık` and `İPEK IŞIK` go the same way.

- *Right:* it's refused as a name that's listed twice. README.md says that names are the same if
  they differ only in capitals.
- *Seen:* it's accepted, and he's given his own letter to write.

### For the owner to decide

These follow README.md or aren't ruled out by it, but each could hurt someone.

- **Should a wholly different roster warn that it replaces a real class?** With a real class whose
  pages are handed out, press *Fill with the invented class* and then *Use this roster*. If there's
  no pin, posted letter, withdrawal or forbidden pair, nothing warns, though a roster that drops one
  person does. After a reload, the class and its record of pages are gone for good.
- **Should enlisting writers on the desk spread the long-silent?** Use a roster with no Letters, of
  Ann, Bob and four long-silent. Enlist Ann and raise her to four letters, and then do so for Bob.
  Ann has all four and Bob none, with three letters to spare. The desk shows "0–4", but doesn't
  suggest sharing afresh.
- **Should "yes" under Choir or Boat tie with a named choir or boat?** It ties only with another
  entry that has no name, so "yes" and "Chapel Choir" have "no closer tie on record". README.md's
  reason, that a college has its choir, suggests that they would.
- **Should more ways of typing a cell be understood, or have a warning?** Each of these loses a tie
  silently: Chess and Drama on two lines of one cell, which become "Chess Drama"; years without round
  brackets, as in `A 1-2` or `A [2]`; and an invisible zero-width space, which also lets a name be
  listed twice. Two people with "✗", "☐" or "No." under Choir "sang together", and two with "ditto"
  under Staircase get "same staircase".
- **Should a writer's second printed sheet have their name?** Twelve names with four-line addresses
  can run to a second sheet of A4, which doesn't say whose it is.
