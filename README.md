# Books for Story Hour

This page helps a children's librarian choose picture books for story hour. It knows which toddlers have heard what, and separates fresh stories from welcome old favorites for today's group. It opens with a made-up sample of 42 books, 12 families and twelve weeks of history, which she can add to or replace with her own. There's no server, and her changes are saved in the browser.

## Starting it

The page is written in Stet, and needs Node 22.15 or later. Run this in the project's folder, and open http://127.0.0.1:8080.

    stet run --watch

## Planning one story hour

This example runs as shown on a first visit, on any day. If you've already changed something, press **Start over** at the foot of the page first.

1. **Say who's coming.** Eight families are ticked already. Tick López too, and click Nico's face to leave that sibling at home. The rug says "11 children expected".
2. **Say what you want.** Choose the theme *Weather*, the room *Big hall (40)* and the reading time *Up to 5 min*. Seven books sort themselves onto three shelves. Opening a cover shows who has heard the book.

   | Shelf | Books |
   |-|-|
   | New to most | "Little Bird, Big Wind", "Drip Goes the Ice Cream" and "After the Rain" |
   | Ready to return | "Wake Up, Sun!" and "Tractor's Stuck!" |
   | Heard too recently | "Hush, Here Comes Snow" and "Muddy, Muddy Dog" |

3. **Build a stack.** Press **Suggest a stack**. It holds "Drip Goes the Ice Cream", "Tractor's Stuck!" and "After the Rain", and reads "3 books · 12 minutes". You can also add books by hand, and drag them into reading order.
4. **Print it.** Press **Print the stack**. The sheet gives each book's shelf mark and its cue for joining in, such as "E BRU" and "Catch each drip with a big slurp." It ends with a register of the 11 children.
5. **Record it.** After story hour, press **We read these**. Juno didn't come, so untick Juno and press **Save the session**. The three books move to *Heard too recently*, and each reads "1 new · 10 returning", because Juno hasn't heard them.

All that happens on *Find books*, and there are three other screens. On *Past sessions* she searches and corrects the history, or reads a session again. *Children* shows how much each child has heard, and lets families join and leave. On *Books* she adds a book, or opens one to lend, correct or withdraw it.

## What's proved, and what's only tested

Each rule below is listed as either proved or only tested. A **proved** rule holds of the functions in site/src/rules for every library and every day, and `stet prove` checks that. A rule that's **only tested** has been tried on examples. Tests read the page and the printout back, and compare them with answers worked out by hand.

All that the page draws, prints or says is only tested, and so are its forms, its saving and today's date. So is whether each control passes the right values to the right rule, and what happens when she ticks a child, takes a book out of the stack, or sets the day, the theme, the room, a filter or the weeks of rest. Nothing is proved across storage that was cleared or can't be read.

The rules that are marked † are proved of the page's own code, and rest on Stet's experimental model of pages.

## The rules

Her *picks* are the books that she has chosen. The *stack* is those picks that aren't on loan on the planned day, and the others are *set aside*. A *session* is a story hour that has been recorded.

### Listeners and shelves

These rules are proved:

- **A child has heard a book if, and only if, they came to a session where it was read,** on or before the planned day. It's recent if their latest hearing was within the weeks of rest. A book that was heard exactly that long ago has had its rest.
- **New and returning listeners add up to the expected group.** The group has every ticked child once, and nobody else.
- A plan is for today or later, and moves on to today once its day has passed.
- A book passes the filters if, and only if, it suits the theme, the room, and the chosen reading time, picture size and chances to join in. Unless it's withdrawn, it's then on just one shelf, and in the count above them. The story room needs medium or big pictures, and the hall needs big ones. A book with no theme suits only *Any theme*.
- A book is *heard too recently* if it's recent for a third or more of the group. Otherwise it's *new to most* if more than half have never heard it, and *ready to return* if not. With nobody expected, no book is too recent.

These are only tested:

- A book rests for four weeks, which she can set from 1 to 12.
- A group that's too large for the room gets a warning.
- Ties in a shelf's order, or between suggestions, go to the book that was added first.
- A shelf shows its full count and its first twelve books, and a button shows twelve more. It stays that long until she leaves *Find books*.

### The stack and suggestions

These rules are proved:

- **A book that's on loan on the planned day is never in the stack,** even if it was picked before the loan was made or the day was changed. Every other pick is there, in order, so one that's set aside returns if the day or the loan changes.
- A stack has at most five books, and no repeats. A book is refused only if it's withdrawn, on loan or already there, if it went when the library started over, or if the stack is full. Otherwise it goes last, even if it's too recent.
- Rearranging keeps the same picks, in the order given, with any that are set aside last.
- **A book that's heard too recently is never suggested.** Suggestions go after the books in the stack. Each passes the filters, isn't on loan, and keeps the stack within 18 minutes. They stop short only if the stack is full or no such book is left, whether or not its shelf is showing it.
- † A request to print calls the browser's `print` once.

These are only tested:

- A pick that's set aside is shown with a note. A sixth pick, even a suggested one, replaces the last that's set aside.
- Suggestions try first to give every child something new, and then to include one old favorite.
- The stack warns about a book that's too recent, about running over 18 minutes, and about pictures that are too small for the room.
- **Print the stack** makes the request to print. That's tried with a fake printer, and no test opens the browser's own dialog.

### Loans

These rules are proved:

- A book is on loan from the loan's first day through its due day, since it may come back after story hour. A plan for a later day expects it back. Once it's overdue, it's on loan on every day until the loan is ended.
- If several loans cover a day, the book is due on the last of their due days. If one loan follows another, it's due on the current one's.
- **Lending a book, or taking one back, never changes whether another book is out.** Adding a loan keeps all the others. Ending one ends just the loans of that book for the same days.

It's only tested that a book's dialog lists all its loans, that **It's back** ends one, and that the dialog is about the planned day, even when it's opened from *Books*.

### Books

These rules are proved:

- **No two books have the same title and author,** even if one is withdrawn. A new book is refused if, and only if, another has both. Otherwise it goes last, is new to every child, and isn't on loan.
- **Adding, correcting, withdrawing or reinstating a book never changes who has heard a book, or whether one is on loan,** on any day.
- A book's correction is saved if, and only if, the book is as it was when the form opened, and no other has the corrected title and author. Any difference counts except the order of its themes. So a withdrawal is a change, a loan isn't, and a book that was changed and changed back is as it was.
- A correction changes nothing but the book's details, so it keeps its sessions, its loans and its place in the stack.
- **A withdrawn book is never on a shelf, suggested, or in the stack.** Withdrawing takes just that book out of the picks, and reinstating doesn't pick it again.
- No book is deleted, except by starting over. No session, loan or pick names a book that the library doesn't have.

These are only tested:

- A book has a title and an author of 1 to 100 characters each, once trimmed, 1 to 30 whole minutes, a picture size, and 0 to 99 chances to join in. Themes, a cue and a shelf mark are optional. A form that's refused names each bad value, and keeps what was typed.
- Titles and authors are compared ignoring capitals and extra spaces, and nothing more. Books that share just a title are always shown with their authors.
- A book with no shelf mark of its own has "E" and the first three letters of its author's last word, in capitals. That mark follows a corrected author, and skips what isn't a letter, so O'Brien gives "E OBR".
- A book's cover is chosen for it, and a correction doesn't change its picture or its color. A long title is set smaller there, and cut short if need be. Everywhere else it's given in full.
- *Books* lists every book by title, with its author, its shelf mark, when it was last read, and whether it's withdrawn or out today, whichever day is being planned. It's searched by title or author.
- A withdrawn book stays in past sessions and the children's figures. Both session forms offer it, marked as withdrawn.

### Families

These rules are proved:

- Removing a child takes them off their family, every session and the plan. Nobody else loses their place, their tick or a session.
- No two children share an id, and nor do two families or two sessions. A new one gets an id above all that were used before, even after starting over, so a new child has heard nothing.

It's only tested that children who share a name are shown with their family's name too, and that the figures under *Children* are right.

### Recording and correcting sessions

These rules are proved:

- Recording, correcting or deleting a session leaves every other session as it was, even one on the same day. A session that's recorded, corrected or brought back has just the given children who haven't left.
- **Recording a story hour takes out of the picks just the books that were recorded, and changes no loan.** Every other pick stays, in order, even one that's set aside.
- A session's correction is saved if, and only if, the session is as she saw it, and the library has all the books on the form. *As she saw it* means the same day, the same books in the same order, and the same children in any order, leaving aside any who had already left. So removing a child who came is a change, and a session that was changed and changed back is as she saw it.
- Undo can bring back a session that has just been deleted, and never replaces a session that's there.

These are only tested:

- A session is recorded for today or earlier.
- **We read these** is offered for today's plan, even if every pick is set aside. Its form starts with the stack, and names each pick that's set aside. One press adds that to the books read, which changes no loan and puts nothing in the stack.
- A book that's added to either form goes last in the reading order. A session that's corrected goes after the others of its day, even if nothing was changed.
- If what's typed under *Books read* matches some book, and every match is already on the form, the form says so and can be saved, with no book added again. Any other typed text stops the save until it's picked or cleared.

### Reading a session again

**Read these again**, on each row of *Past sessions*, stacks that session's books for another group. These rules are proved:

- It goes ahead if, and only if, the session is still as she saw it, one of its books can be stacked, and she has no picks or has agreed to replace them. Picks that are set aside count too. Otherwise nothing changes.
- The stack becomes the session's first five different books that aren't withdrawn or on loan on the planned day, in the order that they were read. No pick is left that isn't one of its books. The theme, the filters, the room, the weeks of rest and the 18 minutes keep no book out.
- In a session of up to five books, with none listed twice, a book that's on loan keeps its place among the picks, set aside.
- **It changes nothing but the picks,** so it never changes a session or who has heard a book.

These are only tested:

- A yes goes by the books, the loans and the plan as they are by then. If the session was changed or deleted meanwhile, the page says so. If none of its books can be stacked, nothing is asked, and she stays on *Past sessions* and is told why.
- When it goes ahead, it opens *Find books* at the stack, which gives its usual warnings. A message says how many books are in it and which day they came from. It names the books that were left out and says why, or counts them if more than five share a reason.
- In any other session, a book that's on loan keeps its place too, unless another book needs it.
- On a phone, from 320 to 480 px wide, the button has a line to itself at the foot of the session's card, away from Delete.

### Starting over

**Start over** and **Start empty** are at the foot of the page. Wherever this README says *starting over*, it means either. These rules are proved:

- **Start over** leaves just the sample's books, in their order, under new ids. **Start empty** leaves no books, families, sessions, loans or picks, and the theme is *Any theme*.
- After starting over, no earlier session can be brought back. Its Undo is refused, and changes nothing.

These are only tested:

- **Start over** brings back the rest of the sample too. Its children are made anew, so their faces change.
- No form that was left open can save a book that went, and an Undo from before, in any tab, says why it was refused.
- Cleared or damaged storage counts as starting over, for Undo. Her own sessions can't be brought back, and nothing that she adds is mistaken for something from before.
- In an empty library, each screen says what to do first.
- The footer calls the library made up only while it has books, and every title, author, family and child in it is the sample's.

### Asking first

† It's proved that the page gets a yes in a dialog before it gives the go-ahead to start over, remove a child or replace her picks with a session's books. It's only tested that none of these happens without the go-ahead, and that starting over warns that her books will go.

### Saving

† It's proved that every change but starting over is saved in the same way. These rules are only tested:

- If a save fails, the change stays on the page, under a warning with a button to try again, and the browser asks before the page is left. If another tab saves meanwhile, its work is kept.
- A library is checked each time that it's loaded. It counts as unreadable if it repeats an id, has one that would be given out again, repeats a title and author, names a book that it lacks, picks a withdrawn one, or breaks a book's or the stack's limits.
- An unreadable library is never written over or repaired, and can be downloaded. The sample can be used meanwhile, but that work isn't kept. Saving resumes once she agrees to replace it, which starts over.
- A library that was saved before books could be added opens with the sample's 42, and loses nothing.

### Days and years

† **A day's year is left out only if it's today's,** and a loan's only if both its days are in today's year. A due day that's shown alone goes by its own year. That's proved of the function in site/src/views/dates.stet that chooses the style, and the compiler lets no other file call `locale.date`. It's only tested that the function is given the right days.

### Speed

With 1,000 books, 60 families and 300 sessions, ticking a family has to take under a second. It took 0.3 s when it was measured by hand, and no test times it.

## Known limits

**The browser**

- Stet's pages are experimental, and this one has been tried only in Chromium.
- Escape, Cancel or a reload drops a half-filled form without asking.
- On a phone, a long message can cover **Print the stack** until it goes or is dismissed.
- Just above 480 px wide, **Read these again** is in a column under Delete.
- A message that's already showing at New Year isn't reworded.

**Planning and recording**

- The plan follows *Day* as it's typed, so an impossible day leaves it at the last possible one on the way. Typing April 31 leaves it at April 3.
- Nothing tells her when a pick that's set aside is replaced, or is put last.
- If the only pick is withdrawn before its story hour is recorded, **We read these** goes with it. She has to record first, or pick any book and swap it on the form.
- A story hour that's recorded on a later day is offered with today's date and today's stack, so she has to change the date.
- A session's form doesn't say that the order of its books matters, and the only way to reorder them is to remove them and add them again. So a book that was read and then lent loses its place.
- Only their books and their children tell apart the sessions of one day.

**Names**

- A curly apostrophe, or a pasted zero-width space, makes a different title. So "Tractor’s Stuck!" can be added beside "Tractor's Stuck!", as a book that nobody has heard, though a search finds both.
- A shelf mark can miss the surname, so that she has to type her own. Bill Martin Jr. gives "E JR", and "Martin, Bill" gives "E BIL".
- A child's name can't be corrected, except by removing the child, which erases their attendance for good.
- A sibling can't join a family that's already there. Giving that family's name again makes a second family, with its own tick.
- Children who share both their name and their family's aren't told apart.

**Saving**

- A browser that's killed can lose the last minute of saves.
- Two tabs' work isn't merged. If a tab's save fails and another tab then saves, the first can neither save nor see that work until it's reloaded. So it may keep a book in its stack that the other has lent.
- Until the first change is saved, the sample's dates follow today, so its sessions change at midnight. A session's correction that's left open over that midnight is refused.
- A session's correction saves the library as it stands even when it's refused, which no other change does.
- After the storage is cleared, an old Undo can bring back one of the sample's sessions, as it was in the old library, if the new sample's has been deleted too.
- A part that's missing from a save isn't noticed. One without its sessions loads with no history, and the next change saves it that way. One without its books gets the sample's.
- The page from before books could be added can't read what this one saves, and leaves it alone.

## Working on the code

    stet test       # runs the tests, some of which need Chromium
    stet prove      # proves the claims
    stet release    # writes the site to site/dist

- site/src/rules has the rules and the sample, with no vars or views. Begin with library.stet, whose methods are in library/, by subject. refusals.stet has every reason for refusing a change.
- site/src/state.stet saves the library, and site/src/app.stet and site/src/views draw it. site/src/printer.stet puts printing behind a port, for the tests.
- Tests are beside the code that they test. views/helpers.tests has the page tests' shared steps, and app.tests runs the example above.
- Stet writes saved/, which records the layout of what's saved, and proofs/.

The page uses Stet's look, icons, tabs, dialogs, toasts, MultiSelect, extra/sortable and extra/data_table. It leaves three parts that might have fitted:

- It leaves avatar, because the children are drawn as faces that react to a book.
- It leaves tooltips, because a book's listeners are shown in its dialog, which a finger can open too.
- It leaves extra/undo, because only a session's deletion is undone, and going back to a whole earlier library would lose later changes.
