# Books for Story Hour

A picture book finder for a children's librarian. It knows which toddlers have heard what, and separates fresh stories from welcome old favorites for today's group. It opens with a made-up sample of 42 books, 12 families and twelve weeks of history, which she can add to or replace with her own. There's no server, and changes are saved in the browser.

It's written in Stet, whose pages are experimental. It has been tried only in Chromium.

## Using it

1. **Tick the families** on the rug. Click a face to leave one sibling at home.
2. **Choose a theme and a room,** and narrow by reading time, picture size and chances to join in. The books sort themselves onto three shelves. Open a cover to see who has heard it, or to lend it.
3. **Build a stack** of up to five books, or ask for a suggestion. Drag them into reading order.
4. **Print it.** The sheet has shelf marks, cues for joining in, and a register.
5. Afterward, press **We read these** and tick who really came, so that next week's shelves know.

*Past sessions* is where the history is searched and corrected, and where **Read these again** stacks a session's books for another group. *Children* shows how much each child has heard, and lets families join and leave. *Books* is where a book is added, and opened to be lent, corrected or withdrawn. **Start empty**, at the foot of the page, clears the sample away.

    stet run --watch    # serves the page; needs Node 22.15 or later
    stet test           # some of the tests need Chromium
    stet prove
    stet release        # writes the site to site/dist

## The collection

- *Books* lists every book by title, with its author, its shelf mark, when it was last read, and whether it's withdrawn or out today, whichever day is being planned. It's searched by title or author.
- A book has a title and an author of 1 to 100 characters each, once trimmed, 1 to 30 whole minutes, a picture size, and 0 to 99 chances to join in. Themes, a cue and a shelf mark are optional. A form that's refused names each bad value, and keeps what was typed.
- No two books have the same title and author, ignoring capitals and extra spaces, even if one is withdrawn. A curly apostrophe differs from a straight one. Books that share just a title are always shown with their authors.
- A book with no theme shows only under *Any theme*. One with no mark has "E" and the first three letters of its author's last word, in capitals. That mark follows a corrected author, and skips what isn't a letter, so O'Brien gives "E OBR", and Bill Martin Jr. "E JR".
- A book's cover is chosen for it, and a correction doesn't change its picture. A long title is set smaller there, and cut short if need be. Everywhere else it's given in full.
- A new book is new to every child. Ties on a shelf or in a suggestion go to the book that was added first.
- A corrected book is the same book, with its sessions, its loans and its place in the stack. A correction is refused if the book has changed since the form opened. A withdrawal is a change, and a loan isn't. A book or a session that was changed and then changed back counts as unchanged. The order in which children or themes were ticked is never a change, and the order in which books were read is one. Removing a child changes each session that they came to.
- No book is deleted. A withdrawn one leaves the shelves, their counts and the picks, and is never suggested. It keeps its loans, stays in past sessions and the children's figures, and is offered on both session forms, marked as withdrawn. Reinstating doesn't pick it again.
- If the only pick is withdrawn before its story hour is recorded, **We read these** goes with it. She has to record first, or pick any book and swap it on the form.
- Adding, correcting, withdrawing or reinstating a book never changes who has heard a book, or whether one is on loan.
- A shelf shows its full count and its first twelve books, and a button shows twelve more. Suggestions draw on them all. With 1,000 books, 60 families and 300 sessions, ticking a family has to take under a second. It took 0.3 s when it was measured by hand, and no test times it.

## Reading a session again

- **Read these again**, on each row of *Past sessions*, makes that session's books the stack, in the order that they were read. It opens *Find books* at the stack, and says how many books are in it and which day they came from.
- On a phone, from 320 to 480 px wide, the button has a line to itself at the foot of the session's card, away from Delete.
- It replaces all her picks. If there are any, even ones that are set aside, it asks first. Cancel changes nothing.
- If the session is changed or deleted while the question is open, nothing changes, and the page says why. Otherwise a yes goes by the books, the loans and the plan as they are by then.
- The stack's rules hold. A withdrawn book is left out, and one that's on loan on the planned day is set aside. Of more than five, the first five that can be read are stacked. The message names the books that aren't there and says why, or counts them if more than five share a reason.
- If none of the session's books can be in the stack, nothing is asked and nothing changes. She stays on *Past sessions*, and is told why.
- The theme, the filters, the room, the weeks of rest and the 18 minutes keep no book out. The stack gives its usual warnings, and is a stack like any other.
- A book that's on loan on the planned day keeps its place among the picks, set aside, unless a later book needs that place. A book that a session lists twice is stacked once.

## Starting and saving

- **Start over** brings back just the sample. **Start empty** leaves no books, families, sessions, loans or picks, and the theme is *Any theme*. Both count as starting over, wherever this README says that. Both warn that her books will go, and no form that was left open can save a book that went.
- A library that was saved before books could be added opens with the sample's 42, and loses nothing. Once it's saved again, the earlier page can't read it, and leaves it alone.
- Until the first change is saved, the sample's dates follow today, so its sessions change at midnight.
- A saved library that can't be read is left as it is, and can be downloaded. The sample can be used meanwhile, but that work isn't kept. Saving resumes once she agrees to replace it, which starts over.
- Cleared or damaged storage counts as starting over, for Undo. An Undo from before it changes nothing, with one limit: after the storage is cleared, an old Undo can bring back one of the sample's sessions, as it was in the old library, if the new sample's has been deleted too.
- The footer calls the library made up only while it has books, and every title, author, family and child in it is the sample's.
- In an empty library, each screen says what to do first.

## The rules that it keeps

These are proved of the functions in site/src/rules, for every library and day. Her *picks* are the books that she has chosen. The *stack* is those that aren't on loan on the planned day, and the others are *set aside*.

The proofs leave two gaps:

- **The controls are only tested.** That each passes the right values to the right rule isn't proved. Nor is what happens when she ticks a child, takes a book out of the stack, or sets the day, the theme, the room, a filter or the weeks of rest.
- **Nothing is proved across storage that was cleared or can't be read.** There it's tested that her own sessions can't be brought back, and that nothing she adds is mistaken for something from before. One of the sample's sessions can be, as *Starting and saving* says.

**The books**

- **Adding, correcting, withdrawing or reinstating a book never changes who has heard a book, or whether one is on loan,** on any day.
- **A withdrawn book is never on a shelf, suggested, or in the stack.** Withdrawing takes just that book out of the picks, and reinstating changes no pick.
- **No two books have the same title and author.** A new book is refused if, and only if, another has both. That capitals and extra spaces are ignored, and nothing more, is only tested.
- A new book goes last, and is in no session or loan. No book is deleted, except by starting over, and no session, loan or pick names a book that the library doesn't have.
- A correction is saved if, and only if, the book is still as it was when the form opened, and no other has the corrected title and author. *As it was* means that nothing differs but the order of its themes. It changes nothing but that book's details.
- Starting over leaves just the sample's books, in their order, under new ids. Starting empty leaves no books, families, sessions, loans, picks or theme.

**Planning**

- **A child has heard a book if, and only if, they came to a session where it was read,** on or before the day that's being planned. Their latest hearing and the chosen weeks of rest decide whether it's recent.
- **New and returning listeners add up to the expected group.** The group has every ticked child once, and nobody else.
- **A book that's on loan that day is never in the stack,** even if it was picked before the loan was made or the day was changed. Nor is an overdue one. Every other pick is there, in order. If several loans cover that day, the book is due on the last of their due days.
- **Lending a book, or taking one back, never changes whether another book is out.** Adding a loan keeps all the others. Ending one leaves every loan that differs in its book or its days.
- A stack has at most five books, and no repeats. A book is refused only if it's withdrawn, it went when the library started over, it's on loan, it's already there, or the stack is full. Otherwise it goes last. Rearranging keeps the same picks, in the order given, with any that are set aside last.
- A book passes the filters if, and only if, it suits the theme, the room, and the chosen reading time, picture size and chances to join in. Unless it's withdrawn, it's then on just one shelf, and in the count above them.
- A book is *heard too recently* if a third or more of the group heard it within the weeks of rest. Otherwise it's *new to most* if more than half have never heard it, and *ready to return* if not. With nobody expected, no book is too recent.
- **A book that a third or more of the group heard within the weeks of rest is never suggested.**
- Suggestions go after the books that are in the stack, though one may replace a pick that's set aside. Each passes the filters, isn't withdrawn, on loan or on the *too recently* shelf, and keeps the stack within 18 minutes. They stop short only if the stack is full or no such book is left. Which book is chosen is only tested.

**Reading a session again**

- **It never changes a session or who has heard a book, and changes nothing in the plan but the picks.** Nor does it change a book, a family or a loan.
- The stack becomes the session's first five different books that aren't withdrawn or on loan that day, in their order. No pick is left that isn't one of the session's books.
- In a session of up to five books, with none listed twice, a book that's on loan keeps its place among the picks, set aside. In a longer one, which of those keep a place is only tested.
- It goes ahead if, and only if, the session is still as she saw it, one of its books can be stacked, and she has no picks or has agreed to replace them. Otherwise nothing changes. Which reason she's given is only tested.

**The history**

- Recording, correcting or deleting a session leaves every other session as it was, even one on the same day. A session is stored with just the given children who haven't left.
- **Recording a story hour takes out of the picks just the books that were recorded, and changes no loan.** Every other pick stays, in order, even one that's set aside.
- A correction is saved if, and only if, the session is still as it was when the form opened, and the library has all the books on the form. *As it was* means the same day, the same books in the same order, and the same children in any order, leaving aside any who had already left. That holds for reading again too. Undo never replaces a session that's there.
- A session that has just been deleted can be brought back. After starting over, no earlier session can: its Undo is refused, and changes nothing.
- Removing a child takes them off their family, every session and the plan. Nobody else loses their place, their tick or a session.
- No two children share an id, and nor do two families or two sessions. A new one gets an id above all that were used before, even after starting over, so a new child has heard nothing.

**The page as a whole.** These rest on Stet's experimental model of pages.

- The page gets a yes in a dialog before it gives the go-ahead to start over, start empty, remove a child or replace her picks with a session's books. That none of these happens without the go-ahead is only tested.
- Apart from starting over, every change is saved in the same way. That this never writes over an unreadable library is only tested.
- **A day's year is left out only if it's today's,** and a loan's only if both its days are in today's year. That's proved of the function in site/src/views/dates.stet that chooses the style, and the compiler lets no other file call `locale.date`. That the function is given the right days, and today's date, is only tested.
- A request to print calls the browser's `print` once. That the button makes the request is tested with a fake printer, and no test opens the browser's own dialog.

**Checked at run time.** A saved library is checked as it's loaded. If it repeats an id, has one that would be given out again, repeats a title and author, names a book that it lacks, picks a withdrawn one, or breaks a book's or the stack's limits, it's treated as unreadable: it's left alone, and isn't repaired. A part that's missing isn't noticed: a save without its sessions loads with no history, and one without its books gets the sample's.

**Only tested.** That's everything else: all that the page draws and prints, today's date, the messages after **Read these again**, the order of a shelf and how much of it shows, the counts of books that were left out, shelf marks, the figures under *Children*, the names of children and books that are namesakes, the forms with the values that they refuse, the books that they offer and what they say of a typed title, and saving, including with an earlier page's library, full storage, unreadable text or two tabs. Page tests read the shelves, the counts, the tables and the printout back, and compare them with answers worked out by hand.

## Other things that you may notice

- The story room needs medium or big pictures, and the hall needs big ones. A group that's too large for the room gets a warning.
- A book rests for four weeks, which can be set from 1 to 12. One that was heard exactly that long ago has had its rest.
- A book that's too recent can still be added by hand. The stack warns about it, about running over 18 minutes, and about pictures that a new room makes too small.
- A day that isn't in today's year is always shown with its year. A loan's two days both have theirs if either needs it, and a due day that's shown alone has it only if it needs it itself. A message that's already showing at New Year isn't reworded.
- A book is out on the day that it's due, since it may come back after story hour. A plan for a later day expects it back.
- An overdue book is out on every day until she opens its cover and presses **It's back**.
- When one loan follows another, the current loan's due day is shown, though the book stays out of the stack through both.
- A picked book that's on loan that day is set aside, with a note. It returns if the day or the loan changes, unless its place has been needed: a sixth pick replaces the last that's set aside. Rearranging the stack puts it last. Neither is announced.
- Suggestions try first to give every child something new, and then to include one old favorite.
- A plan is for today or later, and moves on to today once its day has passed. A session is recorded for today or earlier. The plan follows *Day* as it's typed, so an impossible day leaves it at the last possible one on the way.
- A story hour that's recorded on a later day is offered with today's date and today's stack, so she has to change the date.
- The form that records a story hour starts with the stack. It also names each pick that's set aside for a loan, and one press adds that to the books read, which changes no loan and puts nothing in the stack. **We read these** is offered for today's plan even if every pick is set aside.
- If a save fails, the change stays on the page, under a warning with a button to try again, and the browser asks before the page is left. If another tab saves meanwhile, its work is kept, and this tab can neither save nor see that work, such as a new loan, until it's reloaded. The two tabs' work isn't merged.
- A browser that's killed can lose the last minute of saves.
- Escape, Cancel or a reload drops a half-filled form without asking.
- If what's typed in a session's form matches some book, and every match is already on the form, it says so and can be saved, with no book added again. Any other typed text stops the save until it's picked or cleared.
- Undo brings a session back without any child who has since been removed. An Undo from before starting over, in any tab, changes nothing and says why.
- Starting over makes all the children anew, so their faces change.
- Children who share a name are shown with their family's name too, and aren't told apart if they share that as well.
- A child's name can't be corrected, and a sibling can't join a family that's already there.
- A book that's added to a session's form goes last in its reading order. A session that's corrected goes after the others of its day.
- A book's dialog is about the day that's being planned, even when it's opened from *Books*. It lists all the book's loans.
- On a phone, a long message can cover **Print the stack** until it goes or is dismissed.
- A shelf that has been asked for more stays that long until she leaves *Find books*.

## The code

site/src/rules has the rules and the sample, with no vars or views. site/src/state.stet saves the library, and site/src/views draws it. site/src/views/dates.stet writes every day. site/src/printer.stet puts printing behind a port, for the tests. saved/ records the layout of what's saved.

The page uses Stet's look, icons, tabs, dialogs, toasts, MultiSelect, extra/sortable and extra/data_table. It leaves three parts that might have fitted:

- avatar, because the children are drawn as faces that react to a book.
- tooltips, because a book's listeners are shown in its dialog, which a finger can open too.
- extra/undo, because only a session's deletion is undone, and going back to a whole earlier library would lose later changes.
