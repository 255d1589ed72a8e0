# Books for Story Hour

A picture book finder for a children's librarian. It knows which toddlers have heard what, and separates fresh stories from welcome old favorites for today's group. The 42 books, the 12 families and their twelve weeks of history are made up. There's no server, and changes are saved in the browser.

It's written in Stet, whose pages are experimental. It has been tried only in Chromium.

## Using it

1. **Tick the families** on the rug. Click a face to leave one sibling at home.
2. **Choose a theme and a room,** and narrow by reading time, picture size and chances to join in. The books sort themselves onto three shelves. Open a cover to see who has heard it, or to lend it.
3. **Build a stack** of up to five books, or ask for a suggestion. Drag them into reading order.
4. **Print it.** The sheet has shelf marks, cues for joining in, and a register.
5. Afterward, press **We read these** and tick who really came, so that next week's shelves know.

*Past sessions* is where the history is searched and corrected. *Children* shows how much each child has heard, and lets families join and leave.

    stet run --watch    # serves the page; needs Node 22.15 or later
    stet test           # some of the tests need Chromium
    stet prove
    stet release        # writes the site to site/dist

## Open questions

The brief doesn't settle these, so they were decided here.

- **Where are the lines between the shelves?** A book is *new to most* if more than half of the group have never heard it. Otherwise it's *heard too recently* if a third or more heard it less than four weeks ago, and *ready to return* if not. The four weeks can be set from 1 to 12.
- **What if a book is new to most, but a third have just heard it?** It stays on *new to most*, behind the fresher books, and its dots show the split.
- **Is a book out on the day that it's due?** Yes, since it may come back after story hour. From the next day it's taken to be back, so an overdue book needs a new loan.

## The rules that it keeps

These are proved of the functions in site/src/rules, for every history, group and day.

- **A child has heard a book if, and only if, they came to a session where it was read,** on or before the day that's being planned. Their latest hearing decides whether it's recent.
- **New and returning listeners add up to the expected group.** The group has every ticked child, and none who isn't ticked.
- **A book that's on loan that day is never in the stack,** even if it was picked before the loan was made or the day was changed.
- A stack has at most five books, and no repeats. A book is refused only if it's on loan, it's already there, or the stack is full.
- The shelves follow the lines above, and a book that passes the filters is on just one of them. Which books pass is only tested.
- A suggested book passes the filters, isn't on loan or on the *too recently* shelf, and keeps the stack within 18 minutes. Adding up the minutes is only tested, and so is whether a book is found, and which.

Everything else is only tested. That includes all that the page draws and prints, which day it's planning, saving, the forms, and changes to sessions, loans and families. Page tests read the shelves, the counts, the tables and the printout back, and compare them with answers worked out by hand. No test opens the browser's own print dialog.

## Other things that you may notice

- The story room needs medium or big pictures, and the hall needs big ones. A group that's too large for the room gets a warning.
- A book that's too recent can still be added by hand. The stack warns about it, about running over 18 minutes, and about pictures that a new room makes too small.
- A picked book that's on loan that day is set aside, with a note. It returns if the day or the loan changes, unless another book has been added meanwhile.
- Suggestions try first to give every child something new, and then to include one old favorite.
- A plan is for today or later, and moves on to today once its day has passed. A session is recorded for today or earlier, and recording it clears the stack.
- The collection is fixed, and lives in site/src/rules/books.stet.

## The code

site/src/rules has the rules and the sample, with no vars or views. site/src/state.stet saves the library, and site/src/views draws it. saved/ records the layout of what's saved.

The page uses Stet's look, icons, tabs, dialogs, toasts, MultiSelect, extra/sortable and extra/data_table. It leaves three parts that might have fitted:

- avatar, because the children are drawn as faces that react to a book.
- tooltips, because a book's listeners are shown in its dialog, which a finger can open too.
- extra/undo, because only a session's deletion is undone, and going back to a whole earlier library would lose later changes.
