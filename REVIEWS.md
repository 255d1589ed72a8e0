# Reviews

Bugs 1, 3 and 4 below are mended, and so are the missing years. Bug 2 stays, as a limit of the rule on Undo, and the other questions are settled as the page behaves. README.md has the rules.

## 2027-01-08, of 1ea5278

Two small bugs, and neither loses saved work. Each case below starts from the sample on March 1, 2027, and was seen in the built page in Chromium.

**Tried, and found right.** On 120 random libraries, a separate model agreed with the shelves, the counts, the stack, **Read these again** and whether a book could be suggested. Also tried: double clicks and taps, a phone, a PDF in dark mode, five time zones, midnight, odd titles and years, searching and sorting, two tabs, full storage, twelve kinds of broken save, one cut short, and the earlier page's save. With 1,000 books, 60 families and 300 sessions, no press took over 0.3 s.

### Bugs

**1. A session or a book that's changed and then changed back counts as changed.**

- Input: stack "Little Bird, Big Wind", press **Read these again** on Feb 22, and leave the question open. In a second tab, correct Feb 22 by unticking Mia, and save. Correct it again by ticking her, and save. Its row reads as it did before. Agree in the first tab.
- Right: Feb 22's four books are stacked. README.md says, "A book or a session that was changed and then changed back counts as unchanged."
- Seen: "That session was changed or deleted, so your stack is as it was." The same steps with Juno, who wasn't there, do stack the books.
- An open correction of a session is refused too, even if the other tab only unticks and ticks Mia and saves once. So is one of "Cat Says No", after the other tab takes Animals off it and puts it back. What she had entered has to be entered again.

**2. An Undo from before the storage was cleared can put an old session in the new library.**

- Input: correct Feb 22 by unticking Mia, and then delete it. While Undo is on offer, clear the site's storage, open the page in a second tab, and delete the new sample's Feb 22. Press Undo in the first tab.
- Right: nothing changes, and there are 11 sessions. README.md says, "Cleared or damaged storage counts as starting over, for Undo. An Undo from before it changes nothing."
- Seen: there are 12, with no message. Feb 22 is the old library's, without Mia. Few people would meet this.

### For the owner to decide

- **Should a book that's read and then lent keep its place in the reading order?** Press **Suggest a stack**, which gives Bird, Hop and Cake. Lend Bird, press **We read these**, add Bird with its button, and save. Plan March 22 and read that session again: the stack is Hop, Cake, Bird. The form doesn't say that its order matters, and the only way to reorder it is to remove books and add them again.
- **Should a pick that's set aside move or go without a word?** Read Dec 7 again, which sets aside its third book, "Moon Can't Sleep". Swap the first two, and Moon is last when it returns. Or press **Suggest one more** twice, and Moon is no longer picked.
- **Should a date in another year show its year?** A loan that's mistyped as March 1 to 15, 2028 reads "On loan from Mar 1 to Mar 15", and the book can still be stacked today. A hearing from over a year ago reads just "Feb 22".
- **Should curly and straight apostrophes count as the same?** "Tractor’s Stuck!" by Peg Hollis is added beside "Tractor's Stuck!", as a book that nobody has heard, though a search treats them as one title. So is a title that's pasted with a zero-width space.
- **Should a save that lacks a part be treated as unreadable?** With "sessions" missing, it loads with no history and no warning, and the next tick saves it that way. README.md names this gap. The page never wrote such a save.
- **Should two children with the same name and family name be told apart?** Add a second Chen family with a Mia, and the printed register has "Mia Chen" twice.
- **Should a long message cover Print on a phone?** At 360 px, one that names three withdrawn books with long titles covers it until the message goes or is dismissed.

Three gaps that README.md gives as settled are as it says. A tab that couldn't save keeps a book in its stack after another tab lends it, under the warning. A story hour that's recorded a day late is offered with the later date. Withdrawing the only pick takes away **We read these**.

## 2027-01-08, a second look, of d2d1f9a

Two more small bugs, both in what the page says. Neither loses work or gives a wrong count. The code is as it was for the review above, so its bugs and questions stand, and the numbers here go on from its own. Each case starts from the sample on March 1, 2027, and was seen in the built page in Chromium.

**Tried, and found right.** On 60 random libraries, a separate model agreed with which books are suggested, the order of each shelf, the figures under *Children*, and "Last read". Also tried: dragging the stack by mouse and by finger, and while another tab changes it; the keyboard's focus after each main action; six Undos at once; siblings' names that are typed or pasted; dates that are typed key by key; odd numbers and broken text in a book's form; deleting a table's last page; storage that's blocked; an unsaved session across midnight; a clock that's set back; six browser languages; and six window sizes from 320 px. With 5,000 books, 200 families and 3,650 sessions, nothing that was timed took over 4.3 s.

### Bugs

**3. A session's form says that no book has a title, when that book is already on the form.**

- Input: under *Past sessions*, correct Feb 22. Type "Cat Says No" in *Books read*, and then press **Save the session**.
- Right: it says that the book is already there, or at least nothing false. The library has that book.
- Seen: "No book has that title." Saving is then refused with "Pick “Cat Says No” from the list, or clear it", though the list is empty. Clearing it is the only way on. The recording form gives the same "No book has that title" for a book that came from the stack.

**4. A stack of one minute reads "1 minutes", on the page and on the printout.**

- Input: correct "Cat Says No" to 1 minute, which README.md allows, and stack it alone.
- Right: "1 book · 1 minute".
- Seen: "1 book · 1 minutes".

### For the owner to decide

- **Should a child's name be correctable, and a sibling be able to join a family?** A misspelled name can be mended only by removing the child, which erases their attendance for good. Adding a new baby under "Bennett" makes a second Bennett family, with its own tick.
- **Should a shelf mark skip "Jr." and the like?** A book by Bill Martin Jr. is printed with "E JR", and one by "Martin, Bill" gets "E BIL". That's README.md's rule, but she'd look under MAR. She can type her own mark.
- **Should the untouched sample's dates move overnight?** Until the first change is saved, they follow today. Open a correction of Feb 22 as the first thing, and save it after midnight. It's refused as "changed or deleted", and the session is now on Feb 23. After any saved change, the same steps work.
- **Should an impossible day leave the plan where it was?** Type 04/31/2027 in *Day*. The plan moves to April 3, which she passed through while typing, and the note reads "Pick today or later. This is still for Apr 3." The note goes when she leaves the field, and April 3 stays.
- **Should sessions on one day keep their order?** Record three on March 1, and then save the first one's correction form unchanged. It moves below the other two. Only their books and children tell the rows apart.
