# Reviews

## 2027-01-09, at 16d4f28

**No bug found.**

### Tried

- The built page in Chromium, against a new model of the rules that uses the story's own needs and heights: 2,894 random steps, with every control that makes a move, pins, reloads and a full shelf. The save, the cards, the figures drawn, the words in the strip and each refusal's page and pins all agreed.
- In that model alone, all 6,878 pairs of printed pages and cast that can be reached. Each of the 1,806 finished ones has another ending when nothing is pinned. Under every set of pins, each flip has a true reason.
- 57 pictures by eye, one for each way that a page's needs can be met.
- Double taps, a held Enter key, two tabs, a tab and a rollback from before the shelf, spoiled and cut-off saves, and screens from 320 pixels wide. With storage full, the page says that it can't save, and saves everything at the next move once there's room.

### For the owner to decide

Each was seen in the page. None breaks a written rule, but each could hurt a child. The worst is first.

1. **Tapping a cover twice, slowly, can give a book away for good.** On a 390 by 844 phone with a full shelf, press "New book", and tap the middle of the fourth cover twice, 0.6 seconds apart. "Give it away" appears under the finger, the second tap presses it, and the book is gone before the question can be read. Within half a second the second tap is ignored. Tablets at 768 by 1024 and 1024 by 768 do the same, on other covers.
2. **One pin can make "Try another ending" give the same ending.** Press Next seven times, pin the bat, and press "Try another ending" and then Next. That's "Cocoa by Moonlight" again, and a second copy of the book, which is what the ticket set out to stop. A pin on the pitcher, the trunk or the crane would do the same, as would 17% of single pins over all finished books in the model. The child is told only after saying yes, which on a full shelf has already cost a book, and isn't told which pin is in the way. The ticket doesn't mention pins, and README.md says that they're kept.
3. **On a small phone, the child isn't told even then.** In case 2 at 375 by 667, "No other ending can be had…" is below the screen, with no notice, while Next is in sight. It's below the screen at 360 by 640 and 844 by 390 too. README.md names this gap.
4. **A save that's cut short loses every book and ending, without a word.** With its last five characters removed, the page opened as a first visit. The text is kept under "bookmark.unread", but nothing brings it back. A spoiled book within a whole save also goes without a word. README.md names both.
5. **A rollback to before the shelf empties it.** After one Next in the build of 9135995, today's build shows "Shelf 0/12" and Book 1. README.md names this gap. A tab that was merely left open on that build did no harm, since it refused to save.
6. **Two tabs that save at the same instant lose one move,** in 20 of 20 scripted tries with a pin in each. One child is unlikely to manage it. README.md names this gap.

### What's called proved

`stet prove` still passed with each of these slips, made in a scratch copy. The committed code has neither.

- `Bookmark.make_in`, which every move goes through, emptied the shelf on every move. The rules for moves are proved of `Bookmark.make`, and nothing claims that `make_in` only calls it.
- "Tell it my way" searched with all the pins out, and pulled those whose words had changed, without asking whether they could have stayed. The claim says that a pulled pin's word changes, and not that it had to.

## 2027-01-09, at 4ca1b3a

A second review, which looked where the first didn't. **One small bug, in the layout.**

### Bug

1. **At 1280 by 800, a long chain of flips pushes the cards off the screen.**
   - **Input:** with nothing saved, press Next three times and tap "mouse". Six words change.
   - **Right answer:** the book and its cards still fit. README.md says that "every page fits with its cards at 1280 by 800", and the shelf's ticket (08ffe47) asks for that "without scrolling".
   - **What it did:** the page grew from 800 to 882 pixels. The screen ends partway down each card's pictures, and the meanings under them are out of sight, just as six of them have changed. In the first book, tapping "fan" on page 5 or "ruler" on page 6 does the same, and "Try another ending" with six words made it 851. In a model, 16% of the switches that can be made without pins change six words or more.

### Tried

All in the built page, in Chromium. Nothing went wrong but what's listed here.

- 501 random switches and retellings by touch, with the animations on, on 19 sizes of screen and from any scroll position. The reasons or their notice always showed, the notice never covered what was tapped, and a refusal was always in sight.
- 326 pictures, one for each page and set of figures that it can draw, bystanders included. By measurement, no figure is mostly behind another or off the edge.
- 397 saves with one field removed, repeated or given a wrong or huge value. Each cost no more than the spoiled part.
- Coming back by the Back button or to a frozen tab after another tab's move, storage that's blocked or cleared, Escape through stacked questions, and a quick second tap on a cover as the shelf closes.
- Dark mode, forced colors, larger text, and the focus when a button goes away.
- 900 switches and then 900 Undos, which brought back the same book. With the processor slowed six times, a tap took at most 0.1 seconds, and opening a full shelf 0.4.

### For the owner to decide

Each was seen in the page, and none is in the first review. The worst is first.

1. **A browser that's killed can lose the last book and ending, without a word.** Press Next seven times, "Try another ending" and Next, for Book 2 and "Endings 2/5". Kill the browser 30 seconds later, as a crash would. It reopens at Book 1, with "Endings 1/5" and an empty shelf. Nothing was lost after 75 seconds, or when the browser was closed properly. `stet doc PAGES.saving` names this limit, and README.md doesn't.
2. **Once "Your changes couldn't be saved" is dismissed, it doesn't come back.** Fill the storage on page 2, press Next and "Dismiss", and go on to finish two books. The page shows "Endings 2/5" and "Shelf 1/12", with no warning. A reload goes back to page 2, with neither. README.md says that the page warns, but not that it does so once.
3. **A tab that couldn't save stops following the other tab.** If there's room again and a second tab saves, the first keeps its own book, and its next move still isn't saved. Its warning stays up, and the second tab's books are safe.
4. **With larger text, a phone scrolls sideways.** With the browser's text at 200% on a screen 390 wide, "Tell it again from here" runs off the edge, and the page is 452 wide. At 150% on a screen 320 wide, it's 354.
5. **The page numbers are small for a child's finger.** Each is 14 pixels wide on a screen 320 wide, with no gap between them.
