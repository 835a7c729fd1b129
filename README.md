# Which Kind of Bat?

A picture book for children who love puns. Tap *bat*, and the furry one in the rafters becomes a wooden one. But somebody has to be snoring, so the water pitcher becomes a baseball pitcher. And somebody has to pour, so the trunk becomes an elephant's.

There are eight ambiguous words with eighteen meanings. Each of the eight pages is picked to suit the cast that you have when you turn to it, and there are five endings.

- **Tap** a colored word, or the thing in the picture, to switch its meaning. The cards under the book go straight to any meaning.
- **Pin** a word on its card, and it only changes when you switch it yourself.
- **Turn back** to see the old words with their new pictures.
- **Undo** takes back switches and pins, as far as the last new page.
- **New book** puts this one on the **shelf**, and starts again. Tap a cover there to take that book down. The books, and the endings that you've found, are kept in the browser.
- **Tell it again from here**, **Try another ending** and **Tell it my way** ask "what if?" in a copy of the book.

It's written in Stet, whose pages are experimental. It needs Node 22.15 or later, and some tests need Chromium and Python 3.

    stet run --watch                  # serves the page
    stet prove --thorough             # proves the claims
    stet test --thorough --scripts    # runs the tests

## The rules

- **The album draws each ending with the cast that the book had when that page was printed.** Printing it again in a later book or a retelling replaces the picture, and nothing else does. If no cast was saved, or it can't be read or wouldn't be given that ending, the ending still counts, and is drawn with a stock cast that would be.
- **The shelf holds twelve books besides the open one,** the last put away first. Books are numbered from 1 as they're begun, and no number is reused. A cover has its book's number, page count, and last printed page, drawn with that book's cast.
- **A book on the shelf never changes,** and comes back with its pages, cast, pins and place. Tapping its cover puts the open book away, needs no yes, and works on a full shelf. A book that has only its first page is let go instead.
- **A book of two or more pages is lost only when the reader chooses it and says yes.** "Give away" asks. So do "New book" and each retelling, which say what will become of the open book. If there's no room for it, the child chooses a shelved book to give away. Backing out changes nothing, not even what Undo can take back.
- **Tapping one spot never gives a book away,** at any pace, from either shelf. The question opens on the roomier side of the tap that chose the book, so the child has to move to say yes. By keyboard, it starts on "Keep it".
- **A retelling is a new book, which starts from the open one's cast and has its pages up to some page, word for word.** The open one is put away unchanged. Words that the copy hasn't met lose their pins. "Tell it again from here" is on every page before the last printed one.
- **"Try another ending", on an ending, retells from page 7 with as few meanings changed as it takes** for Next to print an ending other than the one that's printed in the open book. The album doesn't come into it, and ties go as they do for a switch. Its question says that some words may change, on a full shelf too. The strip lists those that did, in the order of the cards, and the notice names them all. If the cast already leads to another ending, nothing changes and the usual hint shows.
- **"Try another ending" never changes a pinned word, or pulls out a pin.** If the pins leave no other ending, it's refused: nothing is asked, and nothing changes, not even what Undo can take back. The strip is scrolled into sight, and names just the pins in the way, which the child pulls out on the cards. If another tab puts in such a pin while the question is open, a yes does nothing.
- **"Tell it my way" is offered with a refusal that no unpinning would cure.** It retells from the page before the one that's blamed, makes the switch there, pulling out the pins that "Unpin and try again" would, and prints and opens the next page. It all happens, or none of it does.
- **Whenever another book is opened,** Undo has nothing to take back, and the old explanation and notice go.
- **With two tabs, a tap or a yes applies to the book that the child was shown.** If that book has since left its place, or what was asked can no longer be done, nothing happens.
- **Whatever was done two seconds or more before a crash is there on reopening.** Anything later may be lost. An older book may show for a moment first, and a move that's made in that moment is dropped. This relies on IndexedDB: where a browser refuses that, a crash can lose a minute of moves, with no warning.
- **A save from before crashes were outlasted opens whole.** It's read where it lies, and the first move saves it in the new place.
- **While anything is unsaved, a bar along the top of the screen says so.** It can't be dismissed, and goes when a save works, which each move tries. The page, its dialogs and the notice of flips keep below it.
- **A spoiled book costs only itself,** whether it's open or shelved. A save from before there was a shelf opens as Book 1.
- **If the reasons for a switch's flips aren't all in sight, a notice names the words that flipped.** One tap on it scrolls to the reasons, and nothing scrolls unasked. It keeps to the half of the screen that wasn't tapped. It goes with the explanation, or once the reasons have been in sight, and doesn't come back for that switch.
- **At 1280 by 800, the book, the strip and the cards fit without scrolling,** even when all eight words change or the warning shows. On a wide screen the strip always has room for two rows of reasons, and the picture takes the height that's left.
- **"Or" allows both,** unless the sentence says that there's only one. Where two things have to be alike, a flip or a refusal says that they "can both eat, or neither can", and likewise for squealing and dancing.

### Proved

A *cast* is one meaning for each word. It *suits* a page if every sentence there has what it needs. The proofs are of the rules in site/src/rules, and "Where the proofs stop" says what they leave out.

Everything that a reader does within the open book is a *move*: a switch, a pin, an Undo or a page turn. These are proved of every move, from every book.

- **The printed words never change,** not even through Undo or "Unpin and try again". Only turning past the last page adds one, and turning changes no meaning.
- **A thing keeps one sense throughout the book.** A book has one cast, which suits every printed page.
- **A pinned word keeps its meaning,** unless the move switches that word, undoes a switch of that word, or pulls out its pin.
- **A switch changes as few other meanings as it can.** It's made whenever some cast has the new meaning, suits the printed pages and leaves the other pinned words alone. In a tie, look at the first card where two casts differ: the earlier meaning on that card wins.
- **Otherwise nothing changes, not even a pin, and a sentence and its page are named.** Reading from the start, it's the sentence that first makes the switch impossible. If no unpinning would help, it's the first that does so with all the pins out.
- **The pins named in a refusal are just those in the way.** Pulling them all out gets the switch made, and sparing any one of them doesn't. None are named if no unpinning would help.
- **A tap asks for the word's next possible meaning,** going round its card. If none is possible, it asks for the next.
- **There's always a next page** until an ending is reached, and it's the first in its chapter that suits the cast.
- **Undoing a step brings back the book as it was before that step.** If the book isn't as the step left it, nothing happens.
- **An ending is counted once, when Next reaches it, and no move loses it.** There are never more than five.
- **An ending's picture in the album changes only when that ending is printed again,** and then takes the book's cast. The cast in the picture is always one that leads to that ending.
- **No move touches the shelf,** and one that was meant for a book that's no longer open changes nothing.

These are proved of beginning a book, taking one down and giving one away, from every shelf.

- **A book on the shelf never changes, and comes back exactly as it was put away.** It only leaves by being opened, or by being the one that was chosen to give away. The others keep their order.
- **An open book of two or more pages is never lost when another is opened.** It goes first on the shelf, just as it was. One that has only its first page is let go.
- **The shelf holds at most twelve, and no number is reused.** A new book's number is one more than the highest that's been given.
- **It all happens, or none of it does.** It's refused only if a book that it's about has moved, or has changed on the shelf, or if a new book has no room or can't be told as asked.
- **A retelling has, word for word, the pages that it kept, and obeys every rule of a book.** "Tell it again from here" keeps the cast, and the pins of just the words that the copy has met.
- **Whenever "Try another ending" makes a copy, Next prints a different ending.** As few meanings change as it takes, and ties go as for a switch. Every pin stays in, and no pinned word changes.
- **The strip is given just the meanings that "Try another ending" changed, in the order of the cards.**
- **"Try another ending" is refused just when the pins leave no other ending, and the pins named are just those in the way.** Pulling them all out allows another ending. Sparing any one doesn't, even if every newer pin comes out in its place. None are named if no unpinning would help. That the refusal comes before any question, and leaves Undo alone, is only tested.
- **"Tell it my way" is possible for every refusal that names no pins.** It makes the switch in the copy with as few other changes as the remaining pins allow, and opens the page that follows from that cast. Of the words that the copy keeps, only one that changes can lose its pin. That no pin is pulled needlessly is only tested.
- **Only an ending that "Tell it my way" prints changes the album.**

Nothing in either list panics or goes on forever, short of running out of memory or stack.

Two more are claimed of the whole page, in app.stet, and rely on Stet's experimental model of pages.

- **Only `reader.make` and `reader.rearrange` change what's saved.** The compiler checks that.
- **A book is only begun or given away after the reader has said yes** to a question about that very move. The question's words are only tested.

### Where the proofs stop

- **The story is taken as given:** what each sentence needs in story.stet, and what each thing can do in words.stet. Tests compare those with a second reading of the English, in rules/plain.tests and rules/words.tests, for every page and cast. So a change to the story has to be made in both, and a mistake that both share would pass.
- **A few short functions that the claims share with the code are only tested:** when a need is met, which sentences a book has, which words it has met, and how many words two casts differ in.
- **The way from a control to a rule, and back to the screen, is only tested.** No claim says which move a control makes, which book or step it's given, or what a view draws. Nor does one say that `reader.make`, `reader.rearrange` and `Bookmark.make_in` pass the move on to the proved rules and do nothing more, so a slip in those few lines could break a rule above.
- **Saving is outside the proofs.** No claim says that a book is saved, or is read back as it was. If the browser's storage is full, what the page couldn't save is lost when the tab closes.
- **An open book is known by its number.** If another tab has switched a word or turned a page in it since a question was asked, a yes applies to the book as it now is.
- **After that first move, an edition from before crashes were outlasted has a save of its own.** A rollback to it, or a tab that was left open on it, has the books as they were before that move, and what it saves from then on never reaches this page. A rollback to before the shelf also drops the shelf from that save. The text that it replaced is set aside under "bookmark.replaced", but nothing brings it back.

### Checked as the page runs

- A save is checked as it's read: each book's pages are in order and suit its cast, it's open at one of them, no pin, ending or book's number repeats, and the endings are endings. If that fails, each part is read by itself. A spoiled book is left out, and if it was the open one, a fresh book with a new number takes its place. A book whose number is another's gets a new one. A spoiled ending or picture in the album costs only itself. What's kept is only tested.
- The spoiled text is set aside under "bookmark.replaced", or under "bookmark.unread" if nothing in it was good. Everything is saved as one text, so that a retelling is saved whole or not at all, and if that text isn't JSON, nothing in it is good. The page then opens an earlier edition's save if there is one, or else as on a first visit. The child isn't told of anything that was spoiled.
- A new book's cast is checked to suit the first page.

### Only tested

- **The controls,** and what the page shows after each. Eight fixed sessions of up to 250 steps, in two tabs, two of them from a full shelf, are compared with a plain model (sessions.tests). The tabs take turns: if two save within a few milliseconds, the browser may lose one's move.
- **A crash,** by killing Chromium two seconds after each kind of move (test/crash.py). A power cut isn't tried.
- **The warning that something is unsaved,** in four random sessions that fill and empty the storage (unsaved.tests), and that it hides nothing, on five sizes of screen (unsaved_layout.tests, in Chromium).
- **A tab that's out of date,** whether or not it has heard what the other did (two_tabs.tests).
- **The shelf and the retellings** by keyboard, on screens from 320 pixels wide, and that every page fits with its cards at 1280 by 800 (shelf_layout.tests, in Chromium).
- **"Give it away" is a finger's width from the tap that chose the book,** for a random spot and scroll position on each book of both shelves, on seven sizes of screen (giving_away.tests, in Chromium).
- **That everything fits at 1280 by 800,** for every page with its wordiest switches and refusal, and for another ending, with and without the warning (fitting.tests, in Chromium). Other fonts aren't tried.
- **The pictures,** for every page with every cast that suits it (scenes.tests). Everyone who's named is drawn once, in the right sense, doing what the sentence says, and above, behind or taller than another where it says so. No letter or digit is mirrored. No test judges whether a drawing looks like its subject.
- **A tap on a picture goes to the figure that's seen there.** No unseen shape lies over another figure, on any page with any cast (layout.tests, in Chromium).
- **A refusal is scrolled into sight,** and so is its sentence after "Show me", on five sizes of screen. A refusal of another ending is tried on four (layout.tests).
- **The notice of flips,** from a word, a figure, a card and "Try another ending", at the top and the bottom of six sizes of screen (flip_notice.tests, in Chromium). Most other tests pretend that the reasons are in sight.
- **The album draws the cast that was kept,** for every cast that can finish a book (album.tests).
- **The reasons given for each flip.** Every word that changed is listed once, with a need that it mends.
- **Without pins, there's always another ending.** That's tried, against the plain model, on the book that each cast would print.
- **The story.** Each of the 22 pages suits some cast, and the story never fixes the bat or the newest word before the last page. These are tried with every cast.

## Other limits

- A tab that couldn't save stops following the others. If another tab then saves, the first keeps its own book and its warning, and can't save until it's reloaded, which loses what it hadn't saved.
- With larger text, a phone may scroll sideways: at 200% on a screen 390 pixels wide, or 150% on one 320 wide.
- The page numbers are small for a child's finger, at 14 pixels each on a screen 320 wide.

## Choices that the brief left open

- Every page that has been turned to counts, even when you've gone back to an earlier one.
- Where pulling out either of two pins would do, the newer one is named.
- A refusal quotes one sentence, but names every pin that has to come out, even one that only blocks a later sentence.
- The open book's number is at the top of its page, beside the button that retells it.
- On a full shelf, choosing a cover leads to a yes-or-no question about that book. "Keep it" goes back to the choice.
- A question goes away once another tab has moved a book that it's about. The choice on a full shelf also goes once another tab has made room.
- For "Try another ending", "as few meanings as it takes" is reckoned with the pins in.
- Giving a book away opens no other, so Undo and the explanation stay.

## Where things are

| In site/src | |
|-|-|
| rules/ | The dictionary, the story, the search, the book, the moves, the shelf, and reading a spoiled save. No vars or views. |
| reader.stet | The state, and the move that each control makes |
| questions.stet | What's asked before a book is begun or given away |
| views/ | The open book, the strip that explains a tap, its notice, the cards, the album, the shelf, where a question opens, and the warning |
| art/, scenes/ | The figures and scenery, and each page's picture |

Of Stet's parts, it uses the look, icons, dialog and extra/undo. It leaves out toasts, since a child needs an explanation or a warning to stay, and a toast keeps to one corner, whatever was tapped there; widgets/floating, since a notice beside the tapped word would hide the sentence; tooltips, since they need a pointer to rest; and tabs, since the page numbers lead through a book that isn't all printed yet.
