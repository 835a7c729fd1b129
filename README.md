# Which Kind of Bat?

This is a picture book for children who love puns. Tap *bat*, and the furry one in the rafters becomes a wooden one. But somebody has to be snoring, so the water pitcher becomes a baseball pitcher. And somebody has to pour, so the trunk becomes an elephant's.

The story has eight ambiguous words with eighteen meanings between them. A book has eight pages, and the meanings that you choose decide which of five endings it gets.

## Run it and play

The page is written in Stet, and needs Node 22.15 or later. Run this, and open http://127.0.0.1:8080.

    stet run --watch

1. On a first visit, the book opens at "Up in the Rafters". Tap the word **bat**. The picture changes, and the strip under the book says:

   > **The bat is a wooden bat** because you said so!
   >
   > **The pitcher is a baseball player** so that the bat or the pitcher can snore, but not both (page 1)
   >
   > **The trunk is an elephant’s trunk** so that the pitcher or the trunk can pour (page 1)

2. Press **Undo**, press the pin on the trunk's card at the bottom, and tap **bat** again. Now the strip says:

   > **The bat can’t be a wooden bat! Page 1 says:**
   >
   > The snoring went on until — SPLOSH! — water poured out of the pitcher or the trunk.
   >
   > That only works if the pitcher or the trunk can pour. The pin on the trunk is in the way.

3. Press **Unpin and try again**, and then **Next**. Page 2 is "Pancakes First". With a furry bat, it would have been "Hide and Seal".

You can also tap a figure in the picture, or choose any meaning on a card. Turn back to see the old words with their new pictures. **Endings** opens an album of the endings that you've found, and **New book** puts this book on the **Shelf** and starts again.

## The rules

A *cast* is one meaning for each word. It *suits* a page if every sentence there makes sense with it.

### Reading and switching

1. **The printed words never change.** Only turning past the last printed page adds one, and turning changes no meaning. Until the ending there's always a next page, which is the first of its chapter's pages that suits the cast.
2. **A thing keeps one meaning throughout the book.** A book has one cast, which suits every printed page, even when you've turned back. "Or" allows both, unless the sentence says that there's only one.
3. **A switch changes as few other meanings as it can.** It's made whenever some cast has the new meaning and keeps rules 2 and 4. In a tie, look at the first card where two casts differ: the earlier meaning on that card wins.
4. **A pinned word keeps its meaning** until you switch that word, undo a switch of it, or pull out its pin.
5. **A switch that can't be made is refused, and changes nothing.** The strip quotes the first sentence that makes it impossible, and names just the pins in the way, even one that only blocks a later sentence. Pulling them all out gets the switch made, and sparing any one doesn't. Where either of two pins would do, the newer is named. If no unpinning would help, none is named, and the sentence is the first that's in the way with all the pins out.
6. **A tap asks for the word's next possible meaning,** going round its card. If none is possible, it asks for the next one.
7. **The strip lists each word that changed once, with its reason.** Where two things have to be alike, a reason or a refusal says that they "can both eat, or neither can", and likewise for squealing and dancing.
8. **Undo takes back one switch or pin at a time,** if the book is still as that step left it. It goes back no further than the last new page. Opening another book ends Undo and the strip's explanation, but giving one away doesn't.

### The album and the shelf

9. **An ending is counted once, when it's reached, and stays in the album.** It's drawn with the cast that the book had when it was printed, and only printing it again replaces the picture. If the save has no such cast, a stock cast that leads to the ending stands in.
10. **The shelf holds twelve books besides the open one,** with the last put away first. Books are numbered from 1 as they're begun, and no number is reused. The open book shows its number at the top of the page. A cover shows its book's number, page count and last printed page, drawn with that book's cast.
11. **A book on the shelf never changes,** and comes back with its pages, cast, pins and place. Tapping its cover takes it down without a question, even from a full shelf.
12. **Opening another book puts the open one on the shelf, just as it is.** One that has only its first page is let go. Any other is lost only if you choose it to give away.
13. **A book is only begun or given away after a yes.** The question says what will become of the open book. If that needs room, you first choose a book to give away, and "Keep it" goes back to that choice. A yes does all that was asked or none of it, and backing out changes nothing, not even Undo.

### Retellings

14. **A retelling is a new book that starts from the open one's cast, and has its first pages word for word.** Words that the copy hasn't met lose their pins. "Tell it again from here" makes one from any page before the last printed one, and changes no meaning.
15. **"Try another ending" retells a finished book without its ending, so that Next prints a different one,** which may already be in the album. It keeps every pin and pinned word, and changes as few meanings as that allows, which may be none. Ties go as in rule 3. Its question warns that words may change, and the strip lists any that did, in the order of the cards.
16. **If the pins leave no other ending, that's refused before any question, and nothing changes.** The strip names just the pins in the way, chosen as in rule 5, and you pull them out on their cards.
17. **"Tell it my way" is offered with each refused switch that names no pins.** It retells from the page before the one that's quoted, and makes the switch there, pulling out any pins in the way. It then prints and opens the next page.

### Saving

18. **The books and the album are saved in the browser at every move.** Whatever was done two seconds or more before a crash is there on reopening.
19. **While anything is unsaved, a bar along the top says so.** It can't be dismissed, and goes when a later move is saved. The rest of the page keeps below it.
20. **A spoiled book, ending or picture in a save costs only itself.** A fresh book with a new number replaces a spoiled open one, and a book whose number is spoiled or repeated gets a new number. The spoiled text is set aside under "bookmark.replaced", or under "bookmark.unread" if nothing in it was good.
21. **A save from an older version of the page opens whole,** as Book 1 if it has no shelf. The first move copies it to where this version saves.
22. **With two tabs, a tap or a yes applies to the book that you were shown.** If that book has left its place, or what was asked can no longer be done, nothing happens. A question goes away once another tab moves a book that it's about, and the choice on a full shelf also goes once there's room.

### On the screen

23. **Tapping one spot never gives a book away,** at any pace. The question opens on the roomier side of the tap that chose the book, so you have to move to say yes. By keyboard, it starts on "Keep it".
24. **A refusal is scrolled into sight,** and so is its sentence after "Show me".
25. **If the reasons for a change aren't all in sight, a notice names the words that flipped.** It keeps to the half of the screen that wasn't tapped, and the page only scrolls to the reasons if you tap it. It goes for good once they've been in sight, or have left the strip.
26. **At 1280 by 800, the book, the strip and the cards fit without scrolling,** even when all eight words change or the warning shows. A wide screen keeps room for two rows of reasons, and the picture takes the height that's left.

## What's proved, and what's only tested

Some of the tests need Chromium and Python 3.

    stet prove --thorough             # proves the claims
    stet test --thorough --scripts    # runs the tests

The proofs are about what each move does, from every book and shelf. Which move a control makes, and what the page then shows, are only tested.

- **Reading and switching** keep rules 1 to 6, and Undo brings back the book exactly as it was. Which of two pins a refused switch names is only tested, and so is how far back Undo goes.
- **The album and the shelf** keep rules 9 to 13. The words of a question, and backing out of one, are only tested.
- **Retellings** keep rules 14 to 17. It's only tested that a refusal comes before any question, and that "Tell it my way" pulls no pin needlessly, though a word that loses its pin to the switch is proved to change.
- **A move changes nothing if its book has left its place,** as rule 22 asks. A move to or from the shelf is only refused for that, for want of room, or because the retelling is impossible.
- **No move panics or goes on forever,** short of running out of memory or stack.
- **Only `reader.make` and `reader.rearrange` change what's saved.**

A save is also checked against the rules of a book and a shelf each time that it's read, and a new book's cast is checked to suit the first page.

Everything else is only tested:

- **The controls** are compared with a plain model, over eight fixed sessions of up to 250 steps in two tabs. Other tests cover the reasons in the strip, spoiled and older saves, full storage, and a tab that's out of date.
- **The story** is tried with every cast. Each of its 22 pages gets printed for some cast, the bat and the newest word can be switched until the last page, and without pins there's always another ending.
- **The pictures** are tried on every page with every cast that suits it. Everyone who's named is drawn once, in the right meaning and place, doing what the sentence says. No writing is mirrored, and a tap goes to the figure that's seen there.
- **The layout and the keyboard** are tried in Chromium, on screens from 320 to 1280 pixels wide.
- **A crash** is tried by killing Chromium two seconds after each kind of move.

## Limits

### Of the page

- If the browser's storage is full, whatever the page couldn't save is lost when the tab closes.
- A tab that couldn't save stops following the others. If another tab then saves, the first keeps its own book and its warning. It can't save until it's reloaded, which loses what it hadn't saved.
- A crash may lose the last two seconds. On reopening, an older book may show for a moment, and a move that's made in that moment is dropped. If the browser refuses IndexedDB, a crash can lose a minute of moves, with no warning.
- Everything is saved as one text, so if that's cut short or isn't JSON, it's all lost. The page then opens an older version's save if there is one, or else as on a first visit. You aren't told when anything was spoiled, and nothing brings back a text that was set aside.
- Older versions of the page save in another place, which this one stops reading at its first move. So a rollback, or a tab left open on one, has the books as they were before that move, and what it saves never reaches this version. A version that has no shelf also drops the shelf from its save, and sets the old text aside.
- If two tabs save within a few milliseconds, the browser may lose one's move.
- The open book is known by its number. If another tab switches a word or turns a page while a question is open, a yes applies to the book as it then is.
- With larger text, a phone may scroll sideways: at 200% on a screen 390 pixels wide, or at 150% on one 320 wide.
- The page numbers are small for a child's finger, at 14 pixels each on a screen 320 wide.

### Of the proofs and tests

- The proofs take the story as given: what each sentence needs in story.stet, and what each thing can do in words.stet. Tests compare those with a second reading of the English, in rules/plain.tests and rules/words.tests. So a change to the story has to be made in both, and a mistake that both share would pass.
- A few short functions that the claims share with the code are only tested. They say when a need is met, which sentences a book has, which words it has met, how many words two casts differ in, and which move a question is about.
- No claim says that `reader.make`, `reader.rearrange` and `Bookmark.make_in` pass a move on and do nothing more, so a slip in those few lines could break a proved rule.
- No claim says that a book is saved, or is read back as it was.
- Stet's pages are experimental, and the claims about the yes and about what changes the save rely on its model of them.
- No test judges whether a drawing looks like its subject, or tries other fonts or a power cut. Most tests pretend that the reasons for a switch are in sight.

## Where things are

| In site/src | What's there |
|-|-|
| rules/words, sentences, story | The dictionary, what a sentence can need, and the pages |
| rules/cast, switching, book, reasons, moves | One book, the search for a switch, and what to say about it |
| rules/another_ending | The rules for "Try another ending" |
| rules/bookmark | The saved type, whose parts are open_book, album and shelf |
| rules/salvage | How a spoiled save is read |
| reader.stet | The state, and the move that each control makes |
| questions.stet | What's asked before a book is begun or given away |
| views/ | The open book, the strip, the cards, the dialogs and the warning |
| art/, scenes/ | The figures and scenery, and each page's picture |
| *.tests | The page's tests, by subject, which share helpers.tests and rules/fixtures.tests |

The spec functions, rules/plain.tests and the model in sessions.tests repeat the code on purpose, so keep them separate from what they check.

Of Stet's parts, the page uses the look, icons, dialog and extra/undo. It leaves out toasts, since an explanation or a warning has to stay, and a toast keeps to one corner whatever was tapped there. It leaves out widgets/floating, which would hide the sentence beside a tapped word, and tooltips, which need a pointer to rest. The page numbers aren't tabs, since they lead through a book that isn't all printed yet.
