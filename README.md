# Which Kind of Bat?

A picture book for children who love puns. Tap *bat*, and the furry one in the rafters becomes a wooden one. But somebody has to be snoring, so the water pitcher becomes a baseball pitcher. And somebody has to pour, so the trunk becomes an elephant's.

There are eight ambiguous words with eighteen meanings. Each of the eight pages is picked to suit the cast that you have when you turn to it, and there are five endings.

- **Tap** a colored word, or the thing in the picture, to switch its meaning. The cards under the book go straight to any meaning.
- **Pin** a word on its card, and it only changes when you switch it yourself.
- **Turn back** to see the old words with their new pictures.
- **Undo** takes back switches and pins, as far as the last new page.
- **New book** puts this one on the **shelf**, and starts again. Tap a cover there to take that book down. The books, and the endings that you've found, are kept in the browser.
- **Tell it again from here**, **Try another ending** and **Tell it my way** ask "what if?" in a copy of the book.

It's written in Stet, whose pages are experimental. It needs Node 22.15 or later, and some tests need Chromium.

    stet run --watch                  # serves the page
    stet prove --thorough             # proves the claims
    stet test --thorough --scripts    # runs the tests

## The rules

- **The album draws each ending with the cast that the book had when that page was printed.** Printing it again in a later book or a retelling replaces the picture, and nothing else does. If no cast was saved, or it can't be read or wouldn't be given that ending, the ending still counts, and is drawn with a stock cast that would be.
- **The shelf holds twelve books besides the open one,** the last put away first. Books are numbered from 1 as they're begun, and no number is reused. A cover has its book's number, page count, and last printed page, drawn with that book's cast.
- **A book on the shelf never changes,** and comes back with its pages, cast, pins and place. Tapping its cover puts the open book away, needs no yes, and works on a full shelf. A book that has only its first page is let go instead.
- **A book of two or more pages is lost only when the reader chooses it and says yes.** "Give away" asks. So do "New book" and each retelling, which say what will become of the open book. If there's no room for it, the child chooses a shelved book to give away. Backing out changes nothing, not even what Undo can take back.
- **A retelling is a new book, with the open one's cast and its pages up to some page, word for word.** The open one is put away unchanged. Words that the copy hasn't met lose their pins. "Tell it again from here" is on every page before the last printed one, and "Try another ending", on an ending, retells from page 7.
- **"Tell it my way" is offered with a refusal that no unpinning would cure.** It retells from the page before the one that's blamed, makes the switch there, pulling out the pins that "Unpin and try again" would, and prints and opens the next page. It all happens, or none of it does.
- **Whenever another book is opened,** Undo has nothing to take back, and the old explanation and notice go.
- **With two tabs, a tap or a yes applies to the book that the child was shown.** If that book has since left its place, or what was asked can no longer be done, nothing happens.
- **A spoiled book costs only itself,** whether it's open or shelved. A save from before there was a shelf opens as Book 1.
- **If the reasons for a switch's flips aren't all in sight, a notice names the words that flipped.** One tap on it scrolls to the reasons, and nothing scrolls unasked. It keeps to the half of the screen that wasn't tapped. It goes with the explanation, or once the reasons have been in sight, and doesn't come back for that switch.
- **"Or" allows both,** unless the sentence says that there's only one. Where two things have to be alike, a flip or a refusal says that they "can both eat, or neither can", and likewise for squealing and dancing.

### Proved

Everything that a reader does to the book is a *move*: a switch, a pin, an Undo, a page turn or a new book. These are proved of every move, from every book, in site/src/rules.

- **The printed words never change.** Until a new book is begun, the pages so far stay as they are, through Undo and "Unpin and try again" too. Only turning past the last one adds a page, and turning changes no meaning.
- **A thing keeps one sense throughout the book.** A book has one sense for each word, and with those senses every printed sentence has what it needs.
- **A pinned word keeps its meaning,** unless the move switches that word, undoes a switch of that word, pulls out its pin, or begins a new book.
- **A switch changes as few other meanings as it can.** If any cast at all would do, the switch is made, and no such cast changes fewer words. A tie goes to the cast that comes first in words.stet: at the first word where two differ, the one with the earlier sense.
- **Otherwise nothing changes, not even a pin, and a sentence is named,** with a page that it's on. Reading from the start, the switch is possible up to that sentence, and impossible once it's included. If no unpinning would allow the switch, that's reckoned with all the pins out.
- **The pins named in a refusal are just those in the way.** Pulling them all out gets the switch made, and sparing any one of them doesn't. None are named if no unpinning would allow it.
- **A tap asks for the word's next possible sense,** going round in the order of words.stet. If none is possible, it asks for the next.
- **There's always a next page** until an ending is reached, and it's the first in its chapter that suits the cast. No move panics or goes on forever, short of running out of memory or stack.
- **Undoing a step brings back the book as it was before that step.** If the book isn't as the step left it, nothing happens.
- **An ending is counted when it's turned to, once, and no move loses it.** There are never more than five.
- **An ending's picture in the album changes only when that ending is printed again,** and then takes the book's cast. Its cast, saved or stock, always suits the page, and is one that would be given that ending.

Two more are claimed of the whole page, in app.stet, and rely on Stet's experimental model of pages.

- **Only `reader.make` changes the saved book.** The compiler checks that. Its three lines apply a move to the newest saved book, and are themselves only tested.
- **A new book is only begun** after the reader has said yes.

### Where the proofs stop

- They take the hand-written tables as given: what each sentence needs in story.stet, and what each thing can do in words.stet. Tests compare those with a second reading of the English, in rules/plain.tests and rules/words.tests, for every page and cast. So a change to the story has to be made in both, and a mistake that both share would pass.
- The claims share a few short functions with the code, which are only tested: when a need is met, which sentences a book has, and how many words two casts differ in.
- No claim says which move a control makes, which step Undo is given, or what a view draws. Nor does one say that a saved book is read back as it was saved.
- The question that "New book" asks describes the book that the tab shows. A yes replaces the newest saved book, even if another tab has just changed that.

### Checked as the page runs

- A saved book is checked as it's read: its pages are in order and suit its cast, it's open at one of them, no pin or ending repeats, and its endings are endings. If it fails, the reader gets a fresh book, and keeps the endings and the album's casts that can still be read. A cast in the album that can't be read, or wouldn't be given its ending, is left out, and the book and the ending are kept. What's kept is only tested. The old text is set aside under "bookmark.replaced", or under "bookmark.unread" if it had no such endings.
- A new book's cast is checked to suit the first page.

### Only tested

- **The controls,** and what the page shows after each. Six fixed sessions of up to 250 steps, in two tabs, are compared with a plain model (sessions.tests). The tabs take turns: if two save within a few milliseconds, the browser may lose one's move.
- **The pictures,** for every page with every cast that suits it (scenes.tests). Everyone who's named is drawn once, in the right sense, doing what the sentence says, and above, behind or taller than another where it says so. No letter or digit is mirrored. No test judges whether a drawing looks like its subject.
- **A tap on a picture goes to the figure that's seen there.** No unseen shape lies over another figure, on any page with any cast (layout.tests, in Chromium).
- **A refusal is scrolled into sight,** and so is its sentence after "Show me", on five sizes of screen (layout.tests).
- **The notice of flips,** from a word, a figure and a card, at the top and the bottom of six sizes of screen (flip_notice.tests, in Chromium). Most other tests pretend that the reasons are in sight.
- **The album draws the cast that was kept,** for every cast that can finish a book (album.tests).
- **The reasons given for each flip.** Every word that changed is listed once, with a need that it mends.
- **The story.** Each of the 22 pages suits some cast, and the story never fixes the bat or the newest word before the last page. These are tried with every cast.

## Choices that the brief left open

- Every page that has been turned to counts, even when you've gone back to an earlier one.
- Where pulling out either of two pins would do, the newer one is named.
- A refusal quotes one sentence, but names every pin that has to come out, even one that only blocks a later sentence.

## Where things are

| In site/src | |
|-|-|
| rules/ | The dictionary, the story, the search, the book and the moves. No vars or views. |
| reader.stet | The state, and the move that each control makes |
| views/ | The open book, the strip that explains a tap, its notice, and the cards |
| art/, scenes/ | The figures and scenery, and each page's picture |

Of Stet's parts, it uses the look, icons, dialog and extra/undo. It leaves out toasts, since a child needs an explanation to stay, and a toast keeps to one corner, whatever was tapped there; widgets/floating, since a notice beside the tapped word would hide the sentence; tooltips, since they need a pointer to rest; and tabs, since the page numbers lead through a book that isn't all printed yet.
