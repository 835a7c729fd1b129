# Which Kind of Bat?

A picture book for children who love puns. Tap *bat*, and the furry one in the rafters becomes a wooden one. But somebody has to be snoring, so the water pitcher becomes a baseball pitcher. And somebody has to pour, so the trunk becomes an elephant's.

There are eight ambiguous words with eighteen meanings. Each of the eight pages is picked to suit the cast that you have when you turn to it, and there are five endings.

- **Tap** a colored word, or the thing in the picture, to switch its meaning. The cards under the book go straight to any meaning.
- **Pin** a word on its card, and it only changes when you switch it yourself.
- **Turn back** to see the old words with their new pictures.
- **Undo** takes back switches and pins, as far as the last new page. **New book** starts again, and keeps the endings that you've found. Your place is kept in the browser.

It's written in Stet, whose pages are experimental. It needs Node 22.15 or later.

    stet run --watch                  # serves the page
    stet prove --thorough             # proves the claims
    stet test --thorough --scripts    # runs the tests

## The rules

These are proved, in site/src/rules, of every call that returns.

- **A switch never changes the printed words.** The pages so far, and their sentences, are the same after it. Turning to a new page adds one page, and changes no meaning.
- **A thing keeps one sense throughout the book.** A book has one sense for each word, and with those senses every printed sentence has what it needs.
- **A switch changes as few other meanings as it can, and no other pinned one.** If any cast at all would do, the switch is made, and no such cast changes fewer words.
- **Otherwise nothing changes, and a sentence is named.** Reading from the start, the switch is possible up to that sentence, and impossible once it's included.

These are only tested.

- There's always a next page, and each of the 22 pages suits some cast. The story never fixes the bat or the newest word before the last page. These are tried with every cast.
- Which sense a tap asks for, the reasons given for each flip, and which pins are said to be in the way.
- Everything that the page shows, including that the pictures match the cast and that the sentence it marks is the one that was named.

What each sentence needs, and what each thing can do, were written by hand in story.stet and words.stet. The proofs take those as given: nothing checks them against the English, except that a sentence only asks something of words that it prints.

## Choices that the brief left open

- Every page that has been turned to counts, even when you've gone back to an earlier one.
- Of two ways that change equally few words, the one that comes first in words.stet is taken.
- Tapping a word with three senses passes over one that's impossible.

## Where things are

| In site/src | |
|-|-|
| rules/ | The dictionary, the story, the search and the book. No vars or views. |
| reader.stet | The state, and all that a reader can do to it |
| views/ | The open book, the strip that explains a tap, and the cards |
| art/, scenes/ | The figures and scenery, and each page's picture |

Of Stet's parts, it uses the look, icons, dialog and extra/undo. It leaves out toasts, since a child needs an explanation to stay; tooltips, since they need a pointer to rest; and tabs, since the page numbers lead through a book that isn't all printed yet.
