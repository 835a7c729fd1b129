// The shelf, both to take a book from and to make room on.
import icons { Icon }
import widgets/dialog
import ../questions { Tap }
import ../reader
import ../rules/bookmark { Shelved, shelf_size }
import ../scenes/snapshot { Snapshot }

// A button that counts the books on the shelf, and shows them.
pub view Shelf() {
  var is_open = false

  <button on.click={@is_open = true}>
    <Icon name={icons.library_big}/>"Shelf {reader.shelf.size}/{shelf_size}"
  </button>
  if @is_open {
    <Bookcase title="Your shelf" way_out="Back to the book" on.close={@is_open = false}>
      <p>
        if reader.shelf.is_empty() {
          "Nothing here yet! Read a page or two, and “New book” will put your story on the shelf."
        } else {
          "Tap a book to take it down."
        }
      </p>
      <ul aria-label="Books" tabindex="-1">
        for i, shelved in reader.shelf key shelved.number {
          <li>
            <Cover
              shelved={shelved}
              autofocus={i == 0}
              verb="Take down"
              on.pick={if reader.rearrange(:take_down(shelved)) { @is_open = false }}
            />
            <div class="plank">
              <button
                class="plain"
                aria-label="Give away Book {shelved.number}"
                on.click={questions.give_away(shelved, tap_of(event))}
              >
                "Give away"
              </button>
            </div>
          </li>
        }
      </ul>
    </Bookcase>
  }
}

pub view FullShelf() {
  if questions.waiting_for_room is some(request) {
    <Bookcase title="The shelf is full" way_out="Keep reading" on.close={questions.back_out()}>
      <p>"To make room for Book {request.shown}, choose a book to give away."</p>
      <ul>
        for shelved in reader.shelf key shelved.number {
          <li>
            <Cover
              shelved={shelved}
              verb="Give away"
              on.pick={questions.make_room(shelved, value)}
            />
            <div class="plank"></div>
          </li>
        }
      </ul>
    </Bookcase>
  }
}

view Bookcase(title: Str, way_out: Str, children: view(), on.close) {
  <dialog.Dialog class="bookcase" aria-label={title} on.close={on.close()}>
    <h2>{title}</h2>
    children()
    <button class="primary" on.click={on.close()}>{way_out}</button>
  </dialog.Dialog>
}

view Cover(shelved: Shelved, verb: Str, autofocus: Bool = false, on.pick: Tap) {
  live page = shelved.cover()
  live pages = "{shelved.book.pages.size} pages"

  <button
    class="plain cover"
    autofocus={autofocus}
    data-book={shelved.number}
    style.--binding={shelved.number % 360 * 47}
    aria-label="{verb} Book {shelved.number}, {@page.title}, {@pages}"
    on.click={on.pick(tap_of(event))}
  >
    <span class="book-number">"Book {shelved.number}"</span>
    <Snapshot page={@page} cast={shelved.book.cast}/>
    <b>{@page.title}</b>
    <small>{@pages}</small>
  </button>
}

fn tap_of(event: PointerEvent) -> Tap { Tap { x: event.client_x, y: event.client_y } }
