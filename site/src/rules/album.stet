// The album of endings, which has a picture of each one that has been found.
part of bookmark

// The cast that the album draws an ending with.
pub fn Bookmark.cast_of(self, page: Page) -> Cast? {
  claim if page.is_ending() {
    result is some(cast) and page.suits(cast) and page.is_given_to(cast)
  }

  @casts.get(page) else stock_cast(page)
}

const batting = Cast().recast(:wooden_bat).recast(:ballplayer).recast(:elephant)

// This stands in for a cast that wasn't saved, or was spoiled. Only the endings have one.
table stock_cast(page: Page) -> Cast? {
  :home_run => batting
  :seesaw   => batting.recast(:measuring_stick)
  :cocoa    => Cast()
  :hiding   => Cast().recast(:measuring_stick)
  :fountain => Cast().recast(:measuring_stick).recast(:elephant)
  else      => none
}

// Counts an ending that has been turned to. Its picture is only taken as it's printed.
fn Bookmark.add_to_album(edit self, ending: Page, is_just_printed: Bool) {
  proved require ending.is_ending()
  proved require if is_just_printed { ending.is_given_to(@book.cast) }

  if not @endings.has(ending) { @endings.push(ending) }
  if is_just_printed { @casts[ending] = @book.cast }
}

// The album never holds more than the story's five endings.
pub proof fn endings_fit_the_album(bookmark: Bookmark) { claim bookmark.endings.size <= 5 }
