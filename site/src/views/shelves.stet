// The three shelves of books.
import ../rules/books { Book, BookId }
import ../rules/finder { Listing, books_on }
import ../rules/listeners { Shelf }
import ../state
import ./cover { Cover }
import ./pick_button { PickButton }
import ./tally { TallyDots, tally_text }

const books_at_a_time = 12

table explanation(shelf: Shelf) -> Str {
  :new_to_most => "More than half have never heard these, and under a third heard them recently."
  :ready       => "Old favorites that half or more know, and under a third heard recently."
  :too_recent  => "A third or more heard these recently, even if they're new to everyone else."
}

table when_empty(shelf: Shelf) -> Str {
  :new_to_most => "No fresh stories fit these choices."
  :ready       => "No rested favorites fit these choices."
  :too_recent  => "None of these books needs a rest."
}

pub view Shelves(on.open: BookId) {
  if state.collection.books.is_empty() {
    <p class="nothing">"Add your first book under “Books”, and it will be shelved here."</p>
  } else if state.library.families.is_empty() {
    <p class="nothing">"Add a family to the rug, and the books will sort themselves for them."</p>
  } else if state.group.children.is_empty() {
    <p class="nothing">"Tick a family on the rug, and the books will sort themselves for them."</p>
  } else {
    <div class="shelves">
      for shelf in Shelf.all { <Bookcase shelf={shelf} on.open={on.open(value)}/> }
    </div>
  }
}

view Bookcase(shelf: Shelf, on.open: BookId) {
  var room_for = books_at_a_time
  live listings = books_on(shelf, state.collection.books, state.group, state.wishes, state.stock)
  live shown = min(@room_for, @listings.size)
  live more = min(books_at_a_time, @listings.size - @shown)

  <section class="shelf is-{shelf.name}" aria-label={shelf.label} tabindex="-1">
    <header>
      <h2>{shelf.label}</h2>
      <span class="count">{@listings.size.with_noun("book", "books")}</span>
      <p>{explanation(shelf)}</p>
    </header>
    if @listings.is_empty() { <p class="nothing">{when_empty(shelf)}</p> }
    <ul class="bare">
      for listing in @listings[..@shown] key listing.book.id {
        <BookCard listing={listing} on.open={on.open(listing.book.id)}/>
      }
    </ul>
    if @more > 0 {
      <button
        class="more"
        aria-label="Show {@more} more: {shelf.label}"
        on.click={@room_for += books_at_a_time}
      >
        "Show {@more} more"
      </button>
    }
  </section>
}

// Only the tests use a card's id, to find it. A sample book's card goes by a name, as in
// "#book-cat", because that's easy to read, and the book's own id changes on starting over.
fn card_id(book: Book) -> HtmlName {
  if book.sample is some(sample) { "book-{sample.name}" } else { "book-{Int(book.id)}" }
}

view BookCard(listing: Listing, on.open) {
  book = listing.book

  <li id={card_id(book)} class.on-loan={listing.due is not none}>
    <div class="ledge">
      <button class="plain" aria-label="About {state.title_of(book)}" on.click={on.open()}>
        <Cover book={book}/>
      </button>
    </div>
    <div class="about">
      // The cover has the author too, but may have to cut a long name short.
      if state.shares_title(book) { <p class="byline">"by {book.author}"</p> }
      <TallyDots tally={listing.tally}/>
      <p class="tally">{tally_text(listing.tally)}</p>
      <p class="fact">"{book.minutes} min · {book.pictures.label}"</p>
      <p class="fact">"{book.chances.with_noun("chance", "chances")} to join in"</p>
    </div>
    <div class="action"><PickButton listing={listing}/></div>
  </li>
}
