// Why a change to the library is refused. A refused change fails with one of these, and leaves the
// library as it was. The views choose the words.
import ./books { Book }

// The book or the session has changed, or gone, since she was shown it.
pub data NotAsSeen {}

// The change names a book or a session that went when the library started over, or started empty.
pub data StartedOver {}

// Another book has that title and author.
pub data AlreadyOwned { book: Book }

// Why a book can't go in the stack.
pub type NotStacked = withdrawn | on_loan | already_picked | full

// Why a session that's as she saw it isn't read again. She has to agree to lose any picks.
pub type NotReadAgain = nothing_to_stack | needs_consent
