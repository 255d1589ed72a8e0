import ./helpers { group_of, id_for, session }

fn first_child(sessions: List<Session>) -> Listener {
  group_of(1, sessions).listener(ChildId(1), id_for(:cat))
}

test "a child who was away when a book was read hasn't heard it" {
  expect first_child([session(7, [:cat], [2]), session(14, [:dog], [1, 2])]) == :new
}

test "a book has rested after exactly four weeks" {
  expect first_child([session(27, [:cat], [1])]) == :recent
  expect first_child([session(28, [:cat], [1])]) == :rested
}

test "a session earlier the same day counts, and one on a later day doesn't" {
  expect first_child([session(0, [:cat], [1])]) == :recent
  expect first_child([session(-1, [:cat], [1])]) == :new
  expect first_child([session(-90_000, [:cat], [1]), session(70, [:cat], [1])]) == :rested
}

test "the latest hearing counts, wherever it is in the history" {
  history: List<Session> = [
    session(70, [:cat], [1]),
    session(7, [:cat], [1]),
    session(63, [:cat], [1]),
  ]
  expect first_child(history) == :recent
}

test "a child is counted once, and only if they're expected" {
  group = group_of(4, [session(7, [:cat], [1, 9]), session(70, [:cat], [1, 2, 8, 9])])
  expect group.tally(id_for(:cat)) == Tally { new: 2, rested: 1, recent: 1 }
}

test "half isn't most" {
  expect Tally { new: 5, rested: 4 }.shelf() == :new_to_most
  expect Tally { new: 5, rested: 5 }.shelf() == :ready
  expect Tally { new: 5, recent: 5 }.shelf() == :too_recent
}

test "a third of the group makes a book too recent, even if it's new to the rest" {
  expect Tally { new: 1, rested: 6, recent: 3 }.shelf() == :ready
  expect Tally { new: 1, rested: 5, recent: 3 }.shelf() == :too_recent
  expect Tally { new: 5, recent: 4 }.shelf() == :too_recent
  expect Tally { new: 6, recent: 3 }.shelf() == :too_recent
  expect Tally { new: 7, recent: 3 }.shelf() == :new_to_most
}

expect group_of(0, []).tally(id_for(:cat)) == Tally {}
expect Tally {}.shelf() == :ready
