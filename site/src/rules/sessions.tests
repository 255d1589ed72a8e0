import ./helpers { session, today }

expect session(0, [:cat], [1]).flaw(today) is none
expect session(-1, [:cat], [1]).flaw(today) == :in_the_future
expect session(0, [], [1]).flaw(today) == :no_books
expect session(0, [:cat], []).flaw(today) == :nobody_came
