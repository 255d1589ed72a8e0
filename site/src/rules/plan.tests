import ./helpers { in_days, today }

test "a plan keeps a day that's still to come, but not one that has gone" {
  expect Plan { chosen_day: in_days(1) }.day(today) == in_days(1)
  expect Plan { chosen_day: in_days(-1) }.day(today) == today
}
