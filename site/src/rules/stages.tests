import ./samples { small_plan }

test "a level goes up the week before it's rented, and comes down the week after" {
  shown = schedule.derive(small_plan(), small_plan().settings.calendar())
  expect [18, 19, 20, 29, 30, 31].map(week => stage_of(shown, :tower, 3, week))
    == [:absent, :going_up, :standing, :standing, :coming_down, :absent]
}
