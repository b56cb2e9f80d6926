import ./helpers { alarm, incident }

// For an incident at minute 20, this is from minute 10 to minute 17.
const usual = Window { max_lead: 10m, min_lead: 3m }

fn alarms_at(starts: [Int]) -> List<Alarm> { starts.map(start => alarm(start, start + 1)) }

test "a window includes both of its ends" {
  start = each(0..30)
  catchers = catchers_of([incident("a", 20, 25)], alarms_at([start]), usual)
  expect (catchers[0] is not none) == (10 <= start <= 17)
}

test "only the first of an incident's alarms is credited" {
  expect catchers_of([incident("a", 20, 25)], alarms_at([5, 11, 13, 15]), usual) == [some(1)]
}

test "an alarm that was already ringing earns no catch" {
  expect catchers_of([incident("a", 20, 25)], [alarm(9, none)], usual) == [none]
}

test "two incidents whose windows overlap need an alarm each" {
  both = [incident("a", 20, 25), incident("b", 22, 23)]
  expect catchers_of(both, alarms_at([14]), usual) == [some(0), none]
  expect catchers_of(both, alarms_at([14, 19]), usual) == [some(0), some(1)]
}

test "a negative lead lets an alarm catch an incident that has begun, or even ended" {
  window = Window { max_lead: 0s, min_lead: -5m }
  expect catchers_of([incident("a", 20, 21)], alarms_at([19, 25]), window) == [some(1)]
  expect causes_of([incident("a", 20, 21)], alarms_at([19, 25]), window) == [none, some(0)]
}

test "an incident explains the alarms from its window's start to its own end" {
  causes = causes_of([incident("a", 20, 25)], alarms_at([8, 10, 18, 25, 27]), usual)
  expect causes == [none, some(0), some(0), some(0), none]
}

test "a long incident still explains alarms after a short one inside it" {
  both = [incident("long", 20, 90), incident("short", 40, 41)]
  expect causes_of(both, alarms_at([60, 91]), usual) == [some(0), none]
}

test "incidents are sorted, and those that start together keep their order" {
  sorted = in_time_order([incident("c", 9, 9), incident("b", 1, 5), incident("a", 1, 2)])
  expect sorted.map(each => each.id) == ["b", "a", "c"]
}

test "incidents and windows with no meaning are refused" {
  expect in_time_order([incident("a", 2, 1)]) fails Problem.backward_incident("a")
  expect in_time_order([incident("a", 1, 2), incident("a", 1, 2)]) fails Problem.repeated_incident(
    "a"
  )

  expect Window { max_lead: 1m, min_lead: 2m }.check() fails Problem.backward_window
  forever = Duration.from_seconds(Int.max_value())
  expect Window { max_lead: forever, min_lead: -1s }.check() fails Problem.endless_window
}
