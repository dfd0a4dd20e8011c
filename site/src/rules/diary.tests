import ./night { Setup }
import ./schedule { Noise }

test "a feed after the kettle is written down as a noise, a leaf and a lesson" {
  var night = Night(Setup {
    pigs: [Pig(:biscuit), Pig(:admiral)],
    schedule: [Noise { minute: 1, sound: :kettle }],
    leaves: 1,
    sleep_depth: 1000,
  })

  var events = List<Event>()
  night.open_fridge()
  for _ in 0..100 {
    before = copy night
    night.advance()
    events.extend(events_between(before, night))
  }

  lesson = Lesson { character: :biscuit, sound: :kettle, from: 0, to: 40 }
  expect events == [:noise(:kettle), :leaf(:biscuit), :lesson(lesson)]
}
