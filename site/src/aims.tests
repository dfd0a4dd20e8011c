// These are the exact edges. In presses.tests, real fingers press the real page.

// All of these are in the same place.
fn button(name: Str, use: Use = :ordinary) -> Control {
  Control { name, use, left: 0.0, top: 0.0, right: 100.0, bottom: 40.0 }
}

fn press_on(control: Control, time: Int) -> Press {
  Press { x: 50.0, y: 20.0, time: F64(time), hit: control.name }
}

// Each control is alone on show as it's pressed. Says which of the presses are stray.
fn strays(presses: [(Control, Int)]) -> List<Bool> {
  var aims = Aims(), found = List<Bool>()
  for (control, time) in presses {
    aims.judge(press_on(control, time), [control])
    once = copy aims

    // The big button and the page both have a press judged.
    aims.judge(press_on(control, time), [control])
    expect aims == once
    found.push(aims.is_stray())
  }

  found
}

test "an aim lasts for 0.38 seconds, or for a second if it's at the evening's button" {
  (use, patience) = each((Use.ordinary, 380), (Use.tapped_freely, 1000), (Use.tapped_in_play, 1000))
  (gone, come) = (button("gone", use: use), button("come"))
  expect strays([(gone, 0), (come, patience - 1)]) == [false, true]
  expect strays([(gone, 0), (come, patience)]) == [false, false]
}

test "stray taps prolong the aim, unless they're on the big button while the evening runs" {
  use = each(Use.all)
  (gone, come) = (button("gone"), button("come", use: use))
  expect strays([(gone, 0), (come, 300), (come, 600)]) == [false, true, use != :tapped_in_play]
}
