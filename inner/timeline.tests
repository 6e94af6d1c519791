import ../tests/helpers { at }

fn two_files() -> Timeline { Timeline([Times {}, Times {}], 1, 1ms) }

test "changes that nobody looks at share the stamp of their tick" {
  var timeline = two_files()
  timeline.note_change(0, at(5100us))
  timeline.note_change(0, at(5900us))
  expect timeline.look(0).changed == 5000
}

test "a look makes the next stamp fine, but only that file's, and only once" {
  var timeline = two_files()
  timeline.note_change(0, at(5100us))
  expect timeline.look(0).changed == 5000

  timeline.note_change(1, at(5200us))
  timeline.note_change(0, at(5300us))
  timeline.note_change(0, at(5400us))
  expect timeline.peek(1).changed == 5000 and timeline.peek(0).changed == 5300
}

test "a look needs no fine stamp once the clock has ticked" {
  var timeline = two_files()
  timeline.note_change(0, at(5100us))
  _ = timeline.look(0)
  timeline.note_change(0, at(6700us))
  expect timeline.look(0).changed == 6000
}

test "a coarse stamp isn't earlier than another file's fine one" {
  var timeline = two_files()
  timeline.note_change(0, at(5100us))
  _ = timeline.look(0)
  timeline.note_change(0, at(5300us))
  timeline.note_change(1, at(5400us))
  expect timeline.look(1).changed == 5300
}

test "stamps advance when the clock stands still, goes back or reaches its end" {
  var timeline = two_files()
  last = 1 << 59
  var stamps = List<Int>()
  for micros in [5000, 5000, 17, -last, last, last, last] {
    timeline.note_change(0, at(micros * 1us))
    stamps.push(timeline.look(0).changed)
  }

  expect stamps == [5000, 5001, 5002, 5003, last - last % 1000, last, last + 1]
}

test "a position separates the changes of one tick" {
  var timeline = two_files()
  timeline.note_change(0, at(5000us))
  position = timeline.look_at_all()
  timeline.note_change(1, at(5000us))
  expect not timeline.is_after(0, position) and timeline.is_after(1, position)
}

test "a doubted file is after the positions of earlier mounts only, and keeps its time" {
  var timeline = Timeline([Times { changed: 70, mount: 1 }], 2, 1ms)
  earlier = Position { mount: 1, stamp: 9000 }
  expect not timeline.is_after(0, earlier)

  timeline.doubt(0)
  expect timeline.is_after(0, earlier) and not timeline.is_after(0, timeline.look_at_all())
  expect timeline.look(0) == Times { changed: 70, mount: 2, may_be_stale: true }

  timeline.note_change(0, at(0us))
  expect timeline.look(0) == Times { changed: 71, mount: 2 }
}

test "an access time moves once in a tick" {
  var timeline = two_files()
  expect timeline.note_access(0, at(5100us)) and not timeline.note_access(0, at(5900us))
  expect timeline.look(0) == Times { accessed: 5000 }
}
