// What freeing a suspect's old blocks does, and doesn't do, to its warning.

import ./device { Device }

test "freeing one old block doesn't end a warning" {
  var device = Device.new(49_152)
  service = device.serve(2000, (edit each, session) => {
    if session == 1 { each.hold(0, 40, sessions: 600) } else { each.leak(0, 40) }
  })

  expect device.heap.usual_lifetime(0) == 0 and device.heap.lifetimes(0) == [0; 24]
  expect 975 < service.warned.size < 995 and service.from(9).is_always_warned()
}

test "a drained backlog doesn't hide a later leak" {
  var device = Device.new(49_152)
  service = device.serve(3000, (edit each, session) => {
    each.hold(0, 40, sessions: if session is 201..=800 { 801 - session } else { 0 })
    if session >= 901 { each.leak(0, 40) }
  })

  expect not service.warned[820 - 1..900].has(true)
  expect 1870 < service.warned.size < 1895 and service.from(1000).is_always_warned()
}

test "a log learns its lifetime soon after it wraps" {
  var device = Device.new(16_384)
  service = device.serve(400, (edit each, _) => each.hold(0, 8, sessions: 100))
  expect service.from(120).is_never_warned() and device.heap.usual_lifetime(0) == 127
}
