import ./playback { Playback }

fn trace_until(end: Duration, script: Str) -> Text {
  var playback = Playback(script)
  seen = playback.watch(until: end)
  seen.map(((at, happening)) => line(playback.scenario, at, happening)).join("")
}

test "every kind of happening is put into words" {
  text = trace_until(1m, """
    districts north east
    dispatchers ana
    delay 10ms
    at 0ms   cut ana east
    at 0ms   cover m1 from ana to north east
    at 5ms   crash ana
    at 100ms restart ana
    at 100ms mend ana east
    at 100ms slow north east 1ms
    """)
  expect "time      happening\n{text}" == """
    time      happening
          0s  the link between ana and east is cut
          0s  ana sends m1
          0s  ana -> east: ask about m1 (lost)
         5ms  ana crashes
        10ms  ana -> north: ask about m1
        20ms  north -> ana: propose 1 for m1 (ana is down)
       100ms  ana restarts
       100ms  the link between ana and east is mended
       100ms  the link between north and east takes 1ms
       510ms  north times out on m1, and asks around
       510ms  north -> north: ask about m1
       510ms  north -> north: propose 1 for m1
       511ms  north -> east: ask about m1
       512ms  east -> north: propose 1 for m1
       512ms  north -> north: final 1 for m1
       512ms  north delivers m1
       513ms  north -> east: final 1 for m1
       513ms  east delivers m1

    """
}

test "a confirmation is put into words" {
  script = "districts east\ndispatchers ana\ndelay 10ms\nat 0s cover m1 from ana to east"
  text = trace_until(1m, script)
  expect text.ends_with("    30ms  east delivers m1\n    40ms  east -> ana: confirm m1\n")
}

test "a request is dropped first, then its cancellations, and then what they free is delivered" {
  text = trace_until(1s, """
    districts north east south west
    dispatchers ana
    delay 10ms
    at 0s crash west
    at 0s cover m1 from ana to west south east north
    at 0s cancel m1 from ana as c1
    at 0s cover m2 from ana to north
    at 0s cancel m1 from ana as c2
    at 700ms withdraw m1 from ana
    """)
  expect text.contains("   720ms  north -> ana: sealed m1, told south and east\n")
  steps = ["drops m1", "drops c1", "drops c2", "delivers m2"]
  expect text.contains(steps.map(step => "   730ms  north {step}\n").join(""))
}
