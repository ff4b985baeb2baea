import system { FakeStdout }

test "the demo reports both passes of each landmark" {
  set_time_limit(120s)

  var stdout = FakeStdout.new()
  code = with Console = edit stdout { main() }
  expect code == 0

  expected = """
    Recorded 400,041 points over 42200.457 m
    The official length is 42195.000 m
    The 10 km marker is at (9472.036 m, -153.414 m)
    The 20 km marker is at (18961.851 m, 16.174 m)
    The 30 km marker is at (11560.457 m, -147.267 m)
    The 40 km marker is at (2075.953 m, 37.927 m)
    The water table is passed at 15822.152 m, 7.218 m away
    The water table is passed at 26372.756 m, 3.610 m away
    The band by the turn is passed at 21090.405 m, 6.153 m away
    The band by the turn is passed at 21108.007 m, 2.544 m away
    """

  expect stdout.out.utf8_lossy().trim_end() == expected
}
