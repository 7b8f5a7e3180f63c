import system { FakeLog, FakeStdout }

test "the strong frames come first, and the lost ones are given up" {
  var stdout = FakeStdout.new()
  code = with Console = edit stdout, Log = FakeLog.new() { main() }
  expect code == 0
  expect stdout.out.utf8_lossy() == """
    With a budget of 20,000 steps:
       4.0 dB       406 steps       30 back  frame 04 battery 7452 mV panel 0 C
       6.0 dB       355 steps        8 back  frame 05 battery 7465 mV panel 3 C
       4.0 dB       441 steps       46 back  frame 06 battery 7478 mV panel 6 C
       2.5 dB       967 steps      300 back  frame 07 battery 7491 mV panel 9 C
       2.5 dB       804 steps      215 back  frame 03 battery 7439 mV panel -3 C
       1.5 dB     1,383 steps      499 back  frame 08 battery 7504 mV panel 12 C
    With a budget of 1,000,000 steps:
       1.5 dB     3,317 steps    1,447 back  frame 02 battery 7426 mV panel -6 C
       1.0 dB    40,334 steps   19,685 back  frame 09 battery 7517 mV panel 15 C
    Given up after 1,020,000 steps in all:
      -3.0 dB   324,324 steps  161,517 back  (unfinished)
       1.0 dB   323,877 steps  159,261 back  (unfinished)
      -3.0 dB   323,792 steps  161,210 back  (unfinished)

    """
}
