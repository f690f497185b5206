// A real search takes no time on the simulated machine, so these tests have one that sleeps.
// test/progress.py runs real ones.
import server/scenarios { CommandResult, run_command }

// Runs for the milliseconds that its argument gives, and narrows its range after 20 seconds.
fn sleepy_main() -> u8 {
  [argument] = Env.args() else panic("expected one argument")
  time = Duration.from_ms(argument.to_int() else panic("expected a number"))
  ended = Notify.new()
  with Status = Latest {}, Progress = ToStatus {} {
    cores.each(2, core => if core == 1 {
      announce(ended)
    } else {
      Progress.narrow(500, 900)
      _ = tasks.sleep(min(time, 20s))
      Progress.narrow(533, 750)
      _ = tasks.sleep(time - min(time, 20s))
      finish(ended)
    })
  }

  0
}

test "the latest range is written after 5 seconds, and every 30 after that" with scenarios {
  lines = [
    "credit-mapper: still searching; the credits remaining are between 5 and 9\n",
    "credit-mapper: still searching; the credits remaining are between 5.33 and 7.5\n",
    "credit-mapper: still searching; the credits remaining are between 5.33 and 7.5\n",
  ]
  (ms, count) =
    each((0, 0), (4_900, 0), (5_100, 1), (34_900, 1), (35_100, 2), (64_900, 2), (65_100, 3))
  scenarios.run(sleepy_main, autostart: false, () => {
    expect run_command("{ms}") == CommandResult { stderr: lines[..count].join("") }
  })
}
