// Tells the adviser how a long search is going. One step of a search can take minutes, so the lines
// come from a thread of their own.
import cores
import exec { Exec }
import net { Net }
import tasks { Notify }
import ./case { Case }
import ./fields { amount }
import ./plan { Plan, best_plan }
import ./search { Progress }
import ./specs

type Stage = starting | searching(low: Int, high: Int) | finished
type Latest { stage: Stage = :starting }

fn Latest.get(self) -> Stage { @stage }
fn Latest.set(edit self, stage: Stage) { @stage = stage }

locked port Status = Latest { get, set }
locked port Announcer = cores.Crew<Notify>

// Leaves each range where the other thread can read it.
type ToStatus {}

ToStatus is Progress {
  fn narrow(self, low: Int, high: Int) { Status.set(:searching(low, high)) }
}

const first_pause = 5s
const later_pause = 30s

pub fn best_plan_with_progress(case: Case) -> Plan {
  claim specs.is_best(case, result)

  with Status = Latest {}, Announcer = cores.Crew<Notify>.new(1) {
    cores.with_threads(
      Announcer,
      () => {
        ended = Notify.new()
        _ = Announcer.start(ended)  // If there's no thread to be had, only the lines are lost.
        found = with Progress = ToStatus {} { best_plan(case) }
        prove specs.is_best(case, found)
        finish(ended)
        found
      },
      ended => announce(ended),
    )
  }
}

fn announce(ended: Notify) {
  if finishes_within(first_pause, ended) { return }

  stream = Exec.standard_stream(:error)
  loop {
    if Status.get() is :searching(low, high) {
      range = "between {amount(low)} and {amount(high)}"
      write(stream, "credit-mapper: still searching; the credits remaining are {range}\n")
    }

    if finishes_within(later_pause, ended) { return }
  }
}

// A line that can't be written is dropped. `Stderr.write` is the second choice, since it would wait
// for a reader that has stalled, and so hold up the report.
fn write(stream: Exec.standard_stream, line: Str) {
  match stream {
    :ok(connection) => { _ = Net.write_some(connection, line) }
    :failed(_) => { _ = Stderr.write(line) }
  }
}

fn finish(ended: Notify) {
  Status.set(:finished)
  ended.wake_all()
}

fn finishes_within(pause: Duration, ended: Notify) -> Bool {
  ended.wait_until(pause, () => Status.get() is :finished)
}
