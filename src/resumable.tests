import file_details
import sim
import system { FakeDisk }
import tasks
import ./layer { Layer, Shape }
import ./samples {
  Unreadable, big_batch, empty_batch, line, line_trainer, lowered_line, opened_trainer, point,
  small_batch, trained_line, usual_optimizer, usual_scaling, usual_trainer,
}

with Fs, Disk, FileInfo, FileControl = FakeDisk.new()

// The arguments of a run, which are the usual ones unless a test says otherwise.
data Plan {
  network: Network,
  optimizer: Optimizer,
  scaling: Scaling,
  interval: Int = 10,
  name: Text = "run",
}

fn usual() -> Plan {
  Plan { network: line(), optimizer: usual_optimizer(), scaling: usual_scaling() }
}

fn plain_sgd(learning_rate: F32, interval: Int) -> Plan {
  Plan { network: line(), optimizer: Optimizer.sgd(learning_rate), scaling: Scaling(1.0), interval }
}

fn with_floor(floor: F64) -> Plan { Plan { ..usual(), scaling: usual_scaling(floor) } }

fn from_scale(start: F64, interval: Int) -> Plan {
  Plan { ..plain_sgd(0.125, interval), scaling: Scaling(start) }
}

fn Plan.run<E>(self, source: fn(Int) -> Batch? fails E) -> Trainer {
  train(@network, source, @optimizer, @scaling, grants.fake_folder(), @name, @interval)
}

// Also adds the number of each batch that the run asks for to `asked`.
fn Plan.run_noting<E>(self, edit asked: List<Int>, source: fn(Int) -> Batch? fails E) -> Trainer {
  @run(number => {
    asked.push(number)
    source(number)
  })
}

// Leaves a checkpoint of two small batches by plain SGD, and returns that run's plan.
fn save_two_batches() -> Plan {
  plan = from_scale(4.0, interval: 4)
  expect plan.run(n => small_batches(n, 2)).network.weights == [0.375, 0.375]
  plan
}

fn small_batches(number: Int, count: Int) -> Batch? {
  if number < count { small_batch() } else { none }
}

fn big_batches(number: Int, count: Int) -> Batch? {
  if number < count { big_batch() } else { none }
}

fn usual_source(number: Int) -> Batch? { small_batches(number, 25) }

fn never_asked(number: Int) -> Batch? { panic("it asked for batch {number}") }

type Ending = runs_out | source_fails | refused_batch | goes_on

fn Ending.batch(self) -> Batch? {
  match self {
    :runs_out => none
    :source_fails => fail Unreadable {}
    :refused_batch => empty_batch()
    :goes_on => big_batch()
  }
}

type Count = Int where 1 <= it <= 12
type Interval = Int where 1 <= it <= 9

// Saving and resuming.

test "a run saves before its first batch, at each multiple of its interval, and at its end" {
  plan = Plan { ..usual(), interval: each(1, 7, 25, Int.max_value()) }
  ended = plan.run(number => {
    expect opened_trainer().log.batch_count == number - number % plan.interval
    if number % 4 == 2 { big_batch() } else { usual_source(number) }
  })

  expect opened_trainer() == ended and ended.log.batch_count == 25 and ended.applied_steps == 19
}

test "a run that was killed goes on from its last checkpoint, and ends as the unbroken one does" {
  var at_the_kill = List<u8>()
  _ = usual().run(number => {
    if number == 17 { at_the_kill = copy Fs.files["run"] }
    usual_source(number)
  })

  Fs.files["run"] = at_the_kill
  expect opened_trainer().log.batch_count == 10

  for first in [10, 25] {
    var asked = List<Int>()
    ended = usual().run_noting(edit asked, usual_source)
    expect asked == List.filled_by(26 - first, i => first + i) and ended == trained_line(25)
  }
}

test "a run goes on from a checkpoint that was saved by hand" {
  checkpoint.save(trained_line(2), grants.fake_folder(), "run")
  expect usual().run(n => if n < 2 { never_asked(n) } else { usual_source(n) }) == trained_line(25)
}

test "a run saves before it fails for its source or for a refused batch" {
  if each(true, false) {
    expect usual().run(n => small_batches(n, 17) else fail Unreadable {}) fails Unreadable {}
  } else {
    expect usual().run(n => small_batches(n, 17) else empty_batch()) fails :bad_batch(17, :empty)
  }

  expect opened_trainer() == trained_line(17)
}

fn five_big_ones(number: Int) -> Batch? {
  if 8 <= number <= 12 { big_batch() } else { usual_source(number) }
}

test "a save that's due after a skip at the floor waits for an applied step" {
  (start, killed_at, expected) =
    each((1.0, 13, 0), (1.0, 14, 14), (1.0, 19, 14), (1.0, 20, 20), (1024.0, 13, 10))
  _ = from_scale(start, interval: 10).run(number => {
    if number == killed_at { expect opened_trainer().log.batch_count == expected }
    five_big_ones(number)
  })
}

test "a run still saves if it ends while a save waits for an applied step" {
  ending = each(Ending.runs_out, :source_fails, :refused_batch)
  plan = from_scale(1.0, interval: 10)
  _ = plan.run(n => if n < 12 { five_big_ones(n) } else { ending.batch() }) catch _ {}
  expect opened_trainer().log.batch_count == 12
}

// One start of a program. From wherever it resumes, it gets some stretches of batches and then
// ends.
data Session { stretches: Stretches, interval: Interval, ending: Ending }
data Stretch { count: Count, overflows: Bool }

type Stretches = List<Stretch> where it.size <= 4
type Sessions = List<Session> where it.size <= 3

test "at every batch and every ending, the checkpoint is the one that the rules call for" (
  sessions: Sessions,
) {
  // At a learning rate of 0, the small batch is always applied, and the big one never is.
  scaling = Scaling(each(1.0, 4.0), ceiling: 4.0, growth_interval: 2)
  var expected = line_trainer(Optimizer.sgd(0.0), scaling)
  for session in sessions {
    batches = session.stretches.flat_map(stretch => {
      List.filled(stretch.count, if stretch.overflows { big_batch() } else { small_batch() })
    })

    var by_hand = copy expected, is_waiting = false, asked = 0
    _ = Plan { ..plain_sgd(0.0, session.interval), scaling }.run(number => {
      expect opened_trainer() == expected and number == by_hand.log.batch_count

      next = batches.get(asked) else (try session.ending.batch())
      asked += 1
      was_at_floor = by_hand.scaler.scale == scaling.floor
      report = by_hand.step(next) catch _ { return next }
      if by_hand.log.batch_count % session.interval == 0 { is_waiting = true }
      if is_waiting and not (report.was_skipped and was_at_floor) {
        (expected, is_waiting) = (by_hand, false)
      }

      next
    }) catch _ {}

    expect by_hand.is_stalled() == (session.ending is :goes_on)
    if not by_hand.is_stalled() { expected = by_hand }
    expect opened_trainer() == expected
  }
}

// Stalls.

// Each step on this one overshoots by more than the last, until its gradients overflow.
fn steep() -> Batch { point(10.0, 1.0) }

test "a run that blows up and stalls leaves its good checkpoint, and goes on from there" {
  plan = from_scale(1024.0, interval: each(1000, 50))
  for first in [0, 1000] {
    var asked = List<Int>()
    _ = plan.run_noting(edit asked, number => {
      if number < 1000 { small_batch() } else { steep() }
    }) catch TrainingError.stalled(number, network, log) {
      expect number == 1112 and network.weights == [-6354.0, -634.84375] and log.batch_count == 1113
      expect opened_trainer().log.batch_count == 1000
        and opened_trainer().network.weights == [0.5, 0.5]
      expect asked[0] == first
      continue
    }

    panic("the run succeeded")
  }

  mended = plan.run(n => small_batches(n, 1500))
  expect mended.network.weights == [0.5, 0.5] and mended.log.events.is_empty()
}

test "a row of skips counts across restarts, and a saved stall is resumed at its next batch" {
  plan = plain_sgd(0.25, interval: each(7, 1, 100))
  expect plan.run(n => big_batches(n, 60)) succeeds
  expect plan.run(_ => big_batch()) fails :stalled(99, _, _)

  var by_hand = opened_trainer()
  expect by_hand.train(_ => big_batch()) fails :stalled(99, _, _)
  checkpoint.save(by_hand, grants.fake_folder(), "run")
  expect opened_trainer().is_stalled() and opened_trainer().log.batch_count == 100
  expect plan.run(_ => big_batch()) fails :stalled(100, _, _)
  expect plan.run(_ => none) fails :stalled(99, _, _)

  ended = plan.run(n => if n == 100 { small_batch() } else { none })
  expect ended.network.weights == [0.5, 0.5] and ended.log.batch_count == 101
}

test "a run that stalls tries no save, so a full disk doesn't hide the stall" {
  expect plain_sgd(0.25, interval: each(5, 1000)).run(number => {
    if number == 1 { Fs.free_bytes = 0 }
    if number < 3 { small_batch() } else { big_batch() }
  }) fails :stalled(102, _, _)

  expect opened_trainer().log.batch_count == 0
}

test "another trainer's stall in the source is the source's failure, so the run saves" {
  var other = usual_trainer()
  _ = usual().run(number => {
    if number == 17 { other.train(_ => big_batch()) }
    small_batch()
  }) catch _ {}

  expect other.is_stalled() and opened_trainer() == trained_line(17)
}

test "a stall writes nothing, and a lower floor goes on from the checkpoint before it" {
  plan = from_scale(1.0, interval: 7)
  expect plan.run(n => big_batches(n, 60)) succeeds
  expect opened_trainer().log.batch_count == 60

  (file, changes) = (copy Fs.files["run"], Fs.changes_tried)
  expect plan.run(_ => big_batch()) fails :stalled(99, _, _)
  expect Fs.files["run"] == file and Fs.changes_tried == changes

  var asked = List<Int>()
  lower = Plan { ..plan, scaling: Scaling(1.0, floor: 0.25) }
  ended = lower.run_noting(edit asked, n => big_batches(n, 63))
  expect asked[0] == 60 and ended.network.weights == [24_992.0, 1.25]
}

// Runs that diverge, and saves that fail.

test "a run that diverges stops at that save, and keeps its last good checkpoint" {
  expect plain_sgd(1e38, interval: 1).run(number => match number {
    0 => point(1.0, 0.0)
    1 => point(1.0, 5.0)
    else => never_asked(number)
  }) fails TrainingError.diverged

  expect opened_trainer().log.batch_count == 1 and opened_trainer().network.weights == [0.0, 0.0]
}

test "diverging between saves outranks any other ending" {
  (plan, ending) = (plain_sgd(1e38, interval: 10), each(Ending.all))
  expect plan.run(n => if n == 0 { point(1.0, 5.0) } else { ending.batch() }) fails :diverged
  expect opened_trainer().log.batch_count == 0
}

test "a save that can't be written outranks any other ending, and gives back the weights and log" {
  (ending, interval) =
    each((each(Ending.runs_out, :source_fails, :refused_batch), each(5, 1000)), (Ending.goes_on, 5))

  var asked = List<Int>()
  _ = plain_sgd(0.25, interval).run_noting(edit asked, number => {
    if number == 1 { Fs.free_bytes = 0 }
    if number < 3 or number == 6 { small_batch() } else { ending.batch() }
  }) catch CheckpointError.not_saved(reason, network, log) {
    // A run that goes on stops at the applied step that its save was waiting for.
    batch_count = if ending is :goes_on { 7 } else { 3 }
    expect log.batch_count == batch_count and asked.last() == max(batch_count - 1, 3)
    expect reason.reason == :full and network.weights == [0.5, 0.5]
    expect opened_trainer().log.batch_count == 0
    return
  }

  panic("the run succeeded")
}

test "a run in a folder that doesn't exist gives back its starting weights and an empty log" {
  _ = Plan { ..usual(), name: "nowhere/run" }.run(never_asked) catch failure {
    :not_saved(reason, network, log) = failure else panic("{failure}")
    expect reason.reason == :missing and network.value == line() and log.batch_count == 0
    return
  }

  panic("the run succeeded")
}

test "a run resumes through a link, but fails at its first save" {
  plan = Plan { ..save_two_batches(), name: "link" }
  file_details.make_symlink("run", "link")

  var asked = List<Int>()
  _ = plan.run_noting(edit asked, n => small_batches(n, 10)) catch failure {
    :not_saved(_, network, log) = failure else panic("{failure}")
    expect asked == [2, 3] and network.weights == [0.46875, 0.46875] and log.batch_count == 4
    expect file_details.link_target("link") == "run".bytes and opened_trainer().log.batch_count == 2
    return
  }

  panic("the run succeeded")
}

// Refusals.

fn expect_refusal(plan: Plan, reason: CheckpointError) {
  (files, changes) = (copy Fs.files, Fs.changes_tried)
  expect plan.run(never_asked) fails CheckpointError(reason)
  expect Fs.files == files and Fs.changes_tried == changes
}

test "an interval below 1 is refused before anything is read or written" {
  expect_refusal(Plan { ..usual(), interval: each(0, -1, Int.min_value()) }, :bad_interval)
  expect Fs.stat_path never called and Disk.open never called
}

test "another run's checkpoint is refused for the first thing that differs" {
  ended = usual().run(usual_source)
  (changes_all, difference) = (each(false, true), each(Difference.all))
  var plan = usual()
  for change in Difference.all {
    if change != difference and not (changes_all and Int(change) > Int(difference)) { continue }

    match change {
      :layers => plan.network = line(:tanh)
      :starting_weights => plan.network.set_weights([1.0, 0.0])
      :optimizer => plan.optimizer = Optimizer.sgd(0.25, momentum: 0.5)
      :scaling => plan.scaling = Scaling(4.0, growth_interval: 4)
    }
  }

  expect_refusal(plan, :another_run(difference))
  expect Plan { ..usual(), interval: 3 }.run(usual_source) == ended
}

test "another shape of input makes it another run, even where a dense layer can't tell" {
  flat = Network(Shape { channels: 6 }, [Layer.dense(1)])
  wide = Network(Shape { width: 3, channels: 2 }, [Layer.dense(1)])
  _ = Plan { ..usual(), network: flat }.run(_ => none)
  expect_refusal(Plan { ..usual(), network: wide }, :another_run(:layers))
}

test "a starting weight or a momentum of -0 makes it another run" {
  var plan = save_two_batches()
  expect_refusal(Plan { ..plan, optimizer: Optimizer.sgd(0.125, -0.0) }, :another_run(:optimizer))
  plan.network.set_weights([-0.0, 0.0])
  expect_refusal(plan, :another_run(:starting_weights))
}

test "a run never starts afresh over a damaged checkpoint, its own or another's" {
  plan = each(usual(), plain_sgd(0.25, interval: 1))
  checkpoint.save(trained_line(2), grants.fake_folder(), "run")
  for file in samples.damaged_copies(copy Fs.files["run"]) {
    Fs.files["run"] = file
    expect_refusal(plan, :refused(:damaged))
  }
}

test "a run never starts afresh over a checkpoint that it can't read" {
  checkpoint.save(trained_line(2), grants.fake_folder(), "run")
  Fs.denied = ["run"]
  expect_refusal(usual(), :refused(:unreadable(io.Error { path: "run", reason: :denied })))
}

// Lowering the floor.

test "a run with a lower floor goes on from the checkpoint, and then a higher one is refused" {
  _ = usual().run(n => big_batches(n, 2))
  var by_hand = lowered_line(2)
  by_hand.train(n => big_batches(n, 5))
  expect by_hand.network.weights == [24_992.0, 1.25]

  for first in [2, 5] {
    var asked = List<Int>()
    ended = with_floor(0.25).run_noting(edit asked, n => big_batches(n, 5))
    expect asked == List.filled_by(6 - first, i => first + i)
    expect ended == by_hand and opened_trainer() == by_hand
  }

  for floor in [0.5, 1.0, 2.0] { expect_refusal(with_floor(floor), :another_run(:scaling)) }
}

test "a lower floor excuses no other difference" {
  _ = usual().run(n => big_batches(n, 2))
  _ = with_floor(0.25).run(n => big_batches(n, 5))
  for scaling in [
    Scaling(4.0, floor: 0.125, growth_interval: 4),
    Scaling(2.0, floor: 0.125, growth_interval: 3),
    Scaling(4.0, floor: 0.125, ceiling: 8.0, growth_interval: 3),
  ] {
    expect_refusal(Plan { ..usual(), scaling }, :another_run(:scaling))
  }

  var lower = with_floor(0.125)
  faster = Optimizer.sgd(0.25, momentum: 0.5)
  expect_refusal(Plan { ..lower, optimizer: faster }, :another_run(:optimizer))
  expect_refusal(Plan { ..lower, network: line(:tanh) }, :another_run(:layers))
  lower.network.set_weights([1.0, 0.0])
  expect_refusal(lower, :another_run(:starting_weights))
}

test "a stalled run goes on with a lower floor, which it saves before it asks for a batch" {
  var by_hand = usual_trainer()
  expect by_hand.train(_ => big_batch()) fails :stalled(101, _, _)
  checkpoint.save(by_hand, grants.fake_folder(), "run")
  expect with_floor(0.5).run(_ => big_batch()) fails :stalled(202, _, _)

  ended = with_floor(0.25).run(number => {
    expect number >= 102 and opened_trainer().floor().value() == 0.25
    big_batches(number, 105)
  })

  expect ended.network.weights == [24_992.0, 1.25] and opened_trainer() == ended
  expect ended.log.lowerings.map(lowering => lowering.batch) == [102, 102]
}

test "a lower floor that can't be saved stops the run, and leaves the checkpoint" {
  before = usual().run(usual_source)
  Fs.free_bytes = 0
  expect with_floor(0.25).run(never_asked) fails :not_saved(_, _, _)
  expect opened_trainer() == before
}

// Crashes and power cuts.

// What the source has been asked for, which outlives a crash.
port Progress {
  note(number: Int)
  has_asked_for(number: Int) -> Bool
}

shared type Asked { numbers: Set<Int> = Set() }

Asked is Progress {
  fn note(edit self, number: Int) { _ = @numbers.add(number) }
  fn has_asked_for(self, number: Int) -> Bool { @numbers.has(number) }
}

fn short_run() -> Trainer {
  Plan { ..usual(), interval: 2 }.run(number => {
    // It never goes back past a checkpoint that it had gone on from.
    expect not Progress.has_asked_for(number - number % 2 + 2)
    Progress.note(number)
    [small_batch(), big_batch(), small_batch()].get(number)
  })
}

fn expect_short_run_to_recover() {
  var unbroken = trained_line(1)
  for batch in [big_batch(), small_batch()] { _ = unbroken.step(batch) }
  expect short_run() == unbroken and opened_trainer() == unbroken
}

test "whatever fails, a run loses no checkpoint, and ends as the unbroken one"
    with Progress = Asked {} {
  simulate(() => sim.with_crashes(() => {
    _ = short_run() catch _ {}
  }))

  expect_short_run_to_recover()
}

test "a run ends as the unbroken one if the power fails at any point, again and again"
    with Progress = Asked {} {
  (changes, seed) = (each(0..30), each(0..9))
  for _ in 0..3 {
    Fs.power_loss_after = changes
    has_ended = {
      _ = short_run()
      true
    } catch _ {
      false
    }

    Disk.restart(seed)

    // The last case shows that there are no later points to try.
    if changes == 29 { expect has_ended }
  }

  expect_short_run_to_recover()
}

fn lowered_run() -> Trainer {
  Plan { ..with_floor(0.25), interval: 4 }.run(n => big_batches(n, 6))
}

test "whatever fails as a run lowers its floor, it ends as the unbroken one" {
  _ = usual().run(n => big_batches(n, 3))
  simulate(() => sim.with_crashes(() => {
    _ = lowered_run() catch _ {}
  }))

  Disk.restart(Sim.below(9))

  var unbroken = lowered_line(3)
  unbroken.train(n => big_batches(n, 6))
  expect lowered_run() == unbroken and opened_trainer() == unbroken
}

// Deadlines and cancels.

type Interruption = deadline | cancel

// Runs `work`, and interrupts it after `delay`.
fn Interruption.after<R, E>(self, delay: Duration, work: fn() -> R fails E) -> R fails E {
  match self {
    :deadline => tasks.limit_waits(delay, work)
    :cancel => tasks.cancel_when(work, () => { _ = tasks.sleep(delay) })
  }
}

test "a run that's stopped by a deadline or a cancel saves every batch that it was given" {
  (interruption, source_fails) = (each(Interruption.all), each(false, true))
  var given = 0
  has_succeeded = interruption.after(2s, () => {
    _ = from_scale(1024.0, interval: 1000).run(_ => {
      if tasks.sleep(10ms) is :woke {
        given += 1
        return small_batch()
      }

      if source_fails { fail Unreadable {} }
      none
    }) catch Unreadable {
      return false
    }

    true
  })

  expect has_succeeded == not source_fails
    and given >= 190
    and opened_trainer().log.batch_count == given
}

// Its source waits once, for 2 s, and goes on even if that's interrupted.
data Job { waits_at: Count, count: Count, interval: Interval, ending: Ending }

// Returns what the checkpoint held as each batch was asked for, and at the end.
fn Job.checkpoints(self) -> List<Trainer> {
  Fs.files.clear()
  var held = List<Trainer>()
  _ = Plan { ..usual(), interval: @interval }.run(number => {
    if number == min(@waits_at, @count) { _ = tasks.sleep(2s) }
    held.push(as_cleanup(() => opened_trainer()))
    if number < @count { small_batch() } else { @ending.batch() }
  }) catch _ {}

  held + [as_cleanup(() => opened_trainer())]
}

test "wherever it's interrupted, a run makes every save that it would have made" (job: Job) {
  expect each(Interruption.all).after(1s, () => job.checkpoints()) == job.checkpoints()
}

test "a run can save until 5 s after it was interrupted, and no later" {
  (interruption, overrun) = (each(Interruption.all), each(4900ms, 5100ms))
  was_saved = interruption.after(1s, () => {
    _ = usual().run(number => {
      if number < 3 { return small_batch() }
      _ = tasks.uncanceled(1m, () => tasks.sleep(1s + overrun))
      none
    }) catch CheckpointError.not_saved(_, _, _) {
      return false
    }

    true
  })

  expect was_saved == (overrun < 5s)
    and opened_trainer() == trained_line(if was_saved { 3 } else { 0 })
}

test "a run that starts past its deadline still saves" {
  ended = tasks.limit_waits(0s, () => usual().run(usual_source))
  expect ended == trained_line(25) and opened_trainer() == ended
}

test "a save by hand only outlasts a deadline inside `as_cleanup`" {
  _ = save_two_batches()
  var trainer = opened_trainer()
  _ = trainer.step(small_batch())

  folder = grants.fake_folder()
  expect tasks.limit_waits(0s, () => checkpoint.save(trainer, folder, "run")) fails :not_written(_)
  expect opened_trainer().log.batch_count == 2

  tasks.limit_waits(0s, () => as_cleanup(() => checkpoint.save(trainer, folder, "run")))
  expect opened_trainer().log.batch_count == 3
    and opened_trainer().network.weights == [0.4375, 0.4375]
}
