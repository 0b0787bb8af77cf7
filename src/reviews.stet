// Runs the outside reviewer, several copies at once. It's given a name and an application's id on
// two lines, and prints "approved", "refused" or "refused: REASON".
import backoff
import children
import exec
import system
import tasks
import unix
import ./clerk { Verdict }
import ./desk { Application, Desk }
import ./outlook { ChoiceId }

pub data Options { program: Setting, at_once: Int, time_limit: Duration }

pub data CannotRun { reason: LogLine }

// A review is stuck once it has failed this many times. It's still retried, but behind the others,
// so that a few names that hang the reviewer can't keep every slot.
const patience = 5

const first_retry_delay = 1s
const longest_retry_delay = 5m
const max_answer_bytes = 64 << 10

// Between SIGTERM and SIGKILL.
const grace = 2s

// For whatever a reviewer has started, once it has exited itself.
const time_to_finish = 2s

// For a process that the reviewer didn't start, such as a shared ssh connection, which could hold
// its output open for good.
const time_to_close_output = 2s

data Attempt { applicant: Text, stage: Stage, answer: List<u8> = [] }

// A review keeps its slot at every stage, until its processes have gone and it's collected.
type Stage =
  | in_time(deadline: MonotonicTime)
  | out_of_time          // It's being ended. Its answer counts if the reviewer had already exited.
  | stopped(StopReason)  // It's being ended, and its answer doesn't count.

table StopReason | problem: LogLine {
  unwanted       | "was no longer needed"
  long_answer    | "printed too much"
}

data Setback { failures: Int, retry_at: MonotonicTime }

pub type Reviews {
  options: Options,
  commands: children.Children<ChoiceId>,
  wanted: Set<ChoiceId> = Set(),  // Most promising first.
  running: Map<ChoiceId, Attempt> = Map(),
  setbacks: Map<ChoiceId, Setback> = Map(),
  is_out_of_room: Bool = false,  // The system can't start another review until one ends.
}
  // Reviews wait for room only while there's one whose end will make some.
  claim if @is_out_of_room { not @running.is_empty() }

pub fn Reviews.new(take options: Options) -> Reviews {
  // A child's first `send` is accepted whatever the limit, and a reviewer is sent just one.
  Reviews { options, commands: children.Children<ChoiceId>.new(max_queued_bytes: 0) }
}

// Replaces the list of reviews to do, and stops any that can no longer matter.
pub fn Reviews.want(edit self, reviews: [ChoiceId]) {
  wanted = Set.of(reviews.sorted_by(id => @failures(id) / patience))
  for id in @running.keys() {
    if not wanted.has(id) { @stop(id, :unwanted) }
  }

  @setbacks.retain((id, _) => wanted.has(id))
  @wanted = wanted
}

pub fn Reviews.are_done_or_stuck(self) -> Bool { @wanted.all(id => @failures(id) >= patience) }

pub fn Reviews.fill_slots(edit self, state: Desk) {
  while @has_free_slot() and @next_due() is some(id) { @start(id, state) }
}

// Begins to end the reviews that have reached their time limit. `collect` returns them later.
pub fn Reviews.enforce_time_limit(edit self) {
  now = Clock.monotonic()
  for id in @running.keys() {
    if @running[id].deadline() is some(deadline) and deadline <= now { @time_out(id) }
  }
}

// Waits until a reviewer does something or runs out of time, or a retry can start. Canceling it
// loses nothing.
pub fn Reviews.wait(edit self) {
  deadlines = @running.filter_map((_, attempt) => attempt.deadline())
  tasks.limit_waits(time_to_first(deadlines + @retry_times()), () => @commands.wait())
}

// Returns what came of the reviews that have ended. Call `want` again if there are any.
pub fn Reviews.collect(edit self) -> List<(ChoiceId, Verdict)> {
  // What a reviewer prints, and how it ends, count only for its own review.
  claim before Reviews.add_output(_, id, bytes) {
    last children.Children<ChoiceId>.next returned some(:output(from, printed))
      and from == id
      and printed == bytes
  }

  claim before Reviews.conclude(_, id, _, status) {
    last children.Children<ChoiceId>.next returned some(:exited(from, ended))
      and from == id
      and ended.status == status
  }

  claim every (id, verdict) in result { Reviews.conclude(_, id, _, _) returned verdict }

  var verdicts = List<(ChoiceId, Verdict)>()
  while @commands.next() is some(event) {
    match event {
      :output(id, bytes) => @add_output(id, bytes)
      :exited(id, result) => {
        attempt = @running.swap_remove(id) else panic("each child is a running review")
        @is_out_of_room = false
        if @wanted.has(id) { verdicts.push((id, @conclude(id, attempt, result.status))) }
      }
      :error(_, _) | :writable(_) => {}
    }
  }

  verdicts
}

pub fn Reviews.stop_all(edit self) { @commands.stop_all() }

fn Reviews.failures(self, id: ChoiceId) -> Int { @setbacks.get(id)?.failures else 0 }

fn Reviews.has_free_slot(self) -> Bool { @running.size < @options.at_once and not @is_out_of_room }

fn Reviews.next_due(self) -> ChoiceId? {
  now = Clock.monotonic()
  for id in @wanted {
    is_resting = @setbacks.get(id) is some(setback) and now < setback.retry_at
    if not is_resting and not @running.has(id) { return id }
  }

  none
}

fn Reviews.retry_times(self) -> List<MonotonicTime> {
  if not @has_free_slot() { return [] }
  @setbacks.filter_map((id, setback) => if @running.has(id) { none } else { setback.retry_at })
}

fn Attempt.deadline(self) -> MonotonicTime? {
  if @stage is :in_time(deadline) { deadline } else { none }
}

fn time_to_first(times: [MonotonicTime]) -> Duration {
  max((times.min() else return forever) - Clock.monotonic(), 0s)
}

fn Reviews.start(edit self, id: ChoiceId, state: Desk) {
  // The reviewer is asked about this very name, for this very applicant.
  claim before children.Children<ChoiceId>.send(_, to, question) {
    to == id and question == question_for(state.applications[id.position], id.rank)
  }

  started = start_reviewer(@options.program)
  if started is :failed(cause) and is_lack_of_room(cause) and @has_live_child() {
    @is_out_of_room = true
    return
  }

  check_can_run(started)
  @watch(id, started, applicant: state.applications[id.position].id)
  @ask(id, state.applications[id.position])
}

fn start_reviewer(program: Setting) -> exec.StartResult {
  exec.start("{program}", exec.Start {
    input: :pipe,
    output: :pipe,
    error: :inherit,
    group: :tree(time_to_finish),    // Stopping a script also stops whatever it started.
    input_permit: exec.any_input(),  // The reviewer reads a name as data.
  })
}

// Fails if trying again wouldn't help. Any other failure to start is collected as no answer.
fn check_can_run(started: exec.StartResult) {
  match started {
    :not_runnable | :failed(:denied) => fail CannotRun { reason: "it can't be run" }
    :failed(:missing) => fail CannotRun { reason: "it's missing" }
    :started(_) | :failed(:other | :canceled) => {}
    :failed(cause) => if not cause.is_transient() { fail CannotRun { reason: "{cause}" } }
  }
}

// Gives the review a slot. `Children` isn't given the time limit, for the reason at `time_out`.
fn Reviews.watch(edit self, id: ChoiceId, take started: exec.StartResult, applicant: Str) {
  stop = exec.StopOptions { grace, read_after: time_to_close_output }
  if not @commands.add(id, started, stop: stop) {
    panic("a review is never started while it's running")
  }

  @running[id] = Attempt { applicant, stage: :in_time(Clock.monotonic() + @options.time_limit) }
}

fn Reviews.ask(edit self, id: ChoiceId, application: Application) {
  // If the reviewer has already gone, its exit says what became of the review.
  _ = @commands.send(id, "{application.choices[id.rank].name}\n{application.id}\n")
  @commands.close(id)
}

// A review that failed to start is in `running` too, until it's collected.
fn Reviews.has_live_child(self) -> Bool { @running.any((id, _) => @commands.has(id)) }

// The system is out of open files, processes, disk space or memory.
fn is_lack_of_room(cause: system.FsError) -> Bool {
  cause.is_transient() or FileInfo.take_cause(cause)?.name() == "ENOMEM"
}

fn Reviews.stop(edit self, id: ChoiceId, reason: StopReason) {
  if @running[id].stage is :stopped(_) { return }
  @running[id].stage = :stopped(reason)
  @commands.stop(id)
}

// `Children` would report a time-out even if the reviewer had exited in time. So in that case just
// what it left behind is killed, and the review ends with the reviewer's own exit code.
fn Reviews.time_out(edit self, id: ChoiceId) {
  @running[id].stage = :out_of_time
  child = @commands.child(id) else return
  if is_running(child) or Exec.signal(child, :kill, group: true) is not :done {
    @commands.set_time_limit(id, 0s)
  }
}

// This asks about the reviewer itself, where `Exec.has_ended` counts all that it started.
fn is_running(reviewer: exec.ChildId) -> Bool {
  pid = Exec.pid(reviewer)
  pid > 0 and Machine.process(pid) is :ok(_)
}

fn Reviews.add_output(edit self, id: ChoiceId, bytes: [u8]) {
  if @running[id].answer.size + bytes.size > max_answer_bytes { return @stop(id, :long_answer) }
  @running[id].answer.extend(bytes)
}

fn Reviews.conclude(edit self, id: ChoiceId, attempt: Attempt, status: exec.ExitStatus) -> Verdict {
  // A reviewer that fails or is stopped gives no verdict, whatever it printed.
  claim result is :no_answer or (status is :exited(0) and attempt.stage is not :stopped(_))
  claim (result is :approved)
    == (status is :exited(0)
      and attempt.stage is not :stopped(_)
      and attempt.answer.utf8_lossy().trim() == "approved")

  problem: LogLine = match status {
    // Stopping a review makes it `:canceled`, unless it had just ended by itself.
    :canceled | :exited(0) if attempt.stage is :stopped(reason) => reason.problem
    :exited(0) => {
      if read_verdict(attempt.answer) is some(verdict) { return verdict }
      "printed no verdict"
    }
    :exited(code) => "exited with {code}"
    :killed(signal) => "was killed by signal {signal}"
    :timed_out => "took too long"
    :too_large => "printed too much"
    :canceled => "was stopped"
    :needs_terminal => "needed the terminal"
    :not_runnable => "didn't start"
    :failed(cause) => "didn't start ({cause})"
  }

  failures = @failures(id) + 1
  delay = backoff.delay_after(failures, first_retry_delay, longest_retry_delay)
  @setbacks[id] = Setback { failures, retry_at: Clock.monotonic() + delay }
  Log.line("{attempt.applicant}: the reviewer {problem}, so it will be asked again")
  :no_answer
}

fn read_verdict(answer: [u8]) -> Verdict? {
  match answer.utf8_lossy().trim().cut(':') {
    ("approved", none) => :approved
    ("refused", reason) => :refused((reason else "").trim())
    else => none
  }
}

spec fn question_for(application: Application, rank: Int) -> [u8] {
  choice = application.choices.get(rank) else return []
  choice.name.bytes + ['\n'] + application.id.bytes + ['\n']
}
