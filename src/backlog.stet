// The work that one connection has asked for and the replies that it has yet to be sent. The
// connection's tasks share it, and a panic in one of these methods would end the whole server, so
// keep them simple.
import tasks
import ./protocol { HistoryCall, HouseName }

// Past this much unsaved work, about 16 MB, the connection isn't read until the disk catches up.
const max_unsaved_weight = 500_000
const max_waiting_fits = 100_000

// A fit takes its turn among the writes, so that it sees the readings that were sent before it.
pub type Step = history(HistoryCall) | forget(HouseName) | fit(HouseName)

pub data Job { id: Int, step: Step }
pub data FitJob { id: Int, house: HouseName }

// In readings. Any job takes about as much memory as ten of them.
fn Job.weight(self) -> Int {
  10 + (if @step is :history(call) { call.readings.size } else { 0 })
}

pub shared port Work = Backlog {
  add,
  next_job,
  add_fit,
  next_fit,
  report,
  finish,
  take_output,
  has_output,
  has_room,
  is_done,
}

pub type Backlog {
  changed: tasks.Notify,
  jobs: Deque<Job> = Deque(),
  weight: Int = 0,  // of everything in `jobs`
  fits: Deque<FitJob> = Deque(),
  unfinished: Int = 0,  // the jobs that were added and haven't had their last reply
  output: Text = "",
}

// `changed` is woken by every change that a task may be waiting for.
pub fn Backlog.new(changed: tasks.Notify) -> Backlog { Backlog { changed } }

fn Backlog.add(edit self, take job: Job) {
  @weight += job.weight()
  @unfinished += 1
  @jobs.push_back(job)
  @changed.wake_all()
}

fn Backlog.next_job(edit self) -> Job? {
  job = try @jobs.pop_front()
  @weight -= job.weight()
  @changed.wake_all()
  job
}

// Returns false if too many are waiting.
fn Backlog.add_fit(edit self, take job: FitJob) -> Bool {
  if @fits.size >= max_waiting_fits { return false }
  @fits.push_back(job)
  @changed.wake_all()
  true
}

fn Backlog.next_fit(edit self) -> FitJob? { @fits.pop_front() }

fn Backlog.report(edit self, line: Str) {
  @output.add(line)
  @changed.wake_all()
}

fn Backlog.finish(edit self, last_line: Str) {
  @unfinished -= 1
  @report(last_line)
}

fn Backlog.take_output(edit self) -> Text { replace(edit @output, "") }

fn Backlog.has_output(self) -> Bool { not @output.is_empty() }

fn Backlog.has_room(self) -> Bool { @weight < max_unsaved_weight }

fn Backlog.is_done(self) -> Bool { @unfinished == 0 }
