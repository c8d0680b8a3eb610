// Handles one connection. One task reads the requests, answers the urgent ones itself and does all
// the sending. Another makes the writes in the order that they came, and the rest run fits.
import cores
import net
import tasks
import server/config
import server/listener
import server/saved_state
import ./backlog { Backlog, FitJob, Job, Work }
import ./calls
import ./fitting
import ./protocol { Reply, reply_line, Request }
import ./refusal { Refusal }
import ./sign_in

const max_line_size = 1 << 20

pub const options: listener.Options = listener.Options {
  read_timeout: 60s,
  shutdown_timeout: 4s,
  files_per_connection: 0,
  memory_per_connection: 64 << 20,  // a full backlog and a few of the largest fits
}

pub fn handle_connection(edit connection: listener.Connection, tokens: config.Tokens?) {
  // **Sign-in.** If there are tokens, no request is read until the client has shown one.
  claim before converse(_, _) { tokens is none or sign_in.admit returned true }

  if tokens is some(known) and not sign_in.admit(edit connection, known) { return }

  // A gateway may be silent all night. TCP keepalive drops one that has died.
  connection.idle_timeout = forever

  changed = tasks.Notify.new()
  fit_workers = max(cores.count() - 1, 1)  // One core is left for answering.
  with Work = Backlog(changed) {
    tasks.cancel_when(
      () => converse(edit connection, changed),
      () => {
        _ = tasks.all(
          () => run_jobs(changed),
          () => tasks.each_index(fit_workers, _ => run_fits(changed)),
        )
      },
    )
  }
}

fn converse(edit connection: listener.Connection, changed: tasks.Notify) {
  // No request is taken unless the backlog had room when it was last asked.
  claim before accept(_) { last Work.has_room returned true }

  loop {
    send_output_until(edit connection, changed, () => Work.has_room())
    connection.mark_idle()  // A shutdown doesn't wait for a connection that is between requests.
    next = connection.read_line_or(max_line_size, changed, () => Work.has_output()) catch :closed {
      // A client that has closed only its sending side still gets its replies.
      return send_output_until(edit connection, changed, () => Work.is_done())
    }

    request = protocol.parse(next else continue) catch bad {
      connection.send(reply_line(bad.id, protocol.bad_request(bad.problem)))

      // With no id, the client may be speaking another protocol, so its later lines mustn't run.
      if bad.id is none { return }
      continue
    }

    if accept(request) is some(reply) { connection.send(reply_line(request.id, reply)) }
  }
}

// This always flushes, so that a start time isn't held back behind the requests that follow it.
fn send_output_until(
  edit connection: listener.Connection,
  changed: tasks.Notify,
  is_ready: nonblocking fn() -> Bool,
) {
  claim if succeeds { listener.Connection.flush returned _ }
  claim after listener.Connection.send(_, _) returned _ { listener.Connection.flush called }

  loop {
    is_last = is_ready()
    connection.send(Work.take_output())
    connection.flush()
    if is_last { return }
    if not changed.wait_until(forever, () => is_ready() or Work.has_output()) {
      fail listener.EndReason.aborted
    }
  }
}

// Returns the reply to an urgent request, and leaves any other to the other tasks.
fn accept(request: Request) -> Reply? uses Clock.now, saved_state.Store.state, Work.add {
  // **Urgent calls** are answered with no fitting and no wait for the disk.
  claim calls.fit never called
  claim calls.save_history never called
  claim calls.forget never called
  claim fitting.run_round never called
  claim (result is not none) == (request.call.value is :start(_) | :model(_))

  // An upload is always queued, however much is waiting.
  claim if request.call.value is :history(call) {
    any Work.add(job) returned _ {
      job.id == request.id and job.step is :history(queued) and identical(queued, call)
    }
  }

  match request.call.value {
    :start(call) => return reply_from(() => calls.plan_start(call))
    :model(call) => return reply_from(() => calls.show_model(call.house))
    :history(call) => Work.add(Job { id: request.id, step: :history(call) })
    :forget(call) => Work.add(Job { id: request.id, step: :forget(call.house) })
    :fit(call) => Work.add(Job { id: request.id, step: :fit(call.house) })
  }

  none
}

fn run_jobs(changed: tasks.Notify) {
  while changed.wait_for_item(() => Work.next_job()) is :ok(job) {
    match job.step {
      :history(call) => finish(job.id, reply_from(() => calls.save_history(call)))
      :forget(house) => finish(job.id, reply_from(() => calls.forget(house)))
      :fit(house) => if not Work.add_fit(FitJob { id: job.id, house }) {
        finish(job.id, protocol.refused(:busy))
      }
    }
  }
}

fn run_fits(changed: tasks.Notify) {
  while changed.wait_for_item(() => Work.next_fit()) is :ok(job) {
    finish(job.id, reply_to_fit(job))
  }
}

// A fit needs far more memory than any other call, so it's the first to be stopped on a full
// server. It's isolated so that the connection isn't stopped with it.
fn reply_to_fit(job: FitJob) -> Reply {
  tasks.isolated(() => reply_from(() => calls.fit(job.house, progress => {
    Work.report(reply_line(job.id, :progress(progress)))
  }))) catch tasks.StopReport(stop) {
    if stop.reason is :panic | :cpu { panic("a fit neither panics nor holds up its core") }
    protocol.refused(:busy)
  }
}

fn finish(id: Int, reply: Reply) { Work.finish(reply_line(id, reply)) }

fn reply_from(call: fn() -> Reply fails Refusal) -> Reply {
  call() catch refusal { protocol.refused(refusal) }
}

pub fn send_goodbye(socket: net.Conn, reason: listener.EndReason) {
  problem = match reason {
    :too_long => protocol.bad_request("the line is too long")
    :full => protocol.refused(:busy)
    :draining | :idle | :stopped(_) | :closed | :aborted => return
  }

  _ = Net.write(socket, reply_line(none, problem))
}
