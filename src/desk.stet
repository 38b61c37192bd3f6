// Where the main loop and the callers' tasks leave things for each other. Nothing that the main
// loop does here waits for a caller.
import net
import tasks
import ./attach { Refusal, Root }
import ./processes { ProcessId }
import ./protocol { Reply }
import ./rota { JobId }

const changed = tasks.Notify.new()

// An add that has yet to be decided.
pub data Application { ticket: Int, conn: net.ConnId, roots: List<Root>, is_urgent: Bool }

// How things stand after a look.
pub data Bulletin {
  summary: Text,
  processes: List<List<ProcessId>>,  // the live ones of each job
}

type Decision = accepted(first: JobId) | dropped

type Papers {
  tickets: Int = 0,
  applications: List<Application> = [],
  decisions: Map<Int, Decision> = Map(),  // by ticket
  bulletin: Bulletin? = none,
}

pub shared port Desk = Papers {
  submit,
  has_applications,
  take_applications,
  decide,
  take_decision,
  post,
  summary,
  processes_of,
}

default Desk = Papers {}

fn Papers.submit(edit self, conn: net.ConnId, take roots: List<Root>, is_urgent: Bool) -> Int {
  @tickets += 1
  @applications.push(Application { ticket: @tickets, conn, roots, is_urgent })
  changed.wake_all()
  @tickets
}

fn Papers.has_applications(self) -> Bool { not @applications.is_empty() }
fn Papers.take_applications(edit self) -> List<Application> { replace(edit @applications, []) }

fn Papers.decide(edit self, ticket: Int, decision: Decision) {
  @decisions[ticket] = decision
  changed.wake_all()
}

fn Papers.take_decision(edit self, ticket: Int) -> Decision? { @decisions.swap_remove(ticket) }

fn Papers.post(edit self, take bulletin: Bulletin) {
  @bulletin = bulletin
  changed.wake_all()
}

fn Papers.summary(self) -> Text? { @bulletin?.summary }

// Returns none until there's a bulletin that has these jobs.
fn Papers.processes_of(self, first: JobId, count: Size) -> List<ProcessId>? {
  all = try @bulletin?.processes
  if first + count <= all.size { all[first..first + count].flatten() } else { none }
}

pub fn wait_for_application() {
  _ = changed.wait_until(forever, () => Desk.has_applications())
}

// Returns whether the caller has been told, in which case the jobs have to be taken in.
pub fn Application.accept(self, first: JobId) -> Bool {
  claim result == (Application.send(self, :accepted(first)) returned true)

  is_told = @give_verdict(:accepted(first))
  Desk.decide(@ticket, if is_told { :accepted(first) } else { :dropped })
  is_told
}

pub fn Application.refuse(self, refusal: Refusal) {
  _ = @give_verdict(:refused(refusal))
  Desk.decide(@ticket, :dropped)
}

// The order of these matters (see protocol.stet).
fn Application.give_verdict(self, verdict: Reply) -> Bool {
  claim before Net.peek(_) { Application.send(self, :deciding) returned true }
  claim before Application.send(_, reply) { reply == :deciding or Net.peek returned :quiet }

  @send(:deciding) and Net.peek(@conn) == :quiet and @send(verdict)
}

// These are the first bytes on the connection, so there's room for them.
fn Application.send(self, reply: Reply) -> Bool {
  message = protocol.encode(reply)
  Net.write_some(@conn, message) == :sent(message.size)
}

// The rest are for a caller's task, and return none if that's canceled.

pub fn wait_for_summary() -> Text? {
  :ok(summary) = changed.wait_for_item(() => Desk.summary()) else return none
  summary
}

// Returns the first of the new jobs, if they're accepted.
pub fn apply(conn: net.ConnId, roots: [Root], is_urgent: Bool) -> JobId? {
  ticket = Desk.submit(conn, roots, is_urgent)
  :ok(:accepted(first)) = changed.wait_for_item(() => Desk.take_decision(ticket)) else return none
  first
}

// Waits until the live processes of these jobs aren't the `known` ones.
pub fn wait_for_change(first: JobId, count: Size, known: List<ProcessId>?) -> List<ProcessId>? {
  news = changed.wait_for_item(() => {
    live = Desk.processes_of(first, count)
    if live == known { none } else { live }
  })

  if take news is :ok(live) { live } else { none }
}
