// Compares how the jobs did together with how they've done by taking turns.
import unicode
import ./rota { JobId }
import ./scheduler { Finding, Scheduler, Verdict }
import ./usage { Usage }
import ./wording

pub type Effect {
  latest: Map<List<JobId>, Finding> = Map(),  // the latest finding on each group
  first_conflict: Finding? = none,
  // This includes the warmups, and the trials of groups that turned out to thrash.
  taking_turns: Usage = Usage {},
  is_taking_turns: Bool = false,  // since the latest look
  turns: Int = 0,
  warmup_cost: Duration = 0s,
  // Whether an added job has been paused until the running group was judged.
  has_job_awaited_judgment: Bool = false,
}

pub fn Effect.new() -> Effect { Effect {} }

// Returns true if the finding is news.
pub fn Effect.record_finding(edit self, finding: Finding) -> Bool {
  is_news = @latest.get(finding.jobs)?.verdict != finding.verdict
  @latest[finding.jobs] = finding
  if finding.verdict == :conflict and @first_conflict is none { @first_conflict = finding }
  is_news
}

// Takes in what all the jobs did since the last look, and how much of that time was warmup. That's
// added look by look, since a split turn may have begun before any job was paused.
pub fn Effect.record_look(edit self, used: Usage, warmup: Duration = 0s) {
  if not @is_taking_turns { return }
  @taking_turns = @taking_turns.then(used)
  @warmup_cost += warmup
}

// Takes note of how the jobs will run until the next look.
pub fn Effect.record_plan(edit self, scheduler: Scheduler) {
  @record_turns(scheduler.is_taking_turns(), scheduler.turn.is_new())
  if not scheduler.admission.waiting.is_empty() { @has_job_awaited_judgment = true }
}

// A turn is counted as it begins, since quitting may cut it short.
fn Effect.record_turns(edit self, is_taking_turns: Bool, is_new_turn: Bool) {
  if is_taking_turns and (is_new_turn or not @is_taking_turns) { @turns += 1 }
  @is_taking_turns = is_taking_turns
}

pub fn Effect.report(self) -> Text {
  if @turns == 0 {
    return if @has_job_awaited_judgment {
      "No jobs had to take turns.\n"
    } else {
      "No job was paused.\n"
    }
  }

  var rows: List<List<Text>> = [["", "useful CPU", "major faults/s"]]
  for jobs, finding in @latest {
    rows.push(row("{wording.job_list(jobs)} {past_tense(finding.verdict)}", finding.together))
  }

  rows.push(row("taking turns", @taking_turns))
  unicode.format_table(rows, [:left, :right, :right])
    + "\n{@turns.with_noun("turn", "turns")} took {wording.clock_time(@taking_turns.time)}, "
    + "of which {wording.clock_time(@warmup_cost)} went on warming up.\n{@comparison()}\n"
}

fn row(title: Str, used: Usage) -> List<Text> {
  [title, wording.pace(used), wording.fault_rate(used)]
}

table past_tense(verdict: Verdict) -> Str {
  :runs_well => "ran well together"
  :suspected => "were slow together, for no proved reason"
  :conflict  => "thrashed together"
}

fn Effect.comparison(self) -> Text {
  conflict = @first_conflict else return "No conflict was proved."
  jobs = wording.job_list(conflict.jobs)
  if conflict.together.pace() == 0.0 { return "Together, {jobs} did no measurable work." }

  gain = @taking_turns.pace() / conflict.together.pace()
  "Useful work went {gain.to_fixed(1)} times as fast as when {jobs} thrashed."
}
