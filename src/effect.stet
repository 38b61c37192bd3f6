// Compares how the jobs did together with how they've done by taking turns.
import unicode
import ./rota { JobId }
import ./scheduler { Finding, Verdict }
import ./usage { Usage }
import ./wording

pub type Effect {
  latest: Map<List<JobId>, Finding> = Map(),  // the latest finding on each group
  first_conflict: Finding? = none,
  // This includes the warmups, and the trials of groups that turned out to thrash.
  taking_turns: Usage = Usage {},
  turns: Int = 0,
  warmup_cost: Duration = 0s,
  has_paused_a_newcomer: Bool = false,  // until the running group was judged
}

pub fn Effect.new() -> Effect { Effect {} }

// Returns true if the finding is news.
pub fn Effect.record_finding(edit self, finding: Finding) -> Bool {
  is_news = @latest.get(finding.jobs)?.verdict != finding.verdict
  @latest[finding.jobs] = finding
  if finding.verdict == :conflict and @first_conflict is none { @first_conflict = finding }
  is_news
}

pub fn Effect.record_taking_turns(edit self, used: Usage) {
  @taking_turns = @taking_turns.then(used)
}

pub fn Effect.record_turn(edit self) { @turns += 1 }
pub fn Effect.record_wait(edit self) { @has_paused_a_newcomer = true }
pub fn Effect.record_warmup(edit self, cost: Duration) { @warmup_cost += cost }

pub fn Effect.report(self) -> Text {
  if @turns == 0 {
    return if @has_paused_a_newcomer {
      "No jobs had to take turns.\n"
    } else {
      "No job was paused.\n"
    }
  }

  var rows: List<List<Text>> = [["", "useful CPU", "major faults/s"]]
  for jobs, finding in @latest {
    rows.push(row("{wording.job_list(jobs)} {past_tense(finding.verdict)}", finding.together))
  }

  rows.push(row("taking turns", @taking_turns))
  unicode.format_table(rows, [:left, :right, :right])
    + "\n{@turns.with_noun("turn", "turns")} took {wording.clock_time(@taking_turns.time)}, "
    + "of which {wording.clock_time(@warmup_cost)} went on warming up.\n{@comparison()}\n"
}

fn row(title: Str, used: Usage) -> List<Text> {
  [title, wording.pace(used), wording.fault_rate(used)]
}

table past_tense(verdict: Verdict) -> Str {
  :runs_well => "ran well together"
  :suspected => "were slow together, for no proved reason"
  :conflict  => "thrashed together"
}

fn Effect.comparison(self) -> Text {
  conflict = @first_conflict else return "No conflict was proved."
  jobs = wording.job_list(conflict.jobs)
  if conflict.together.pace() == 0.0 { return "Together, {jobs} did no measurable work." }

  gain = @taking_turns.pace() / conflict.together.pace()
  "Useful work went {gain.to_fixed(1)} times as fast as when {jobs} thrashed."
}
