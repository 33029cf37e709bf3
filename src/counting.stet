// The numbers in `check`'s summary, for one file or for many.
import ./catalog { Verdict }

// Drafts aren't among the scenarios, and their steps aren't in `steps_by_verdict`.
pub type Counts {
  pub readonly scenarios: Int,
  pub readonly drafts: Int,
  pub readonly steps_by_verdict: [Int; 3] = [0; 3],
  pub readonly ambiguous_in_drafts: Int = 0,
}

pub fn Counts.new(scenarios: Int = 0, drafts: Int = 0) -> Counts { Counts { scenarios, drafts } }

pub fn Counts.steps(self, verdict: Verdict) -> Int { @steps_by_verdict[Int(verdict)] }

// Of a draft's steps, only the ambiguous ones are counted.
pub inline fn Counts.add_steps(edit self, verdict: Verdict, is_draft: Bool, steps: Int) {
  claim if is_draft { @steps_by_verdict == old @steps_by_verdict }

  if not is_draft {
    @steps_by_verdict[Int(verdict)] += steps
  } else if verdict is :ambiguous {
    @ambiguous_in_drafts += steps
  }
}

pub fn Counts.add(edit self, other: Counts) {
  @scenarios += other.scenarios
  @drafts += other.drafts
  @ambiguous_in_drafts += other.ambiguous_in_drafts
  for verdict, steps in other.steps_by_verdict { @steps_by_verdict[verdict] += steps }
}
