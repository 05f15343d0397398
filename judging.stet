// Runs the checks on a batch, and reaches a verdict.

import ./counts
import ./finding { Finding }
import ./history { Batch, History }
import ./usual { Options }

pub type Verdict = normal | unusual | undecided

// `baseline` has the ids of the batches that this one was compared with, oldest first.
pub data Report { verdict: Verdict, findings: List<Finding>, baseline: List<Text> }

pub fn judge(history: History, batch: Batch, options: Options) -> Report {
  claim every id in result.baseline { id != batch.id and not history.is_rejected(id) }
  claim if history.count_comparable(batch) < options.min_history {
    result.verdict == :undecided and result.findings.is_empty()
  }

  claim (result.verdict == :unusual) == not result.findings.is_empty()
  claim every finding in result.findings { finding.is_exact(batch.profile) }

  baseline = history.baseline(batch, options.window)
  ids = baseline.map(past => past.id)
  if baseline.size < options.min_history {
    return Report { verdict: :undecided, findings: [], baseline: ids }
  }

  var findings = List<Finding>()
  past_rows = baseline.map(past => past.profile.rows)
  if counts.check_volume(batch.profile.rows, past_rows, options) is some(found) {
    findings.push(:odd_volume(found))
  }

  Report { verdict: if findings.is_empty() { :normal } else { :unusual }, findings, baseline: ids }
}
