// The five parts of the page, and the one that's open.

pub table Part | title: Str {
  interview    | "Interview"
  findings     | "Findings"
  comparison   | "Compare"
  plan         | "Monitoring plan"
  readings     | "Readings"
}

pub var current = Part.interview

pub fn turn_to(next: Part) { @current = next }
