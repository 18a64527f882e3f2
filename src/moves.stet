// Decides whether a trace may move to another interface. Its file isn't kept, so it can't be judged
// again.
import ./descriptions { Description }
import ./judging { Judgment, follows_rules, judge_file }
import ./reading { parse }
import ./verdicts { Verdict }

pub type Mismatch = other_signals | other_overlap_rule

// Why a verdict from `source` might be wrong in `target`. A pending trace has none yet, and an
// unreadable one's says nothing about its pairing.
pub fn mismatch(
  verdict: Verdict,
  may_overlap: Bool,
  source: Description,
  target: Description,
) -> Mismatch? {
  if verdict is :pending | :unreadable(_) { return none }
  if not source.reads_like(target) { return :other_signals }
  if may_overlap and source.allows_overlap != target.allows_overlap { return :other_overlap_rule }
  none
}

// ## The rules

pub proof fn moved_verdict_is_right(content: [u8], source: Description, target: Description) {
  // If a trace that's been paired may move, its new interface can read its file, and its verdict
  // and its pairs follow that one's rules.
  claim if judge_file(content, source) returns found {
    if may_move(found, source, target) and found.verdict is not :unreadable(_) {
      parse(content, target) returns trace and follows_rules(found, trace, target.allows_overlap)
    }
  }

  // Where the two read files alike, it's only refused if they wouldn't.
  claim if judge_file(content, source) returns found {
    if source.reads_like(target) and parse(content, target) returns trace {
      may_move(found, source, target) == follows_rules(found, trace, target.allows_overlap)
    }
  }
}

spec fn may_move(found: Judgment, source: Description, target: Description) -> Bool {
  mismatch(found.verdict, found.may_overlap, source, target) is none
}
