// What the mason saw and measured.
import json { Json }
import ./joints { Joint }
import ./logbook { Logbook }

// At a bed, the top is the outer edge and the bottom is the inner edge.
pub type Gap = shut | wider_at_top | wider_at_bottom | even | unclear

// The lower side is the one that has slid toward the joint's bottom.
pub type Step = flush | left_lower | right_lower | unclear

pub data Crack { gap: Gap = :shut, step: Step = :flush } where gap != :shut or step != :flush

// Only `closed` says that a joint has no crack. `unasked` and `unseen` say nothing about it.
pub type Answer = unasked | unseen | closed | cracked(Crack)

pub const longest_note = 400

// Where a crack is that doesn't follow any of the joints, in the mason's own words.
pub type Note = Text where 1 <= it.size <= longest_note

pub data Survey {
  answers: Map<Joint, Answer> = Map(),
  other_cracks: List<Note> = [],
  name: Text = "",
  logbook: Logbook = Logbook(),
}

pub Survey is Json

pub fn Survey.answer(self, joint: Joint) -> Answer {
  // A joint with no record hasn't been seen, and above all hasn't been seen closed.
  claim if @answers.has(joint) { @answers.get(joint) == result } else { result == :unasked }

  @answers.get(joint) else :unasked
}

pub fn Survey.record(edit self, joint: Joint, answer: Answer) {
  claim @answer(joint) == answer
  claim every other: Joint { other == joint or @answer(other) == old @answer(other) }
  claim @other_cracks == old @other_cracks
  claim identical(@logbook, old @logbook)

  if answer == :unasked { _ = @answers.swap_remove(joint) } else { @answers[joint] = answer }
}

pub fn Survey.crack(self, joint: Joint) -> Crack? {
  if @answer(joint) is :cracked(crack) { crack } else { none }
}

pub fn Survey.is_cracked(self, joint: Joint) -> Bool {
  claim result == (@answer(joint) is not :unasked | :unseen | :closed)

  @answer(joint) is :cracked(_)
}

// The joints that nobody has seen, whether they were hidden or haven't been asked about yet.
pub fn Survey.unchecked(self) -> List<Joint> {
  claim every joint: Joint { result.has(joint) == (@answer(joint) is :unasked | :unseen) }

  Joint.all.filter(joint => @answer(joint) is :unasked | :unseen)
}

pub fn Survey.answered_count(self) -> Int { Joint.all.count(joint => @answer(joint) != :unasked) }

pub fn Survey.crack_count(self) -> Int {
  Joint.all.count(joint => @is_cracked(joint)) + @other_cracks.size
}

pub fn Survey.is_blank(self) -> Bool { @answered_count() == 0 and @other_cracks.is_empty() }
