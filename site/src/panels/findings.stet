// The proposed movement, and the account of every crack.
import ../notebook
import ../rules/diagnosis { Place }
import ../rules/joints { Joint }
import ../words/finding_words
import ../words/joint_words { joint_label, place_label }
import ../words/prose { listed }
import ./common/ledger { Ledger, Line }
import ./warnings { EngineerCall }

pub view Findings() {
  <EngineerCall/>
  <Conclusion/>
  <Unexplained/>
  <Explained/>
  <Missing/>
  <Ledger id="unchecked" title="Not seen, so counted neither way" lines={unchecked()}/>
}

pub view Conclusion() {
  <section class="conclusion">
    if notebook.found.proposal is not none {
      <p class="eyebrow">{finding_words.caveat(notebook.found) else "Likeliest movement"}</p>
    }
    <h2>{finding_words.headline(notebook.survey, notebook.found)}</h2>
    <p id="grounds">{finding_words.grounds(notebook.survey, notebook.found)}</p>
    for it in notebook.confirmations key it.letter {
      <p class="confirmation">{finding_words.confirmation(it)}</p>
    }
    if not notebook.found.rivals.is_empty() {
      <p id="rivals" class="aside">{finding_words.rivals_words(notebook.found.rivals)}</p>
    }
    if finding_words.pairs_words(notebook.found) is some(words) {
      <p id="pairs" class="aside">{words}</p>
    }
  </section>
}

pub view Unexplained() {
  <Ledger id="unexplained" title="Unexplained" lines={notebook.found.unexplained.map(reported)}/>
}

pub view Explained() {
  <Ledger
    id="explained"
    title="Explained"
    lines={notebook.found.explained.map(joint => reported(:joint(joint)))}
  />
}

pub view Missing() {
  <Ledger
    id="missing"
    title="Seen closed, where a crack was expected"
    lines={notebook.found.missing.map(expected)}
  />
}

fn reported(place: Place) -> Line {
  detail = match place {
    :joint(joint) => joint_words.answer_words(joint, notebook.survey.answer(joint))
    :elsewhere(_) => "not at a joint that the model has"
  }

  Line { place: place_label(place), detail }
}

fn expected(joint: Joint) -> Line {
  sign = notebook.proposed?.sign(joint) else panic("only a proposal expects a crack")
  Line {
    place: joint_label(joint),
    detail: "expected {joint_words.crack_words(joint, sign.gap, sign.step)}",
  }
}

// The joints where a crack is expected come first, and the rest share a line.
pub fn unchecked() -> List<Line> {
  joints = notebook.survey.unchecked()
  telling = joints.filter(joint => notebook.proposed?.sign(joint).is_plain() else false)
  others = joints.filter(joint => not telling.has(joint)).map(joint => "{joint.number()}")
  var lines = telling.map(expected)
  if not others.is_empty() {
    noun = if others.size == 1 { "Joint" } else { "Joints" }
    lines.push(Line { place: "{noun} {listed(others)}", detail: "could be cracked or closed" })
  }

  lines
}
