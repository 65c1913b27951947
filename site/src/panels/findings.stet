// The proposed movement, and the account of every crack.
import ../rules/diagnosis { Place }
import ../rules/joints { Joint }
import ../state/notebook
import ../state/results
import ../words/finding_words
import ../words/joint_words { joint_label, place_label }
import ../words/prose { listed }
import ./common/ledger { Ledger, Line }
import ./warnings { EngineerCall }

pub view Findings() {
  <EngineerCall/>
  <Conclusion/>
  <Unexplained/>
  <Explained/>
  <Missing/>
  <Ledger id="unchecked" title="Not seen, so counted neither way" lines={unchecked()}/>
}

pub view Conclusion() {
  <section class="conclusion">
    if results.found.proposal is not none {
      <p class="eyebrow">{finding_words.caveat(results.found) else "Likeliest movement"}</p>
    }
    <h2>{finding_words.headline(notebook.survey, results.found)}</h2>
    <p id="grounds">{finding_words.grounds(notebook.survey, results.found)}</p>
    for it in results.confirmations key it.letter {
      <p class="confirmation">{finding_words.confirmation(it)}</p>
    }
    if not results.found.rivals.is_empty() {
      <p id="rivals" class="aside">{finding_words.rivals_words(results.found.rivals)}</p>
    }
    if finding_words.pairs_words(results.found) is some(words) {
      <p id="pairs" class="aside">{words}</p>
    }
  </section>
}

pub view Unexplained() {
  <Ledger id="unexplained" title="Unexplained" lines={results.found.unexplained.map(reported)}/>
}

pub view Explained() {
  <Ledger
    id="explained"
    title="Explained"
    lines={results.found.explained.map(joint => reported(:joint(joint)))}
  />
}

pub view Missing() {
  <Ledger
    id="missing"
    title="Seen closed, where a crack was expected"
    lines={results.found.missing.map(expected)}
  />
}

fn reported(place: Place) -> Line {
  detail = match place {
    :joint(joint) => joint_words.answer_words(joint, notebook.survey.answer(joint))
    :elsewhere(_) => "not at a joint that the model has"
  }

  Line { place: place_label(place), detail }
}

fn expected(joint: Joint) -> Line {
  sign = results.proposed?.sign(joint) else panic("only a proposal expects a crack")
  Line {
    place: joint_label(joint),
    detail: "expected {joint_words.crack_words(joint, sign.gap, sign.step)}",
  }
}

// The joints where a crack is expected come first, and the rest share a line.
pub fn unchecked() -> List<Line> {
  joints = notebook.survey.unchecked()
  telling = joints.filter(joint => results.proposed?.sign(joint).is_plain() else false)
  others = joints.filter(joint => not telling.has(joint)).map(joint => "{joint.number()}")
  var lines = telling.map(expected)
  if not others.is_empty() {
    noun = if others.size == 1 { "Joint" } else { "Joints" }
    lines.push(Line { place: "{noun} {listed(others)}", detail: "could be cracked or closed" })
  }

  lines
}
