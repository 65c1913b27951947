// The proposed movement, and the account of every crack.
import ../notebook
import ../rules/diagnosis { Place }
import ../rules/joints { Joint }
import ../summary
import ../wording

pub view Findings() {
  <Conclusion/>
  <Unexplained/>
  <Ledger id="explained" title="Explained" joints={notebook.found.explained}/>
  <Ledger
    id="missing"
    title="Seen closed, where a crack was expected"
    joints={notebook.found.missing}
  />
  <Unchecked/>
}

pub view Conclusion() {
  <section class="conclusion">
    if notebook.found.proposal is some(best) {
      <p class="eyebrow">
        if best.is_exact() {
          "Likeliest movement"
        } else {
          "Nearest movement, though not a full fit"
        }
      </p>
    }
    <h2>{summary.headline(notebook.survey, notebook.found)}</h2>
    <p id="grounds">{summary.grounds(notebook.survey, notebook.found)}</p>
    if not notebook.rivals.is_empty() {
      <p id="rivals" class="aside">{summary.rivals_words(notebook.rivals)}</p>
    }
  </section>
}

pub view Unexplained() {
  if not notebook.found.unexplained.is_empty() {
    <section id="unexplained" class="ledger">
      <h3>"Unexplained"</h3>
      <ul>
        for i, place in notebook.found.unexplained key i {
          <li><b>{summary.place_label(place)}</b> " " <span>{seen_at(place)}</span></li>
        }
      </ul>
    </section>
  }
}

fn seen_at(place: Place) -> Text {
  match place {
    :joint(joint) => wording.answer_words(joint, notebook.survey.answer(joint))
    :elsewhere(_) => "not at a joint that the model has"
  }
}

view Ledger(id: HtmlName, title: Str, joints: [Joint]) {
  if not joints.is_empty() {
    <section id={id} class="ledger">
      <h3>{title}</h3>
      <ul>
        for joint in joints key joint.name {
          <li><b>{wording.joint_label(joint)}</b> " " <span>{detail(joint)}</span></li>
        }
      </ul>
    </section>
  }
}

// What was seen at a crack, or else what the proposed movement would leave there.
fn detail(joint: Joint) -> Text {
  if notebook.survey.is_cracked(joint) { return seen_at(:joint(joint)) }
  sign = notebook.proposed?.sign(joint) else return ""
  "expected {wording.crack_words(joint, sign.gap, sign.step)}"
}

pub view Unchecked() {
  live joints = notebook.survey.unchecked()
  live telling = @joints.filter(joint => notebook.proposed?.sign(joint).is_plain() else false)
  live others = @joints.filter(joint => not @telling.has(joint)).map(joint => "{joint.number()}")

  if not @joints.is_empty() {
    <section id="unchecked" class="ledger">
      <h3>"Not seen, so counted neither way"</h3>
      <ul>
        for joint in @telling key joint.name {
          <li><b>{wording.joint_label(joint)}</b> " " <span>{detail(joint)}</span></li>
        }
        if not @others.is_empty() {
          <li>
            <b>
              if @others.size == 1 { "Joint " } else { "Joints " } {wording.listed(@others)}
            </b> " "
            <span>"could be cracked or closed"</span>
          </li>
        }
      </ul>
    </section>
  }
}
