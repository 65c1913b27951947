// A list of places under a heading, which is left out while it's empty.

pub data Line { place: Text, detail: Text }

pub view Ledger(id: HtmlName, title: Str, lines: [Line]) {
  if not lines.is_empty() {
    <section id={id} class="ledger">
      <h3>{title}</h3>
      <ul>
        for i, line in lines key i {
          <li><b>{line.place}</b> " " <span>{line.detail}</span></li>
        }
      </ul>
    </section>
  }
}
