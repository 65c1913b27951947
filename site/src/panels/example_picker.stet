// Opening and closing the worked examples.
import ../examples { Example }
import ../state/notebook
import ../state/parts
import ../words/visit_words

pub view ExamplePicker() {
  <section class="examples">
    <h3>"No cathedral to hand? Read a worked example"</h3>
    <div>
      for example in Example.all key example.name {
        <button class="plain" aria-label={example.title} on.click={open(example)}>
          <b>{example.title}</b>
          <small>{example.story}</small>
        </button>
      }
    </div>
  </section>
}

fn open(example: Example) {
  notebook.open_example(example)
  parts.turn_to(:findings)
  Window.focus("top")
}

fn close() {
  notebook.close_example()
  parts.turn_to(:interview)
}

pub view ExampleBanner() {
  if notebook.example is some(example) {
    <p class="example-banner">
      <span>
        "Example: " <b>{example.title}</b> " " <span class="unsaved">{visit_words.unsaved}</span>
      </span>
      <button class="small" on.click={close()}>"Back to my bay"</button>
    </p>
  }
}
