import ./drawing/sheets { SurveySheet }
import ./notebook
import ./rules/joints { Joint }
import ./panels/interview { Interview }

view Page() {
  <div class="page">
    <header class="masthead">
      <h1>"Reading Cracks in Stone"</h1>
      <p>"Cracks tell a mason which way a building is moving."</p>
    </header>
    <main class="desk">
      <figure class="sheet"><SurveySheet on.pick={ask_about(value)}/></figure>
      <div class="panel"><Interview/></div>
    </main>
  </div>
}

fn ask_about(joint: Joint) {
  notebook.ask_about(joint)
  Window.focus("prompt")
}
