import ./drawing/stonework { Elevation }
import ./model/pose
import ./panels/interview { Interview }

view Page() {
  <div class="page">
    <header class="masthead">
      <h1>"Reading Cracks in Stone"</h1>
      <p>"Cracks tell a mason which way a building is moving."</p>
    </header>
    <main class="desk">
      <figure class="sheet"><Elevation pose={pose.at_rest()} label="The bay"></Elevation></figure>
      <div class="panel"><Interview/></div>
    </main>
  </div>
}
