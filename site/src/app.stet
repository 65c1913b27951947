import widgets/dialog
import widgets/tabs
import ./drawing/sheets { GaugeSheet, MovementSheet, SurveySheet }
import ./panels/comparison { Comparison }
import ./panels/example_picker { ExampleBanner }
import ./panels/findings { Findings }
import ./panels/interview { Interview }
import ./panels/monitoring { Monitoring }
import ./panels/readings { Readings }
import ./rules/joints { Joint }
import ./state/parts { Part }
import ./state/progress
import ./state/results
import ./words/finding_words

view Page() {
  <div class="page">
    <header id="top" class="masthead" tabindex="-1">
      <h1>"Reading Cracks in Stone"</h1>
      <p class="motto">"Cracks tell a mason which way a building is moving."</p>
      <ExampleBanner/>
    </header>
    <main class="desk">
      <tabs.Tabs
        id="parts"
        class="parts"
        aria-label="Parts"
        items={Part.all}
        selected={parts.current}
        on.select={parts.turn_to(value)}
      >
        view label(part) { {part.title} }
      </tabs.Tabs>
      <figure id="sheet" class="sheet">
        match parts.current {
          :interview => <SurveySheet on.pick={ask_about(value)}/>
          :findings => <MovementSheet
            index={results.found.proposal?.index}
            on.pick={ask_about(value)}
          />
          :comparison => <MovementSheet index={comparison.shown.index} on.pick={ask_about(value)}/>
          :plan | :readings => <GaugeSheet/>
        }
      </figure>
      <tabs.Panel id="parts" class="panel">
        match parts.current {
          :interview => <Interview/>
          :findings => <Findings/>
          :comparison => <Comparison/>
          :plan => <Monitoring/>
          :readings => <Readings/>
        }
        <p class="caution">{finding_words.caution}</p>
      </tabs.Panel>
    </main>
    <dialog.ConfirmDialog/>
  </div>
}

fn ask_about(joint: Joint) {
  parts.turn_to(:interview)
  progress.ask_about(joint)
  Window.focus("prompt")
}
