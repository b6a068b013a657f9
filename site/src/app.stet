import ./rules/assessment
import ./rules/example
import ./views/map { Legend, PatchMap }

var job = example.dig()
live found = assessment.assess(@job)

view Page() {
  <main class="flow">
    <h1>"Pipe Corrosion Patch Map"</h1>
    <PatchMap job={@job} found={@found}/>
    <Legend job={@job}/>
  </main>
}
