// The queue, and beside it the question that's open.
import ../rules/quiz { Quiz }
import ../state/screens
import ./evidence { Evidence }
import ./queue { Queue }

pub view Questions(quiz: Quiz) {
  <div class="desk">
    <Queue quiz={quiz}/>
    if screens.open_finding is some(finding) {
      <div id="case" class="case" tabindex="-1">
        <Evidence key={finding.at} quiz={quiz} finding={finding}/>
      </div>
    }
  </div>
}
