// The queue, and beside it the question that's open.
import ../rules/quiz { Quiz }
import ../state/screens
import ../state/store
import ./bench { Bench }
import ./evidence { Evidence }
import ./queue { Queue }

pub view Questions(quiz: Quiz) {
  <div class="desk">
    <Queue quiz={quiz}/>
    if screens.open_finding is some(finding) {
      <div id="case" class="case" tabindex="-1">
        <Evidence key={finding.at} quiz={quiz} finding={finding}/>
        question = quiz.questions[finding.at]
        recorded = store.decisions.get(question.id)
        // The form starts over if its verdict is taken back, or is changed in another tab.
        <Bench
          key={(copy question, recorded)}
          quiz={quiz}
          finding={finding}
          question={question}
          recorded={recorded}
        />
      </div>
    }
  </div>
}
