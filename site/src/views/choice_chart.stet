// Who chose what, with a row for each choice, a column for each group and a dot for each trainee.
import ../rules/groups { Group }
import ../rules/quiz { Question }

// With more trainees than this, the dots are drawn smaller.
const crowd = 150

// With more columns than this, there's no room for a count beside its dots.
const roomy_columns = 5

pub view ChoiceChart(question: Question, columns: List<Group>) {
  <div
    class="choice-chart"
    class.crowded={columns.sum(group => group.size()) > crowd}
    class.tight={columns.size > roomy_columns}
  >
    <table aria-label="Who chose what">
      <thead>
        <tr>
          <th scope="col">"Answer"</th>
          for group in columns {
            <th scope="col">"{group.label} "<small>"({group.size()})"</small></th>
          }
        </tr>
      </thead>
      <tbody>
        for choice in question.choices.known() {
          is_key = choice == question.keyed
          <tr class.keyed={is_key}>
            <th scope="row">
              <div class="option">
                <b>{choice}</b>
                <span>
                  " {question.choices.wording_of(choice) else ""} " if is_key { <em>"Key"</em> }
                </span>
              </div>
            </th>
            <Dots choice={choice} columns={columns}/>
          </tr>
        }
        if columns.any(group => group.chose(none) > 0) {
          <tr class="blank">
            <th scope="row"><div class="option"><b>"–"</b><span>" Left blank"</span></div></th>
            <Dots choice={none} columns={columns}/>
          </tr>
        }
      </tbody>
    </table>
  </div>
}

view Dots(choice: Text?, columns: List<Group>) {
  for group in columns {
    <td>
      <div class="cell">
        <span class="count" class.zero={group.chose(choice) == 0}>"{group.chose(choice)}"</span>
        <span class="dots">
          for response in group.responses if response.choice == choice {
            <span class="dot" role="img" aria-label={response.name} data-tip={response.name}></span>
          }
        </span>
      </div>
    </td>
  }
}
