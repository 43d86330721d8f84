import browser
import icons { Icon }
import widgets/menus
import ../report/sheets { records_sheet, results_sheet, verdicts_sheet }
import ../rules/quiz { Quiz }
import ../state/store

fn download(name: Str, content: Text) { Files.download(File([content], name)) }

pub view Exports(quiz: Quiz) {
  <div class="row end no-print">
    <button on.click={Window.print()}><Icon name={icons.printer}/>"Print"</button>
    <menus.Menu class="primary">
      view label() { <Icon name={icons.download}/>"Download" }
      <menus.MenuItem on.click={download("corrected-results.csv", results_sheet(store.progress))}>
        "Corrected results (CSV)"
      </menus.MenuItem>
      <menus.MenuItem on.click={download("to-reassess.csv", results_sheet(store.due))}>
        "People to reassess (CSV)"
      </menus.MenuItem>
      <menus.MenuItem on.click={download("verdicts.csv", verdicts_sheet(quiz, store.decisions))}>
        "Verdicts and reasons (CSV)"
      </menus.MenuItem>
      <menus.MenuItem on.click={download("reassessments.csv", records_sheet(quiz, store.records))}>
        "Reassessments (CSV)"
      </menus.MenuItem>
    </menus.Menu>
  </div>
}
