import test_tabs { role }
import ./steps {
  crew_answers, decide, lines_of, open_crew, open_question, open_small_quiz, record_percent,
  save_with, tick, today, yesterday,
}

test "the downloads hold the corrected results, and can't run a formula" with test_tabs {
  tab = open_small_quiz()
  open_question(tab, "Q2")
  tab.type("Reason", "=1+1")
  decide(tab, "Change the key")
  tab.click("Results")
  for item in ["Corrected results", "People to reassess", "Verdicts and reasons"] {
    tab.click("Download")
    tab.click("{item} (CSV)")
  }

  [results, unpassed, verdicts] =
    tab.downloads().map(file => file.text()) else panic("there are three")
  expect results.lines().size == 7
  expect results.lines()[6] == "Fay,June,3 of 5,Fail,4 of 5,80,Pass,Gained a pass,,,Passed"
  expect unpassed.lines().size == 4
  expect unpassed.lines()[1]
    == "Dee,June,4 of 5,Pass,3 of 5,60,Fail,Lost a pass,Under the pass mark,The whole quiz,Due"
  expect verdicts.lines()[1].replace("\"", "") == "Q2,Traffic,,A,Key changed to B,'=1+1"
}

const record_headings = "Name,Class,Assessed on,Outcome,Date,Assessor,Note"

test "the downloads have each record, each standing and what's still owed" with test_tabs {
  set_time_limit(120s)
  tab = open_crew()
  tick(tab, "Gas", ["Ben"])
  expect lines_of(tab, "Reassessments") == [record_headings]
  tab.click(role(:radio, "Competent"))
  tab.type("Note (optional)", "Oral")
  tab.click("Record")
  record_percent(tab, "Di", "85", date: yesterday)
  expect lines_of(tab, "Reassessments") == [
    record_headings,
    "Ben,Everyone,Gas,Competent,{today},Shift trainer,Oral",
    "Di,Everyone,The whole quiz,85%,{yesterday},Shift trainer,",
  ]
  results = lines_of(tab, "Corrected results")
  expect results[0].ends_with(",Why not a pass,Reassess on,Standing")
  expect results[2] == "Ben,Everyone,5 of 6,Fail,5 of 6,83,Fail,No change,Missed Gas,,Cleared"
  expect lines_of(tab, "People to reassess") == [
    results[0],
    "Cy,Everyone,3 of 6,Fail,3 of 6,50,Fail,No change,Under the pass mark; Missed Gas,The whole quiz, plus Gas,Due",
  ]
}

test "those recorded together are in the answers' order, spelled as they are now" with test_tabs {
  set_time_limit(120s)
  tab = open_crew()
  tick(tab, "Gas", ["Cy", "Ben"])
  tab.click(role(:radio, "Not yet competent"))
  tab.type("Note (optional)", "=1+1")
  tab.click("Record")
  save_with(tab, "Trainees' answers", crew_answers.replace("Cy", "CY"))
  tab.click("Results")
  expect lines_of(tab, "Reassessments")[1..] == [
    "Ben,Everyone,Gas,Not yet competent,{today},Shift trainer,'=1+1",
    "CY,Everyone,Gas,Not yet competent,{today},Shift trainer,'=1+1",
  ]
}
