# Suspect Quiz Questions

This is a web page for trainers at a mine, who give every newcomer a site safety quiz. It finds the
questions that may be badly written, from the pattern of the trainees' answers. You give each one a
verdict, after seeing who would pass or fail under it. The page then corrects the results, lists the
people to reassess, and keeps a record of their reassessments.

There's no server, and the quiz stays in your browser. To run the page, use the first of these
commands in this folder.

    stet run --watch    # serves it at http://127.0.0.1:8080
    stet release        # proves, tests and writes the site to site/dist

## An example

1. Paste this under **Answer key**. Gas is a *must-know* topic, so a wrong answer on it fails you
   whatever your total.

       Question,Answer,Topic,Must know
       1,A,Gas,yes
       2,A,Traffic,no
       3,C,Signs,no
       4,B,PPE,no
       5,D,PPE,no

2. Paste this under **Trainees' answers**. Leave the pass mark at 80, and press **Find suspect
   questions**.

       Name,Class,1,2,3,4,5
       Ana,May,A,B,C,B,D
       Ben,May,A,B,C,B,D
       Cy,May,A,B,C,B,D
       Dee,May,A,A,C,B,A
       Eve,May,A,B,A,B,D
       Fay,May,C,B,C,B,D

3. The queue has one suspect, Q2. The page says, "5 of the 6 strongest trainees missed it. 5 of them
   chose B, so check the key and what was taught."
4. Suppose that B is indeed right. The card **Change the key** is already set from A to B, and shows
   that one person would gain a pass and one would lose one. Choose it, and press **Record
   verdict**.
5. **Results** opens. Ana, Ben and Cy still pass. Eve has gained a pass with 4 of 5, and Dee has
   lost hers with 3 of 5. Fay has 4 of 5, but fails since she missed Gas.
6. Open **Reassess**. Dee is under "Find these people first", since she may already be working on
   site, and she has to sit the whole quiz. Fay is under "Yet to pass", and has to be reassessed on
   Gas.

You can print or download both lists, and a name opens that person's marked answers and records. For
a larger quiz, press **Try the sample quiz** on the first screen.

## Rules that must always hold

1. Every score is recounted from the original answers.
2. Nobody passes with a must-know topic answered wrongly, whatever their total.
3. Withdrawing the only question on a must-know topic leaves it untested, and never grants a pass on
   it. Nor does accepting both of a question's only two choices, whether its unused choices are
   empty, dashes or N/A.
4. No key is accepted with a row that has more or fewer cells than its headings.
5. Compared with keeping a question, giving everyone the mark changes nobody's total, and raises
   each score by one or leaves it alone.
6. Taking a verdict back leaves every score, result and standing as if it had never been given.
7. Nobody is off the list to reassess while they owe anything, whatever verdicts or edits follow. A
   record settles only what it assessed, for its own person.
8. Recording a reassessment, or taking it back, changes no score, no result and nobody else's
   standing.
9. No save drops a record without naming its person and getting a yes.

## How the page works

### Reading the sheets

Paste each sheet from a spreadsheet, or open a CSV file. The key has a row for each question. It may
also have a Wording column, and columns A to H that word the choices. A question without worded
choices is *unworded*. The answers have a row for each trainee and a column for each question, and
Class is optional. A sheet that breaks a rule below is refused with the reason, which names any row
that's at fault.

- Each row has just as many cells as the headings, counting blank ones, and nothing is written
  beyond the last heading. If a row is refused, look for a comma in a cell that has no quotes, a
  stray quote or ditto mark, or blank cells left off the end. Blank rows are skipped, and so is a
  row of answers that repeats the headings.
- Stray quotes may not join cells or rows, and a ditto mark can't be a topic or a class. Between
  tabs, a cell may open with a quoted phrase, as in `"Stop" means what?`, and is read as written.
- The key has one column each for Answer, Topic and Must know, and each question has its own number.
  If two of a row's cells under #, Number, Id, Q and Question are question numbers, they have to
  agree. So rename or remove a question bank's own numbers.
- One yes under Must know makes the whole topic must-know, and a blank means no. The form lists the
  topics that are must-know and those that aren't.
- Capitals, dashes for spaces and invisible characters don't make another topic or class. A person
  is a name and a class, and can't be listed twice.
- Under a choice's letter, a lone -, – or —, or N/A in any capitals, is an empty cell. That choice
  isn't offered or charted, and neither sheet may name it. For a real choice, write "Minus" or "Not
  applicable". A question with only such cells is unworded, even for a verdict that's already
  recorded.
- No choice's wording may be another's letter, as when choice A is the fire class "B". Reword it in
  both sheets, such as "Class B".
- An answer is a choice's letter or its wording, and an empty cell or a dash is a blank. Capitals
  count only where they tell two choices apart, and a wording that could be either is refused.
- An unworded question's key and answers, blanks aside, are all of one *kind*. The kinds are
  letters, digits, true or false (T and F too), and yes or no (Y and N too).

### What makes a question suspect

For each question, trainees are put in rough thirds by their score on the *other* questions. Equal
scores stay together, in the third where their middle falls. The best score is always in the
strongest third, and the worst in the weakest, unless everyone ties. With four or more trainees, a
strongest group of under four takes in everyone on the next best score, and then the next, until it
has four or more. The queue, its sentences, the suggested answer and the chart all use these groups.

A question is suspect if any of these holds:

- At least 40% of the strongest group missed it.
- Two or more of the strongest missed it, and the weakest group did at least 25 points better.
- Right answers fell by at least 30 points in one class, or from one class on, compared with all the
  earlier classes, and that's unlikely to be luck (a chi-squared over 6.63). With more than eight
  classes, a fall in just one class that isn't the newest needs a chi-squared over 15. Classes are
  in the order that they appear, unless you drag them.

A group of fewer than four isn't judged, so three trainees give no suspects, and with under twelve
the page warns that they're few. The queue has the suspects on must-know topics first, then the
other suspects, and then the rest, each in the key's order. It goes by the original key, so it
doesn't shift as you decide.

### Verdicts

The page can't tell a bad question from a gap in the training, so no verdict starts out chosen but
the one that's recorded. Any question can be given one, and has one at a time. Taking it back leaves
none, even if it replaced another. A verdict covers all classes, including any that are added later,
so start a new quiz once a question has been rewritten.

- **Keep it** leaves the key's answer as the right one.
- **Change the key** makes another choice right. For an unworded question, it also offers what
  nobody chose: A to H for letters, 1 to 9 for digits, and the opposite of true, false, yes or no.
  If the key and every answer are just F, it offers both T and the letters.
- **Accept two answers** makes both right. For an unworded question, it offers only what someone
  chose or the key or its verdict names. Accepting both of a question's only two choices withdraws
  it, whenever that was recorded, and its card says so beforehand. That covers exactly two worded
  choices, and an unworded true and false, or yes and no.
- **Withdraw it** takes the question out of both the score and the total. That may cost a pass, as
  when 16 of 20 becomes 15 of 19, and the page shows this beforehand.
- **Give everyone the mark** keeps the question in the total, and makes it one mark in everyone's
  score, even for a blank. It's recorded as "Mark given to everyone", and marked answers show what
  each person put, with "Mark given". A must-know topic is still judged by the key's answer, so
  someone can fail with 100%. The card says so, and so do the marked answers of anyone who missed
  it. To stop a must-know question counting against anyone, withdraw it.

An old verdict that names the letter of a dash or N/A stands until it's replaced or taken back, but
the letter isn't offered again. A key that was changed to it leaves everyone wrong. If it was
accepted along with the only real choice, the question is withdrawn.

### Results

Each person's *result* is one of three.

- It's **Fail** if they're under the pass mark, or gave a wrong or blank answer to a must-know
  question that isn't withdrawn.
- Otherwise it's **On hold** if the quiz or a must-know topic has no question left. Such a topic is
  marked Untested.
- Otherwise it's **Pass**. Someone who passed before, and now fails or is on hold, has lost a pass.

Percentages are rounded down, so a score under the pass mark never looks as if it met it. The
original results are recounted too, from the original key and the current pass mark. Each row of
answers stands alone, since two people may share a name. So record a resit as a reassessment.

### Reassessments

What someone *owes* is worked out afresh from the current key, pass mark, verdicts and records. Of
their records for one thing, only the latest counts, by date and then by when it was recorded.

- They owe the whole quiz if they're under the pass mark or no question is left, unless their latest
  percentage meets the current pass mark.
- They owe each missed or untested must-know topic, unless its latest record is Competent. A record
  for the whole quiz never settles a topic.
- They owe any must-know topic whose latest record is Not yet competent, even with a Pass.

Their *standing* is **Due** if they owe anything. Otherwise it's **Passed** if their result is Pass,
and **Cleared** if it isn't. Reassess lists just those who are Due, with what they still owe, and
those who passed by the original key come first. Results shows, counts and filters by standing. A
verdict's card says how many Cleared people it would make Due, if there are any.

To record a reassessment, pick a must-know topic or the whole quiz under "Assessed on", where each
choice says how many owe it, as in "Gas (2)". Tick any or all of those people, since nobody else can
be recorded on it. A topic's *outcome* is Competent or Not yet competent, and the whole quiz's is
each person's percentage, a whole number from 0 to 100. Give the date, the assessor, and a note if
you like. The date starts as the device's own day, and can't be in the future.

- Nobody starts ticked, and no outcome starts chosen. Picking another subject clears the ticks, the
  outcome and the percentages. After recording, the form keeps just the subject and the assessor.
- If anything is missing or wrong, the page says what, records nothing and keeps what was typed.
- Each person gets their own record. Their marked answers list their records, and any one can be
  taken back there, which is how to undo a mistaken Competent.
- A topic's records count under any spelling that makes it the same topic. Records that aren't
  needed now are kept, and count again if they're needed later. That includes a topic that's renamed
  or stops being must-know.
- Scores, results, the queue and a topic's Untested mark ignore records.
- Both downloads of people end with Standing, and their "Reassess on" has only what's still owed.
  "Reassessments (CSV)" has every record in the order recorded, with people who were recorded
  together in the answers' order. Records and downloads name a subject without its count.

### Saving and changing a quiz

The browser holds one quiz: the pasted text, its settings, the verdicts and the records. It stores
no scores or standings. A half-made change, or an unrecorded reason or reassessment, lasts until the
tab is closed or reloaded, and the browser asks before that. A verdict that's taken back leaves its
reason in the box. "Start a new quiz" asks, and then removes everything.

The key is never locked, and an edited key becomes the original. People and their records are
matched by name and class, so someone who's renamed or moved to another class counts as removed, and
their records go. "Save and recount" asks first just if it would do any of the following, and names
each topic and person.

- It would remove a must-know topic, or stop it being must-know.
- It would drop someone's records.
- It would change or remove someone's result, which it shows as it is now and afterwards. A new
  score alone doesn't count, and nor does someone who's added. Replacing one class with another
  lists the whole of the old one.
- It would change the standing of someone who has records.

Declining saves nothing, and keeps what was typed. If another tab changes what the save would do
while the question is open, it's asked again.

A verdict and its reason outlast a save just if both keys can be read, and give the question the
same number, answer, topic, wording and worded choices. The form first warns of those that would be
dropped. If a saved sheet is refused today, the quiz opens at the form, and a save asks only before
dropping records. Mending its answers keeps the verdicts, but mending its key drops them all.

## Known limits

Some slips in a sheet go unnoticed, and can pass or fail the wrong person.

- A row that both loses a cell and gains one can be accepted, with cells under the wrong headings.
- A misspelled topic is a topic of its own, and so is a dash or "as above". The only sign is the
  form's list of topics.
- A slip within one kind of answer is accepted. Examples are Y against a key of T, T against a key
  of A, and a second row of headings under "Student" when every answer is a digit.
- Names that differ only in their inner spaces are different people.

Accepting two answers can pass everyone on a topic if the page can't tell that they're the only two.

- It can't know how many choices an unworded question has, so A and B, or 1 and 0, count as usual.
- Any filler but a dash or N/A, such as "None", is a choice.

The queue can mislead.

- An absentee's blank row counts as a trainee, and a few can make every question suspect.
- Luck can queue a sound question. With 52 classes of eight, it typically queues one or two of 20
  questions that are each answered rightly 90% of the time.

Saving can keep or lose more than you expect.

- A newcomer pasted under an earlier trainee's name and class takes over their records.
- A verdict carries over, unmentioned, to another quiz that's pasted in with the same key row.
- An edit to another row of the key can drop a verdict, after the warning. Questions are compared
  character for character, a topic is spelled as in its first row, and any edit can change the line
  breaks inside a wording that came from a file.
- A save that's damaged looks like a first visit, and a new quiz replaces it unasked.
- Taking a record back doesn't ask first, and it can't be entered again unless its subject is owed.
- Reload any tab that has an older version of the page. One from before there were records drops
  them if it saves. One from before "Give everyone the mark" shows no quiz if yours has that
  verdict, and a quiz that's saved there would replace yours.

Reassess has no search box, and the browser's Find can miss a name that's scrolled out of a long
list. Stet's pages are experimental, and this one has only been tried in Chromium.

## What's proved, and what's only tested

The nine rules that must always hold are proved, within the bounds below. A proof holds for every
quiz, set of verdicts and list of records, but says nothing of a call that panics or runs out of
memory.

These are proved too.

- **Reading.** In sheets that are accepted, every row has one cell for each heading. Each row of the
  key gives one question with its own number, and that row's topic, answer and worded choices. A
  topic is must-know just if a row says yes. Each row of answers gives a different trainee, whose
  answers come from their own cells, by the rules for letters, wordings, blanks and kinds. These
  proofs start from the cells, so they can't tell if one is under the wrong heading.
- **The queue.** It has each question once and in order, and the suspects are just those that meet
  one of the three rules. Each trainee is in one strength group, and a better score never means a
  weaker one. With four or more trainees, the strongest group has at least four, and a question that
  everyone missed is suspect.
- **Verdicts and results.** Scores, results, Untested marks and lost passes follow the rules above,
  and each report's row has its own trainee's. A given mark costs nobody a pass. A card's preview
  has the marks that its verdict would give, and recording or taking back a verdict changes nothing
  else that's saved.
- **Reassessments.** What's owed, each standing, the list to reassess and a card's count of Cleared
  people follow the rules above. So whoever is off the list has reached the pass mark, and has shown
  that they know each must-know topic, in the quiz or in their own records. A reassessment without a
  tick, an outcome, an assessor or a date up to today is refused, and changes nothing. Otherwise it
  adds one record for each tick, with the subject, date, assessor, note and any topic's outcome as
  entered. Taking one back removes just that one.
- **Saving.** A save lists every change of the four kinds above, with the true results and
  standings, and waits for a yes to that list. It keeps just the records and verdicts that the rules
  say, and warns of just the verdicts that it drops. "Start a new quiz" waits for a yes too.

These are only tested.

- **Reading.** Tests cover splitting text into cells, stray quotes and ditto marks, and which
  spellings mean the same person, class, topic, heading, number or choice. They also cover finding
  each letter's cell, reading a number, wording, class or kind, and accepting a sound sheet. One
  writes random quizzes out in many ways and reads them back.
- **The queue.** Slow models check where each strength group ends, the formula for chi-squared, the
  reasons that are shown and the suggested answer. A test measures how often luck queues a sound
  question. That each trainee's class is in the quiz's list is checked at run time.
- **Verdicts and results.** Tests cover which answers are on offer, and a row's percentage and its
  words for why and what to sit.
- **Reassessments.** Tests check that a sound one is accepted, and goes to those who were ticked and
  owe it, each with their own percentage. They cover today's date, the counts under "Assessed on"
  and the words of a refusal. A slow model tries records, verdicts and saves in random orders.
- **Saving.** Tests check that the question shows the whole list, counts records rightly and isn't
  asked without cause. They cover storing the quiz, keeping what's been typed and using two tabs.
- **The page.** Only tests check that it passes the right values to its rules, and what it draws and
  downloads. They follow the example above, and measure that the cards fit from a phone to a
  monitor, and that no entry in a table of trainees is cut off, on screen or at A4's width. The rest
  of a printout has only been looked at.

## The code

The page is written in Stet, in site/src. There, rules/ marks, finds suspects and works out what's
owed, reading/ turns the sheets into a quiz, and report/ words the results. None of those has vars
or views. state/ has what's saved, and views/ draws it. AGENTS.md says where the tests go.

The page uses Stet's look, data_table, sortable, uploads, icons, dialog, toasts, tabs, menus and
tooltips. It leaves out these parts.

- "Who chose what" isn't a data_table, since it's a chart whose rows have to stay in the question's
  order, and side by side on a phone.
- A pasted sheet isn't code, so it has a plain text box in place of code_view's field.
- The queue needs only one width, and goes above the question on a phone, so there are no panes.
- There's no combobox, since a question has only a few choices. People to record are ticked in a
  data_table, since each may need a percentage beside their name.
- There are no shortcuts, since a verdict should be a deliberate step. Its form works by Tab, the
  arrows and Enter.
