# Suspect Quiz Questions

A web page for trainers at a mine. It finds the doubtful questions in a site safety quiz from the
trainees' answers, and shows who would pass or fail under each verdict. There's no server, and the
quiz stays in the browser. It's written in Stet, whose pages are experimental, and it has only been
tried in Chromium.

    stet run --watch    # serves it at http://127.0.0.1:8080
    stet release        # proves, tests and writes the site to site/dist

## Using it

1. **Quiz.** Paste the key and the answers from a spreadsheet, open CSV files, or try the sample.
2. **Questions.** For each suspect, see who chose what. Then keep it, change its key, accept two
   answers, withdraw it or give everyone the mark. Any question can be given a verdict, and any
   verdict can be taken back.
3. **Results** and **Reassess.** Print or download the corrected results and the people to
   reassess, and record their reassessments. A name opens that person's marked answers and records.

The two sheets look like this. Wording, the lettered columns and Class are optional.

    Question,Answer,Topic,Must know,Wording,A,B
    Q1,B,Gas,yes,Your monitor alarms. What now?,Reset it,Go to fresh air

    Name,Class,Q1
    Aisha Rahman,March,B

### What the sheets have to say

- **Each row has just as many cells as its sheet's row of headings,** counting blank ones. Otherwise
  the sheet is refused, naming the row. Look for a comma in a cell that has no quotes, a stray quote
  or ditto mark, or blank cells left off the end. Empty lines are skipped, as are rows with only
  blank cells. A row that both loses a cell and gains one can still go unnoticed, and can pass the
  wrong person.
- **A blank under Must know means no.** The form lists the topics that aren't must-know as well as
  those that are. That's the only sign of a misspelled topic.
- **A dash or "N/A" under a choice's letter is read as an empty cell.** That's -, – or — alone, or
  N/A in any capitals. Such a choice isn't offered or charted, and a key or a trainee that names it
  is refused. For a real choice, write "Minus" or "Not applicable". Any other filler, such as
  "None", is still a choice, so accepting the two real ones beside it may pass everyone. A question
  with only dashes or N/A is unworded, even for a verdict that's already recorded.
- **No choice's wording may be another's letter,** as when choice A is the fire class "B". Such a
  key is refused. Reword the choice in both sheets, such as "Class B".
- **A row of the key has one number.** If two of its cells under #, Number, Id, Q and Question are
  question numbers, and they differ, the key is refused, since answers could be numbered from
  either. So a question bank's own numbers under Id, beside #, have to be renamed or removed.
- **An unworded question's answers are all of one kind,** along with the key's: letters, digits,
  true or false (T and F too), or yes or no (Y and N too). Blanks don't count. Otherwise the answers
  are refused, naming the row and the question. This can't notice a slip within one kind, such as a
  second row of headings under "Student" when every answer is a digit. Nor can it notice Y against a
  key of T, or T against a key of A, since those are all letters.
- **In a tab-separated sheet, a cell may open with a quoted phrase,** as in `"Stop" means what?`,
  and is read as written. Stray quotes that would join cells or rows are refused.

## Verdicts and passes

- **An untested must-know topic holds every pass.** Those who meet every other rule are *on hold*,
  and are listed for reassessment on that topic.
- **Accepting both of a question's only two choices withdraws it,** whenever that verdict was
  recorded, and its card says so beforehand. That covers a question with exactly two worded choices,
  and an unworded one where true and false, or yes and no, are accepted. The page can't know how
  many choices any other unworded question has, so accepting A and B, or 1 and 0, counts as usual.
- **An old verdict that names the letter of a dash or N/A stands,** until it's replaced or taken
  back. Nobody can have given that answer, so a key that was changed to it leaves everyone wrong.
  The letter isn't offered again. If it was accepted along with the only real choice, the question
  is withdrawn.
- **An unworded question's key can be changed to what nobody chose:** A to H for letters, 1 to 9 for
  digits, and the opposite of true, false, yes or no. If the key and every answer are just F, both T
  and the letters are on offer. "Accept two answers" offers only what someone chose or the key or
  its verdict names.
- **A withdrawal may cost a pass.** The question leaves both the score and the total, so 16 of 20
  may become 15 of 19. The page shows this beforehand.
- **Giving everyone the mark keeps the question in the total,** and it's one mark in everyone's
  score, whatever they put, even a blank. Someone who was right gets no second mark. It's recorded
  as "Mark given to everyone". Marked answers show what each person put, with "Mark given".
- **A mark that's given doesn't show that anyone knows a must-know topic.** The topic is still
  judged by the key's answer, just as if the question were kept, so someone can fail with 100%. The
  card says so beforehand, and so do the marked answers of anyone who missed it. To stop a must-know
  question counting against anyone, withdraw it.
- **A question has one verdict at a time.** Taking it back leaves none, even if it replaced another.
- **A verdict covers all classes,** including any that are added later. Once a question has been
  rewritten, start a new quiz.
- **Each row of answers stands alone.** A resit doesn't replace an earlier sitting, since two people
  may share a name. Record it as a reassessment instead.

These always have to hold:

- Nobody passes with a must-know topic answered wrongly, whatever their total.
- No key is accepted with a row that has more or fewer cells than its headings.
- Accepting both of a question's only two choices never grants a pass on its topic, whether its
  unused choices are empty, dashes or N/A.
- Compared with keeping the question, giving everyone the mark changes nobody's total, and raises
  each score by one or leaves it alone.
- Taking it back leaves every score, result and standing as if it had never been given.

## Reassessments

On Reassess, pick a must-know topic or the whole quiz, and tick any or all of those who owe it. A
topic's outcome is Competent or Not yet competent, and the whole quiz's is each person's percentage,
a whole number from 0 to 100. Give the date, which is today unless you change it and is never in the
future, the assessor, and a note if you like. Nobody starts ticked, and no outcome starts chosen. If
anything is missing or wrong, the page says what, records nothing and keeps what was typed. Each
person gets their own record. Their marked answers list their records, and any one can be taken back
there. Each choice under "Assessed on" says how many owe it, as in "Gas (2)". The records and
downloads have the plain name.

What someone owes is worked out afresh from the current key, pass mark, verdicts and records. Of
their records for one thing, only the latest counts: by date, and then by when it was recorded.

- They owe the whole quiz if they're under the pass mark or no question is left, unless their latest
  percentage meets the current pass mark.
- They owe each missed or untested must-know topic, unless its latest record is Competent. A record
  for the whole quiz never settles a topic.
- They owe any must-know topic whose latest record is Not yet competent, even with a Pass.
- Records that aren't needed now are kept, and count again if they're needed later. That includes a
  topic that stops being must-know.

Someone who owes anything is **Due**. Otherwise they're **Passed** if their result is Pass, and
**Cleared** if it isn't.

- The list to reassess has just those who are Due, with what they still owe. Those who passed by the
  original key come first.
- Results shows, counts and filters by standing. A verdict's card says how many people who are
  Cleared now it would make Due, if there are any.
- Scores, Pass, On hold, Fail, the queue and a topic's Untested mark ignore records.
- Both downloads of people end with Standing, and their "Reassess on" has only what's still owed.
  "Reassessments (CSV)" has every record in the order recorded, and people who were recorded
  together are in the answers' order.

These always have to hold:

- Nobody is off the list while they owe anything, whatever verdicts or edits follow. A record
  settles only what it assessed, for its own person.
- Recording a reassessment, or taking it back, changes no score, no result and nobody else's
  standing.
- No save drops a record without naming its person and getting a yes.

## Changing a saved quiz

The key is never locked, and an edited key becomes the original. "Save and recount" asks first if
anyone's result would change, or a must-know topic would go or stop being must-know. It names each
such topic, and each such person with their result now and afterwards. It also asks, naming the
person, if it would change the standing of someone with records, or drop their records. Declining
saves nothing and keeps what was typed. If none of that applies, it saves without asking. If the
saved quiz can't be read, it asks only before dropping records.

- A result is Pass, On hold or Fail, with the verdicts. A new score alone doesn't count.
- People are matched by name and class. Someone who's added isn't asked about. Someone who's
  removed, renamed or moved to another class is, since their result would go. Otherwise a Fail could
  turn into a Pass unasked under a respelled name. So replacing one class with another lists the
  whole of the old one.
- Records follow their person by name and class, and go if that person goes. "Start a new quiz"
  removes them all.
- If another tab changes what the save would do while the question is open, it's asked again.
- If a saved sheet is refused today, the quiz opens at the form. Mending its answers keeps the
  verdicts. Mending its key drops them, with a warning first, since the page can't tell which
  questions changed.

## What's proved, and where each proof stops

Each rule in these lists is proved for every quiz and every set of verdicts. A proof says nothing of
a call that panics or runs out of memory. Which spellings mean the same person, class, topic,
heading, number or choice is only tested, and so is all that the page draws or downloads.

### Reading the sheets

If the page accepts the sheets:

- Each row of the key has just as many cells as the row of headings, and a topic is must-know just
  if one of its rows says yes.
- Each row of the key gives one question, with that row's topic and answer. No row has two different
  numbers, and no two questions have the same one.
- A question's worded choices are just the cells under its letters that aren't empty, a dash or N/A.
  Finding each letter's cell is only tested.
- Each row of answers gives one trainee, under that row's name, unless it repeats the headings. It
  has just as many cells as the row of headings. Each answer comes from that row's cell in the only
  column for its question. It's blank just if that cell is empty or a dash.
- If the key words a question's choices, a cell is only read as a choice that has that letter or
  that wording. A choice's wording, just as the key has it, is never read as another choice.
- If it doesn't word them, its answer and everyone's answers are all of one kind.
- Nobody passes with a wrong or blank cell under a must-know question that isn't withdrawn.

These proofs start from the cells, and can't tell if one is under the wrong heading. That goes
unnoticed if a row has both lost a cell and gained one, which can pass the wrong person.

The rest of reading is only tested: splitting the text into cells; reading a question's number
and wording, a trainee's class and an answer's kind; refusing ditto marks and stray quotes; and
accepting a sound sheet. A test writes random quizzes out in many ways and reads them back. Another
puts an extra or missing separator, a quote or two ditto marks all over a key, one slip at a time.

### Marks

- A score has one mark for each question where the verdicts accept the trainee's original answer or
  give everyone the mark, out of the questions that aren't withdrawn. The corrected results have
  such a score for each trainee.
- Compared with keeping a question, giving everyone the mark changes nobody's total. It adds one to
  the score of anyone who didn't give the key's answer, and nothing to the others'. It costs nobody
  a pass, and changes no missed or untested topic. If the question is must-know, anyone who didn't
  give the key's answer still fails.
- Anyone with a wrong or blank answer on a must-know topic fails, whatever their total, unless that
  question is withdrawn. So does anyone under the pass mark, and nobody else fails.
- A must-know topic with no question left is marked untested, and then nobody passes. Nor does
  anyone if the whole quiz is withdrawn. Otherwise, everyone who doesn't fail passes.
- Whoever passes gave an accepted answer on every must-know topic.
- Accepting both of a question's only two choices withdraws it. That's proved where the key words
  exactly two choices and the rest are empty, dashes or N/A, and for an unworded true and false, or
  yes and no. On any other question, accepting two answers may pass everyone on its topic.
- Someone has lost a pass just if they passed before, and now fail or are on hold.
- A report's row has its trainee's own name, scores, results and standing, and says that a pass was
  lost or gained just if it was.

The rest of a row is only tested: its percentage, and the words for why and what to sit.

### Records and standing

These hold for every list of records too.

- What someone owes is just what the rules under Reassessments say, going by their own marks and
  their own latest records. With no records, they owe something just if they haven't passed.
- Their standing is Due just if they owe anything. Otherwise it's Passed just if their result is
  Pass. The list to reassess has exactly those who are Due, with those who passed by the original
  key first.
- Whoever is off the list has reached today's pass mark, in the quiz or in a record of their own.
- They've also shown that they know each must-know topic. Either they have a Competent record on it,
  or it has questions left and they got them all right. If they were ever Not yet competent on it,
  they have a Competent from that day or later.
- Recording or taking back changes nothing that's saved but the records, so no score or result.
  Other people's records never change what someone owes. Taking one back removes just that one.
- A reassessment is refused unless someone is ticked, each has an outcome, the date isn't after
  today, and the assessor isn't blank. A refusal changes nothing.
- Recording adds one record for each tick, in the answers' order, and the earlier records stay. Each
  has the subject, date, assessor and note that were entered, and for a topic, the chosen outcome.
- A verdict's card has the true count of the Cleared people that it would make Due.

It's only tested that the records go to the people who were ticked, that those people owe the
subject, that each gets their own percentage, and that a sound reassessment is accepted. So are
today's date, the counts under "Assessed on" and the words of a refusal. A slow model also tests
records, withdrawals, given marks and saves in random orders.

### Verdicts

- The verdicts that count are exactly those that are recorded. Recording one or taking it back
  changes no other, and doesn't change what was pasted or any record.
- Once a verdict is taken back, every score, result and standing is what the same sheets, records
  and other verdicts give without it.
- A preview has everyone's marks as they'd be with no verdict on the question, and as they will be
  with this one. Each card offers its own kind of verdict, and no verdict starts out chosen but the
  one that's recorded.
- A verdict and its reason outlast a new paste just if both keys can be read, and give the question
  the same number, answer, topic, wording and worded choices. So no change to the answers costs a
  verdict. The form's warning lists exactly those that would be dropped.

There, "the same" means character for character, and a topic is spelled as in its first row. So an
edit to another row can drop a verdict. Which new keys are on offer is only tested.

### Saving over a quiz

A save first makes a list of the changes below. If there are any, nothing is saved until the trainer
says yes to that list.

- The list has everyone whose result would change or go, with their true result now and afterwards.
- It has each must-know topic that would go or stop being must-know.
- It has everyone with records whose standing would change, with their true standing now and
  afterwards.
- It has everyone whose records would go. Records stay, in their order, just if the new answers have
  someone with that name and class. No two trainees in a quiz have the same name and class.
- If the saved quiz can't be read, there's nothing to compare with, so the save asks only if records
  would go.

It's only tested that the question on screen shows the whole list, that its counts of records are
right, and that it isn't asked without cause.

### The queue

- It has each question once. A question is suspect just if it meets one of the three rules in the
  next section.
- Suspects on must-know topics come first, then the other suspects, and then the rest. Each part is
  in the key's order.
- With four or more trainees, each question's strongest group has at least four people, and a
  question that everyone missed is always suspect.
- Each trainee is in exactly one of a question's strength groups, and nobody is in a weaker group
  than someone with the same or a lower score on the other questions. A class's group has just that
  class's trainees.

Slow models test the rest: just where one strength group ends and the next begins, the formula for
chi-squared, the reasons that are shown for a suspect, and the suggested answer. That each trainee's
class is in the quiz's list is checked at run time. How often luck queues a sound question is only
tested.

### The page

"Start a new quiz" removes nothing without a yes. That the page passes the right values to these
rules is only tested, as are saving, keeping what's been typed and working in two tabs. Tests also
measure that no entry in a table of trainees is cut off, on screen or at A4's width, and that the
five cards and columns fit from a phone to a monitor. The rest of a printout has only been looked
at.

## What makes a question suspect

Trainees are put in rough thirds by their score on the *other* questions. Equal scores stay
together, in the third where their middle falls. The best score is always in the strongest third,
and the worst in the weakest, unless everyone ties.

With four or more trainees, the strongest group has at least four people. If its third has fewer, it
takes in everyone on the next best score, and then the next, until it has four or more. Everyone
else stays where they were. The queue, its sentences, the suggested answer and the chart all use
these groups.

All of this goes by the original key, so the queue doesn't shift as you decide. A group of fewer
than four isn't judged, so three trainees give no suspects, and with under twelve the page warns
that they're few. A question is suspect if any of these holds:

- At least 40% of the strongest group missed it.
- Two or more of the strongest missed it, and the weakest group did at least 25 points better.
- Right answers fell by at least 30 points in one class, or from one class on, compared with all
  the earlier classes, and that's unlikely to be luck (a chi-squared over 6.63). Classes are in the
  order that they appear, unless you drag them. With more than eight classes, a fall in just one
  class that isn't the newest needs a chi-squared over 15.

These are leads. They can't tell a bad question from a gap in the training, so the page never picks
a verdict. Luck can still queue a sound question. With 52 classes of eight, it typically queues one
or two of 20 questions that are each answered rightly 90% of the time.

## Other things you might notice

- One "yes" in the key makes its whole topic must-know. Capitals, dashes for spaces and invisible
  characters don't make another topic or class.
- A sheet is refused, with the reason, if it has a cell beyond the last heading, quotes that seem to
  join two rows, a ditto mark for a topic or a class, or two columns for Answer, Topic or Must know.
- An answer may be a choice's wording. Capitals count only where they tell two choices apart, and a
  wording that could be either is refused.
- Percentages are rounded down, so a score under the pass mark never looks as if it met it.
- The "original" results are recounted too, from the original key and the current pass mark.
- The browser holds one quiz: the pasted text, its settings, the verdicts and the records of
  reassessments, but no scores or standings.
- A half-made change, or an unrecorded reason or reassessment, lasts until the tab is closed or
  reloaded, and the browser asks before that. A verdict that's taken back leaves its reason in the
  box.
- Once a reassessment is recorded, the form keeps just the subject and the assessor. Picking another
  subject clears the ticks, the outcome and the percentages. Today is the device's own day.
- Only those who owe something can be recorded on it. To undo a mistaken Competent, take it back.
  Taking a record back doesn't ask first.
- A topic's records count under any spelling that makes it the same topic. Under a new name it's
  another topic, so they're kept but not needed.
- A version of the page from before there were records drops them if it saves, so reload any tab
  that's been open since then. One from before "Give everyone the mark" can't read a quiz that has
  that verdict, and shows none. Reload it, since a quiz that's saved there would replace yours.
- If you edit a question's answer, topic or wording in the key, its verdict is dropped, with a
  warning first.

## The code

In site/src, rules/ marks, finds suspects and works out what's owed, reading/ reads the sheets, and
report/ words the results. None of those has vars or views. state/ has what's saved, and views/
draws it.

The page uses Stet's look, data_table, sortable, uploads, icons, dialog, toasts, tabs, menus and
tooltips. It leaves these parts:

- data_table, for "Who chose what" alone. That's a chart whose rows have to stay in the question's
  order, and side by side on a phone.
- code_view's field, since a pasted sheet isn't code, and a plain text box does the job.
- panes, since the queue needs only one width and goes above the question on a phone.
- combobox, since a question has only a few choices. People to record are ticked in a data_table,
  since each may need a percentage beside their name.
- shortcuts, since a verdict should be a deliberate step. Its form works by Tab, the arrows and
  Enter.
