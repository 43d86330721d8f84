# Reviews

Bugs 1, 2, 4 and 5 below have been fixed, and bug 3 hasn't. The owner has settled the questions:
"got harder" is stricter among many classes, a choice can't be worded as a dash, and the rest stay
as the page works. README.md says what holds today.

## 2027-01-08, of 0a0fc5f

I drove the built page in Chromium: odd sheets and files, giving, replacing and taking back
verdicts, records with odd dates, double clicks, two tabs, full storage, a save that's cut short,
the downloads and a phone's width. On 60 drawn quizzes with all five verdicts and up to 50 records,
every score, result and standing matched a separate model. With 3,000 trainees by 50 questions, in
12 or 750 classes, no step took over 5 s. I found no fault in "Give everyone the mark".

### Bugs, worst first

**1. An extra comma in the key passes someone who got a must-know question wrong.**

    Question,Answer,Topic,Must know,Wording,A,B,C,D
    1,B,Gas,yes,If your alarm sounds, keep working,True,False,,

    Name,1
    Ana,False
    Ben,True

- Right: the key is refused, since its row has ten cells under nine headings, as a row of answers
  would be. Or Ana passes and Ben fails, as they do with the wording in quotes. SPEC.md lets nobody
  pass with a must-know topic answered wrongly.
- Seen: the form accepts both sheets with no warning. Ben has Pass, 1 of 1, Passed. Ana has Fail,
  "Missed Gas", Due. The only sign is on Q1's own screen, which has A "keep working", B "True" and
  C "False".

**2. With dashes in the key's unused choices, accepting True and False passes everyone.**

    Question,Answer,Topic,Must know,Wording,A,B,C,D
    1,B,Gas,yes,Reset a gas alarm?,True,False,-,-
    2,A,PPE,no,Headwear?,Hard hat,Cap,Hood,None

    Name,1,2
    Ana,B,A
    Ben,A,A

On Q1, record "Accept two answers" with B and A.

- Right: Q1 is withdrawn, Gas is untested and both are On hold, as happens when C and D are empty.
  README.md says that accepting both of a question's only two choices withdraws it. The page reads
  a dash in the answers as a blank, so a trainer would expect the same in the key.
- Seen: Ben goes from Fail to Pass, 2 of 2, Passed. Gas says "Nobody missed it", and nobody is to be
  reassessed. The card has no warning. "N/A" in place of the dashes does the same.

**3. A verdict and its reason are dropped from a question that wasn't edited.** This is minor, since
the form warns first. But the warning says that the question has changed, when it hasn't.

    Question,Answer,Topic,Must know
    1,A,PPE,no
    2,A,ppe,no

    Name,1,2
    Ana,A,A

Withdraw Q2 with a reason. Then swap the key's two rows, and save.

- Right: the verdict stays. README.md drops one if its question's answer, topic or wording is
  edited, and says that capitals don't make another topic.
- Seen: "Saving will drop your verdicts on questions that have changed: Q2", and the save drops it.
  Deleting the row that has the topic's first spelling brings the same warning.
- Also seen: open a key from a CSV file in which Q1's quoted wording has a CR LF line break, and
  give Q1 a verdict. Type one character in Q2's wording and save. Q1's verdict is dropped.

### For the owner to decide

These follow README.md, or are gaps that it names. I saw each one, and each could hurt someone.

- **Should the page warn before two answers are accepted on an unworded must-know question?** With
  a key of 1 and answers of 1 and 0, accepting both passed everyone on Gas, with "Nobody missed it".
- **Should a save name those who keep a record though their answers changed?** With no Class column,
  I recorded Sam as Competent on Gas, and pasted in a new group with another Sam who missed Gas. The
  new Sam was Cleared, and the save's question didn't mention Sam.
- **Is the list of topics enough of a guard on the must-know rule?** Someone passed with a wrong
  answer on a row whose topic was "Gass" and whose Must know was blank. So did someone under
  `1,A,Gas yes,`, which has lost a comma, in a key with a Wording column.
- **Should a given mark excuse a must-know answer?** This is README.md's open question. Today
  someone fails with 5 of 5 and "Missed Gas".
- **Should the page say when it can't read what's saved?** With the save cut short, it looks like a
  first visit. A new quiz replaces it unasked, and the page offers no way back to its verdicts or
  records. README.md says that an older tab does the same with a given mark, which I didn't try.
- **Should "got harder" be stricter when there are many classes?** I drew 20 sound questions, each
  answered rightly 90% of the time. Luck alone made 2 of them suspect with 12 classes of eight, and
  7 to 9 with 52 such classes. README.md calls such a fall "unlikely to be luck".
- **Are the slips that reading can't notice acceptable?** Y against a key of T failed someone on a
  must-know topic. `Student,2,1` among answers in digits became a trainee. Under `Name,1,2`, the row
  `Roe, A,A`, which has an initial and only one answer, passed with 2 of 2.

## 2027-01-08, a second look, of aade8b4

The code is the same as above, so those three bugs are still open. I drove the built page in
Chromium, and tried what that review doesn't mention: tab-separated keys with quotes and ditto
marks, file encodings, printing to PDF, long lists, search and filters, dragging classes, typed
dates, five time zones, and formulas and HTML in cells.

Printouts of up to 3,000 people had everyone on them. In a list of 150 that scrolls, each tick and
percentage reached its own person. No step but printing took over 6 s with 1,000 trainees by 300
questions, or with 5,000 by 20 and about 3,000 records.

### Bugs, worst first

In these sheets, `|` stands for a tab, as when cells are pasted from a spreadsheet.

**4. Two ditto marks side by side in the key switch off the must-know rule.**

    Question|Answer|Topic|Must know|Source
    1|A|Gas|yes|Site rules
    2|A|Isolation|"|"

    Name|1|2
    Ana|A|B

Set the pass mark to 50.

- Right: the key is refused, as it is with curly ditto marks, or with commas in place of the tabs.
  README.md says that stray quotes that would join cells are refused. Or Ana fails with "Missed
  Isolation", as she does with the cells written out.
- Seen: the form accepts both sheets with no warning. Ana has Pass and Passed, and Reassess says
  "Everyone has passed." The only sign on the form is "Not must-know: Isolation".

The same happens to the choices of a true/false question, and then the form gives no sign at all.

    Question|Answer|Topic|Must know|Wording|A|B
    1|A|Signs|no|Red means stop?|True|False
    2|B|Gas|yes|Reset a gas alarm?|"|"

    Name|1|2
    Ana|A|B
    Ben|A|A

On Q2, record "Accept two answers" with B and A.

- Right: the key is refused. Or Gas is untested and both are On hold, as they are with True and
  False written out.
- Seen: Ben goes from Fail to Pass, 2 of 2, Passed. Gas says "Nobody missed it".

**5. A quote that's left open in the key runs on to the next inch mark, and passes the wrong
person.**

    Question|Answer|Topic|Must know|Wording|A|B|C
    1|B|Ground|yes|"Keep clear means how far?|6"|12"|18"

    Name|1
    Ana|12"
    Ben|18"

- Right: the key is refused, by the same rule in README.md. Or Ana passes and Ben fails, as they do
  once the quote is closed after "clear", or is taken out.
- Seen: the form accepts both sheets with no warning. Ben has Pass, 1 of 1, Passed. Ana has Fail,
  "Missed Ground", Due. Q1's own screen has A `12"` and B `18"`. Commas in place of the tabs do the
  same. Unlike the row in bug 1, this one has just as many cells as there are headings.

If the inch mark is in the next row, that row's question is lost.

    Question|Answer|Topic|Must know|Wording|A|B|C
    1|A|Signs|no|"Stop means what?|Halt|Go|Wait
    2|B|Ground|yes|Smallest gap?|6"|12"|18"
    3|A|Gas|yes|Alarm?|Leave|Stay|Wait

    Name|1|2|3
    Ana|A|A|A

- Right: the key is refused, as README.md says of quotes that join rows. Or Ana fails with "Missed
  Ground", as she does once the quote is closed.
- Seen: Q2 and the must-know topic Ground are gone, and Ana has Pass, 2 of 2, Passed. The form does
  say "Not in the key, and so not counted: 2", under the answers, but it lets the quiz be saved.

### For the owner to decide

I saw each of these. README.md allows them, or doesn't say.

- **Should a save name the verdicts that it keeps?** I changed the key of `1,A,Gas,yes` to B by a
  verdict, and then pasted in another quiz, with other people, whose first row was the same. The
  save's question didn't mention the verdict, and a newcomer who put B passed on Gas.
- **Should taking back a record ask first?** Ben was Due with a Pass, since he was Not yet competent
  on Gas and its key had been changed since. One click on "Take it back" made him Passed. There's no
  undo, and the form no longer offers him under Gas, so the record can't be entered again.
- **Should a row with no answers count as a trainee?** In a quiz where 28 people got everything
  right, four absentees' blank rows in a class of twelve made all 20 questions suspect.
- **Should a dash or "as above" under Topic be refused, as a ditto mark is?** Each became a topic
  that isn't must-know, so someone passed with a wrong answer on the row under Gas.
- **Are names that look alike one person?** "Ana Roe" with one space, with two, and with a no-break
  space were three trainees in one class, with one Pass and two Fails.
- **Can a choice be worded as a dash?** With the choices "+" and "-", someone who rightly put "-"
  was marked blank, and failed on a must-know topic. The answer bears on how bug 2 is fixed.
- **Does Reassess need a search box?** With 90 people on the list, the browser's Find didn't find a
  name that was scrolled out of view, so someone who's Due could be taken to be off the list.
