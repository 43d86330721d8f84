Question,Answer,Topic,Must know,Wording,A,B,C,D
Q1,B,PPE,no,What must you wear everywhere past the lamp room?,A hard hat only,"Hard hat, glasses, boots and high-vis",Gloves and earplugs,Whatever your crew wears
Q2,C,PPE,no,Your hard hat takes a heavy knock but looks fine. What now?,Keep wearing it,Tape over the mark,Replace it,Swap with a workmate
Q3,A,Gas,yes,Your gas monitor alarms. What do you do first?,Warn others and go to fresh air,Reset it and wait,Finish the task,Look for the leak
Q4,D,Isolation,yes,Who takes your personal lock off an isolator?,Any electrician,The next shift,Whoever finishes last,You do
Q5,A,Isolation,yes,What must you do before working on a stopped conveyor?,Fit your personal lock,Pull the trip wire,Test that it can't start,Tell a workmate
Q6,A,Traffic,no,When must you wear a seat belt on site?,Whenever the vehicle moves,Only on the haul road,Only above 30 km/h,Only when driving
Q7,B,Traffic,no,What do you need before you approach a working loader?,Your cap lamp on,A wave in its direction,The operator's go-ahead by radio,A gap in its cycle
Q8,C,Ground control,yes,You reach ground that has no bolts or mesh. May you go on?,"Yes, if you're quick","Yes, with a partner",No,"Yes, along the wall"
Q9,D,Gas,yes,How can you tell that there's carbon monoxide in the air?,By its smell,By a haze,Your eyes sting,Only with a monitor
Q10,B,Signs,no,What does a blue circular sign give?,A warning,An instruction you must follow,A way out,A speed limit
Q11,A,Signs,no,A drive is closed by a barricade. Who may let you in?,The person named on its tag,Any driller,Nobody needs to,Your workmate
Q12,B,Self-rescuer,yes,When is it not wrong to avoid removing your self-rescuer?,Once you're in fresh air,While you're still in smoke,Never,Always
Q13,A,Ground control,yes,Small rocks start to trickle from the roof. What do you do?,Get clear and report it,Watch for a while,Hose it down,Put up a sign and carry on
Q14,C,Emergencies,no,How do you begin an emergency call on the radio?,With your name,“Attention all”,“Emergency” three times,With the time
Q15,D,Emergencies,no,What is the tag board for?,Booking vehicles,Recording overtime,Ordering tools,Showing who is underground
Q16,A,Emergencies,no,Where do you muster when the surface siren sounds?,The main gate,The lamp room,The workshop,The north car park
Q17,B,Health,no,What's the best way to keep dust down at the face?,Work faster,Wet the rock,Turn off the fan,Sweep often
Q18,A,Health,no,How long can unprotected ears safely take 100 dB in a day?,About 15 minutes,About 2 hours,About 4 hours,A whole shift
Q19,C,Reporting,no,Which near misses have to be reported?,Those with damage,Those with a witness,All of them,Those underground
Q20,D,Reporting,no,A job feels unsafe. Who is allowed to stop it?,The manager,The supervisor,The safety officer,Anyone
