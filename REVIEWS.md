# Reviews

## 2027-01-08, of commit b40efa6

I drove the built page in Chromium, with a mouse, keys and emulated touch, and found one bug.

### Bug: a double tap on Hand in or Begin swings a dish on the test's next roof

**Input.** With nothing saved, open `?test=12` on a 390 × 800 touch screen. Begin, lock off, and
answer the card. Tap **Hand in** twice in the same place, 150 ms apart.

**Right answer.** Roof 2 opens as its job starts, as it does after one tap: Kikuyu is dead on at
+5.5°, +2.0°, and the meter reads about −55 dBm. The trainee hasn't seen this roof yet, and its card
will ask how things stood on arrival, "before you moved anything". A double tap on **Lock off**,
**Next lesson** or **Another like this** does count just once.

**What it did.** Roof 2 opened, and Kikuyu at once swung 26 steps to 0.0°, −5.5°, which is on a side
lobe and reads about −87 dBm. Those steps were saved as the trainee's, and a reload kept them. A test
has no way to start a roof again, and its card is still marked against where the job started. So a
trainee who reports the side lobe that they found loses that card, and Ready allows only one miss.

It happened with taps 120 to 250 ms apart, at 360 × 640, 375 × 667 and 768 × 1024 too, and with a
mouse's double click in an 800 × 900 window. A double tap on **Begin** does the same to roof 1: at
390 × 800, Machakos went from +3.0°, +1.0° to 0.0°, −5.5°. It didn't happen in wide windows.

### For the owner to decide

README.md names each of these gaps. I tried them, and each could hurt someone.

1. **Should Hint warn that it spoils a test?** Begin test 12, open `?lesson=both_ends&job=12` and
   press **Hint**. Test 12 is practice for good, and the lesson's page says nothing about tests. A
   hint on job 1 does the same to test 1 before it's begun. The ticket calls hints free.
2. **Should opening a test's job as a lesson count against the test?** During test 12 I opened job 12
   of all five lessons, without a hint or a debrief, and the test ended Ready. Their briefings give
   away cards: beside the same towns, Both ends says "neither dish has been aimed", and The ridge
   says "Both dishes are nearly right" and points to the ground.
3. **Is Ready acceptable after a debrief that wasn't saved?** Both of these ended Ready after the
   browser had shown the debrief of The ridge job 12. The page said "Your changes couldn't be saved
   on this device" at that debrief.
   - A tab from before hints were added (commit 4992356) stays open on that job. Begin test 12 in
     today's page, climb down in the old tab, and do the test right. Ready outlasts a reload.
     README.md said that an old tab saves, and drops the hints. It saves nothing, and I've
     corrected that.
   - Begin test 12, fill the browser's storage, climb down from that job, load the test again and do
     it right. The sheet says Ready, until a reload goes back to roof 1.
4. **Does a rollback have to keep tests and hints?** One step in the page from before hints turned a
   hinted test 12 from practice into one that ended Ready. One debrief in the page from before tests
   (commit c1b9bf4) took its finished sheet away.
5. **Should the page say when its logbook is damaged?** With the saved text cut short, it opens with
   no stars or tests and no notice, and a debriefed job isn't practice any more.
6. **Should a misspelt name in an address be refused?** `?Test=12` and `?Lesson=ridge&Job=12` open
   First signal job 1, and `?lesson=ridge&amp;job=12` opens The ridge job 1, all with no notice.

### What else I tried, and found right

- 480 setups over 24 jobs, from all six lessons. The hint, verdict and stars matched a separate model
  of the rules, given the debrief's three losses. No side lobe passed or read in the green.
- First signal's method on all 9,999 jobs, and the field card's advice on masts on all 29,997 jobs
  behind a ridge. The first always finds the beam, and the second earns three stars with true aim.
- Hint during a swing and on a phone, and its line through Escape, the field card, scrolling and a
  turn of the screen. The keys with the field card open, and after a click outside the page's content.
- A test in two tabs, Back to a page that the browser had cached, and a reload on a filled-in card.
- Twenty odd addresses, and names with 40 emoji, half an emoji, markup, NUL and invisible characters.
- A test with 20,000 presses on each roof: about 25 ms a step, and its sheet and replay open at once.

I didn't try a real phone, another browser, a screen reader or the beeper's sound.

## 2027-01-08, a second review, of commit b143d74

The code is the same as in the review above, so its bug is still open. I drove the built page in
Chromium, looking where that review didn't, and found one more bug, a small one.

### Bug: in a half-width window, a click on a map can leave the dish 1° from where it was clicked

**Input.** With nothing saved, open `?lesson=false_peak&job=1` in a 960 × 950 window, with a mouse.
Click the Kiserian map at −2.5°, −1.5°, letting the mouse slip one pixel sideways before the button
comes up, as a hand does. Lock off.

**Right answer.** The dish swings to −2.5°, −1.5°, which is dead centre: −46.0 dBm and three stars.
The pointer never moved up or down, and the same click gives that answer in a window 1280 px wide.

**What it did.** The map jumped up 9 px as the button went down, and the dish went on to −2.5°, −2.5°.
The debrief said "Main beam, 1.0° off", with −47.2 dBm and two stars. The crosshair and the meter do
show where the dish ended, so a trainee who checks can put it right before locking off.

The dish also missed at 850 and 880 px, but not if the mouse kept perfectly still. The jump comes on
turning from one dish to the other. Each of the ten pairs of towns has it at some widths between 770
and 1020 px, and all have it at 960, which is half of a 1920 px screen.

### For the owner to decide

I saw each of these, and each could hurt someone. README.md names or allows them, or says nothing.

1. **Should scrolling on a phone swing a dish?** A test's roof opens with the meter below the screen
   and a map on the way to it. On test 12's second roof at 390 × 800, one swipe up from three quarters
   of the way down scrolled nothing, and swung Kikuyu from dead on to 0.0°, +7.0°. The signal fell from
   −55 to −77 dBm before the meter had been in sight, and the card asks about arrival. At 360 × 640 the
   second swipe did it. A pinch to zoom on a map swings the dish too. Held sideways at 640 × 360, a
   map fills nearly the whole screen, and the far dish's buttons can't be seen with the meter.
2. **Should a test outlast a killed browser?** I finished test 12 as Not yet, opened roof 5's debrief
   and killed Chromium 5 seconds later. It reopened on roof 4, not as practice, and the test then ended
   Ready. So a lock-off, a card and an outcome all changed. After a wait of 70 seconds, Not yet stood.
3. **Should the page go on saying that it can't save?** With storage full, I pressed **Dismiss** on
   the notice on roof 1. No later roof or card said it again, and nor did the sheet, which said Ready.
   A reload went back to roof 1.
4. **Should a test's roofs say whose test it is?** Begin test 1 as Achieng, and leave. The next person
   to press **Sign-off** in that browser lands on her roof, and can lock it off for good. Neither the
   roof nor the card shows a name.
5. **Should the towns give away a roof's lesson?** Jobs 2, 12 and 22 have the same towns in each
   lesson. So a sheet or a debrief from number 2 tells a trainee that Nyeri in test 12 is The ridge,
   whose card is always main beam, main beam, blocked. That needs none of test 12's own jobs, so
   settling the second question of the review above wouldn't stop it.
6. **Should stopping where the briefing says earn the peak star?** In Call-out job 12, with Suneka at
   +3.0°, +3.5° and all else as in the known setup, the link is 1.2 dB short. Over 30 seconds the
   average was within 1 dB for 27% of the time, and locking off gave two stars. A test's roofs give the
   same advice, and Ready allows only two lost stars.
7. **May one tab's swing erase another's debrief?** I climbed down from The ridge job 12 while a dish
   was swinging in test 12 in a second tab. In 1 of 25 tries the debrief showed but was gone from the
   logbook, with no notice, and the test didn't turn to practice.

### What else I tried, and found right

- Swings with the processor slowed 6 and 20 times, a touch drag that starts on the map's own words,
  and raising a mast by key in the middle of a drag.
- A double tap or click on the field card's **Close** and on **Stay**, at eleven window sizes.
- A whole test by keyboard alone, with Enter held down on **Begin**, **Lock off** and **Hand in**.
  Caps Lock, the number pad, and Ctrl+L and Alt+Left, which move no dish.
- A whole test in a browser that refuses all storage.
- The sheet's date from UTC−11 to UTC+14, in five language settings, and with the clock changed while
  the fifth card was open.
- **Copy result**, read back from the clipboard, with and without a secure address. The sheet printed
  on A4 from dark mode, and in windows from 320 to 1100 px.
- The beeper, measured at the page's audio output: about 1,314 Hz when peaked and 635 Hz at 21 dB
  short, and silent in the debrief and when it's off.
- The replay's slider and Play in turn, on a search of 150 steps, by mouse and by touch.

I didn't try a real phone, another browser or a screen reader, and I didn't listen to the beeper.
