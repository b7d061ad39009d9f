# Reviews

## 2027-01-08, of commit b40efa6

I drove the built page in Chromium, with a mouse, keys and emulated touch, and found one bug.

### Bug: a double tap on Hand in or Begin swings a dish on the test's next roof

**Input.** With nothing saved, open `?test=12` on a 390 × 800 touch screen. Begin, lock off, and
answer the card. Tap **Hand in** twice in the same place, 150 ms apart.

**Right answer.** Roof 2 opens as its job starts, as it does after one tap: Kikuyu is dead on at
+5.5°, +2.0°, and the meter reads about −55 dBm. The trainee hasn't seen this roof yet, and its card
will ask how things stood on arrival, "before you moved anything". A double tap on **Lock off**,
**Next lesson** or **Another like this** does count just once.

**What it did.** Roof 2 opened, and Kikuyu at once swung 26 steps to 0.0°, −5.5°, which is on a side
lobe and reads about −87 dBm. Those steps were saved as the trainee's, and a reload kept them. A test
has no way to start a roof again, and its card is still marked against where the job started. So a
trainee who reports the side lobe that they found loses that card, and Ready allows only one miss.

It happened with taps 120 to 250 ms apart, at 360 × 640, 375 × 667 and 768 × 1024 too, and with a
mouse's double click in an 800 × 900 window. A double tap on **Begin** does the same to roof 1: at
390 × 800, Machakos went from +3.0°, +1.0° to 0.0°, −5.5°. It didn't happen in wide windows.

### For the owner to decide

README.md names each of these gaps. I tried them, and each could hurt someone.

1. **Should Hint warn that it spoils a test?** Begin test 12, open `?lesson=both_ends&job=12` and
   press **Hint**. Test 12 is practice for good, and the lesson's page says nothing about tests. A
   hint on job 1 does the same to test 1 before it's begun. The ticket calls hints free.
2. **Should opening a test's job as a lesson count against the test?** During test 12 I opened job 12
   of all five lessons, without a hint or a debrief, and the test ended Ready. Their briefings give
   away cards: beside the same towns, Both ends says "neither dish has been aimed", and The ridge
   says "Both dishes are nearly right" and points to the ground.
3. **Is Ready acceptable after a debrief that wasn't saved?** Both of these ended Ready after the
   browser had shown the debrief of The ridge job 12. The page said "Your changes couldn't be saved
   on this device" at that debrief.
   - A tab from before hints were added (commit 4992356) stays open on that job. Begin test 12 in
     today's page, climb down in the old tab, and do the test right. Ready outlasts a reload.
     README.md said that an old tab saves, and drops the hints. It saves nothing, and I've
     corrected that.
   - Begin test 12, fill the browser's storage, climb down from that job, load the test again and do
     it right. The sheet says Ready, until a reload goes back to roof 1.
4. **Does a rollback have to keep tests and hints?** One step in the page from before hints turned a
   hinted test 12 from practice into one that ended Ready. One debrief in the page from before tests
   (commit c1b9bf4) took its finished sheet away.
5. **Should the page say when its logbook is damaged?** With the saved text cut short, it opens with
   no stars or tests and no notice, and a debriefed job isn't practice any more.
6. **Should a misspelt name in an address be refused?** `?Test=12` and `?Lesson=ridge&Job=12` open
   First signal job 1, and `?lesson=ridge&amp;job=12` opens The ridge job 1, all with no notice.

### What else I tried, and found right

- 480 setups over 24 jobs, from all six lessons. The hint, verdict and stars matched a separate model
  of the rules, given the debrief's three losses. No side lobe passed or read in the green.
- First signal's method on all 9,999 jobs, and the field card's advice on masts on all 29,997 jobs
  behind a ridge. The first always finds the beam, and the second earns three stars with true aim.
- Hint during a swing and on a phone, and its line through Escape, the field card, scrolling and a
  turn of the screen. The keys with the field card open, and after a click outside the page's content.
- A test in two tabs, Back to a page that the browser had cached, and a reload on a filled-in card.
- Twenty odd addresses, and names with 40 emoji, half an emoji, markup, NUL and invisible characters.
- A test with 20,000 presses on each roof: about 25 ms a step, and its sheet and replay open at once.

I didn't try a real phone, another browser, a screen reader or the beeper's sound.
