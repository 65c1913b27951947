# Reviews

## January 9, 2027, of a5f8326

"The tied bay" is the one in TICKET.md: gaps wider at the top at joints 4 and 9 and at the bottom at
joint 6, with joints 1, 12 and 13 unseen and the rest closed.

### Bugs, worst first

**1. A year typed as "26" is saved as AD 26, and a 1 mm jump then raises no alarm.**

- Input: the tied bay, where Oct 1, 2026 has A 2.00 and Oct 15 has A 1.60. Edit A to 2.70, type the
  keys `102926` in Date, so 10/29/26, and press "Add visit".
- Right answer: the date is refused, or taken as 2026. With `10292026` the page says "Gauge A moved
  1.10 mm between Oct 15, 2026 and Oct 29, 2026. Call a structural engineer today." README.md says
  that any such jump calls for that, and nobody read a gauge in the year 26.
- What it did: it said "Entered the visit of Oct 29, 26.", which reads as the date that was meant,
  and gave no alarm. The newest visit became the gauge's first, and its record says "Changed by
  -1.10 mm" of a crack that has opened by 0.70 mm. The years 1, 202 and 1582 are accepted too.

**2. Rubbing out one "?" gauge's figure runs on into the next one's.**

- Input: the tied bay. On Readings, type A 2.10 and B 0.45. Change joints 4 and 6 to "About even",
  so that both figures stand under "?". Put the caret at the end of "2.10", and press Backspace five
  times, which is once too many. Change joint 6 back to "Wider at the bottom", and add the visit.
- Right answer: B is saved as 0.45. The mason never went to its field, and "Nothing that the mason
  has typed is overwritten or lost".
- What it did: B was saved as 0.40, with no warning. Once the first field was empty, the caret was
  in the other gauge's. Holding Backspace wipes both figures, and typing "2" after four presses
  makes the second one "0.452".

### For the owner to decide

Each of these follows README.md, and each could hurt a user. All were seen on the page.

1. **Two cracks in the arch wait a month, however much of it is unseen.** With gaps wider at the top
   at joints 4 and 9 and every other joint unseen, the referral is for "this month", as if those
   were closed. Yet the same plan expects gaps at joints 6 and 7, which would make four.
2. **A pier that's shown to be sinking can be left for 90 days.** With every joint closed, the left
   pin reads 0, 0.9, 1.8 and 2.7 on four days running. The plan says "Gauge A shows that the left
   pier is sinking", and also to tell the engineer "at the next inspection" and read every 90 days.
3. **A refused figure waits in the form, and can become a later visit's reading.** Add today's visit
   with A alone, as a press of Enter does. Type B 1.40 and add that, and the page says to correct
   today's visit. Do so, and 1.40 is still in the new visit, as typed. Two weeks on, edit A, set the
   date and add it. B is saved as 1.40 again, so it counts as still though nobody read it.
4. **A visit that was begun keeps its date for any length of time.** Type just a temperature on
   Jan 9, and a figure that's added on Jan 23 is saved under Jan 9, unless the mason sees the date.
5. **There's one copy of the readings.** After "Start over", opening an example or reloading ends
   the Undo that would bring them back. With storage full, the page says both "Entered the visit"
   and that it couldn't save, and a reload has neither the visit nor the figures that were typed.
6. **Removing one of two cracks in the same words can drop the wrong gauge.** Remove the first, and
   it's the second's gauge that's "No longer called for".

### What was tried, and held

All of it was on the built site in Chromium.

- 900 random surveys, checked for the lists of cracks and unseen joints, the gauges, the call for
  today, Compare's first row, and a pair proposed where one movement fits.
- 250 random steps of adding, confirming, correcting, deleting and reloading, with figures at the
  edges of 1 mm and 3 mm. The alarms and starting figures matched a separate model.
- About 40 odd figures and temperatures, and notes with markup, emoji, Hebrew and 400 bytes, each
  through a reload. Six languages, in time zones from UTC−11 to UTC+14.
- Editing a figure and a date a key at a time, double clicks and taps on "Add visit", double clicks
  on "Save correction", and coming back to a page that another tab had changed.
- 3,650 visits of eight gauges, which open in 0.7 s, take another in 0.4 s, and print in 18 s.

The mechanics were read, but not checked against another model.

## January 9, 2027, a second look, of cfbd012

This one looked at the mechanics, the drawings, the printout and the examples. The code is the same
as above, so those two bugs are still open. In each survey here, a joint that isn't named is closed.

### One small bug

**The plan says that a gauge "helps to settle the tie" when it can't.**

- Input: a step with the pier lower at joint 1, gaps wider at the top at joints 3, 10 and 13, and
  joints 6, 7 and 12 unseen. Open "Monitoring plan".
- Right answer: only the plumb lines, F and G, are said to help. The tie is between "the left pier
  sank and leaned outward" and "the left pier sank and the right pier leaned outward". The left pier
  sinks in both, so confirming that counts the same for each.
- What it did: E, the left pier's levelling pin, has "Shows whether the pier is sinking. This helps
  to settle the tie." Readings of E from 0 to 2.70 confirmed the sinking, and left the tie as it was.

### For the owner to decide

README.md allows each of these, and each could hurt a user. All were seen on the page.

1. **A pier that only leans ends up as "The left pier sank".** The levelling pin is drawn on the
   pier's outer side, which by the page's own model drops 3.7 mm for each 10 mm of lean. Take a gap
   wider at the bottom at joint 6 and one wider at the top at joint 9, with joints 1, 2, 4, 12 and 13
   unseen, and enter a pure lean in steps of 0.9 mm. With the plumb line D up 2.70 and the pin C up
   1.00, the headline is rightly "The left pier leaned outward". At 5.40 and 2.01 it goes back to
   "The left pier sank", with "Gauge C shows that the left pier is sinking." The alarm is raised by
   then, but the engineer's sheet names and draws the wrong movement.
2. **Real work in an example is lost, and the page never says that it isn't saved.** Open "The broken
   drain", and press "Start over", as a newcomer might to begin their own bay. Answer all thirteen
   joints, name the bay and add a visit. It says "Entered the visit", and a reload has none of it.
   The only sign is the banner "Example: The broken drain", with its "Back to my bay".
3. **A split stone doesn't count toward the call for today.** Take gaps wider at the top at joints 3
   and 10 and at the bottom at joint 6, and even ones at 1 and 13. Add the crack "Split right through
   the keystone, and a piece has fallen". That's the arch's fourth, but the referral is for "this
   month". The page can't read a note, and doesn't ask whether the crack is in the arch.
4. **The printed plan doesn't say where most unseen joints are.** With the same five gaps, and joints
   2, 5 and 8 unseen, it says that "a fourth crack could be hidden at joint 2, 5 or 8". Those three
   are never named on it, and its drawing has no joint numbers. With the browser's backgrounds off,
   that call to keep people out also prints as plain text, with no colour or border.
5. **A pier that leaned inward is said to have sunk.** A left pier that leans inward gives gaps wider
   at the inner edge at joints 2 and 11, one wider at the top at joint 6, and a step with the left
   side lower at joint 13. The answer is "The left pier sank", labelled as not a full fit. Findings
   mentions inward movement only when nothing is proposed.
6. **A crack can open 5.4 mm with no alarm, if it closed first.** In the tied bay, give A as 3.00,
   2.10, 1.20 and 0.30, and then 0.90 more each month up to 5.70. It's never 3 mm from its first.

### What was tried, and held

All of it was on the built site in Chromium.

- 235 sets of cracks from a separate model of the same arch, for one to six movements at once, in
  mixes that the page has and ones that it doesn't. Each single movement was named as a full fit, and
  all 50 of their forecasts agreed. Of 177 pairs, 163 got a full fit and 14 a labelled near one. A
  lean with a smaller spread of the same pier can pass for the lean alone. None was ruled out.
- 260 surveys, each 1,280 and 360 pixels wide. No gauge's letter hid another or left the sheet, and
  every joint's number could be picked on the moved drawing.
- 5,000 random presses and entries in two tabs, with reloads. There was no panic, no visit was lost
  unasked, and no example changed the saved survey.
- The plan and the readings as PDFs from dark mode, typing through an input method, notes such as
  "__proto__" and "Left pier", Enter held on "Delete" and "Remove", and a double click on "Back".
- A saved survey cut short, and storage blocked. The page said so both times.
