# Reviews

## January 9, 2027, of a5f8326

"The tied bay" is the one in TICKET.md: gaps wider at the top at joints 4 and 9 and at the bottom at
joint 6, with joints 1, 12 and 13 unseen and the rest closed.

### Bugs, worst first

**1. A year typed as "26" is saved as AD 26, and a 1 mm jump then raises no alarm.**

- Input: the tied bay, where Oct 1, 2026 has A 2.00 and Oct 15 has A 1.60. Edit A to 2.70, type the
  keys `102926` in Date, so 10/29/26, and press "Add visit".
- Right answer: the date is refused, or taken as 2026. With `10292026` the page says "Gauge A moved
  1.10 mm between Oct 15, 2026 and Oct 29, 2026. Call a structural engineer today." README.md says
  that any such jump calls for that, and nobody read a gauge in the year 26.
- What it did: it said "Entered the visit of Oct 29, 26.", which reads as the date that was meant,
  and gave no alarm. The newest visit became the gauge's first, and its record says "Changed by
  -1.10 mm" of a crack that has opened by 0.70 mm. The years 1, 202 and 1582 are accepted too.

**2. Rubbing out one "?" gauge's figure runs on into the next one's.**

- Input: the tied bay. On Readings, type A 2.10 and B 0.45. Change joints 4 and 6 to "About even",
  so that both figures stand under "?". Put the caret at the end of "2.10", and press Backspace five
  times, which is once too many. Change joint 6 back to "Wider at the bottom", and add the visit.
- Right answer: B is saved as 0.45. The mason never went to its field, and "Nothing that the mason
  has typed is overwritten or lost".
- What it did: B was saved as 0.40, with no warning. Once the first field was empty, the caret was
  in the other gauge's. Holding Backspace wipes both figures, and typing "2" after four presses
  makes the second one "0.452".

### For the owner to decide

Each of these follows README.md, and each could hurt a user. All were seen on the page.

1. **Two cracks in the arch wait a month, however much of it is unseen.** With gaps wider at the top
   at joints 4 and 9 and every other joint unseen, the referral is for "this month", as if those
   were closed. Yet the same plan expects gaps at joints 6 and 7, which would make four.
2. **A pier that's shown to be sinking can be left for 90 days.** With every joint closed, the left
   pin reads 0, 0.9, 1.8 and 2.7 on four days running. The plan says "Gauge A shows that the left
   pier is sinking", and also to tell the engineer "at the next inspection" and read every 90 days.
3. **A refused figure waits in the form, and can become a later visit's reading.** Add today's visit
   with A alone, as a press of Enter does. Type B 1.40 and add that, and the page says to correct
   today's visit. Do so, and 1.40 is still in the new visit, as typed. Two weeks on, edit A, set the
   date and add it. B is saved as 1.40 again, so it counts as still though nobody read it.
4. **A visit that was begun keeps its date for any length of time.** Type just a temperature on
   Jan 9, and a figure that's added on Jan 23 is saved under Jan 9, unless the mason sees the date.
5. **There's one copy of the readings.** After "Start over", opening an example or reloading ends
   the Undo that would bring them back. With storage full, the page says both "Entered the visit"
   and that it couldn't save, and a reload has neither the visit nor the figures that were typed.
6. **Removing one of two cracks in the same words can drop the wrong gauge.** Remove the first, and
   it's the second's gauge that's "No longer called for".

### What was tried, and held

All of it was on the built site in Chromium.

- 900 random surveys, checked for the lists of cracks and unseen joints, the gauges, the call for
  today, Compare's first row, and a pair proposed where one movement fits.
- 250 random steps of adding, confirming, correcting, deleting and reloading, with figures at the
  edges of 1 mm and 3 mm. The alarms and starting figures matched a separate model.
- About 40 odd figures and temperatures, and notes with markup, emoji, Hebrew and 400 bytes, each
  through a reload. Six languages, in time zones from UTC−11 to UTC+14.
- Editing a figure and a date a key at a time, double clicks and taps on "Add visit", double clicks
  on "Save correction", and coming back to a page that another tab had changed.
- 3,650 visits of eight gauges, which open in 0.7 s, take another in 0.4 s, and print in 18 s.

The mechanics were read, but not checked against another model.
