# All that the page may say, under a file that says it. "…" is a hole for other words.
# phrases.tests fails if the source has a string with a word in it that isn't here.
#
# Before you add or change a line, read it as a mason would who hopes for good news, along with
# whatever can fill its holes. It mustn't say or suggest that the bay is safe, that a crack doesn't
# matter, that a movement is over, or that the engineer or the readings can be done without.

# app.stet
Reading Cracks in Stone
Cracks tell a mason which way a building is moving.
Parts

# drawing/chart.stet
… mm

# drawing/markers.stet
Not asked
Not seen
Closed
Cracked
Explained
Unexplained
Closed, but expected to crack
Key

# drawing/sheets.stet
The bay, with the cracks that you've reported
Pick any number to answer for that joint, or to change your answer.
Greatly exaggerated.
A yellow crack is predicted, but wasn't reported.
Exaggeration
Line of thrust
…, and where each gauge goes
Each letter is a gauge in the plan.
Those on cracks away from the joints aren't drawn.
The movement is greatly exaggerated.
Red cracks are explained, purple ones aren't, and yellow ones are only predicted.
The bay, exaggerated to show how it would look if …

# examples.stet
The broken drain
A downpipe has soaked the ground for years.
The lost buttress
It was taken down to make room for a vestry.
Behind the pews
Nobody can get at the floor on either side.
Over the crypt
More than one thing seems to be going on.
Rust-stained split in the right capital

# panels/common/heading.stet
Building and bay
Name the building and bay
Print

# panels/comparison.stet
Movement
Missing
What each movement would do
Pick one to draw it. The counts are of your cracks, and a missing one is a joint that it would crack but you saw closed.
Movements
If …
(found)
(you saw a different crack)
(you saw it closed)
(too fine to notice)

# panels/example_picker.stet
No cathedral to hand? Read a worked example
top
Example:
Back to my bay

# panels/findings.stet
Not seen, so counted neither way
Likeliest movement
Seen closed, where a crack was expected
not at a joint that the model has
expected …
Joint
Joints
could be cracked or closed

# panels/interview.stet
Joints answered
… of … joints
Undo
Back
Start over
Clear every answer for this bay?
Clear them
That's every joint
To change an answer, pick its number on the drawing.
What the cracks say
So far
other explanation is
other explanations are
… just as likely.
See the findings
This also clears every visit, with its readings.
Go back to the bay before this one?
This clears every visit that you've entered or begun since starting over.
Go back

# panels/monitoring.stet
Readings
Not seen, so still to be inspected
The model is a typical pointed arch of 5.2 m span, made of rigid blocks and carrying only its own weight. It wasn't measured from this bay. Its piers only sink or move outward.
Gauge
What to expect
Gauges to fit
Gauges

# panels/other_cracks.stet
Say where the crack is.
That's too long. Say it in a sentence or two.
A crack somewhere else?
Such as: straight through the left capital
Add crack
Remove …

# panels/question.stet
Recorded so far: ….
What do you see at this joint?
Is the gap wider at the …?
Which way has it slid?
It's closed
A gap
A step
A gap and a step
I can't see it
Wider at the …
About even
I can't tell

# panels/record.stet
The record
Not read yet: ….
… changed by … mm
Changed by … mm
Gauge …'s change since its first reading, against the date
Due on …
Overdue

# panels/visit_form.stet
Add a visit
Figures are in millimetres. Leave a gauge blank if it wasn't read.
A grey figure is from an earlier visit, and doesn't count until you edit it or press “Reads the same”.
Last read on ….
Gauge … reads the same
Reads the same
Date
Temperature in °C, if taken
Add visit
Gauge …:
Correct the visit of …
Save correction
Leave it as it was

# panels/visit_table.stet
Readings in mm
Delete the visit of …?
Its readings can't be brought back.
Delete it
Deleted the visit of ….
Visits
There are no visits yet.
… °C
Delete the visit of …

# panels/warnings.stet
The survey that this browser had saved couldn't be read, so this one starts blank.

# rules/joints.stet
Foot of the left pier
Left springing
Left lower haunch
Left upper haunch
Left shoulder
Left of the keystone
Right of the keystone
Right shoulder
Right upper haunch
Right lower haunch
Right springing
Foot of the right pier
Wall above the crown

# state/parts.stet
Interview
Findings
Compare
Monitoring plan

# words/finding_words.stet
Gauge … shows that the … pier is ….
Nothing here says that the bay is safe. Cracks can be filled, hidden or still to come, so only a structural engineer on site can judge that.
No crack has been reported
No movement can be named
None of these movements fits
Nearest movement, though not a full fit
So no movement is proposed. That doesn't show that there has been none.
joint wasn't
joints weren't
A crack away from the joints can't be compared with the movements, and … seen. A pier may still have moved.
None of this page's patterns matches what you saw. But a pier is moving, and may be the cause.
No sinking or outward movement of the piers accounts for what you saw. A pier may have moved inward, which this page can't compare. Or something else may be at work, such as rusting iron, frost or crushing.
joint
joints
They
It
… should also have cracked … that you saw closed.
No single movement fits. Together, these two explain
This explains
… … that you reported.…
… of the … cracks
the one crack
both cracks
all … cracks
, or that
It's just as likely, from what was seen, that ….
, or
Two movements together would fit fully: ….

# words/gauge_words.stet
ABCDEFGHIJKLMNOPQRSTUVWXYZ
… pier
Between the capitals
Two-way tell-tale across its widest part
Levelling pin in the plinth, read from a benchmark outside the bay
Plumb line from the capital
Tape from the plinth to a pin in the middle of the floor
Tape or laser across the span
Demec studs
Two-way tell-tale
… at the …
… at each end, to find its shape
… across the middle
Slide
Opening
Figure that grows as the pier sinks
Figure that grows as the pier goes outward
Span

# words/joint_words.stet
Look at the upright joint that runs from the point of the arch to the top of the wall.
Look where the paving meets the plinth. Lift any matting first.
Look at the flat bed where the arch sits on its capital.
Look at the first joint above the capital, about a fifth of the way up the curve.
Look at the second joint above the capital, a little under halfway up the curve.
Look at the third joint above the capital, about two thirds of the way up the curve.
Look beside the topmost stone. Binoculars and a raking light will help.
outer edge
inner edge
bottom
no gap
a gap wider at the …
an even gap
a gap of unclear shape
no step
a step with …
a step of unclear direction
the left side lower
the right side lower
the pier lower
the floor lower
the keystone higher
the keystone lower
the upper stone slid outward
the upper stone slid inward
…, and …
closed
not asked yet
not seen

# words/movement_words.stet
sinking
leaning further
moving outward
the … pier …
both piers …
the … pier … and …
the … pier … and the … pier …
sank
… outward

# words/prose.stet
and

# words/purpose_words.stet
Unexplained. Shows whether the crack is growing.
A baseline, against which any later movement will show.
Should grow in step with the piers' gauges.
This helps to settle the tie.
Any widening flattens the arch.
Unexplained. Growth here points to another cause.
Shows whether the pier is ….
open
slide
… about … mm
… about … to … mm
Should … for each 10 mm that the capital moves.
No longer called for. Keep reading it until the engineer says otherwise.

# words/referral_words.stet
or
The arch has cracked at three joints, and a fourth crack could be hidden at joint …. Unless you can rule that out now, keep people out from under it, and call a structural engineer today.
A stone of the arch has slid.
The arch has cracked at four joints or more.
… Keep people out from under it, and call a structural engineer today.
Some joints weren't seen. Have a structural engineer look at them this month.
Have a structural engineer see this bay this month, or sooner if any crack is fresh.
A pier is moving. Have a structural engineer see this bay this month.
Give this record to the structural engineer at the next inspection.
every day until the engineer has been, and then as directed
every … days
Read every gauge …. Keep on for at least a year, since cracks open and close with the seasons.
Note the temperature with each reading, and photograph each crack beside a scale.
Call the engineer at once if a gauge moves 1 mm between readings or 3 mm from its first, a new crack appears, or any stone or mortar falls.
Gauges that stay still don't clear the bay. Only the engineer can end the watch.
Gauge … moved … mm between … and ….
… Call a structural engineer today.

# words/visit_words.stet
Give the visit's date.
Give the year in full. It can't be before 1900.
That date is in the future.
The temperature has to be a number from −40 to 60 °C.
Gauge … has a figure ….
Gauge … still has a grey figure from an earlier visit. Edit it, or press “Reads the same” if you read that too.
Gauge … is only partly filled in. Give all of its figures, or leave it blank.
A gauge with figures has left the plan: …. Rub them out, or change the survey back.
Give a figure for at least one gauge. A grey one counts once you edit it or press “Reads the same”.
Give a figure for at least one gauge.
Entered the visit of ….
Left grey, and so not read: ….
Changes to an example aren't saved.
that isn't a number, such as 2.35 or -0.4
with more than two decimals
that isn't under 100,000 mm either way
There's already a visit on that date. Correct that one, or change the date.
Another tab has changed the plan. Check the letters, and try again.
not read
Read only on …, so there's nothing to compare yet.
First read on …, and last on ….

# Never shown: keys, transforms, and strings in claims.
structural engineer
this month
keep people out from under it, and call a structural engineer today.
Keep people out from under it, and call a structural engineer today.
not
prompt
matrix(…)
translate(… …) scale(0.01 -0.01)
matrix(1.000 0.250 -0.250 1.000 1.000 0.000)
scale(1 1)
scale(-1 1)
(prefers-reduced-motion: reduce)
survey
draft
movement
explained
unexplained
missing
sheet
place
purpose
−
entries
news
date
readings
visit
end
history
:focus
