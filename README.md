# Before It Gets Covered

In insulation work, the expensive mistake is covering something too soon, as when wallboard goes
over wet cellulose. This planner is for a coordinator who runs crews at several houses. It shows two
weeks of jobs, draws each house layer by layer, and says what a job would bury and when it could go
instead.

It runs in the browser with no server, and saves your plan there. It's written in Stet, whose pages
are experimental, and has only been tried in Chromium.

    stet run --watch    # serves it at http://127.0.0.1:8080
    stet test
    stet prove

## Try it

A first visit opens on three sample houses, whose work starts next week, and the page says "4 jobs
clash". If you already have a plan, **Help** can replace it with the sample.

1. The card for **Wallboard** at 14 Alder Street says that it buries the damp cellulose, and that 16
   hours of work would be lost. Press its offer, **Move to Mon …, 2 pm**. The card reads "Clear",
   and the page says "3 jobs clash".
2. **Loose fill** at 230 Cedar Court needs the blowing machine while that's at Birch Lane. Press
   **Move to Wed …, 2 pm** on its card. That clears both attics, so the page says "1 job clashes".
3. **Spray foam** at 8 Birch Lane needs the residents to be away. Suppose that you've asked them,
   and press **Leave it: they've agreed to be away**. The page says "No clashes".

## Finding your way around

- **The cutaway** shows what's in place, what's wet and who is at the house. To move through time,
  drag along the timeline's days, use the slider, or press Play.
- **To move a job,** drag its bar, or use the arrow keys or the fields on its card. While you hold a
  bar, the page marks what it would bury and tear out. Escape puts it back.
- **Edit house** has the layer orders, the inspections and the residents' agreed hours away.
  **Waiting times** has the drying and re-entry hours, which are only examples.
- **Job list** is a table to filter by crew and print. It and the list to confirm show each saved
  address whole.

## The rules

The rules below are **proved** for every plan, within "Where the proofs stop". Those in *italics*
are **only tested**.

A **job** is the work on a layer, or an inspection of it. It **rests on** the work and inspections
of every layer beneath it in its **lane**, which is an attic, wall or crawl space. An inspection
also rests on the work that it inspects, and a repair on its layer's earlier work and visits. Three
crews, one blowing machine and one inspector work from Monday to Friday, 8 am to 4 pm, with no
holidays. Time is in whole hours of the local clock.

### Clashes

- Drying runs through nights and weekends, while labor counts only in working hours.
- Work needs everything beneath it to be finished, dry and, where required, inspected. For all of
  its hours it also needs its crew, an open house, the blowing machine if it uses that, and the
  residents away if its material calls for that.
- An inspection needs a finished, dry layer, the inspector and an open house. It counts if its layer
  is ready when it begins, even if it clashes for another reason. It's assumed to pass until it's
  recorded, and a recorded pass always counts.
- Work with a re-entry time, even 0, closes its whole house until that time is up, whether or not
  the residents have agreed. Only work with the same material may go on. The clash is for the job
  that would go in, so the closing job can read "Clear".
- An unrecorded job clashes exactly when it lacks something that it needs. It's given all of its
  clashes and no others, each with the right layer and stage, or the right other job.
- The layers to tear out for a job are those whose unrecorded work went on too soon over something
  that it buries, and every layer over those in that lane. Each is listed once, outermost first.
  *Their hours count as lost, and for a repair only the repair's hours do.*
- A job with no clash or record reads "At risk" if its layer gets buried or would be torn out, and
  names a burial that causes that. This isn't a clash, so it brings no offer or warning.
- The cutaway is given the house's layers in order, each with its progress and whether it's buried
  or torn out. The timeline is given exactly the hours in which residents must be away, those that
  they haven't agreed to, and those in which a row's bookings overlap. *Each crew, the machine and
  the inspector have a row of their own bookings, cut into days.*

### Changes and offers

- Moving a job changes nothing else. Nor does changing a crew, an inspection, a wait, an absence, an
  address or the weeks shown, or removing a layer or a house. Restacking a layer keeps the others in
  order, and moves no job.
- An edit may make clashes. Exactly the existing jobs that gain one from an edit or an offer are
  found. A clash is new if the job had none of that kind with that other job, so burying the same
  layer at another stage isn't new. *You're warned of those jobs, except one that you move
  yourself.*
- An offer is the earliest slot in which the job has no clash, for the same hours of work. It can
  still leave the job at risk, or make another job clash. The search covers 12 weeks, from the weeks
  shown or the job's own week, whichever is earlier, but never from the past. There's no offer only
  if it finds no such slot, *and the card then says why.*
- Adding a house, a layer or an inspection moves no other job, and books nothing before the weeks
  shown. A new layer or inspection takes the earliest clear slot in 12 weeks. *If there's none, it
  takes one that only needs the residents to agree and shuts no job out, or else goes after its lane
  is dry, and its clashes are flagged.*
- A layer is only added to a house that exists, and bringing back the sample houses keeps your
  waits. *A new house gets the usual layers, and the sample begins next week.*
- No offer is taken in the past, no new layer, inspection or repair is booked there, and no job is
  recorded before it ends, by the clock at the moment you act. *If an offer has passed, the page
  says so and shows the new one. The screen catches up each minute, and when you come back to it.*
- *A typed address or wait is saved at Enter, on leaving its field, or however its dialog is closed.
  A blank address or an invalid wait instead gets a notice of what's allowed and what still stands,
  until you dismiss it or the value changes.*

### Recording what happened

- You can mark work Finished, or an inspection Passed or Failed, exactly when it has ended and all
  that it rests on is recorded. *The buttons are on its card and in the list to confirm. If it
  clashes, the page gives the reasons and asks.* You can take a record back exactly when no other
  rests on it.
- A job that has ended with no record is **due**. The list to confirm has those of every week,
  oldest first, which means by when they begin. A job that would have read "Clear" reads
  "Unconfirmed" if it's due, or else "On hold" if it rests on a due job, and then names the oldest.
  Neither is a clash.
- "All went as planned" only adds records, to jobs that read "Unconfirmed" when you say yes. *It
  records all that it then may, except a job that ends while the question is open, or that hasn't
  ended after all because the clock has gone back.*
- A recorded job has no clash and buries nothing. It still takes up its crew, machine or inspector,
  and dries and closes the house by today's waits.
- An edit is refused exactly when a record is in its way, and then changes nothing, *and the page
  says why.* So you can't change a recorded job's time, length or crew, restack or remove its layer,
  drop a recorded inspection, or leave a recorded job resting on an unrecorded one. You can still
  remove a whole house. Undo, Redo, opening a copy and starting over aren't edits, since they
  replace the whole plan.
- A failure keeps the earlier work and visit, and moves no other job. It books two hours of repair
  for the same crew, and then a new two-hour visit. They're placed like new work, but from now.
  Taking the failure back removes both.
- The repair and the new visit are jobs like any other, so the layer dries afresh and can fail
  again. But each clashes if it begins before the failure, and the visit can't be dropped. No work
  reads "Clear" if it covers the layer before that visit ends.
- A house has a notice exactly when recorded work or repairs keep its residents out for an hour that
  isn't over, and that they haven't agreed to. It says when the last recorded job lets them back,
  *whichever weeks and house are shown.* Exactly the houses in which an edit adds such an hour are
  found, *and you're warned of them.*
- The verdict is "No clashes" exactly when no job clashes and no house has a notice. So it's never
  that while residents are, or will be, at home in a closed house, by the bookings and the waits.
- *A house whose jobs are all recorded and outside the weeks shown keeps its tab, and has no lanes.*

### Putting work off

When a day is lost, press **Put work off**. Choose a weekday of the weeks shown, even one that's
past, then one to five working days, and one house or all. *The day is at first the time cursor's,
or on a weekend the Friday before.*

- Exactly the unrecorded jobs of those houses that begin on or after that day move, including
  inspections, repairs and jobs beyond the weeks shown. Each goes that many working days later, to
  the same time of day. Nothing else changes, so the residents' agreed hours stay, and other work
  may still use the day.
- Just as many jobs move as were counted for the question. *The page gives that count, or says that
  there's nothing to move, and says how many recorded jobs stay.*

### Questions, Undo and saving

- You have to say yes before a house is removed, work is put off, or the plan is replaced by the
  sample or a copy. Undo and Redo don't ask.
- That yes only counts if the plan is still the one that you were asked about, apart from the weeks
  shown. *The same goes for the two questions about records. The page looks for another tab's
  changes first, and then either does what it asked or says that your yes didn't count.*
- *Undo goes back up to 200 steps. A drag, putting work off, "All went as planned" and opening a
  copy are each one step. So is one press of an arrow on a bar or in a card's field, however long
  it's held.*
- *Every tab shows the same weeks. Showing others isn't a step, and Undo returns to the weeks of its
  change, except as under "Limits". Any other change in another tab ends this tab's Undo and Redo.*
- The file from **Save a copy** reads back as exactly the plan that was saved. *"Open a copy"
  refuses a file that isn't a readable plan, and then changes nothing. A plan from before there were
  records opens with none.*
- *A plan is checked as it's read, for numbers out of range, repeated ids and records that rest on a
  job with none. A layer whose house is missing is let through. It has no lane, still takes up its
  crew, and is put off along with all houses.*
- *If the browser's own save can't be read, the page shows the sample without asking, and offers
  that text as a download. Help still offers it after a new plan is saved.*

### Where the proofs stop

- They cover site/src/rules. The claims about a yes and about reading the clock cover the page too,
  and rest on Stet's experimental model of one.
- It's only tested that the page gives the rules the right plan, job and choices, and that each
  control asks for just its own change. So are dragging, saving, downloads, and all that the page
  draws and says.
- They trust the computer's clock. It's only tested that it's read again after a question, and
  turned into the right hour and date.
- They take as given the working hours, the example waits, which materials need the machine, whether
  a layer is partly or wholly recorded, and that a closed house shuts out no more jobs than it has
  to. A test compares the verdicts, the notices and the jobs put off with a plain model that shares
  no code with the rules.
- They don't show that the rules never stop with an error. The ends of the calendar, for instance,
  are checked as the page runs.

## Limits

- Every day is taken to have 24 hours, so add an hour to a wait that crosses the spring change to
  daylight saving time.
- Unrecorded work is judged by today's waits, so a longer wait can make last month's paint clash. A
  record is of the booked hours, so first move a job to when it really happened.
- Old houses stay until they're removed, and a plan with 40 houses and 200 clashes is very slow.
- A browser that's killed can lose a minute of saves, and Undo ends at a reload. So save a copy now
  and then.

These faults are known:

- If you press Undo, show other weeks, and press Redo and then Undo, the page shows those other
  weeks.
- If you hold Ctrl and an arrow in a card's field and then let go of Ctrl, the changes can join the
  previous step of Undo.
- After another tab shows other weeks, the residents' form can have blank days, and adds its old
  ones.
- An address is cut at 40 characters with no notice, and a long one is drawn over the timeline's
  first days.
- The cutaway's green tick goes by the bookings, so it doesn't mean that a pass is recorded.
- With forced colors, drying periods and the crews' bookings aren't drawn.
- With a dozen houses, the selected house's tab can be out of sight.

## The code

The code is in site/src. The rules are plain functions with claims, in rules/:

- **hours, materials, layers** and **job** define time, the waits, a layer's progress, and jobs and
  their records.
- **plan** holds the plan, its edits are in **plan/** by subject, and **refusal** lists why one can
  be refused.
- **clashes** judges one job, **review** a whole plan, and **standing** names a job's state.
- **closed_hours** finds when a house is closed, and **residents** turns that into notices.
- **offers** and **new_work** find slots, **postponement** puts work off, and **confirming** lists
  the due jobs.
- **snapshot** and **demand** feed the cutaway and the shared rows, and **plan_file** writes and
  reads a copy.

The page is built around them:

- **store** has the saved plan and its history, and **desk** has what's selected and dragged.
- **wall_clock** has the real time. A view shows `last_read`, and a handler calls `read_afresh`.
- **edits** makes changes, **records** records, **questions** asks, and **copies** saves and opens
  files.
- **held_keys** is how any control makes a held key one step of Undo.
- The views are in **timeline/, house/, jobs/** and **dialogs/**, and **words** has their sentences.
- **app** has the claims that limit every handler, which the compiler checks. An edit has to go
  through `edits.make`, which gives the warnings, one job's move through `edits.rebook`, a failure
  through `new_work.record_failure`, and a question through `questions.ask`. Only Help can start
  over, and `Plan.set_inspection` can't be used to move a visit.

Each test file is named for its module or subject. The shared helpers are in helpers.tests, the
plain model is in rules/model.tests, and readme.tests follows "Try it" on five dates.

The page uses Stet's look, icons, dialog, toasts, tabs, menus, tooltips, shortcuts, uploads,
data_table, undo and sortable, whose `dragging` also moves the bars. It leaves out panes, because
the layout becomes one column on a phone; zoomable, because the cutaway always fits; and combobox,
because every list of choices is short. The timeline isn't a data_table, since its bars lie on a
time axis.
