# Before It Gets Covered

A planner for insulation crews. It draws each house layer by layer, and catches work that's
scheduled to bury something unfinished. It runs in the browser with no server, and saves the plan
there. It's written in Stet, whose pages are experimental, and has only been tried in Chromium.

    stet run --watch    # serves it at http://127.0.0.1:8080
    stet test
    stet prove

## Using it

The page opens on three sample houses, whose plan has three mistakes in it.

- **Move through time** along the timeline's days, with the slider, or by pressing Play. The cutaway
  shows what's in place by then, what's still wet and who is at the house.
- **Drag a job**, or use the arrow keys or the fields on its card. While you hold it, the page marks
  each layer that it would bury and says what would be torn out. Escape puts it back.
- **Take an offer.** Each job that clashes has a card with its reasons and its earliest clear slot,
  or else why there's none. The card warns you if that move would upset another job.
- **Put work off** slides the remaining jobs when a day is lost, as described below.
- **Edit house** has the layer orders, the inspections and the hours that residents have agreed to
  be away. **Waiting times** has the drying and re-entry hours, which are only examples.
  **Job list** is a table to filter by crew and print. It and the list to confirm show addresses whole.
- **Undo** takes back a change, and goes back up to 200 steps. One drag is one step. So is one press of an
  arrow key, on a bar or in a field of its card, however long it's held.
- **Save a copy** downloads the whole plan as one file. **Open a copy** replaces the plan with one, as
  one step of Undo. A file that isn't a readable plan is refused, and changes nothing. The page asks
  before it removes a house or replaces the plan.
- **A yes is only to the plan that you were asked about.** If anything but the weeks shown has changed
  since the page asked, as from another tab, yes changes nothing and the page says so. You can then try again.
- **Records, new bookings and offers go by the clock at the moment you act.** An offer whose time has
  passed isn't taken: the page says so, and shows the new one. The screen catches up each minute, and
  when you come back to the page.
- **If the browser's own save can't be read,** the page shows the sample, and offers that text as a
  download. Help goes on offering it after a new plan has been saved.

## Recording what happened

A job *rests on* the work and inspections of every layer beneath it. An inspection also rests on the
work that it inspects, and a repair on its layer's earlier work and visits.

- **Mark work Finished, and an inspection Passed or Failed,** on its card or in the list to confirm.
  That's allowed once its end has come by the real clock, and all that it rests on is recorded. If it
  clashes, the page gives the reasons and asks. Records are part of the plan, and older plans have none.
- **A job that has ended with no record is due.** "3 to confirm" lists those of every week, oldest
  first. A job that would have read "Clear" reads "Unconfirmed" if it's due, or else "On hold" if it
  rests on one that is. Neither is a clash. "All went as planned" asks, and then records each
  unconfirmed job that may by then be recorded, as one step of Undo.
- **A failure books two hours of repair, and then a new two-hour inspection.** They're placed like new
  work, but from now, and nothing else moves. The repair is work with that material in every way, so the
  layer dries afresh, and can't be covered until the new visit ends. That visit can fail too.
- **Recorded jobs are closed off.** They have no clash, bury nothing, and a pass always counts. They
  still take up their crew, machine or inspector, and dry and close the house by today's waits.
- **A house gets a notice, with the clashes,** if recorded work or repairs keep its residents out for an
  hour that isn't over, and that they haven't agreed to. It says when the last of its recorded jobs lets
  them back, and stands whichever weeks and house are shown. Meanwhile the page doesn't say "No clashes".
  An edit that adds such an hour also warns you, as recording foam over the residents' clash does.
- **These are refused, with the reason:** changing a recorded job's time, length or crew, or its layer's
  place in the order; removing its layer; dropping an inspection that has passed or failed; and anything
  that would leave a recorded job resting on an unrecorded one. A whole house can still be removed.
- **A record that no other rests on can be taken back.** Taking back a failure removes its repair and
  new visit, so it's refused once the repair is recorded.
- **A house whose jobs are all recorded and outside the weeks shown** keeps its tab and has no lanes.

## Putting work off

When it snows, or a house can't be entered, **Put work off** slides the rest of the work. Choose a
weekday of the two weeks shown, even one that's past; one to five working days; and one house or all.

- **The jobs of those houses that begin on or after that day move later** by that many working days, to
  the same time of day. That includes inspections, repairs and jobs beyond the weeks shown.
- **These stay:** a job that begins before that day, even if it runs into it; a job that has a record;
  and the hours that residents have agreed to be away. The day isn't blocked, so offers and new work
  may still use it.
- **The page asks first,** with how many jobs will move, or says that there's nothing to move. The whole
  move is one step of Undo.
- **It may make clashes.** You're warned of each job that gains one, whether or not that job was moved.

## The rules, and what's proved

These rules are proved for every plan, except for the parts that are called only tested. The proofs
cover the code in site/src/rules, and not what the page gives that code or shows of its answers: see
"Where the proofs stop". A repair and a new visit are jobs like any other. The rules about clashes are
for jobs with no record, since a recorded job never clashes.

### Clashes

- **A covering job is clear only when everything beneath it is finished, dry and, where required,
  inspected.** That goes by the bookings. An inspection that's booked once its layer is dry counts even
  if the inspector is double-booked or the house is closed.
- **Work also needs** its crew, the blowing machine if it uses that, an open house, and the residents
  out if its material calls for that. **An inspection needs** a dry layer, the inspector and an open
  house. A repair or a new visit has to come after its failure. A job clashes exactly when it lacks
  something that it needs.
- **A job in a closed house always clashes,** unless it's more work with the material that closed it.
  Work with a re-entry time, even 0, closes its whole house for as long as the residents must be away,
  whether or not they've agreed. The job that closes the house can still read "Clear".
- **While a clear job's crew is at work,** everything beneath it is ready, the crew and the machine are
  nowhere else, and residents who must be out have agreed to be.
- **Drying runs through nights and weekends, and labor counts only in working hours.**
- **Each job is given all of its clashes, and no others.** A burial names the right layer and how far
  along it is, and a double booking names the right other job.

### Buried layers

- **The layers to tear out** for a job are exactly those whose unrecorded work went on too soon over
  something that the job buries, and every layer over those. Each is listed once, outermost first,
  and none is in another lane.
- **No job reads "Clear" if its layer gets buried or would be torn out.** If it has no clash or record,
  it reads "At risk", and names a burial that causes that. Being at risk isn't a clash, so it brings no
  offer and no warning.
- **The cutaway is given** the house's layers in order, each with its progress and whether it gets
  buried or torn out.
- **The timeline is given** exactly the hours in which residents must be away, those in which they
  haven't agreed to be, and those in which a row's bookings overlap.

### Records

- **No job reads "Clear" if it's due, or rests on one that is.** "Unconfirmed" and "On hold" follow the
  rules under "Recording what happened", and a job on hold names the oldest due job that it rests on.
- **No work reads "Clear" if it covers a failed layer before that layer's new visit ends.**
- **"No clashes" is never the verdict while residents are, or will be, at home in a closed house,** by the
  bookings and the waits. It's the verdict exactly when no job clashes and no house has a notice.
- **A house has a notice exactly when** "Recording what happened" says so, and with that time. Every house
  in which an edit adds such an hour is found, and no other. Warning her of them is only tested.
- **Everything that a recorded job rests on is recorded.** A job with no record can be given one exactly
  when it has ended and all that it rests on is recorded. A record can be taken back exactly when no
  other rests on it.
- **No edit changes a recorded job's hours or crew,** and only taking the record back or removing the
  house ends it. Putting work off passes over recorded jobs. Any other edit is refused exactly when a
  record is in its way, and then changes nothing. Undo, Redo, opening a copy and starting over aren't
  edits, since they replace the whole plan.
- **A failure keeps the earlier work and visit, and moves no other job.** Its repair and then its new
  visit take the earliest clear slots, if there are any in 12 weeks. Taking it back restores the layer.
- **"All went as planned" only adds records, to jobs that read "Unconfirmed"** when she says yes. That it
  records all that it may is only tested.

### Changes and offers

- **Moving one job changes nothing else in the plan.** Likewise, unless it's refused, a change to a
  crew, an inspection, a wait, an absence, a house's name or the weeks shown does just what it's asked,
  as does removing a layer or a house. Restacking a layer keeps the others in order, and moves no job.
- **Putting work off moves exactly the unrecorded jobs of the chosen houses that begin on or after the
  chosen day.** Each goes later by the same number of working hours, to the same time of day, and keeps
  its length and crew. Nothing else changes. If the number of those jobs is no longer the one that she
  agreed to, none moves.
- **Adding a house, a layer or an inspection moves no job that's already booked,** and books nothing in
  the past or before the weeks shown. A new layer or inspection takes the earliest clear slot, if
  there's one in 12 weeks.
- **A layer is only added to a house that exists,** and bringing back the sample houses keeps the waits.
- **An offer is the earliest slot in which the job has no clash,** for the same hours of work. Taking it
  can still leave the job at risk, or make another job clash. The search covers 12 weeks, from the weeks
  shown or the job's own week, whichever is earlier, but never from the past. There's no offer only if
  it finds no such slot.
- **No offer is taken, and no new layer, inspection or repair is booked, in the past,** and no job is
  recorded before it ends. That's by a reading of the clock that was taken for that very act. It leaves
  out the sample houses, which are only tested to begin next week.
- **Every job that gains a clash from an edit or an offer is found,** and no other. That leaves out a job
  that has just been added. Warning her of them is only tested, and a job that she moves herself is
  left to its own card.
- **A saved copy's text reads back as exactly the plan that was saved.**
- **She has to say yes before** a house is removed, work is put off, or the plan is replaced by the sample
  or a copy. Undo and Redo don't ask, and nor does showing the sample for a save that can't be read.
- **A yes to any question only counts if the plan is still the one that she was asked about,** apart from
  the weeks shown. No house is removed, work put off or plan replaced without a yes that counts. That the
  two questions about records heed it is only tested. This rule, the last and the one about the clock
  rest on Stet's experimental model of a page.

### Where the proofs stop

- **They end at the rules.** It's only tested that the page gives them the right plan, job and choices,
  and that each control asks for its own change and no other. So is all that the page draws and says,
  including the hours of work lost and the numbers in its questions.
- **They don't read her questions.** It's only tested that a yes then does what the question said, that
  she's told when it doesn't count, and that the page looks for a change that it hasn't yet heard of.
- **They trust the computer's clock** for what has ended and what's past. It's only tested that the clock
  is read again after a question, that it's turned into the right hour, and that the screen catches up.
  They also take every day to have 24 hours, so a wait can be an hour short in spring (see "Limits").
- **These are only tested too:** dates, dragging, undo, saving and downloads; which entries and files
  are refused; which bookings go in a crew's, the machine's or the inspector's row, and how they're cut
  into days; which layers a new house gets, and when; where new work goes if no slot is clear; asking
  before a job that clashes is recorded; which reason a refusal gives; and which houses lose their lanes.
- **They take some definitions as given,** so a mistake in one could get past them: the working hours,
  the example waits, which materials need the machine, whether a layer is partly or wholly recorded,
  and that a closed house shuts out no more jobs than it has to. A test compares the verdicts, the
  notices and the jobs that are put off with a plain model that shares no code with the rules.
- **They don't show that the rules never stop with an error.** The ends of the calendar, for instance,
  are checked as the page runs.
- **A saved plan is checked as it's read,** for numbers out of range, repeated ids and records that
  rest on a job with none. A layer whose house is missing is let through, so that the rest of the plan
  isn't lost. It has no lane, still takes up its crew, and is put off along with all houses.

## Where the brief was silent

- Working hours are Monday to Friday, 8 am to 4 pm. There are three crews and one inspector.
- Time is in whole hours of the local clock. There are no holidays.
- An inspection counts only if its layer is finished and dry when it begins, or if it's recorded as
  Passed. Until it's recorded, it's assumed to pass.
- The oldest job is the one that begins first.
- A repair goes to the crew whose work failed, and can be moved or given to another like any job. It or
  its new visit clashes if it's moved to before the failure. The new visit can't be dropped.
- If a repair buries something, only the repair's hours count as lost.
- "All went as planned" leaves out a job that ends while the question is open, or that hasn't ended after
  all because the clock has gone back.
- Putting work off leaves a recorded job where it is, since no edit may change its hours, and moves the
  rest. It isn't counted, and the page says how many such jobs stay. To move one, take its record back.
- The day to put work off from is at first the time cursor's, or on a weekend the Friday before.
- A move that makes a clash is allowed and flagged, since a plan often has to pass through one.
- A clash is new if the job had none of that kind with that other job. So trading one clash for
  another gets a warning, and burying the same layer at another stage doesn't.
- If no slot is clear for new work, it takes one that only needs the residents to agree and shuts no
  other job out, or else goes after its lane is dry. It's flagged like any other clash.
- A closed house is a clash for the job that would go in. So a slot for foam can be clear though it
  shuts out other jobs, and taking it gets a warning.
- Every tab shows the same weeks. Showing others isn't a step for Undo, which goes back to the weeks
  in which its change was made. Any other change in another tab ends this tab's Undo and Redo.
- A typed address or wait is saved, if it's valid, at Enter, on leaving its field, or however its
  dialog is closed. If it isn't, a notice says so, with what's allowed and the value that still stands.
  That stays until it's dismissed or the value changes.

## Limits

- **Waits are hours of the wall clock.** One that crosses the spring change to daylight saving time is
  an hour short, so 94 hours of drying can pass after 93. Add an hour to such a wait.
- **Work is only closed off once it's recorded.** Until then it's judged by today's waits, so a longer
  wait can make last month's paint clash. A record is of the hours that were booked, so move a job to
  when it really happened first. Old houses stay until they're removed, and a plan with 40 houses and 200
  clashes is very slow.
- **The plan is only in this browser,** which can lose a minute of saves if it's killed. Undo ends at a
  reload, and after 200 steps. So save a copy now and then.

## The code

In site/src, store.stet has the saved plan and its history, desk.stet has what's selected and held,
edits.stet makes changes, questions.stet asks, records.stet records, and copies.stet saves and opens
files. The views are in timeline/, house/, jobs/ and dialogs/. They show the time by `store.now` and
`store.reached`, which may be out of date, so a handler calls `store.check_clock`.

The compiler checks that a handler can only change the plan through `edits.make`, which gives the
warnings, unless it shows other weeks, starts over, opens a copy, undoes or redoes. A handler can only
use `Plan.rebook` on a saved job through `edits.rebook`, and `Plan.set_inspection` to book a new
inspection or drop one. A failure is only recorded by `new_work.record_failure`. Only Help's "Replace
my plan with the sample" can use `store.start_over`, and only `questions.ask` can ask a question.

It uses Stet's look, icons, dialog, toasts, tabs, menus, tooltips, shortcuts, uploads, data_table, undo
and sortable, whose `dragging` also moves the bars. It leaves out panes, because the layout has to become
one scrolling column on a phone; zoomable, because the whole cutaway always fits; and combobox,
because every list to choose from is short. The timeline isn't a data_table, since its bars lie on a
time axis and not in cells.
