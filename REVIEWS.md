# Reviews

## January 8, 2027, at 29200d8

I tried the released page in Chromium, with its clock set to March 2027. Nothing in the program was
changed. "The attic" is the one in TICKET.md, in a house called A.

- **The proved rules:** 70 random plans, with seven steps each of recording, failing, confirming or
  putting off, and some Undo and Redo. States, clash counts, offers, repairs, moved jobs and warning
  counts all agreed with a model that I wrote apart from the project's.
- **Nothing found in:** double clicks; dragging by mouse and by finger; printing; refused edits to
  records; taking back a failure; odd waits and addresses; full storage; copies that are empty, cut
  short or doubled; replacing the plan and getting it back; or 84 houses, 78 of them recorded.
- **Not tried:** other browsers, a killed browser, a real sleep, and the ends of the calendar.

### Bugs, worst first

1. **"All went as planned" records jobs that she wasn't asked about.**
   - *Input:* the attic, on Tue Mar 9 at 3 pm, in two tabs. In tab 2, put work off from Tue Mar 9 by one
     day. In tab 1, press "1 to confirm" and "All went as planned", which says "1 job will be marked
     Finished or Passed." Press Undo in tab 2, and then "Record them" in tab 1.
   - *Right:* only the air sealing is recorded, or she's asked again. She vouched for one job, and
     README.md leaves out even a job that ends while the question is open.
   - *Seen:* three jobs are recorded, with no notice. The inspection reads "Passed", the baffles are
     Finished, and Wednesday's loose fill reads "Clear" over a pass that nobody gave.

2. **For up to a minute after the clock jumps, as when a laptop wakes, work is booked in the past.**
   - *Input:* the attic with its air sealing Finished, open on Tue Mar 9 just after 11 am. Move the clock
     on to Fri Mar 12, 11 am, without running the page's timers. (I moved `Date.now`, and sent `focus`,
     `pageshow` and `visibilitychange`.) Ten seconds later, mark the inspection Failed.
   - *Right:* the repair is no earlier than Fri Mar 12, noon. README.md says that it's placed "from
     now", and that an offer is "never in the past".
   - *Seen:* "The repair is booked for Tue Mar 9, 2 pm, and the new inspection for Wed Mar 10, 8 am."
     The baffles are offered Wed Mar 10, 10 am. A minute later that offer is put right, but the repair
     and its visit stay in the past, and count as due.

3. **A yes to removing one house can remove another.**
   - *Input:* a plan with A and an added house, 9 Elm, and a copy of that plan in which the added house
     is 5 Oak. In tab 1, press "Remove this house" for 9 Elm. Open the copy in tab 2. Tab 1 still asks
     "Remove 9 Elm?", so press Remove.
   - *Right:* 5 Oak stays, since she wasn't asked about it.
   - *Seen:* 5 Oak and its jobs are removed, and the notice says "Removed 9 Elm."

4. **The residents' hours can be added for days that the form doesn't show.**
   - *Input:* with March 8 to 21 shown, open Edit house in tab 1. Press "A week later" in tab 2. Press
     "Add these hours" in tab 1.
   - *Right:* the form shows the days that it will add, or else adds none.
   - *Seen:* the days of Leave and Return are both blank, and "Mon Mar 8, 8 am to Tue Mar 9, 6 pm" is
     saved as agreed.

### For the owner to decide

Each of these follows from what README.md says, and I saw each on the page.

- **Should an inspection that can't take place count?** Attic air sealing is inspected on Tue Mar 9 at
  8 am, while foam in the crawl space has the house closed until 4 pm. The inspection clashes, but
  Wednesday's loose fill over it reads "Clear".
- **Should waits allow for daylight saving?** In New York, cellulose that ends on Thu Mar 11 at 2 pm with
  94 hours to dry is clear to cover on Mon Mar 15 at noon, after 93. With 48 hours of re-entry from Fri
  Mar 12 at noon, residents may return to foam after 47.
- **Should a yes to putting work off lapse at any change?** Only the number of jobs is compared. With the
  same question open in two tabs, a yes in each moves the attic's three jobs by two days in all.
- **Should foam be offered a slot that shuts a booked crew out?** It's offered Mon Mar 8, 8 am, when
  wallboard is being hung in that house. There's a warning, and then the foam reads "Clear".
- **Should an "Earliest clear slot" leave a job at risk?** An early inspection of cellulose is offered Wed
  Mar 10, 2 pm, after the wallboard goes up that morning. The offer has no caution.
- **Is a repair all that's lost when it buries something?** With a longer wait for the cellulose beneath,
  the card says "Tear out the wallboard repair: 2 hours of work lost", and leaves out the 8 hours of board.
- **Should a long address get a notice?** Pasted text is cut at 40 characters, so "1234 North
  Massachusetts Avenue, Apartment 12B" is saved without the apartment's number.
- **Is a large plan quick enough?** With 42 houses and 238 clashes, it opened in about 4 s, and one arrow
  key took 2 s. With 12 houses and 24 clashes, that key took 0.2 s.

## January 8, 2027, again, at 946fe2c

I tried the released page in Chromium, looking where the review above didn't. Nothing in the program
was changed. I didn't try its four bugs again, and the code is the same, so they're still open. Unless
a case says otherwise, it's March 1, 2027, and March 8 to 21 is shown.

- **Nothing found in:** a card's fields, the layer orders and 80 jobs to confirm, by keyboard; Undo's
  keys in a dialog, under a question or during a drag; the dialogs on a phone, upright and on its side;
  dark mode; nine layers in a wall; filtering by addresses with commas, and printing long ones; blocked
  storage; going Back after another tab's change; a page left open into a new week; time zones on the
  half hour; the new year, a leap day and both ends of the calendar; or copies saved again with a byte
  order mark or Windows line ends.
- **Not tried:** other browsers, a real phone, a screen reader and a real sleep.

### Bugs, worst first

None of these loses data or gives a wrong verdict.

1. **The list to confirm doesn't say which of two like addresses she's recording.**
   - *Input:* in the sample, rename Alder to "418 Maple Grove Terrace, Unit A" and Birch to "418 Maple
     Grove Terrace, Unit B". On Wed Mar 10 at 3 pm, press "9 to confirm", on a laptop or a larger screen.
   - *Right:* each row shows which house it's for. Addresses may have 40 characters and these have 31,
     and a pass that's given to the wrong unit lets its work be covered.
   - *Seen:* all nine rows say "418 Maple Grove Ter…", even at 1920×1080, and pointing at one shows no
     more. If both units have the same job at the same time, those two rows look exactly alike. The Job
     list cuts addresses on screen too. A phone's list and the printed Job list have them whole.

2. **After a Redo, Undo goes to weeks in which nothing changed.**
   - *Input:* in the sample, take the offer for Alder's wallboard, and press Undo. Press "A week later"
     twice, then Redo, and then Undo.
   - *Right:* March 8 to 21 is shown. README.md says that Undo "goes back to the weeks in which its
     change was made".
   - *Seen:* Redo shows March 8 to 21, and Undo then jumps to March 22 to April 4, which has no bars.
     The wallboard does go back, but out of sight.

3. **A long address is drawn over the hours in which residents must be away.**
   - *Input:* a house called "418 Maple Grove Terrace, Unit A", with foam on Mon Mar 8, 8 am to noon,
     and residents who have agreed to just those hours.
   - *Right:* the address keeps to the timeline's column of names, so that both can be read.
   - *Seen:* it runs on to about Monday noon, and ", Unit A" is written over the purple and red bars.

### For the owner to decide

I saw each of these on the page. The first three follow from the rules that were asked for records.

- **Should recorded foam still warn while its house is closed?** Foam on Fri Mar 12, 8 am to noon, is
  marked Finished at 1 pm, and the residents have agreed to be away until Saturday noon. Raise its
  re-entry time to 96 hours, or remove their agreed hours. They would now be home in a closed house, but
  there's no warning, and the heading says "No clashes". The timeline does show "Still home".
- **Should a house lose its lanes while it's still closed?** If that foam is the house's only job, then
  with 96 hours and March 15 to 28 shown, the house leaves the timeline, and "Still home" goes with it.
  The residents must be away until Tue Mar 16, noon. Only the cutaway says "Should be away!".
- **Should a burial that really happened leave a mark?** Cellulose ends on Mon Mar 8 at 2 pm, and
  wallboard goes up the next morning, 30 hours before it's dry. Once she marks the board Finished and
  says yes, Thursday's joint compound goes from "At risk" to "Clear". Afterward both layers read "Done",
  and the page says "Nothing gets covered too soon."
- **Are 200 steps of Undo enough?** Neither README.md nor Help gives that limit, and each repeat of a
  held arrow key is a step. I replaced a plan with the sample, was told "Undo brings back your plan",
  and ran one bar across the two weeks three times. Undo then ran out, and the plan was gone.
- **Is it all right to lose the last edits in a crash?** I made five edits, three seconds apart, and
  killed the browser 30 seconds later. The last three were gone, with no notice. README.md warns of this.
- **Should the timeline work in a high-contrast theme?** With forced colors, the drying periods and the
  bookings of the crews, the machine and the inspector aren't drawn at all. The cards still give the clashes.
