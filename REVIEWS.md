# Reviews

## January 8, 2027, at 29200d8

I tried the released page in Chromium, with its clock set to March 2027. Nothing in the program was
changed. "The attic" is the one in TICKET.md, in a house called A.

- **The proved rules:** 70 random plans, with seven steps each of recording, failing, confirming or
  putting off, and some Undo and Redo. States, clash counts, offers, repairs, moved jobs and warning
  counts all agreed with a model that I wrote apart from the project's.
- **Nothing found in:** double clicks; dragging by mouse and by finger; printing; refused edits to
  records; taking back a failure; odd waits and addresses; full storage; copies that are empty, cut
  short or doubled; replacing the plan and getting it back; or 84 houses, 78 of them recorded.
- **Not tried:** other browsers, a killed browser, a real sleep, and the ends of the calendar.

### Bugs, worst first

1. **"All went as planned" records jobs that she wasn't asked about.**
   - *Input:* the attic, on Tue Mar 9 at 3 pm, in two tabs. In tab 2, put work off from Tue Mar 9 by one
     day. In tab 1, press "1 to confirm" and "All went as planned", which says "1 job will be marked
     Finished or Passed." Press Undo in tab 2, and then "Record them" in tab 1.
   - *Right:* only the air sealing is recorded, or she's asked again. She vouched for one job, and
     README.md leaves out even a job that ends while the question is open.
   - *Seen:* three jobs are recorded, with no notice. The inspection reads "Passed", the baffles are
     Finished, and Wednesday's loose fill reads "Clear" over a pass that nobody gave.

2. **For up to a minute after the clock jumps, as when a laptop wakes, work is booked in the past.**
   - *Input:* the attic with its air sealing Finished, open on Tue Mar 9 just after 11 am. Move the clock
     on to Fri Mar 12, 11 am, without running the page's timers. (I moved `Date.now`, and sent `focus`,
     `pageshow` and `visibilitychange`.) Ten seconds later, mark the inspection Failed.
   - *Right:* the repair is no earlier than Fri Mar 12, noon. README.md says that it's placed "from
     now", and that an offer is "never in the past".
   - *Seen:* "The repair is booked for Tue Mar 9, 2 pm, and the new inspection for Wed Mar 10, 8 am."
     The baffles are offered Wed Mar 10, 10 am. A minute later that offer is put right, but the repair
     and its visit stay in the past, and count as due.

3. **A yes to removing one house can remove another.**
   - *Input:* a plan with A and an added house, 9 Elm, and a copy of that plan in which the added house
     is 5 Oak. In tab 1, press "Remove this house" for 9 Elm. Open the copy in tab 2. Tab 1 still asks
     "Remove 9 Elm?", so press Remove.
   - *Right:* 5 Oak stays, since she wasn't asked about it.
   - *Seen:* 5 Oak and its jobs are removed, and the notice says "Removed 9 Elm."

4. **The residents' hours can be added for days that the form doesn't show.**
   - *Input:* with March 8 to 21 shown, open Edit house in tab 1. Press "A week later" in tab 2. Press
     "Add these hours" in tab 1.
   - *Right:* the form shows the days that it will add, or else adds none.
   - *Seen:* the days of Leave and Return are both blank, and "Mon Mar 8, 8 am to Tue Mar 9, 6 pm" is
     saved as agreed.

### For the owner to decide

Each of these follows from what README.md says, and I saw each on the page.

- **Should an inspection that can't take place count?** Attic air sealing is inspected on Tue Mar 9 at
  8 am, while foam in the crawl space has the house closed until 4 pm. The inspection clashes, but
  Wednesday's loose fill over it reads "Clear".
- **Should waits allow for daylight saving?** In New York, cellulose that ends on Thu Mar 11 at 2 pm with
  94 hours to dry is clear to cover on Mon Mar 15 at noon, after 93. With 48 hours of re-entry from Fri
  Mar 12 at noon, residents may return to foam after 47.
- **Should a yes to putting work off lapse at any change?** Only the number of jobs is compared. With the
  same question open in two tabs, a yes in each moves the attic's three jobs by two days in all.
- **Should foam be offered a slot that shuts a booked crew out?** It's offered Mon Mar 8, 8 am, when
  wallboard is being hung in that house. There's a warning, and then the foam reads "Clear".
- **Should an "Earliest clear slot" leave a job at risk?** An early inspection of cellulose is offered Wed
  Mar 10, 2 pm, after the wallboard goes up that morning. The offer has no caution.
- **Is a repair all that's lost when it buries something?** With a longer wait for the cellulose beneath,
  the card says "Tear out the wallboard repair: 2 hours of work lost", and leaves out the 8 hours of board.
- **Should a long address get a notice?** Pasted text is cut at 40 characters, so "1234 North
  Massachusetts Avenue, Apartment 12B" is saved without the apartment's number.
- **Is a large plan quick enough?** With 42 houses and 238 clashes, it opened in about 4 s, and one arrow
  key took 2 s. With 12 houses and 24 clashes, that key took 0.2 s.
