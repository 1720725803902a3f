# Before It Gets Covered

A planner for insulation crews. It draws each house layer by layer, and catches work that's
scheduled to bury something unfinished. It runs in the browser with no server, and saves the plan
there. It's written in Stet, whose pages are experimental, and has only been tried in Chromium.

    stet run --watch    # serves it at http://127.0.0.1:8080
    stet test
    stet prove

## Using it

The page opens on three sample houses, whose plan has three mistakes in it.

- **Move through time** along the timeline's days, with the slider, or by pressing Play. The cutaway
  shows what's in place by then, what's still wet and who is at the house.
- **Drag a job**, or use the arrow keys or the fields on its card. While you hold it, the page marks
  each layer that it would bury and says what would be torn out. Escape puts it back.
- **Take an offer.** Each job that clashes has a card with its reasons and its earliest clear slot,
  or else why there's none. The card warns you if that move would upset another job.
- **Edit house** has the layer orders, the inspections and the hours that residents have agreed to
  be away. **Waiting times** has the drying and re-entry hours, which are only examples.
  **Job list** is a table to filter by crew and print. Undo takes back a change.

## The rules, and what's proved

The rules are in site/src/rules. These are proved for every plan:

- **A covering job is clear only when everything beneath it is finished, dry and, where required,
  inspected.** It also needs its crew, the blowing machine if it uses that, and an empty house if its
  material calls for one. A job that has all of those is always clear. An inspection is clear exactly
  when its layer is dry and the inspector is free. No job goes unchecked.
- **While a clear job's crew is at work,** nothing beneath it is waiting for anything, the crew and
  the machine are nowhere else, and residents who must be out have agreed to be.
- **Drying runs through nights and weekends, and labor counts only in working hours.**
- **Moving one job changes no other.** Nor does a job move when a wait, a crew, an absence or a
  layer order changes, or when a layer or a house is removed.
- **The search for a slot** gives one that's clear, and passes over none that's earlier.
- **The layers found to be buried** by a job are exactly those beneath it that aren't ready when it
  starts, and the layers to tear out for one are exactly those that went over it before it was ready.

The rest is only tested: all that the page draws and says, including the hours of work lost and the
warnings about other jobs; that the page hands the rules the right job and time; dates; dragging;
where a new layer or house is booked; undo; and saving. Which materials need the machine is a plain
list, which the proofs take as given.

## Where the brief was silent

- Working hours are Monday to Friday, 8 am to 4 pm. There are three crews and one inspector.
- Time is in whole hours of the local clock. There are no holidays, and every day has 24 hours, so a
  wait that crosses a change to or from daylight saving time is off by one.
- An inspection counts only if its layer is finished and dry when it begins, and is assumed to pass.
- A move that makes a clash is allowed and flagged, since a plan often has to pass through one.
- Offers begin with the two weeks that are shown, are never in the past, and look 12 weeks ahead.
- A layer that goes on after a buried layer is ready isn't counted among those to tear out.
- Re-entry times keep residents out, but not other crews.

## The code

In site/src, store.stet has the saved plan and its history, desk.stet has what's selected and held,
and edits.stet makes changes. The views are in timeline/, house/, jobs/ and dialogs/.

It uses Stet's look, icons, dialog, toasts, tabs, menus, tooltips, shortcuts, data_table, undo and
sortable, whose `dragging` also moves the bars. It leaves out panes, because the layout has to become
one scrolling column on a phone; zoomable, because the whole cutaway always fits; and combobox,
because every list to choose from is short. The timeline isn't a data_table, since its bars lie on a
time axis and not in cells.
