# Water for the Last Strip

A web page for a hay grower who moves one sprinkler line across her field, a strip at a time. It works backward from the last strip to the latest day on which she can start, and shows its working.

- Type or slide your figures, or drag any blue figure in the working. The browser remembers them.
- Point at a result, or press it, to light up the figures that it came from.
- The gauges show each strip as the line reaches it. Press one to follow it, or step to a later round.
- Under "What if…", try longer sets, Sundays off or another start, while your plan stays as it is.
- If no day works, the page points to the step that fails, and offers single changes that would do.

It's written in Stet, whose pages are experimental, and it has only been tried in Chromium. It has no server.

    stet run --watch    # serves the page, and needs Node 22.15 or later
    stet prove          # proves the claims
    stet test           # runs the tests, many of them in Chromium
    stet release        # writes the site to site/dist

## The soil model

The brief leaves the model open, so these are choices that the owner may want to change.

- **Keeping up means for good.** A date is given only if no strip ever falls below the stress line. A line that loses a little each round gets no date, even if it would last until a cutting.
- Each strip is a bucket that holds water storage × root depth. All start equally full, at 6 am on the day when the soil was checked. The line starts at 6 am, on that day or a later one.
- The hay uses water steadily while there is any. It's stressed once it has used *more* than its usable share. There's no rain, and no stop for a cutting.
- A set is rate × (hours between moves − time for the move) × the share that reaches the soil. It all counts as the line arrives, and what doesn't fit drains at once. The move after the last strip is to the first, and takes no extra time. Moves can fall at night.
- A Sunday off runs from midnight to midnight. It puts every later move back a day, and adds no water.

The example field is made up. The model hasn't been compared with a real field.

## The rules, and how they're checked

**Proved,** for every call that returns:

- For every strip, starting water plus irrigation, less crop use and drainage, equals what remains. A strip never holds less than nothing or more than its capacity, and nothing drains while it has room (`ledger.stet`).
- An account still adds up once it's rounded for printing, and each entry is within one of its last digit (`readings.stet`).
- If the planner gives a day, then starting on it, the line never finds any strip below the stress line, in any round. That's true of no later day. If it gives no day, it's true of no day from the soil check on (`planner.stet`, against the model that's stated in `model.stet`).
- Neither that start nor any move falls on a Sunday off (`line.stet`, `planner.stet`).
- Switching units leaves the field exactly as it was (`settings.stet`). The date is worked out from the field alone, in whole numbers, so it can't change.

**Only tested:**

- Turning what's typed into the model's quantities, and the planner's day into a date.
- The working, and that it marks a step as failing just when there's no date.
- That the proved model is the one that's described above. The accounts and the date are compared with a separate field that's followed hour by hour (`hourly.tests`).
- All that the page draws and does: the gauges, chart and table, lighting up, dragging, trials, suggested changes, the units buttons and saving. Page tests compare the figures with ones that were worked out by hand.
- That nothing panics, with the inputs at their limits and under random use.

## Smaller things

- A typed figure is rounded to the places shown. Retyping the figure that's showing changes nothing.
- A sum in the working has "≈" in place of "=" if any of its figures was rounded to be shown.
- The example is checked today. Once you change it, its date stays put, and the page says if the start has gone by.
- Escape cancels a drag in the working, and turns the lights off. A trial isn't saved.

## The code

It's in site/src.

| | Files |
|-|-|
| The model | `line`, `ledger`, `model`, `planner`, and its lemmas in `proofs/planner` |
| Figures in and out | `field`, `units`, `calendar`, `settings` |
| Other rules | `step`, `working`, `lineage`, `readings`, `course`, `trial`, `remedies` |
| State | `notebook` (her figures), `survey` (what the gauges show), `spotlight` (what's lit) |
| Views | `app`, `answer`, `inputs`, `sums`, `chips`, `gauges`, `scenery`, `what_if`, `chart`, `accounts` |

Of Stet's parts, it uses the look, data_table, icons, toasts, tooltips and list_keys. It leaves out tabs, since a result and its sources have to show together, and shortcuts, since Escape is the only page-wide key. It also leaves out extra/gestures, which pans and zooms where a drag here moves one number, and extra/undo, since only clearing the field loses work, and that has its own Undo.
