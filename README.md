# Water for the Last Strip

A web page for a hay grower who moves one sprinkler line across her field, a strip at a time. It works backward from the last strip to the latest day on which she can start, and shows its working.

- Type or slide your figures, or drag any blue figure in the working. The browser remembers them.
- Point at a result, or press it, to light up the figures that it came from.
- The gauges show each strip as the line reaches it. Press one to follow it, or step to a later round.
- Under "What if…", try longer sets, Sundays off or another start, while your plan stays as it is.
- Enter your next cutting, and it plans only up to that, with the water off for your dry days.
- If no day works, the page points to the step that fails, and offers single changes that would do.
- "Copy a link" sends your plan to whoever moves the line.

It's written in Stet, whose pages are experimental, and it has only been tried in Chromium. It has no server.

    stet run --watch    # serves the page, and needs Node 22.15 or later
    stet prove          # proves the claims
    stet test           # runs the tests, many of them in Chromium
    stet release        # writes the site to site/dist

## The soil model

The brief leaves the model open, so these are choices that the owner may want to change.

- **With no cutting, keeping up means for good.** A date is given only if no strip ever falls below the stress line, so a line that loses a little each round gets no date.
- Each strip is a bucket that holds water storage × root depth. All start equally full, at 6 am on the day when the soil was checked. The line starts at 6 am, on that day or a later one.
- The soil check may be in the future, for planning ahead. No start before it is tried, so if it's after today and the line can't keep up, the page names it: "whenever you start, from Tue, Jun 15 on".
- The hay uses water steadily while there is any. It's stressed once it has used *more* than its usable share. There's no rain.
- A set is rate × (hours between moves − time for the move) × the share that reaches the soil. It all counts as the line arrives, and what doesn't fit drains at once. The move after the last strip is to the first, and takes no extra time. Moves can fall at night. Every day has 24 hours, even when the clocks change.
- A Sunday off runs from midnight to midnight. It puts every later move back a day, and adds no water.

The example field is made up. The model hasn't been compared with a real field.

## The next cutting

- **A cutting counts only from 1 to 90 days after the soil check.** Any other stays in its box with a message, and changes no answer. The dry days before it are 0 to 14. Fields that were saved earlier open with no cutting, and 4 dry days.
- She cuts at 6 am, even on a Sunday off. The water goes off at 6 am, the dry days before that, counting Sundays.
- **No set runs into the dry days.** One is made only if the move that ends it is due by the time that the water goes off, including any delay for a Sunday off. There are no part sets.
- **A start is safe if no strip falls below the stress line up to and including the cutting.** Nothing later counts.
- If the soil lasts unwatered, there's no start and no trials. Otherwise the date is the latest safe start.
- **"Start by" means that every sooner start is safe too,** from the soil check on. If any isn't, the page says "Start on" and names those days, apart from Sundays off. A trial says "start on" too.
- The working shows when the water goes off, and what the driest strip holds at the cutting (the last of any that tie). With no date, it follows the line from the first morning that it could start. If the date is sooner than the day that's counted back to, it says what goes wrong on the next day that she could start.
- Fewer dry days are offered alongside the hours, the rate and the strips, and listed last.
- The rounds end with the last that has a set, and "At the cutting" follows. A strip with no set in a round is shown as it will be at the cutting. The chart stops there, and marks the dry days.
- A trial keeps the cutting, and names every strip that would run short by then.

## The clock

- **A day's 6 am start has gone from 6:01 am,** by the device's clock. A page that's left open catches up within a minute.
- **Her next start** is the first 6 am that hasn't gone, isn't before the soil check, and isn't on a Sunday off. If the line can't keep up, the gauges begin then, and their heading names it unless she's trying another start.
- Each change that's offered is safe from her next start, and is the nearest that is.
- The date and the working follow from her figures alone. If the date's start has gone, the headline stays and the page says so. On that day it tells her to start now, and after it to check the soil again. A trial also says if its latest start has gone.
- **From the day after a cutting that counts, the page warns that it has gone by,** whatever the verdict. That replaces any other advice under the headline to check the soil, start the line or change it, including the days not to start on. The headline, the working and the link to a failing step stay.
- An old soil check gets no warning of its own. If the line can't keep up, and no cutting has gone by, the advice assumes no water since the check, however long ago that was.

## Typed figures

- **A typed figure is never rounded.** It's shown at the value that she typed, or it's refused and her field stays as it was.
- One that needs more decimal places than its box shows is refused, with the figures on either side. Trailing zeros don't count. One that's outside the range, however slightly, is refused with the range. A refusal goes when she types in that box again.
- Retyping the figure that's showing changes nothing.
- The range is the one that its message shows. The limits are in inches, so five metric figures stand for the limit that shows as them: 33 mm/m (33⅓), 0.15 m (0.1524), 3.05 m (3.048), and 0.5 mm a day or an hour (0.508).
- **A date that's impossible, half typed or out of range, or whose year isn't in full, is refused** when she presses Enter or leaves its box. Her field and the box are then as they were before she began typing, and the page says why. The soil check's years are 2000 to 2099, and the cutting's are 1000 to 9999.
- Until then, the page follows the box while it has a good date, and otherwise uses the date that she had. One that's picked from the calendar counts at once.
- Chromium's box turns a month of 13 into 12, and a day of 32 into 31. So a date is also refused unless it has the last digits that she typed in a row. If she goes on to change another part of it, it's taken as the box shows it.
- That check has a limit: a slip gets through if its digits are in the date that results. Over June 13, a month of 13 gives December 13. Over June 7, "06/0" gives June 1.
- A day of 1 to 3 needs its zero, so "7/2/2027" is refused with "Enter the year in full."
- A date's refusal goes when she types there again, or when a link, Undo or "Back to the example" sets her figures in that tab.
- Emptying the cutting's whole box, or pressing its button, clears the cutting.

## Sliders and drags

- **A touch that scrolls the page leaves her field and any trial exactly as they were,** wherever it began.
- **A finger takes hold of a slider or a blue figure once it has gone 8 px sideways, and further sideways than up or down.** Until then nothing changes. If the browser scrolls after all, or the touch is interrupted, what it changed is put back. A tap doesn't move a slider, since that's also how she stops a page that's still gliding.
- **Taking hold of a slider or a blue figure first takes or refuses what she has typed,** as Enter does, and so does tapping one. A blue figure moves on from that, a slider goes to where the pointer is, and Escape goes back to it. A scroll leaves it in its box, still to be entered.
- **A drag in the working follows the pointer until she lets go,** even if the verdict changes or its step disappears. Until then, Escape or dragging back restores her field. Escape calls off a slider's drag too.

## Links

A link is the page's address, then "#" and her plan, without any trial. It gives the figures as their boxes show them, in the units showing:

    units=in&storage=2.00&moisture=95&checked=2027-06-07&roots=4.00&use=0.24&usable=55&cutting=none&dry=4&rate=0.32&reaches=75&hours=12&move=60&strips=16&sundays=work

- Units are "in" or "mm", and Sundays are "work" or "off". The cutting is "none" or the date in its box, even one that's left out. If the browser won't copy the link, it's shown to copy by hand.
- **A link gives the date that she saw.** A figure that was entered in the other units may be rounded in its box, which could move the date. So its exact amount follows the plan, as in `&exact_roots=914400` after `roots=0.91`. That's in micrometers, or for storage in 6,000ths. It counts only if it's given once, is in range and shows as the figure, so a figure that's altered is taken as it's written.
- **A link is taken whole or not at all, whatever figures the browser held before.** Order doesn't matter, and unknown names are ignored. If a name above is missing, is repeated, or has a value that couldn't be entered on the page, nothing changes, and the page names the first such in the order above. That notice stays until it's dismissed or the address changes, and the link stays in the address to be mended. Once it's dismissed, entering the same link again in that tab says nothing.
- A figure is read as a typed one is. A date is written as above, and a cutting's year is in full, from 1000 on.
- Opening a link, even in a tab that's already on the page, replaces her figures and units, and saves them. The plan then leaves the address. A trial that's under way stays, as it does for "Back to the example". The gauges then show the link's plan with that trial, which "What if…" says and their heading doesn't. An address with no "=" after its "#" isn't a plan.
- **Opening one never replaces her own figures without a way back.** If they differed from the link's, Undo restores them and her units. As with "Back to the example", it's offered for ten seconds, and can be undone in its turn if it replaces figures that were entered since. A link in a background tab waits until she looks at it, so that she sees the offer. The ten seconds run on if she then turns to another tab, and after them, or a reload, her old figures are gone.

## The rules, and how they're checked

**The proofs cover the calculations, and not the page around them.** Passing her figures to a calculation, saving them, and all that the page draws and says are only tested. The proofs use the soil model and timetable in `model.stet`, and don't rule out a calculation stopping with an error.

Below, a start is *safe* if no strip ever falls below the stress line, or with a cutting, if none does by then.

| Proved | Only tested |
|-|-|
| **Her figures go into the model with nothing rounded.** A cutting counts exactly when it's 1 to 90 days after the soil check (`field.stet`). | The size of each unit, such as an inch or a foot. |
| **Setting one figure changes no other.** If the new value would look the same as the old, nothing changes (`settings.stet`). | The sliders, the date boxes and clearing the cutting. |
| **Putting a figure back restores it exactly, and changes no other.** If it was all that had changed, her field is as it was, and the example is the example again (`settings.stet`). | That a scroll, a canceled drag and a refused date each put back the right figure, or the trial, from the right moment. Telling a drag from a scroll. |
| **A typed number is never rounded.** It's accepted exactly when it's in range and needs no more decimal places than its box shows. If it's how her present figure or a limit is shown, it may stand for that (`units.stet`). | Reading a comma as a point, and printing the number in its box. |
| **A date is read as the very day that's in its box, or is refused.** It has to be a real day, in range, with its year in full. Only a blank box is read as no cutting (`dates.stet`). | What the browser says is in the box, and comparing that with the digits that she typed. When it's read, and the reason that's given. |
| **The date is the latest safe start.** "The line can't keep up" means that no day from the soil check on is safe. "No water needed" means that the soil lasts unwatered until the cutting. The day that the working counts back to is in time for the last strip's first set (`planner.stet`). | Turning a day's number into its weekday, month and day. |
| **"Start by" means that every sooner day is safe too,** from the soil check on (`remedies.stet`). The days to avoid are all the sooner ones that aren't safe, in order, apart from Sundays off (`planner.stet`). | Saying "Start on" when there are days to avoid. |
| **No set runs into the dry days.** A set is made exactly when the move that ends it is due by the time that the water goes off (`model.stet`). The rounds end with the last that has a set (`planner.stet`). | The working's count of sets and its last set, and where the chart stops. |
| **No strip holds less at the cutting than the one that's called driest.** In a tie, it's the last of them (`readings.stet`). A trial finds every strip that runs short by the cutting, and no other (`planner.stet`). | That both use the right start. |
| **For every strip, starting water plus irrigation, less crop use and drainage, equals what remains.** A strip never holds less than nothing or more than its capacity (`ledger.stet`). Only water that doesn't fit drains. The hay uses its daily amount, or less if the strip has dried out (`model.stet`). This holds as the line arrives, once its set is counted, and at the cutting (`readings.stet`). | That the gauges, chart and table show the right start, strip and round. |
| **A printed account adds up in the digits that are shown.** The starting and remaining water are rounded to the nearest digit. The other entries are out by less than one in the last digit, and none is negative (`readings.stet`, `units.stet`). | Putting each entry in its column. |
| **The working marks a step as failing exactly when the line can't keep up** (`working.stet`). Any one marked step rules out every start, and the first is the one to point to. Sundays are blamed only if she takes them off (`faults.stet`). | The figures in the sums, "≈" and the link to the step. |
| **A start has gone from 6:01 am on its day, and no sooner.** Her next start is the first that hasn't gone, isn't before the soil check and isn't on a Sunday off (`now.stet`). | Reading the device's clock and time zone, and catching up while the page is open. The warning that the cutting has gone by. |
| **Each change that's offered makes her next start safe.** It differs from the figure that's showing, and no nearer round figure on that side would do (`remedies.stet`). | Which changes are listed when several would do, and that each button makes the change that it names. |
| **If no change is offered, no single change would make her next start safe.** That covers every allowed rate, share that reaches the soil, time between moves, time for a move and number of strips, as well as fewer dry days and working on Sundays. With no cutting, it also covers a later start and taking Sundays off. With a cutting it covers neither, nor changing a rate that's already within 1% of the top (`remedies.stet`). | |
| **Neither a start nor a move falls on a Sunday off** (`planner.stet`, `trial.stet`, `readings.stet`). A trial changes only the hours, the Sundays and the start (`trial.stet`). | |
| **Switching units leaves her field exactly as it was** (`settings.stet`). The date is worked out from the field alone, so it can't change. | That the date and the working stay put as the clock moves. |
| **A link is taken whole, or refused by the first name that's wrong.** Nothing that the browser held goes into it. Each number and date is needed exactly once. A number is taken exactly when it could be typed, and its box then shows it (`link.stet`). | That `units` and `sundays` are each needed exactly once. Which dates and words are refused. Splitting up the address, and the names' spelling and order. That a number which someone has altered is held exactly as it's written. |
| **A link that she copies opens as exactly her field and units,** and so gives her date, even where a box rounds a figure. That's for any cutting from the year 1000 on, as its box requires (`link.stet`). | Joining the names and values into an address, leaving out a trial, and the clipboard. |
| **Opening a link, or undoing that, replaces all of her figures and units.** If she had different figures of her own, they're kept for Undo, with her units (`settings.stet`). | The Undo button, which lasts only ten seconds, and clearing the address. |

**Only tested,** besides those:

- That the proved model is the one that's described above. The accounts and the date are compared with a separate field that's followed hour by hour, with 2 to 48 strips, with a cutting and without (`hourly.tests`).
- That a result in the working or under the gauges lights up every figure that can change it, including those of a trial (`lineage.tests`). That leaves out a figure that would matter only by gaining or losing the date, the need for water, the cutting or that round's set, or by drying a strip out. The working lights the Sundays switch only while it's on.
- That a field which is cleared, or replaced by a link or by Undo, can be had back, with two tabs open (`notebook.tests`).
- That every blue figure can be dragged through a change of verdict and called off, and that taking hold of something does what Enter would (`drag.tests`). That no slider is moved by a touch that scrolls (`sliders.tests`). Touch is emulated, and hasn't been tried on a real phone.
- All that the page draws and does. Page tests compare the figures with ones that were worked out by hand.
- That nothing panics, with the inputs at their limits and under random use. That's proved only of making the model.

**Checked at run time:** saved figures are checked against their limits as they're read, and give way to the example if they're out of range. An overflow, an index or a `require` that the compiler can't prove keeps its guard, which panics sooner than give a wrong figure.

## Smaller things

- A sum in the working has "≈" in place of "=" if any of its figures was rounded to be shown.
- An account may differ from the working by one in its last digit, since its row must add up.
- "Make it my plan" keeps the hours and Sundays that she tried, and goes back to the latest start.
- Getting more of the water to the soil, or making a quicker move, is offered only if no change to the hours, the rate, the strips or the dry days would do.
- Before a cutting, a change may work from a later start though not from her next one, and taking Sundays off can help by moving the last sets. Neither is offered, or counted when the page says that no one change would be enough.
- If nothing would do, and no set fits between her next start and the dry days, the page says so in place of "Start as soon as you can".
- A cutting's slider and its drag stop at 1 and 90 days after the soil check.
- The example is checked today. Once you change it, its date stays put, and the page says if the start has gone by.
- "Back to the example" can be undone for ten seconds. If that replaces figures that were entered since, in any tab, it can be undone in its turn. Undo doesn't outlast a reload.
- Saved figures that can't be read give way to the example, with no notice.
- The soil check's slider reaches 30 days on each side of today, so one step brings any other date within that.
- Escape turns the lights off. A trial isn't saved.

## The code

It's in site/src.

| | Files |
|-|-|
| The model | `line`, `ledger`, `model`, `planner` |
| Figures in and out | `field`, `units`, `calendar`, `dates`, `settings`, `link` |
| Other rules | `step`, `working`, `cutting_steps`, `lineage`, `readings`, `course`, `trial`, `now`, `remedies` |
| Only for proofs | `faults`, and the lemmas in `proofs/` |
| State | `notebook` (her figures, and the clock), `survey` (what the gauges show), `spotlight` (what's lit), `drag` (what she has hold of) |
| Views | `app`, `answer`, `inputs`, `sliders`, `sums`, `chips`, `gauges`, `scenery`, `what_if`, `chart`, `accounts`, `sharing` (which also opens links) |

Of Stet's parts, it uses the look, data_table, dialog, icons, toasts, tooltips and list_keys. It leaves out tabs, since a result and its sources have to show together, and shortcuts, since Escape is the only page-wide key. It also leaves out extra/gestures, which pans and zooms where a drag here moves one number, and extra/undo, since only clearing the field or opening a link loses work, and each has its own Undo.
