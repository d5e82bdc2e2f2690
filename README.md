# Water for the Last Strip

This is a web page for a hay grower who moves one sprinkler line across her field, a strip at a time. The far end waits more than a week for water, so she needs to know how late she can start. The page works backward from the last strip to that day, and shows its working. If no day will do, it points to the step that fails, and offers changes that would help.

## Getting your date

The page has no server of its own. It's written in Stet, whose pages are experimental, and it has only been tried in Chromium. To serve it, you need Stet and Node 22.15 or later. Run this in the project's folder:

    stet run --watch

Then open this link, which holds a made-up field whose soil was checked on June 7, 2027:

    http://127.0.0.1:8080/#units=in&storage=2.00&moisture=95&checked=2027-06-07&roots=4.00&use=0.24&usable=55&cutting=none&dry=4&rate=0.32&reaches=75&hours=12&move=60&strips=16&sundays=work

The headline says **Start by Wednesday, June 16**, whatever today's date is. The soil has 4 inches of water to spare, and the hay uses 0.24 a day, so the last strip needs water by 10 pm on June 23. The line takes seven and a half days to get there, so June 16 is the last morning that will do.

Now enter June 25, 2027 in "Next cutting". The water has to go off four days before that, and the headline becomes **Start by Sunday, June 13**.

To get your own date, put in your own figures. You can type them, slide them, or drag any blue figure in the working, and the browser remembers them. Then there's more that you can do:

- Point at a result, or press it, to light up the figures that it came from.
- Read the gauges, which show each strip as the line reaches it. Press one to follow it, or step to a later round.
- Under "What if…", try longer sets, Sundays off or another start, while your plan stays as it is.
- Press "Copy a link" to send your plan to whoever moves the line.

## What is proved, and what is only tested

The way that your date is found is proved, which means that a computer has checked it for every set of figures that you can enter. The date is the latest on which you can start without any strip running short. If the page says that the line can't keep up, then no day would do. Every strip's water adds up, and switching units never changes the date.

The page around those calculations is only tested, on examples. That includes passing your figures to them, saving them, and all that the page draws and says. The proofs also take the simple soil model below for granted. It has no rain, and it hasn't been compared with a real field, so check your soil too.

### In detail

The proofs use the soil model and timetable in `model.stet`, and don't rule out a calculation stopping with an error. A start is *safe* if no strip ever falls below the stress line. With a cutting, it's safe if none does up to and including the cutting, and nothing later counts. Each row names the files that have its claims.

| Proved | Only tested |
|-|-|
| Her figures go into the model with nothing rounded, and a cutting counts on just the right days (`field`). | The size of each unit, such as an inch. |
| Setting or putting back one figure changes no other. Setting one that looks the same changes nothing, and putting one back is exact, even for the example. Switching units leaves her field as it was (`settings`). | That each box, slider, scroll and canceled drag sets or puts back the right figure or trial, from the right moment. |
| A link, "Back to the example" and Undo each replace all of her figures, and keep any different ones of her own for Undo. A link does the same with her units (`settings`). | The Undo button, and clearing the address. |
| A typed number is taken exactly when it's in range and its box can show it. It may stand for her present figure or a limit that looks the same (`units`). | Reading a comma as a point, and printing the number. |
| A date is read as the very day in its box if that's allowed, and is otherwise refused. Only a blank box is read as no cutting (`dates`). | What the browser says is in the box, the check of her digits, when it's read, and the reason that's given. |
| The date, "The line can't keep up", "No water needed" and the days to avoid are right. The day that the working counts back to is in time for the last strip (`planner`). "Start by" keeps its promise (`start_by`). | The names of days, saying "Start on", which sentences go under the headline, and that the date stays put as the clock moves. |
| A set is made exactly when it ends before the dry days (`model`), and the rounds end with the last that has one (`planner`). | The working's count of sets and its last set, and where the chart stops. |
| The strip that's called driest is the driest (`readings`). A trial finds just the strips that run short by the cutting (`planner`). | That both use the right start. |
| For every strip, starting water plus irrigation, less crop use and drainage, equals what remains, and each entry follows the soil model (`ledger`, `model`, `readings`). | That the gauges, chart and table show the right start, strip and round. |
| A printed account adds up. Its balances are rounded to the nearest digit, and its other entries are out by less than one in the last. None is negative (`readings`, `units`). | Putting each entry in its column. |
| The working marks a step as failing exactly when the line can't keep up (`working`). Any marked step rules out every start, and Sundays are blamed only if she takes them off (`faults`). | The figures in the sums, "≈" and the link to the step. |
| A start goes at the right minute, and her next start is the right one (`now`). | Reading the device's clock and time zone, catching up, and the warning that the cutting has gone by. |
| Each change that's offered is safe and differs from the figure that's showing, and no nearer round figure on that side would do (`remedies`). | Which are listed, and that each button makes the change that it names. |
| If none is offered, no single change to the sprinkler line's figures, nor fewer dry days or working on Sundays, would make her next start safe. With no cutting, nor would a later start or Sundays off. With one, a rate that's within 1% of the top isn't covered (`remedies`). | |
| Neither a start nor a move falls on a Sunday off (`planner`, `trial`, `readings`). A trial changes only the hours, the Sundays and the start (`trial`). | |
| A link is taken whole, or refused by its first wrong name. Each number and date is needed exactly once. A number is taken exactly when it could be typed, and its box then shows it (`link`). | That `units` and `sundays` are needed once, which dates and words are refused, splitting the address, the names' spelling and order, and holding an altered number exactly. |
| A copied link opens as exactly her field and units, for any cutting from the year 1000 on (`link`). | Joining it into an address, leaving out a trial, and the clipboard. |

These are only tested too:

- The proved model is the one that's described below. The accounts and the date are compared with a separate field that's followed hour by hour, with 2 to 48 strips, with a cutting and without (`hourly.tests`).
- A result in the working or under the gauges lights up every figure that can change it, including those of a trial (`lineage.tests`). That leaves out a figure that would matter only by gaining or losing the date, the need for water, the cutting or that round's set, or by drying a strip out.
- A field that's cleared, or replaced by a link or by Undo, can be had back with two tabs open (`undo.tests`).
- Every blue figure can be dragged through a change of verdict and called off, and taking hold of something does what Enter would (`drag.tests`). No slider is moved by a touch that scrolls (`sliders.tests`). Touch is emulated, and hasn't been tried on a real phone.
- The page shows the same figures as ones that were worked out by hand.
- Nothing panics, with the inputs at their limits or under random use. That's proved only of making the model.

Some things are checked as the page runs. Saved figures are checked against their limits as they're read. An overflow, an index or a `require` that the compiler can't prove keeps its guard, which panics sooner than give a wrong figure.

## The rules

### The soil model

The brief leaves the model open, so these are choices that the owner may want to change.

- Each strip is a bucket that holds water storage × root depth. All start equally full, at 6 am on the day when the soil was checked. The line starts at 6 am, on that day or a later one.
- The hay uses water steadily while there is any. It's stressed once it has used *more* than its usable share. There's no rain.
- A set is rate × (hours between moves − time for the move) × the share that reaches the soil. It all counts as the line arrives, and what doesn't fit drains at once.
- The move after the last strip is to the first, and takes no extra time. Moves can fall at night. Every day has 24 hours, even when the clocks change.
- A Sunday off runs from midnight to midnight. It puts every later move back a day, and adds no water.

### The date

- **The date is the latest safe start.** It and the working follow from her figures alone, and not from the clock.
- **With no cutting, keeping up means for good,** so a line that loses a little each round gets no date.
- **"Start by" means that every sooner start is safe too,** from the soil check on. If any isn't, the page says "Start on" and names those days, apart from Sundays off.
- The soil check may be in the future, for planning ahead. No start before it is tried, so if it's after today and the line can't keep up, the page names it: "whenever you start, from Tue, Jun 15 on".

### The next cutting

- **A cutting counts only from 1 to 90 days after the soil check,** and its slider and its drag stop there. Any other stays in its box with a message, and changes no answer. Emptying its whole box, or pressing its button, clears it.
- She cuts at 6 am, even on a Sunday off. The water goes off at 6 am, 0 to 14 dry days before that, counting Sundays.
- **No set runs into the dry days.** One is made only if the move that ends it is due by the time that the water goes off, including any delay for a Sunday off. There are no part sets.
- If the soil lasts unwatered until the cutting, there's no start, and there are no trials.
- The working shows when the water goes off, and what the driest strip holds at the cutting (the last of any that tie). With no date, it follows the line from the first morning that it could start. If the date is sooner than the day that's counted back to, it says what goes wrong on the next day that she could start.
- The gauges' rounds end with the last that has a set, and "At the cutting" follows. A strip with no set in a round is shown as it will be at the cutting. The chart stops there, and marks the dry days.

### The clock

- **A day's 6 am start has gone from 6:01 am,** by the device's clock. A page that's left open catches up within a minute.
- **Her next start** is the first 6 am that hasn't gone, isn't before the soil check, and isn't on a Sunday off. If the line can't keep up, the gauges begin then, and their heading names it unless she's trying another start.
- If the date's start has gone, the headline stays and the page says so. On that day it tells her to start now, and after it to check the soil again.
- **From the day after a cutting that counts, the page warns that it has gone by,** whatever the verdict. That replaces any other advice under the headline to check the soil, start the line or change it, including the days not to start on. The link to a failing step isn't advice, so it stays.
- The example is checked today. Once she changes it, the field is her own, and its soil check stays put.

### The changes that are offered

- If the line can't keep up, **each change that's offered is safe from her next start, and is the nearest that is.** That assumes no water since the soil check, however long ago that was, and the page gives no warning of an old one.
- The page offers working on Sundays, other hours, a higher rate, fewer strips and fewer dry days, in that order. Getting more of the water to the soil, or making a quicker move, is offered only if no change to the hours, the rate, the strips or the dry days would do.
- Before a cutting, a change may work from a later start though not from her next one, and taking Sundays off can help by moving the last sets. Neither is offered, or counted when the page says that no one change would be enough.
- If nothing would do, the page says "Start as soon as you can". If no set fits between her next start and the dry days, it says that instead.

### The working and its lights

- A sum has "≈" in place of "=" if any of its figures was rounded to be shown.
- An account may differ from the working by one in its last digit, since its row must add up.
- The working lights the Sundays switch only while it's on. Escape turns the lights off.

### Trials

- A trial keeps the cutting, and names every strip that would run short by then. It gives its own latest start, with "start on" if a sooner one isn't safe, and says if that start has gone.
- "Make it my plan" keeps the hours and Sundays that she tried, and goes back to the latest start.
- A trial isn't saved, and isn't put in a link. It stays when she opens a link or goes back to the example. The gauges then show the new plan with that trial, which "What if…" says and their heading doesn't.

### Typed numbers

- **A typed figure is never rounded.** It's shown at the value that she typed, or it's refused and her field stays as it was. Retyping the figure that's showing changes nothing.
- One that needs more decimal places than its box shows is refused, with the figures on either side. Trailing zeros don't count. One that's outside the range, however slightly, is refused with the range.
- The range is the one that its message shows. The limits are in inches, so five metric figures stand for the limit that shows as them: 33 mm/m (33⅓), 0.15 m (0.1524), 3.05 m (3.048), and 0.5 mm a day or an hour (0.508).
- A refusal goes when she types in that box again, or when the box's figure or unit changes.

### Typed dates

- **A date that's impossible, half typed or out of range, or whose year isn't in full, is refused** when she presses Enter or leaves its box. Her field and the box are then as they were before she began typing, and the page says why. The soil check's years are 2000 to 2099, and the cutting's are 1000 to 9999.
- Until then, the page follows the box while it has a good date, and otherwise uses the date that she had. One that's picked from the calendar counts at once.
- Chromium's box turns a month of 13 into 12, and a day of 32 into 31. So a date is also refused unless it has the last digits that she typed in a row. These rules have three limits:
  - A day of 1 to 3 needs its zero, so "7/2/2027" is refused with "Enter the year in full."
  - A slip gets through if its digits are in the date that results. Over June 13, a month of 13 gives December 13. Over June 7, "06/0" gives June 1.
  - If she goes on to change another part of the date after a slip, it's taken as the box shows it.
- A refusal goes when she types there again, or when a link, Undo or "Back to the example" sets her figures in that tab.

### Sliders and drags

- **A touch that scrolls the page leaves her field and any trial exactly as they were,** wherever it began. It leaves what she has typed in its box, still to be entered.
- **A finger takes hold of a slider or a blue figure once it has gone 8 px sideways, and further sideways than up or down.** Until then nothing changes. If the browser scrolls after all, or the touch is interrupted, what it changed is put back. A tap doesn't move a slider, since that's also how she stops a page that's still gliding.
- **Taking hold of a slider or a blue figure first takes or refuses what she has typed,** as Enter does, and so does tapping one. A blue figure moves on from that, a slider goes to where the pointer is, and Escape goes back to it.
- **A drag in the working follows the pointer until she lets go,** even if the verdict changes or its step disappears. Until then, Escape or dragging back restores her field. Escape calls off a slider's drag too.
- The soil check's slider reaches 30 days on each side of today, so one step brings any other date within that.

### Links

A link is the page's address, then "#" and her plan, as in the example above. It gives the figures as their boxes show them, in the units showing. An address with no "=" after its "#" isn't a plan.

- Units are "in" or "mm", and Sundays are "work" or "off". The cutting is "none" or the date in its box, even one that's left out. A figure is read as a typed one is. A date is written as in the example, and a cutting's year is in full, from 1000 on.
- If the browser won't copy the link, it's shown to copy by hand.
- **A link gives the date that she saw.** A figure that was entered in the other units may be rounded in its box, which could move the date. So its exact amount follows the plan, as in `&exact_roots=914400` after `roots=0.91`. That's in micrometers, or for storage in 6,000ths. It counts only if it's given once, is in range and shows as the figure, so a figure that's altered is taken as it's written.
- **A link is taken whole or not at all, whatever figures the browser held before.** Order doesn't matter, and unknown names are ignored. If one of the example's names is missing, is repeated, or has a value that couldn't be entered on the page, nothing changes, and the page names the first such in the example's order.
- That notice stays until it's dismissed or the address changes, and the link stays in the address to be mended. Once it's dismissed, entering the same link again in that tab says nothing.
- Opening a link, even in a tab that's already on the page, replaces her figures and units, and saves them. The plan then leaves the address.

### Undo

- **Neither a link nor "Back to the example" replaces her own figures without a way back.** After a link, Undo is offered if her figures differed from the link's, and it restores her units too. "Back to the example" and its Undo leave the units alone.
- Undo is offered for ten seconds, which run on if she turns to another tab. After them, or a reload, her old figures are gone. A link in a background tab waits until she looks at it, so that she sees the offer.
- If Undo replaces figures that were entered since, in any tab, it can be undone in its turn.

### Saved figures

- Saved figures that can't be read, or are out of range, give way to the example with no notice.
- A field that was saved before there were cuttings opens with no cutting, and 4 dry days.

## The code

    stet prove          # proves the claims
    stet test           # runs the tests, many of them in Chromium
    stet release        # writes the site to site/dist

The code is in site/src. Tests are filed by subject, and `helpers.tests` has what the page tests share.

| | Files |
|-|-|
| The model | `line`, `ledger`, `model`, `planner` |
| Figures in and out | `field`, `units`, `calendar`, `dates`, `digits`, `settings`, `link` |
| Other rules | `advice` (which sentences she gets), `step`, `working`, `cutting_steps`, `lineage`, `readings`, `course`, `trial`, `now`, `remedies` |
| Only for proofs | `faults`, `start_by`, and the lemmas in `proofs/` |
| State | `notebook` (her figures, and the clock), `undo` (replacing them all), `typed_date` (a date from its first key on), `survey` (what the gauges show), `spotlight` (what's lit), `drag` (what she has hold of) |
| Views | `app`, `answer`, `inputs`, `sliders`, `sums`, `chips`, `gauges`, `scenery`, `what_if`, `chart`, `accounts`, `sharing` (which also opens links) |

Of Stet's parts, it uses the look, data_table, dialog, icons, toasts, tooltips and list_keys. It leaves out tabs, since a result and its sources have to show together, and shortcuts, since Escape is the only page-wide key. It also leaves out extra/gestures, which pans and zooms where a drag here moves one number, and extra/undo, since only going back to the example or opening a link loses work, and a toast's button undoes those.
