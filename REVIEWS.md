# Reviews

Bugs 1 to 5 below have since been fixed, and questions 2, 5 and 6 were settled with them. The owner has left questions 1, 3, 4 and 7 as built. README.md gives today's rules.

## January 8, 2027, at 666e6fe

I tried the built page in Chromium, with real keys and a real pointer, at a laptop's size and a phone's.

- About 1,300 random plans were opened as links, some with figures at their limits, and compared with a separately written model: the date, the days to avoid, the changes offered, trials, and the gauges at the cutting. Every account added up, and every plan came back the same from a link in the other units. None differed, and none took a second.
- Links: odd, damaged and repeated values; Undo, Back and reload; two tabs; full and blocked storage; a clipboard that's denied; and a page served without HTTPS.
- Mistyped dates, and drags that change the verdict. The bugs are all there, and none is in a proved rule.

### Bugs, worst first

Each begins on the example, with nothing saved, at 5 am on Monday, June 7, 2027. Dates are typed a key at a time, month first.

**1. A mistyped soil check saves a date that she didn't type, and says nothing.**

- **Input:** type 06/31/2027 into "Checked on", and tab or click away.
- **Right:** there's no such day, so it's refused and her field stays as it was (README.md, "Typed figures"). That's June 7, and "Start by Wednesday, June 16".
- **Seen:** the box turns to 06/03/2027, and the page says "Start by Saturday, June 12", with no message and no Undo. A reload keeps it. Pressing Enter first brings a notice, but it goes when she leaves the box, and June 3 stays.
- **Also:** over a soil check of 08/20/2026, typing 06/07/27 saves June 7, 2026, again with no message.

**2. A drag can stop partway, and then Escape doesn't cancel it.**

- **Input:** enter a cutting on 06/25/2027, which gives "Start by Sunday, June 13". In the step "Each strip needs at least this much from the line by then", drag "0.24 in/day" 40 px to the left. With the button still down, press Escape, or drag back to where it began.
- **Right:** the figure follows the pointer to 0.19, and then goes back to 0.24 and June 13. SPEC.md says that any input can be dragged, and README.md that "Escape cancels a drag in the working". The same figure does that in step 5.
- **Seen:** it stops at 0.22, and neither Escape nor dragging back does anything. The page is left saying "No water needed before the cutting", which is wrong for her real field.
- **Also:** with that cutting, drag the soil check 200 px to the right in "The hay has to last this long". It sticks on June 25, with the cutting left out and "Start by Sunday, July 4". With a cutting on June 20, drag the crop use to the right in "With no water, strip 16 holds…", and it sticks at 0.31.

**3. A link with no cutting doesn't empty a mistyped cutting's box.** This one is small, since the date is right.

- **Input:** type 06/31/2027, or just 07/05, into "Next cutting", and leave the box. Open README.md's link, which has `cutting=none`, in that tab.
- **Right:** the box is empty. A link is taken whole, whatever the browser held before, and case 7 of the links ticket has this one empty the box.
- **Seen:** the page says "Opened a plan from a link.", but the box keeps what she typed, and the notice "Next cutting: Please enter a valid value…" stays up. "Back to the example" leaves 06/31/2027 there too.

### For the owner to decide

I saw each of these. README.md allows them, but they could hurt her.

1. **Should the way back from a link last longer than ten seconds?** She has 14 strips, opens a link, and turns to another tab for twelve seconds. The Undo runs out meanwhile, and her figures are gone for good, as they are if she reloads. The ticket asks for the same Undo as "Back to the example", but a link can be pressed without her knowing that it will replace anything.
2. **Should the page say when the cutting has gone by?** README.md's link with `cutting=2027-06-20`, opened on August 20 or in the next June, still says "No water needed before the cutting". It adds "Check the soil again once the hay is off", as it always does, but doesn't name the cutting's day or say that it's past. A start that has gone gets a warning.
3. **Should opening a link end a trial?** Try a start five days later, and paste the link of the ticket's case 3. The gauges then show strips 7 to 14 running short, though the plan that was sent is safe. "What if…" shows the trial, but the gauges' heading doesn't.
4. **Should a refused link say so every time?** Once its notice is dismissed, entering the same link again in that tab shows nothing, and her old figures could pass for the link's.

## January 8, 2027, a second review, at 3a1054a

The code is the same, so all of the above is still open. I looked where that review didn't, again on the built page in Chromium.

- **Touch, and a second action begun before the first is finished.** Both bugs are here. Touch was emulated, and not tried on a real phone.
- **The working's arithmetic:** about 19,000 sums in 1,400 random plans, worked out again from the printed figures. Every "=" was exact. The gauge, the account under it and the chart agreed, and no sum or chart label ran off a screen 360 or 1,024 px wide.
- **Changing earlier entries:** 74 runs of 30 random presses and keys, on sliders, trials, offers, rounds and units. With the trial put back, each page matched a second tab and a reload.
- **The clock:** 6:00 and 6:01 am, far-off time zones, the days when the clocks change, a leap day, midnight in the middle of typing, and a jump of three days.
- **Also:** odd typed numbers, typing over a date, the lights, old and damaged saved figures, and coming Back to the page after another tab has changed them.

### Bugs, worst first

Each begins on the example, with nothing saved, at 5 am on Monday, June 7, 2027. Neither is in a proved rule. The numbers go on from those above.

**4. On a phone, scrolling past the inputs changes her figures, and saves them.**

- **Input:** on a touch screen of 390 × 800, put a finger on the slider under "Root depth", three quarters of the way along, and swipe straight up to scroll.
- **Right:** the page scrolls, and the plan stays at 4.00 ft and "Start by Wednesday, June 16". She only meant to read on, and the same swipe from a blue figure in the working changes nothing.
- **Seen:** the page scrolls, the roots become 7.70 ft, and it says "Start by Thursday, July 1", which is 15 days too late. There's no message and no Undo, and a reload keeps it.
- **Also:** a swipe from a tenth of the way along the empty "Next cutting" slider enters a cutting on June 15, and gives "No water needed before the cutting". The four other input sliders that I swiped changed too. A plain slider does the same in Chromium, but here they fill nearly half of the panel's height, and she has to scroll past them to reach the working.

**5. A figure that she has just typed is lost if she then takes hold of it in the working.**

- **Input:** type 0.30 into "Daily crop use", without Enter or Tab. Press the mouse on the blue crop use in step 5, let it slip 1 or 2 px, and let go.
- **Right:** 0.30 and "Start by Saturday, June 12", which the page shows as the button goes down. A typed figure is "shown at the value that she typed, or it's refused" (README.md, "Typed figures").
- **Seen:** it goes back to 0.24 and "Start by Wednesday, June 16", with no message, and the page is the example again. A reload doesn't bring 0.30 back.
- **Also:** dragging 8 px to the right *lowers* it from 0.30 to 0.25, and Escape then gives 0.24. If she presses Enter first, those give 0.31 and 0.30, as they should.

### For the owner to decide

5. **Should a mistyped cutting erase the one that she had?** With a cutting on 06/25/2027, type 07/05/27 or 06/31 over it, and click away. A notice says that the date is wrong, but her cutting is gone, with no Undo, and the start moves from June 13 to June 16. README.md says that "A half-typed cutting is no cutting", whereas a refused number leaves her field as it was.
6. **Should a typed figure count before she leaves its box?** On a touch screen, type 0.30 into "Daily crop use", and go on to the "Strips" slider. The box shows 0.30, but the date and the working still use 0.24, and a reload loses it. Nothing says that it hasn't been taken.
7. **Should an old soil check get a warning when there's no date?** At 60% moisture, checked on June 7 and opened on July 20, the page says "No one change to the line would be enough. Start as soon as you can." That assumes 43 days with no water. It only tells her to check the soil again when there's a date that has gone.
