# Reviews

## January 8, 2027, at 666e6fe

I tried the built page in Chromium, with real keys and a real pointer, at a laptop's size and a phone's.

- About 1,300 random plans were opened as links, some with figures at their limits, and compared with a separately written model: the date, the days to avoid, the changes offered, trials, and the gauges at the cutting. Every account added up, and every plan came back the same from a link in the other units. None differed, and none took a second.
- Links: odd, damaged and repeated values; Undo, Back and reload; two tabs; full and blocked storage; a clipboard that's denied; and a page served without HTTPS.
- Mistyped dates, and drags that change the verdict. The bugs are all there, and none is in a proved rule.

### Bugs, worst first

Each begins on the example, with nothing saved, at 5 am on Monday, June 7, 2027. Dates are typed a key at a time, month first.

**1. A mistyped soil check saves a date that she didn't type, and says nothing.**

- **Input:** type 06/31/2027 into "Checked on", and tab or click away.
- **Right:** there's no such day, so it's refused and her field stays as it was (README.md, "Typed figures"). That's June 7, and "Start by Wednesday, June 16".
- **Seen:** the box turns to 06/03/2027, and the page says "Start by Saturday, June 12", with no message and no Undo. A reload keeps it. Pressing Enter first brings a notice, but it goes when she leaves the box, and June 3 stays.
- **Also:** over a soil check of 08/20/2026, typing 06/07/27 saves June 7, 2026, again with no message.

**2. A drag can stop partway, and then Escape doesn't cancel it.**

- **Input:** enter a cutting on 06/25/2027, which gives "Start by Sunday, June 13". In the step "Each strip needs at least this much from the line by then", drag "0.24 in/day" 40 px to the left. With the button still down, press Escape, or drag back to where it began.
- **Right:** the figure follows the pointer to 0.19, and then goes back to 0.24 and June 13. SPEC.md says that any input can be dragged, and README.md that "Escape cancels a drag in the working". The same figure does that in step 5.
- **Seen:** it stops at 0.22, and neither Escape nor dragging back does anything. The page is left saying "No water needed before the cutting", which is wrong for her real field.
- **Also:** with that cutting, drag the soil check 200 px to the right in "The hay has to last this long". It sticks on June 25, with the cutting left out and "Start by Sunday, July 4". With a cutting on June 20, drag the crop use to the right in "With no water, strip 16 holds…", and it sticks at 0.31.

**3. A link with no cutting doesn't empty a mistyped cutting's box.** This one is small, since the date is right.

- **Input:** type 06/31/2027, or just 07/05, into "Next cutting", and leave the box. Open README.md's link, which has `cutting=none`, in that tab.
- **Right:** the box is empty. A link is taken whole, whatever the browser held before, and case 7 of the links ticket has this one empty the box.
- **Seen:** the page says "Opened a plan from a link.", but the box keeps what she typed, and the notice "Next cutting: Please enter a valid value…" stays up. "Back to the example" leaves 06/31/2027 there too.

### For the owner to decide

I saw each of these. README.md allows them, but they could hurt her.

1. **Should the way back from a link last longer than ten seconds?** She has 14 strips, opens a link, and turns to another tab for twelve seconds. The Undo runs out meanwhile, and her figures are gone for good, as they are if she reloads. The ticket asks for the same Undo as "Back to the example", but a link can be pressed without her knowing that it will replace anything.
2. **Should the page say when the cutting has gone by?** README.md's link with `cutting=2027-06-20`, opened on August 20 or in the next June, still says "No water needed before the cutting". It adds "Check the soil again once the hay is off", as it always does, but doesn't name the cutting's day or say that it's past. A start that has gone gets a warning.
3. **Should opening a link end a trial?** Try a start five days later, and paste the link of the ticket's case 3. The gauges then show strips 7 to 14 running short, though the plan that was sent is safe. "What if…" shows the trial, but the gauges' heading doesn't.
4. **Should a refused link say so every time?** Once its notice is dismissed, entering the same link again in that tab shows nothing, and her old figures could pass for the link's.
