# Reviews

## January 9, 2027, at 047938b

One bug, a small one. I found no wrong date, box or day's food, and no fault in putting flags away.

I read all of the code, and drove the page in Chromium with tests that aren't committed. I tried:

- *Got it* and *Bring back* with a double click, a held Enter and Ctrl+Z, at a phone's size, in two tabs, with storage full, and across a deleted stop.
- A holding limit that ends the day before an arrival, and on a closed day of the stay.
- Odd numbers in the forms, German and Arabic browsers, Honolulu's time zone, and markup, emoji and Hebrew in names.
- A backup that's opened twice, or begins with a byte order mark.
- 5,000 miles with 103 stops, 65 foods, 60 pieces of gear and a top-up of 999 days, at paces 5 and 40. Visiting every screen took seconds.

The cases below start on Monday, March 1, 2027, from `long_book()` in site/src/rules/examples.tests, unless they say otherwise. That's the hike in TICKET.md, with a limit of 10 days to carry. Cedar's box is unsent, for 6 days, to mail on March 5.

### Bug: a second drag of the pace is compared with the plan from before the first

1. Drag the pace from 15 to 12, and let go.
2. Go to Boxes and open *Message for home*. It has Cedar's box at 8 days, to mail on March 9. Go back to Trail.
3. The next day, with the page still open, drag the pace from 12 to 15.

**The right answer:** *What changed* says "Cedar 8 → 6 days, mail Mar 9 → Mar 5", and Undo goes back to pace 12. README.md says that *What changed* lists a change's effect on the boxes, and that Undo covers the trip. It's how the hiker learns that the helper's date is now four days too late.

**What it did:** *What changed* is empty. Undo can be pressed once, and changes nothing. If the second drag is to 14, it says "Cedar 6 → 7 days, mail Mar 5 → Mar 8", though that drag made the box smaller and its date earlier, and Undo jumps to 15. The plan itself and the message for home are right.

### For the owner to decide

I saw each of these. They follow a ticket or look deliberate, but could hurt a hiker. The worst is first.

1. **A box that's marked as mailed late can be sealed with food that isn't in it.** The helper mails Cedar's 6 days on March 5. On March 6 the hiker adds 2 rest days there, and then marks it as mailed on March 5. It's sealed with 8 days, and nothing needs attention, so they're 2 days short. README.md says to adjust the box first, but only its servings can be adjusted, and not its days. Should the form ask how many days went?
2. **Putting away "Too late to mail" or "No address" leaves a plain order to mail the box.** With Cedar 20 days away by mail, no address and both flags away, the message says "Thu, Feb 18: mail to Cedar", with no address and no warning. Cedar's card still counts on those 6 days. Should these two always show?
3. **A record or a mailing can change an unsent box with nothing in *What changed*,** so the helper's list goes stale unnoticed. Recording a top-up of 6 days at Alder drops Cedar's box, and only Cedar's card says so. Or take Alder's box mailed with 9 days, Birch's unsent, and a top-up of 2 recorded at Cedar. Marking Cedar's box as mailed, just as it stands, grows Birch's from 1 day to 3, and leaves the top-up uneaten.
4. **A flag whose words never change stays away for a new cause.** Rename Birch, put away "Mailed to a different label", and then change its address. Nothing shows.
5. **Putting away a missed box can take away the button that mends it.** In `small_book(mailed: [birch])`, started a day later, Birch is closed for the whole stay. "Wait 2 days" is on the missed box's flag alone, so it goes with *Got it*, and the closed day's flag offers no wait.
6. **Gear is flagged though it could still go in the box from home.** In `small_book(mailed: [alder])`, 14 days before the start, an ice axe that's needed by mile 40 gets "won't reach you in time". README.md doesn't give this rule.
7. **Undo stops after 100 steps,** though README.md says that it lasts as long as the page is open. I deleted Cedar, pressed the daily menu's buttons 100 times, and couldn't get Cedar back.
8. **Deleting a stop that has a record asks no question.** In `town_trip()`, I recorded 9 days at Birch, deleted it and reloaded. The record is still saved, but no screen shows it, and there's no way to make it count again.

The first two limits in README.md, on gear, are as it says. I didn't try killing the browser.
