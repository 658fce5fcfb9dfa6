# Reviews

## January 9, 2027, at 047938b

One bug, a small one. I found no wrong date, box or day's food, and no fault in putting flags away.

I read all of the code, and drove the page in Chromium with tests that aren't committed. I tried:

- *Got it* and *Bring back* with a double click, a held Enter and Ctrl+Z, at a phone's size, in two tabs, with storage full, and across a deleted stop.
- A holding limit that ends the day before an arrival, and on a closed day of the stay.
- Odd numbers in the forms, German and Arabic browsers, Honolulu's time zone, and markup, emoji and Hebrew in names.
- A backup that's opened twice, or begins with a byte order mark.
- 5,000 miles with 103 stops, 65 foods, 60 pieces of gear and a top-up of 999 days, at paces 5 and 40. Visiting every screen took seconds.

The cases below start on Monday, March 1, 2027, from `long_book()` in site/src/rules/examples.tests, unless they say otherwise. That's the hike in TICKET.md, with a limit of 10 days to carry. Cedar's box is unsent, for 6 days, to mail on March 5.

### Bug: a second drag of the pace is compared with the plan from before the first

1. Drag the pace from 15 to 12, and let go.
2. Go to Boxes and open *Message for home*. It has Cedar's box at 8 days, to mail on March 9. Go back to Trail.
3. The next day, with the page still open, drag the pace from 12 to 15.

**The right answer:** *What changed* says "Cedar 8 → 6 days, mail Mar 9 → Mar 5", and Undo goes back to pace 12. README.md says that *What changed* lists a change's effect on the boxes, and that Undo covers the trip. It's how the hiker learns that the helper's date is now four days too late.

**What it did:** *What changed* is empty. Undo can be pressed once, and changes nothing. If the second drag is to 14, it says "Cedar 6 → 7 days, mail Mar 5 → Mar 8", though that drag made the box smaller and its date earlier, and Undo jumps to 15. The plan itself and the message for home are right.

### For the owner to decide

I saw each of these. They follow a ticket or look deliberate, but could hurt a hiker. The worst is first.

1. **A box that's marked as mailed late can be sealed with food that isn't in it.** The helper mails Cedar's 6 days on March 5. On March 6 the hiker adds 2 rest days there, and then marks it as mailed on March 5. It's sealed with 8 days, and nothing needs attention, so they're 2 days short. README.md says to adjust the box first, but only its servings can be adjusted, and not its days. Should the form ask how many days went?
2. **Putting away "Too late to mail" or "No address" leaves a plain order to mail the box.** With Cedar 20 days away by mail, no address and both flags away, the message says "Thu, Feb 18: mail to Cedar", with no address and no warning. Cedar's card still counts on those 6 days. Should these two always show?
3. **A record or a mailing can change an unsent box with nothing in *What changed*,** so the helper's list goes stale unnoticed. Recording a top-up of 6 days at Alder drops Cedar's box, and only Cedar's card says so. Or take Alder's box mailed with 9 days, Birch's unsent, and a top-up of 2 recorded at Cedar. Marking Cedar's box as mailed, just as it stands, grows Birch's from 1 day to 3, and leaves the top-up uneaten.
4. **A flag whose words never change stays away for a new cause.** Rename Birch, put away "Mailed to a different label", and then change its address. Nothing shows.
5. **Putting away a missed box can take away the button that mends it.** In `small_book(mailed: [birch])`, started a day later, Birch is closed for the whole stay. "Wait 2 days" is on the missed box's flag alone, so it goes with *Got it*, and the closed day's flag offers no wait.
6. **Gear is flagged though it could still go in the box from home.** In `small_book(mailed: [alder])`, 14 days before the start, an ice axe that's needed by mile 40 gets "won't reach you in time". README.md doesn't give this rule.
7. **Undo stops after 100 steps,** though README.md says that it lasts as long as the page is open. I deleted Cedar, pressed the daily menu's buttons 100 times, and couldn't get Cedar back.
8. **Deleting a stop that has a record asks no question.** In `town_trip()`, I recorded 9 days at Birch, deleted it and reloaded. The record is still saved, but no screen shows it, and there's no way to make it count again.

The first two limits in README.md, on gear, are as it says. I didn't try killing the browser.

## January 9, 2027, a second review, at 686b085

Two small bugs. I found no wrong date or count of days, and no missing flag.

I read the code, and looked where the review above didn't. I ran `stet release` on a copy, which passed, and drove the released site in Chromium with real mouse presses. I tried:

- Whether a press reaches each control, on every screen, at five sizes from 320 to 1,280 pixels wide.
- Printing a slip, the calendar and the trail, in light and dark mode.
- Killing the browser, blocking its storage, and losing the network.
- Back with a dialog open, Back to a page that another tab has changed since, Ctrl+Z in a dialog and on the slider, and odd addresses.
- A form left open over midnight, one form in two tabs, an address of two lines saved unchanged, and a first day that's 20 years out.
- Generated replans, 24,000 runs in all, in tests that aren't committed. Mailing a box or recording a purchase as it's offered never added to the top-ups, and recording the offered top-up always cleared it. Each "Wait" mended its flag, and checking in on the planned day changed nothing. Each single replan that changed the message's boxes was in *What changed*.

The cases start on Monday, March 1, 2027, from `long_book()` as above, unless they say otherwise.

### Bug: foods don't take even turns, so the pantry says to buy more while enough is on the shelf

1. Start a new hike of 300 miles, without keeping the pantry, and set the pace to 15.
2. Add stops at miles 60, 150 and 210. The boxes are for 4, 6, 4 and 6 days, which is 20 dinners.
3. Add ten dinners, Dinner 1 to Dinner 10, with 2 servings of each bought.

**The right answer:** 2 of each to pack, and nothing to buy. The Pantry screen says "Each meal's foods take turns in the boxes", and 20 dinners go twice round ten foods.

**What it did:** *To pack* is 1, 2, 3, 4, 3, 3, 2, 1, 1 and 0. Dinner 4 is in every box, and Dinner 10 is in none. *To buy* asks for 5 more servings, while 5 that were bought are never packed.

### Bug: the hike's "Edit" link mostly can't be clicked on a wide screen

Open the sample, or `long_book()`, in a window that's 1,280 pixels wide. Click the middle of "Edit", under the hike's name.

**The right answer:** *Hike details* opens, as it does at 960 pixels or less. That's where the first day, the length and the margin are changed.

**What it did:** nothing. The skyline takes the click. Only the top 7 of the link's 20 pixels work, and it's the same at 1,000 and 1,920 wide. *Hike details* in the menu still works.

### For the owner to decide

I saw each of these. They follow README.md or look deliberate, but could hurt a hiker. The worst is first.

1. **A shortfall goes to a shop that's behind the hiker, though an unsent box could still bring it.** Take `long_book(mailed: [(alder, 6)])` on March 5, with Birch 1 day away by mail. Mark Cedar's box as mailed, and add 2 rest days there. The flag says "Buy 2 days of food at Alder. That's behind you now". Birch's box is due to go that day, and stays at 4 days. Servings can be added to it, but not days, so the flag stays. Should that box grow?
2. **Deleting a stop forgets the terrain before it, where skipping it doesn't.** With snow on the way to Cedar, the finish is March 23, and stays so if Cedar is skipped. If it's deleted, the finish is March 20, with 3 days less food for the same snow. *What changed* gives the new date, but no reason. A stop that's added at mile 205 also turns the 55 miles before it to Rolling, unless that's changed in its form.
3. **"Terrain after the last stop" does nothing while a stop is past the finish.** Cut the hike to 205 miles, and choose Snow. The finish stays March 14, with no flag, since Cedar's terrain is used. With Cedar deleted, it's March 16, and Birch's box is 2 days short.
4. **A stay can't be longer than 14 rest days,** which README.md doesn't say. A hiker who's hurt, and off the trail at Alder for three weeks, can't enter that. So Cedar's mailing date and each holding limit go by arrivals that are a week too early.
5. **Two stops can't be reached on one day.** Add a store with no resupply at mile 149.5. Birch, half a mile on, moves from March 10 to 11, as does all that follows by a day. Checking in at Birch on the 10th is refused with "The plan has you at Store until Wed, Mar 10. Put that right first."
6. **A killed browser can forget that a box was mailed,** as README.md's limit says. I marked Cedar's box as mailed, and killed Chromium 1, 8 or 30 seconds later. Each time, the box was unsent again with no notice, so the helper could be told to mail it twice. After 70 seconds it was kept. `stet doc PAGES.Saving` has a way to keep such saves.
7. **Clearing a check-in leaves those that it filled in.** On March 12, check in at Cedar by mistake, and clear it. Alder and Birch stay "Checked in" on the plan's dates, so they have no *Skip*, and a new pace doesn't move them.
8. **Starting a new hike erases the gear and the counts of servings bought,** even with "Keep the pantry's foods" ticked. The question names only the stops, mailed boxes and records.
9. **The page can't be opened without a signal.** Once it's open, every screen works offline, but a reload gives the browser's error page. README.md's limits don't mention it.
