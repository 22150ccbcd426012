# Reviews

## 9 Jan 2027, of 610097f

I found no wrong figure, lost mass or panic. There are five small bugs, four of them in what's drawn.

**Tried.** On the rules: 60 random games of both kinds, with cures, recounting each harvest and
reading each last save back, and citrus dinners run for 45 days against their 24-day forecast. In
Chromium: the ticket's cases, double clicks and taps on cures, harvests and the game picker, a cure
while time passes, two tabs harvesting and waiting at once, frozen tabs and Back, a full storage,
damaged saves, odd names, sorting the table and changing games, widths from 320 to 1,920 px, and a
five-year house, where a week still takes 9 s and adding a handful takes 0.3 s.

### Bugs, worst first

1. **Opened 320 px wide, the picture loses the bottom tray.**
   - Input: load the page in a 320 px window at a pixel ratio of 1, as in
     `tab = open_blank_tab(); tab.resize(320, 700); tab.visit("/"); wait(1s); tab.screenshot("narrow")`.
     The canvases come out wrong at 335 px with a scroll bar too. They're right at 319 or 321 px, or a
     ratio of 2.
   - Right: the whole bin, since the spec says that you can see every dated layer.
   - Seen: just the top of the picture, stretched to over twice its height. The bottom tray is cut off
     and the tags are beside the wrong layers. A click in the air above the soil picks a buried pocket.
     Letting time pass doesn't mend it.
2. **A best that's won while the storage is full is lost after a new bin.**
   - Input: open `house_nearly_won(0)`, fill the storage (`set_storage_full(true)`), harvest the winning
     jar, and start a new bin. Free the storage, wait a day, and reload.
   - Right: "Best: 3 stars missed, 700 g thrown out, 85 days", as the picker shows just before the
     reload. README.md says that bests outlast a new bin, and by then there's room to save it.
   - Seen: the new bin is saved, at 3 Mar, but the roast says "No win yet". The page does show its
     general notice that changes couldn't be saved.
3. **On a 320 px touch screen, Pause is off the screen.**
   - Input: with touch on and a width of 320 px, press "Wait a week".
   - Right: Pause can be pressed, as it can at 375 px. The forecast even asks the player to pause.
   - Seen: the button starts at x = 321, in a bar that's fixed to the window. At 360 px its edge is cut off.
4. **On a phone, a kilo of food runs into the next figure.**
   - Input: the ticket's case 4 (16 melon, one eggshell and six paper), at 320 or 360 px wide.
   - Right: "1,160 g food" and "0 g worm", apart, as in the table's other rows.
   - Seen: they overlap, and read "1,160 g food0 g worm".
5. **A name in a right-to-left script splits its date.**
   - Input: label a dinner `שקשוקה`, serve it on 2 Mar, and pick its tag.
   - Right: the name, and then "2 Mar".
   - Seen: the "2" is to the left of the name, and "Mar" is to its right. A jar's label splits it too.

### For the owner to decide

- **A house's cure isn't always booked as the ticket says.** Keep house with Lemon tart first, serve
  just the 7 melon on 5 Mar, and tuck paper into pocket 3 on 7 Mar. The tart gains 50 g served, and
  the salad, whose layer it is, gains none. The ticket says the layer's dinner, but the earlier one
  keeps every handful under its own dinner. README.md follows the earlier one.
- **The advice can pass over a cure.** Harvest at once, and heap Party fruit salad over pocket 3. On
  the evening of 4 Mar it offers "Tuck in paper", but the advice only says to serve 2 more dinners.
- **Damaged bests vanish without a word.** With the saved bests cut short, every dinner says "No win
  yet". A damaged bin gets a notice.
- **Starting over doesn't catch up with another tab first.** A tab that had missed another's 85-day
  game asked about the unplayed bin that it showed, and a yes erased the long game. I saw this only
  with `is_heard: false`. Real tabs caught up by themselves after a freeze and after Back.
- **Going back to the first version of the page opens a new bin.** It says so, and keeps the save's
  text, but a player has no way to get it back.

A save with forged jars is believed, and cleared storage starts over unasked. The owner has already
chosen to leave both.
