# Reviews

## 9 Jan 2027, of 610097f

I found no wrong figure, lost mass or panic. There are five small bugs, four of them in what's drawn.

**Tried.** On the rules: 60 random games of both kinds, with cures, recounting each harvest and
reading each last save back, and citrus dinners run for 45 days against their 24-day forecast. In
Chromium: the ticket's cases, double clicks and taps on cures, harvests and the game picker, a cure
while time passes, two tabs harvesting and waiting at once, frozen tabs and Back, a full storage,
damaged saves, odd names, sorting the table and changing games, widths from 320 to 1,920 px, and a
five-year house, where a week still takes 9 s and adding a handful takes 0.3 s.

### Bugs, worst first

1. **Opened 320 px wide, the picture loses the bottom tray.**
   - Input: load the page in a 320 px window at a pixel ratio of 1, as in
     `tab = open_blank_tab(); tab.resize(320, 700); tab.visit("/"); wait(1s); tab.screenshot("narrow")`.
     The canvases come out wrong at 335 px with a scroll bar too. They're right at 319 or 321 px, or a
     ratio of 2.
   - Right: the whole bin, since the spec says that you can see every dated layer.
   - Seen: just the top of the picture, stretched to over twice its height. The bottom tray is cut off
     and the tags are beside the wrong layers. A click in the air above the soil picks a buried pocket.
     Letting time pass doesn't mend it.
2. **A best that's won while the storage is full is lost after a new bin.**
   - Input: open `house_nearly_won(0)`, fill the storage (`set_storage_full(true)`), harvest the winning
     jar, and start a new bin. Free the storage, wait a day, and reload.
   - Right: "Best: 3 stars missed, 700 g thrown out, 85 days", as the picker shows just before the
     reload. README.md says that bests outlast a new bin, and by then there's room to save it.
   - Seen: the new bin is saved, at 3 Mar, but the roast says "No win yet". The page does show its
     general notice that changes couldn't be saved.
3. **On a 320 px touch screen, Pause is off the screen.**
   - Input: with touch on and a width of 320 px, press "Wait a week".
   - Right: Pause can be pressed, as it can at 375 px. The forecast even asks the player to pause.
   - Seen: the button starts at x = 321, in a bar that's fixed to the window. At 360 px its edge is cut off.
4. **On a phone, a kilo of food runs into the next figure.**
   - Input: the ticket's case 4 (16 melon, one eggshell and six paper), at 320 or 360 px wide.
   - Right: "1,160 g food" and "0 g worm", apart, as in the table's other rows.
   - Seen: they overlap, and read "1,160 g food0 g worm".
5. **A name in a right-to-left script splits its date.**
   - Input: label a dinner `שקשוקה`, serve it on 2 Mar, and pick its tag.
   - Right: the name, and then "2 Mar".
   - Seen: the "2" is to the left of the name, and "Mar" is to its right. A jar's label splits it too.

### For the owner to decide

- **A house's cure isn't always booked as the ticket says.** Keep house with Lemon tart first, serve
  just the 7 melon on 5 Mar, and tuck paper into pocket 3 on 7 Mar. The tart gains 50 g served, and
  the salad, whose layer it is, gains none. The ticket says the layer's dinner, but the earlier one
  keeps every handful under its own dinner. README.md follows the earlier one.
- **The advice can pass over a cure.** Harvest at once, and heap Party fruit salad over pocket 3. On
  the evening of 4 Mar it offers "Tuck in paper", but the advice only says to serve 2 more dinners.
- **Damaged bests vanish without a word.** With the saved bests cut short, every dinner says "No win
  yet". A damaged bin gets a notice.
- **Starting over doesn't catch up with another tab first.** A tab that had missed another's 85-day
  game asked about the unplayed bin that it showed, and a yes erased the long game. I saw this only
  with `is_heard: false`. Real tabs caught up by themselves after a freeze and after Back.
- **Going back to the first version of the page opens a new bin.** It says so, and keeps the save's
  text, but a player has no way to get it back.

A save with forged jars is believed, and cleared storage starts over unasked. The owner has already
chosen to leave both.

## 9 Jan 2027, a second look, of 28fdf15

The code is the same as above, so those bugs stand. I found one rare way to lose a move without a
word, and three small bugs. I found no wrong figure or panic.

**Tried.** On the rules: 2,800 forecasts on bins that had already been fed, with each all-clear run on
for 60 days, and 60 games played by the advice. No all-clear spoiled a pocket that would otherwise
have stayed safe. In Chromium: a whole free game to the tomato, 3,700 random moves across a wide
window and a phone's with the animations on, 277 servings while another window waited, the keyboard
alone with held and doubled keys, an input method and a name cut at an emoji, dragging off the canvas,
blocked storage, a phone on its side, dark mode, forced colors and large fonts.

### Bugs, worst first

1. **A dinner that's served while another window is waiting can vanish, with no notice.**
   - Input: open the page in two windows. Press "Wait a week" in the first. About half a second later,
     press Serve in the second. It's a matter of timing, so repeat it, with real windows and a delay
     that varies from 400 to 700 ms.
   - Right: the dinner goes in. Or else the window says that it has caught up instead, and keeps the
     dinner in its caddy, as README.md promises and as it did on 8 tries.
   - Seen: on 5 of 277 tries, the kitchen went on to the next dinner on the menu, as it does after a
     serving. But the dinner wasn't in the bin or the save, its typed name was gone, and neither
     window said anything. That was 1 of 110 on a new bin, and 4 of 167 on one of 62 days.
2. **Under 1,120 px wide, the keyboard's focus goes behind the bar at the foot of the window.**
   - Input: in a window of 1,024 by 700 px, press Tab through the kitchen.
   - Right: the control that has the focus can be seen.
   - Seen: "More citrus", "Less bread" and "More bread" each take the focus while wholly behind the
     bar with the date, and the page doesn't scroll. At 1,093 by 530 px, so do the menu, the name and
     the slider.
3. **"The bottom tray is empty and ripe" stays up after that tray is harvested.**
   - Input: serve the first three dinners four days apart. When time stops on the evening of 13 Mar,
     harvest at once, and put the jar on the shelf.
   - Right: the notice comes down, as the ticket asked of the overflow's once it's out of date.
   - Seen: it stays until its five seconds are up, beside a bottom tray that has 40 worms, 13 cocoons
     and 57% compost.
4. **The bowl can stick to the mouse.**
   - Input: press on the bowl, press the right or middle button too, and let go of the left one first
     and then the other. Move the mouse across the bin.
   - Right: the heap stays over pocket 3, where it was let go.
   - Seen: it follows the mouse with no button down, and "Where to heap it" changes with it.

### For the owner to decide

- **The forecast is all clear for a dinner that sours the pocket below that same day,** if the pocket
  would have soured later anyway. Serve Lemon tart on 2 Mar, and choose Melon picnic on 5 Mar, both
  over pocket 3. The forecast is green. Served, it makes pocket 4 of the tart's layer sour from 5 to
  30 Mar. Left alone, that pocket is sour from 8 to 27 Mar. README.md says that the forecast tells if
  a dinner would turn the scraps below it sour, and gives no exception.
- **Serving passes a day, and nothing says so.** README.md says "Time passes only when you ask". Keep
  house with the roast, and serve 1 peelings at the stop on the night of 7 Mar. Time runs on by itself
  to the night of 8 Mar, and 150 g is thrown out on the way. It looks deliberate.
- **Enter in "Label it as" serves the dinner,** and so does Enter on the slider. Someone who only meant
  to finish the name spends a layer and a day, with no undo.
- **The advice may say to wait for a moment that doesn't come.** In at least 3 of the games played by
  it, the bin filled, and it said "Wait for a good moment, or accept a few stowaways" for over 160
  days running, with no three-star tray.
- **A pocket's list has no dates, so two dinners can look alike.** Serve the roast and wait a week.
  Pocket 4 in the layer of 27 Feb lists "Sunday roast 5 g" and "Sunday roast 1 g".
- **On a phone that's on its side, most of the bottom tray is out of sight.** At 844 by 390 px the
  picture is pinned, and taller than the window. Its lowest layer shows only after 1,000 px of
  scrolling, by when the tray's counts and Harvest are long gone.
