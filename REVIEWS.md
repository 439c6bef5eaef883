# Reviews

## 2027-01-08, of 4e86fcf

I drove the built page in Chromium, by mouse, keys and emulated touch. I saw four bugs, and no panic.

### What I tried

- 200 generated houses against a separate model of the rules. Chimes, passing notes, held notes and
  parked cars all agreed, once the model copied bug 1.
- About 950 random presses, drags and keys, also while playing and looping, and then Undo back to
  the start.
- Damaged and extreme links, odd names, damaged kept evenings, two tabs, a frozen tab, a page brought
  back by Back, a tab that runs the page from before each movement had its own cars, a pitch list
  left open across a movement's start, and filters on the list of notes.
- Pictures of 24 residents and eight movements, at desktop and phone widths. Save audio of a busy
  house of that size took 22 seconds, and didn't clip.
- Not tried: a real phone, another browser, the live sound, or full storage.

### Bugs

**1. Someone who has just stepped out of a car still counts as riding in it, but only to callers
above them in the timetable.**

- Input: two cars for four, and Sweep. Ada lives on 2 and arrives at 6:10. Bruno, below her in the
  timetable, lives on 8 and arrives at 6:00. He steps out of car 1 at 6:10.
- Right: README.md says that she takes the car with the fewest people waiting or riding, and then
  the lowest number. At 6:10 the page shows Bruno "home and awake", so both are empty, and that's
  car 1. If he's meant to count for that minute, it's car 2. Either way the timetable's order
  shouldn't matter, since she's the only caller.
- Seen: she takes car 2, with chimes at 6:11 and 6:14. With Bruno listed first, she takes car 1, with
  chimes at 6:19 and 6:22.
- It's common. Supper in C, Rooftop party and over half of the generated houses differ from each of
  those two readings. So a fix would change saved tunes, which TICKET.md says must sound as they do
  today. The owner may prefer to make it a written rule.

**2. Rename and Delete can go to the wrong kept evening.** This needs a tab with the older page.

- Input: leave a tab open on the page of cb2f056. In today's page, split Supper in C at 8:00. Keep it
  once with one car from 8:00, named "Solo", and once with three, named "Trio". In the old tab,
  change People per car and press Surprise me. That makes the two kept houses alike, as README.md's
  limits warn. Back in today's page, rename "Trio" to "Finale". Then delete "Trio", and say yes to
  "Delete “Trio”?".
- Right: only "Trio" changes. README.md says that neither action changes another entry.
- Seen: "Solo" becomes "Finale". Then "Finale" is deleted, and "Trio" stays. Only a name is lost,
  since the houses are alike by then, but it can't be undone.

**3. On a phone, one Undo takes back both a drag and the name that was typed before it.**

- Input: pick Ada, tap Name, and type "Adaline". Next, drag her arrival in the timetable with a
  finger, from 7:00 to 8:15. Press Undo once.
- Right: Adaline arrives at 7:00. They're two edits, and a drag is one step of Undo.
- Seen: she's Ada again as well.

**4. A second finger throws what's being dragged across the evening.**

- Input: on a phone, hold a movement's 7:00 start. Touch the far end of the ruler with another
  finger, and move that one by three pixels.
- Right: the start follows the finger that holds it, and so stays at 7:00.
- Seen: it jumps to 11:22, and is saved. Likewise in the timetable, with a finger on a 7:00 arrival
  and then one on the 11:00 bedtime, a small move of the first sends the bedtime to 7:31.

### For the owner to decide

- **A car that's left out can play on for hours.** This is README.md's open question. Take 24
  residents on floors 7 and 8 who arrive at 6:14, three cars for one, and one car from 6:15. Cars 2
  and 3 chime 32 times in that solo, until 8:23. Even an empty car in the lobby plays, if it was
  called in the minute before.
- **An old tab strips the cars from every kept evening,** and not just from the one that it keeps.
  In bug 2, both lost their later movement's number, with no notice and no copy.
- **One damaged kept evening hides them all.** The next one that's kept replaces the list. The good
  ones are then only in `shelf.unread`, which the page can't open.
- **Undo goes back only 200 steps,** though README.md says that it lasts until a reload. Each arrow
  key in a pitch list is a step. After "Open anyway", Undo has the only copy of an evening.
- **Two moves in a row count as one.** Ada lives on 3, and visits 5 and then 7. Move her to 5, and
  she visits 3 and 7. Move her on to 7, and she visits 5 and 3, where README.md's rule gives 3 and 5.
  It gives those if her form is closed in between. The code does this on purpose, for the arrow keys.
- **Nearest call can keep someone from home all evening, with no warning.** With one car, and eight
  residents who keep visiting between floors 1 and 2, Ada arrives at 6:20 and reaches floor 8 at
  11:59. Her bedtime was 7:00.

## 2027-01-08, of a4233c2

A second look at the same code, in Chromium, where the review above didn't go. I saw four more bugs,
numbered on from its four. Bug 6 is the one that people are most likely to meet.

### What I tried

- The live sound, on a real-time audio clock. Supper in C kept exact time through midnight, a drag
  and 70 seconds in a hidden tab, and was silent after Pause. Nothing clipped, live or saved, with
  24 residents, three cars and every floor at one pitch.
- Storage that's full, blocked, or full with a damaged save, against edits, links, Rename, "Keep
  mine", "Open anyway" and a second tab. I filled it with a key of my own. The page alone would need
  well over 2,000 kept evenings of 24 residents with no visits.
- Double clicks and taps. None answered "Delete it", even where that appears under the pointer.
- Space and Ctrl+Z in fields, menus and dialogs, a resident's form through Undo, sliders pushed past
  their limits, and scrolling by touch from the sliders, the timetable, the ruler and the score.
- Widths of 320, 720 and 910 pixels, high contrast, and a menu of 60 kept evenings.
- Not tried: a real phone (touch was emulated), another browser, or a real sound card.

### Bugs

**5. A tab that once failed to save wipes out an evening that another tab has saved since.**

- Input: with storage full, press "Move someone in" in tab A, which says that it couldn't save. In
  tab B, delete two kept evenings to make room. There, open Night owls, split it, choose three cars
  and move someone in, all of which is saved. Go back to A, and change People per car.
- Right: B's evening is kept, or the page asks first. It was saved, there's room for it, and it's
  the only copy. README.md's limits give up only the edit that couldn't be saved.
- Seen: both tabs have A's evening, with no notice in either. B's isn't under Evenings or anywhere
  in storage, and B's Undo is disabled. It came back only when I opened another evening in A,
  without reloading.

**6. On a phone, scrolling past a resident's form changes their plans.**

- Input: in Supper in C, 390 pixels wide, pick Ada. Swipe straight up to scroll, with the finger
  landing on the middle of "Goes to bed".
- Right: the page scrolls, and her bedtime stays at 11:40. A swipe that starts on an arrival, a visit
  or a movement's start changes nothing.
- Seen: the page scrolls, and her bedtime becomes 9:51 and is saved. "Comes home" does the same. The
  form has two sliders in each of several rows, so they're easy to land on.

**7. Once the notice of full storage is dismissed, later edits are lost without a word.**

- Input: with storage full and only Ada in the house, move someone in, and dismiss the notice. Move
  someone else in, and split the evening. Then delete a kept evening to make room, and reload.
- Right: README.md says "While storage is full, the page says that an edit couldn't be saved", so
  the later edits get a notice too. And once there's room, either they're saved or the page says
  that they still aren't.
- Seen: no notice after the first. The reload brings back Ada alone, though storage has room by
  then. Making room saves nothing if the notice is left up either, but then it does stay up.

**8. Delete can promise that the open evening will be kept again, and then it isn't.**

- Input: press Surprise me in tab A. Open tab B, press Surprise me there, and then open the first
  surprise from Evenings. In A, delete that kept evening. The question says "It stays open, and is
  kept again if you open another." Say yes, and press Surprise me in A.
- Right: it's under Evenings again, as the question and README.md both say.
- Seen: there are no kept evenings.

### For the owner to decide

- **A second Save audio is dropped while the first is at work.** Press it in Supper in C, open Empty
  house, and press it again. The button looks busy, and one file comes, which isn't the open
  evening. A busy house took 19 seconds, which is time enough to edit and ask again.
- **The beat stumbles while a large house is edited.** With 24 residents of eight visits each,
  dragging a bedtime during play put 22 of 46 gaps between beats out of time. They ran from 34 to
  328 ms, where a beat is 167. With the processor slowed fourfold, as on a cheap phone, one gap in
  ten was out in Supper in C with no editing. The tempo held overall.
