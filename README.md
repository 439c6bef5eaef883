# Evening Elevator Arpeggios

A web page where you make music by planning an evening in an apartment house. Each floor has a
pitch. Elevators chime where they stop, and lit windows hold the chord. Six o'clock to midnight
loops in one minute, beside a score that shows who caused each note. The page synthesizes all of
its sound.

It's written in Stet, whose pages are experimental, and has only been tried in Chromium.

    stet run --watch    # serves the page
    stet prove          # proves the claims
    stet test           # runs the tests, which need Node 22.15 and Chromium
    stet test --scripts # also tries the built page's sound, colors and storage
    stet release        # writes site/dist, to be served at the top of a site

## Using it

- Press **Play**, or Space while no control has the focus. Drag along the score to move the clock.
- Choose a **policy**. Sweep makes scales, Oldest call makes leaps, and Nearest call makes small
  steps. They differ only when a car has several calls, so crowds and fewer cars bring them out.
- Drag arrivals, visits and bedtimes in the **timetable**. Pick a name to edit that resident, to
  read where they are and when they're home, and to see their notes stand out.
- Below the timetable are **warnings** of plans that didn't work out. The first five show, and a
  button shows any more. While a resident is picked, only theirs are listed, all of them. A visit
  that has a warning is striped and has a warning sign, whether or not that warning is listed.
- Set a floor's **pitch** beside its window, or pick a tuning for every floor.
- Split the evening into **movements** to change policy, key or the number of cars.
- In the **score**, a dot is a chime, with the initial of whoever called the car. A band is a lit
  window, with a thread for each person who's keeping it lit, and it breaks where its pitch changes.
  The thin lines are the cars' routes. Rest the pointer on a note for its story, or open the list of
  every note.
- **Copy link** shares the evening, and **Save audio** makes a WAV file, which takes several seconds,
  or half a minute for the busiest house.

**Undo** goes back 200 steps, and lasts until a reload, or a change in another tab. Each drag is a
step of its own, as is a tap on a slider, the typing of a name, or a run of keys on one slider.

The browser saves each change. When you open another evening, the one that you were working on is
kept in the **Evenings** menu. If there's no room to keep it, the page asks first. "Keep mine" or
Escape leaves it open, and after "Open anyway" only Undo brings it back.

Each edit that can't be saved brings up a notice, even if the last was dismissed, and there's never
more than one. Deleting a kept evening in that tab saves the open one at once if it now fits, and
takes the notice away. Room that's made elsewhere is used at the next edit, or by the notice's "Try
again".

Tabs show each other's changes, except that one with an unsaved edit stays with its own evening. An
edit never wipes out an evening that another tab has saved and this one hasn't shown. That's first
kept under Evenings, unless it's an unchanged example. If there's no room to keep it, it stays the
saved evening, even after "Open anyway", and the edit isn't saved.

**Kept evenings** renames and deletes them, and neither changes the open evening or another entry.

- A name is trimmed and cut to 40 characters, where an accented letter or a flag counts as one. A
  blank one changes nothing. Links carry no name.
- An evening with no name goes by its number, which is one more than that of the last in the menu
  when it's kept, and never changes. An edit of a kept evening is kept as a new one.
- Deleting asks first. If that evening is open, it stays open, and is kept again when you open
  another. To be rid of it, open another first.

If the saved evening or the kept ones can't be read, a notice says so until it's dismissed. The page
then has Supper in C, or no kept evenings. When it next saves them, it copies the damaged text to
`house.unread` or `shelf.unread` in the browser's storage.

### By touch

- A touch that becomes a scroll leaves the plans, the clock, Undo and Redo as it found them. A tap or
  a sideways drag sets a slider.
- A drag follows only the finger that began it, until that lifts. Meanwhile other fingers do nothing
  on the ruler, the timetable's rows or the sliders.
- A drag that's interrupted, as by a phone call, is put back.

## Movements

An evening has one to eight movements, end to end from six to midnight, each at least 15 minutes
long. Each has its own policy, pitches, choice of ringing in passing, and one to three cars.
Residents and people per car belong to the whole evening.

- The **strip** above the score always shows every movement's start, policy, tuning and cars.
  Pressing one moves the clock to its start.
- The controls show and change the movement that the clock is in, and the policies' sketches preview
  it. A pitch list that's open stays with the movement where it was opened.
- **Split here** starts a movement at the clock's minute, with the settings of the one that it
  splits, or says which limit that would break. **Join to previous** gives the clock's movement's
  time to the one before, which keeps its own settings.
- Drag a later movement's number along the strip's ruler to move its start, which stops 15 minutes
  from its neighbors. Escape puts it back. The arrow keys move it by a minute, Page Up and Page Down
  by 15, and Home and End as far as it goes.
- A change of setting, a split, a join, a drag or a run of keys on one start is one step of Undo.
- Movements are saved, kept and shared with their evening. A save or a link from before there were
  movements opens as one, and one with a single number of cars gives that to every movement. One
  whose movements break the limits, as with no cars or more than three, is damaged.

### Their cars

- A movement with one car uses car 1, and one with two uses cars 1 and 2. Every car begins the
  evening in the lobby.
- People choose among the cars of the minute in which they call. Nobody changes cars because one has
  come in or been left out.
- A car that a movement leaves out takes no new calls, but **first finishes those that it has**, so
  that nobody is stranded. It serves its riders and still fetches those who had sent for it, under
  each minute's policy, and chimes as usual. So a solo that follows a busy movement may not begin as
  one.
- A car that's left out and has no calls is **parked**. It never moves or sounds, nobody sends for
  it, and it keeps its floor and heading until a movement uses it.
- The house always shows as many shafts as the evening's largest number of cars, even while looping.
  A parked car has a dashed outline and a P, and draws no route in the score.

### Where they meet

- A movement rules from its first minute. Cars keep their floor, heading and riders, and calls keep
  their age.
- A seat is kept only in a minute under Oldest call. A car that's already full when Oldest call
  takes over hears only its riders until its next stop. That's the only exception to serving the
  earliest caller first.
- Chimes and passing notes take the settings of the minute in which they sound, and die away
  unchanged.
- A window that stays lit at the same pitch stays one note. If its pitch changes, a new held note
  begins, whose cause is whoever is highest in the timetable of those home and awake there.

### Looping one

- While **Loop this movement** is on, Play repeats whichever movement the clock is in. So pressing
  another, or moving a start past the clock, loops that other movement.
- The score, the timetable and the time slider stretch that movement to their full width. The
  timetable shows only the plans within it, though a drag can carry one out of it.
- Looping isn't saved, shared or undone, and opening another evening in this tab turns it off. Save
  audio, the list of notes and the warnings still cover the whole evening.

## How the house works

- It has a lobby, eight floors with one apartment each, up to 24 residents, and one to three cars
  that hold one to six people.
- A minute is one beat. In it a car moves one floor, or stops, or rests if it has no calls.
- A resident joins a queue on their floor if that wouldn't overfill its car, and otherwise sends
  for the least busy car.
- Each car is a voice of its own. It hears only its own calls, and applies the policy to those, even
  if it rests while someone waits for another.
- A call's age counts from when the car was sent for, even once the caller is aboard. A full car
  hears only its riders. People get on oldest first, whichever way the car is going, until it's
  full.
- Oldest call makes the one exception. Nobody takes a car's last seat if that would leave someone
  waiting for it who called in an earlier minute than everyone aboard, the newcomer included.
  Whoever is turned away goes on waiting for the same car, and their call keeps its age.
- Everyone finishes a trip before they act on their next plan, even to a visit that's over. Someone
  who gets home after their bedtime is home and awake for one minute, and lights the window for it.
- Only an apartment's own residents light its window. A guest waits at a dark door.
- Lit windows with the same pitch make one louder note.
- If someone moves to a floor that they visit, they visit their old floor instead. Changes of floor
  in a row, in one open form, alter the visits as a single move would.
- At midnight the evening starts over, wherever people have got to.

### Ties

- **Between calls.** Under Sweep and Nearest call, of two calls that the policy likes as well, the
  older goes first. Under every policy, a tie between calls from the same minute goes to whoever is
  higher in the timetable, which is also the order in which such callers get on.
- **Between cars.** Of several cars whose queue someone could join, or of all the cars if there's no
  such queue, they take the one with the fewest people waiting for it or riding in it, and then the
  one with the lowest number. People who call in the same minute choose in the timetable's order.
  Someone who steps out of a car in the minute of a call still counts as its rider for callers above
  them in the timetable, and not for those below.

## Limits

- Nearest call can delay someone for hours with no warning.
- A very long unbroken name, which only a hand-made link or save can give, makes the page wider than
  a phone.
- Save audio ignores presses while it's working.
- Editing a large house can make the beat stumble.
- A window's sound may trail its picture by up to a quarter of a second.
- A browser that's killed may lose its last minute of changes.
- A reload loses an edit that couldn't be saved.
- One damaged kept evening hides them all.
- With storage quite full, deleting a very small evening from an old list can fail.
- With two tabs, a deleted open surprise may not be kept again.
- While there's no room to keep another tab's evening, each edit tries again. With storage full of
  kept evenings that takes about a third of a second, so a drag is jerky.
- A browser that can't say whether a pitch list is open (it lacks CSS's `:open`) keeps a focused one
  with its movement until it's left, changed or pressed again.
- A tab with an older page strips every kept evening, and the one that it saves. A page from before
  movements drops all but the first, and one from before each had its own cars gives them all the
  first one's number. Of two kept evenings that become alike, Rename and Delete take the first.
- If the browser suspends the sound, as for a phone call, the evening goes on. Of the beats that are
  missed, only the first still rings when the sound comes back.

## What's proved

For each minute, the page works out a *scene*, which is where every person and car is, and a *beat*,
which is what should sound. These rules are proved of the scenes, the beats and the score's notes,
for every house. The proofs don't cover playing or drawing those, or say that the code never panics.

Nor do they say how long anything takes. In a busy house someone may never get home, and a car that a
movement leaves out may chime for hours before it parks.

| Rule | What's proved | Where |
|-|-|-|
| Every resident is in exactly one place | Each has one place, and changes floors only by getting into one of the house's cars that has stopped at their floor, and out where it stops. | evening.stet, place.stet |
| Every minute belongs to exactly one movement | There are one to eight, from six to midnight, each at least 15 minutes long. Each minute is in just one, and the policy, pitches, ringing and cars in the rows below are that one's. | movement.stet |
| Edits of movements do what they say | A split starts a movement at its minute, and is refused, changing nothing, exactly when it would break a limit. A join removes just that movement. Moving a start changes nothing else, and stops short only at the 15-minute limit. New settings go to just that movement's minutes. | movement.stet |
| Splitting changes no note, and settings change nothing earlier | After a split, every minute has the same scene and beat. After a change to a movement's settings, so does every minute before its start. | sameness.stet |
| People call only their movement's cars | Whoever sends for a car picks one of that minute's, and keeps it until their trip is over. The house has as many shafts as the evening's largest number of cars, and nobody uses a car without a shaft. | evening.stet, scene.stet, house.stet |
| A parked car never moves or sounds, and nobody sends for it | Every car begins in the lobby. A car is parked exactly when its movement leaves it out and it has finished its calls, so that nobody was waiting for it or riding in it a minute earlier. While it's parked, it keeps its floor and heading, makes no sound, and has nobody waiting for it or shut inside it. | evening.stet, scene.stet, music.stet |
| No car exceeds its capacity | A car never has more riders than the house allows. | evening.stet, scene.stet |
| Each stop follows the policy | A car hears its riders and, unless it's full, everyone who's waiting for it. It stops only for a call that the policy puts first, and otherwise moves toward one. It never stops for someone who doesn't need it there, or rests with a rider inside. | evening.stet, dispatch.stet, scene.stet |
| Oldest call serves the first caller first | In a minute under Oldest call, a car never moves toward or stops for a call while someone who called that car in an earlier minute is still waiting for it or riding in it. The only exception is a car that was full when Oldest call took over, up to and including its next stop. | evening.stet, scene.stet |
| A stop serves its floor | When a car stops, every rider who's bound for that floor gets off. Those who called it there in an earlier minute get on until it's full, and never ahead of someone who has waited longer. Only Oldest call turns anyone away from a free seat. It keeps the last one for someone who called before both them and everyone aboard. | scene.stet |
| People keep to their plans | Everyone is out until their arrival. Someone on a trip finishes it, even if their plan has changed. From the minute after they step out, they're where their plan says, or they send for a car to go there. | evening.stet, place.stet, schedule.stet |
| People keep their bedtime | Nobody falls asleep early, and nobody wakes. From their bedtime on, someone is up at home only in the minute that they step out of a car, and is asleep in the next. | evening.stet |
| A window sounds only while somebody is home and awake | A beat's chord has one note for a floor, at its pitch, exactly when one of that floor's residents is home and awake. | music.stet |
| Elevators chime wherever they stop | A beat has one chime for each stop, with that floor's pitch and its caller, and none anywhere else. If the movement rings in passing, the same goes for each floor that a car reaches and leaves without stopping. Otherwise there are no passing notes. | music.stet |
| The score has just the notes that are played | It has every chime, passing note and held note of the beats, once each, in order of time, and no others. A held note lasts for just as long as its window is lit at that pitch. | score.stet, evening.stet |
| The score names who caused each note | The cause of a chime or a passing note is whoever's call the car was answering. A held note's cause is the highest in the timetable of those home and awake on its floor when it began. They came home in that minute, unless the floor's pitch changed then. | score.stet, music.stet |

The functions that find who else got on or off at a stop, and each resident's stays at home, are
proved too. That their answers reach the right note or thread is only tested.

That a schedule's times are in order, and that nobody visits their own floor, is checked at each
change, and when a save or a link is read. It's proved that moving one time leaves the others alone,
and stops short only at another plan or at an end of the evening.

For the list of kept evenings, it's proved that keeping one puts it in the list, that a deletion
removes at most one entry, and that a renaming changes at most one name. Every other entry keeps its
house, number and name (shelf.stet). The page deletes only after a yes to a question (app.stet).

It isn't proved that the entry is the one that you chose. If two have the same house, as a tab with
an older page can leave them, the first is renamed or deleted.

## What's only tested

- **That opening an evening never loses one's own without asking,** with storage full or not, and
  with other tabs open. test/full-storage.mjs fills a real browser's storage.
- **That an edit never wipes out another tab's evening, and that each one that isn't saved gets a
  notice.** Two tabs make drawn edits while storage fills and empties, and test/two-tabs.mjs tries a
  real browser's storage.
- **That a scroll or a stray finger changes nothing, and that each drag is its own step of Undo.**
  The touches are Chromium's emulated ones, and no test uses a real phone.
- **That the kept evenings are saved,** and that a deletion goes to the one that was asked about,
  where no two have the same house.
- **The saved sound.** The tests measure recordings for each car's chime, a passing note, each
  floor's window in both channels, windows that share a pitch, and clipping. A window takes a tenth
  of a second to fade, so they expect its silence one beat after it goes dark, or after midnight.
- **Keeping time.** The tests read which beats the speaker is sent, and for when, through Pause,
  jumps, edits, the loop and a clock that drifts.
- **That a loop plays just what the whole evening plays in those minutes.** It's proved that the
  minute after one in a movement is the next, or the first after the last (clock.stet). That the
  player sounds the whole evening's beat for each of those is tested.
- **That the score is the same** after a split, or before a movement that's changed, down to its
  stories. The proof of that stops at the scenes and beats.
- **That an evening with the same number of cars throughout sounds as it used to.** The tests compare
  checksums of 35 scores with those from before each movement had its own cars.
- **That movements and their cars are saved and shared,** that broken ones are refused, and that older
  saves, kept evenings, links and examples open as they did.
- **The live sound.** test/live-sound.mjs records the built page as it plays. A chime has to come as
  the doors open, and a window has to be silent a quarter of a second after it goes dark, and a beat
  after Pause. It also tries a new pitch, a loop and a phone call. The clock and the call are
  simulated, and no test uses a real sound card.
- Which of a minute's cars people choose, how a policy breaks a tie, and that people arrive.
  Where they don't, the timetable names each missed visit, and whoever isn't home at midnight.
- Each note's story in words, and that whoever a car stops for is among those who get on.
- What the house, the strip, the score, the timetable and the list of notes show, including parked
  cars, routes and breaks in bands, which visits are marked, and that the controls change the right
  movement.
- Editing, dragging, Undo, keys, saving, names and labels of kept evenings, notices of damage,
  links, and that the page doesn't panic.

## The code

It's all in site/src.

| Part | Files |
|-|-|
| What a person composes | house, movement, resident, schedule, pitch, floors, clock, examples, surprise, shelf |
| What follows from it | dispatch, place, scene, evening, music, score, mishaps, sameness |
| Sound | synth, speaker, recording, wav |
| State | composer, player, selection, hand |
| Geometry | layout, grip |
| Views | app, toolbar, organizer, sharing, transport, slider, stage, strip, ruler, building, staff, tuner, dispatcher, timetable, planner, whereabouts, note_list |

The page uses Stet's look, icons, data table, undo, menus, dialog, toasts, tooltips and shortcuts.
It leaves out these parts, which might seem to fit:

- extra/data_table for the timetable, whose rows are drawings that must line up with the score, and
  for the kept evenings, which are a plain list in the menu's order.
- widgets/range_slider, which has two thumbs, where a schedule has many that limit each other.
- extra/sortable, since a drag here changes a time and not an order.
- extra/zoomable and extra/panes, since the score's lines have to stay level with the floors.
- extra/panes' divider for a movement's start. It moves by whole pixels, and on a phone a minute is
  less than one. Starts can also be closer than a finger is wide, so the ruler picks the nearest.
- widgets/tabs for the strip, whose movements have no panels, and follow the clock.
- widgets/combobox, since a pitch is picked from a short, ordered list.
- The storage slot's own notice of a failed save, which doesn't come back once it's dismissed.
