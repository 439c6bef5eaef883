# Evening Elevator Arpeggios

This is a web page where you make music by planning an evening in an apartment house. Each floor has
a pitch. Elevators chime where they stop, and lit windows hold the chord. Six o'clock to midnight
loops in one minute, beside a score that shows who caused each note. The page synthesizes all of its
sound. It's written in Stet, whose pages are experimental, and has only been tried in Chromium.

## Running it

    stet run --watch    # serves the page at http://127.0.0.1:8080
    stet prove          # proves the claims
    stet test           # runs the tests, which need Node 22.15 and Chromium
    stet test --scripts # also tries the built page's sound, colors, storage and mouse
    stet release        # writes site/dist, to be served at the top of a site

## A first evening

1. Under **Evenings**, choose **Empty house**.
2. Press **Move someone in**. That's Ada. Set **Lives on** to Floor 5.
3. Press **Move someone in** again. That's Bruno, who lives on floor 1.
4. Press **Add a visit**, and set **Visit 1 is to** to Floor 5.
5. Press **Play** to hear it, and **Show the list** to read these notes.

| Time | Pitch | Sound | What happened |
|-|-|-|-|
| 6:06 | F3 | chime | Ada catches car 1 in the lobby |
| 6:12 | C5 | chime | Ada rides car 1 home to floor 5 |
| 6:12 | F3 | chime | Bruno catches car 2 in the lobby |
| 6:12 to 11:50 | C5 | window | Ada lights the window on floor 5 |
| 6:14 | C4 | chime | Bruno rides car 2 home to floor 1 |
| 6:14 to 8:36 | C4 | window | Bruno lights the window on floor 1 |
| 8:41 | C4 | chime | Bruno catches car 1 on floor 1 |
| 8:46 | C5 | chime | Bruno rides car 1 to visit floor 5 |
| 9:22 | C5 | chime | Bruno catches car 1 on floor 5 |
| 9:27 | C4 | chime | Bruno rides car 1 home to floor 1 |
| 9:27 to 11:46 | C4 | window | Bruno lights the window on floor 1 |

From there, drag arrivals, visits and bedtimes in the **timetable**. Set a floor's **pitch** beside
its window, or pick a tuning for every floor. Split the evening into **movements** to change policy,
key or the number of cars partway through. Try each **policy**: Sweep makes scales, Oldest call
makes leaps, and Nearest call makes small steps. They differ only when a car has several calls, so
crowds and fewer cars bring them out.

## What's proved

For each minute, the page works out a *scene*, which is where every person and car is, and a *beat*,
which is what should sound. The following are proved of the scenes, the beats and the score's notes,
for every house.

- **Every resident is in exactly one place, and no car exceeds its capacity.** People change floors
  only by getting into a car that has stopped at their floor, and out where it stops.
- **Each stop follows the policy.** A car stops only for a call that it hears and that the policy
  puts first, and otherwise moves toward one. It never stops for someone who doesn't need it there,
  or rests with a rider inside.
- **A stop serves its floor.** Every rider who's bound for it gets off. Those who called the car
  there in an earlier minute get on, never ahead of someone who has waited longer, until it's full
  or Oldest call keeps the last seat.
- **Oldest call serves the first caller first.** A car never moves toward or stops for a call while
  someone who called it in an earlier minute is still waiting for it or riding in it. The one
  exception is under [Cars](#cars).
- **People call only their movement's cars,** and keep to one until their trip is over. Each of
  those cars has a shaft. Cars begin in the lobby, and park just as [Cars](#cars) says.
- **People keep to their plans and their bedtime.** They're out until they arrive, and finish any
  trip. From the next minute, they're where their plan says or they send for a car. Nobody falls
  asleep early or wakes, and after bedtime they're up at home only in the minute that they get
  there.
- **A window sounds exactly while one of its residents is home and awake,** at its floor's pitch.
- **Elevators chime once for each stop, and nowhere else,** with that floor's pitch and the caller.
  They ring the floors that they go by in the same way, exactly when the movement rings in passing.
- **The score has just the notes that are played,** once each, in order of time, and each with its
  cause. A held note lasts for just as long as its window is lit at that pitch.
- **Every minute belongs to exactly one movement,** whose settings rule it, and the movements keep
  their limits. A split starts a movement at its minute, and is refused, changing nothing, exactly
  when it would break one. A join removes just that movement, and new settings go to just one
  movement's minutes. Moving a start changes nothing else, and stops short only at the limit.
- **Splitting changes no scene or beat,** and new settings change none before their movement.

Three smaller things are proved too. Moving one of a resident's times leaves the others alone, and
stops short only at another plan or an end of the evening. Keeping an evening puts it in the list, a
deletion removes at most one entry and is asked about first, a renaming changes at most one name,
and every other entry keeps its house, number and name. Two helpers find just those who shared a
stop, and just the minutes when a resident is home and awake. That those reach the right note or
thread is only tested.

That a schedule's times are in order, and that nobody visits their own floor, is checked at each
change, and when a save or a link is read.

The proofs don't say how long anything takes, so in a busy house someone may never get home. Nor do
they cover playing or drawing, or say that the code never panics.

## What's only tested

- **The sound** is measured in saved recordings, for every car and window, passing notes, shared
  pitches and clipping. A window takes a tenth of a second to fade, so it has to be silent a beat
  after it goes dark. test/live-sound.mjs also records the built page through a pause, a new pitch,
  a loop and a phone call. Its clock and the call are simulated, and no test uses a real sound card.
- **Keeping time** is tested by reading which beats the speaker is sent, and for when, through
  Pause, jumps, edits and a clock that drifts. So is that a loop plays what the whole evening does
  in those minutes, though the order of a loop's minutes is proved.
- **Saving, other tabs, kept evenings and links** are tested with storage that fills and empties,
  and two scripts try a real browser's. That includes that a renaming or a deletion goes to the
  evening that you chose, and that older saves, links and examples open as they did.
- **Undo, dragging and touch** are tested through the page. The touches are Chromium's emulated
  ones, and no test uses a real phone.
- **The rest of the music** is tested, too. That's which car people choose, how ties are broken,
  that people arrive, that whoever a car stops for gets on or off, each note's story, and that a
  split or a later change leaves the score itself the same. Checksums of 35 scores show that older
  evenings sound as they used to.
- **What the page shows** is read back by tests, as are its warnings, its threads and the example
  above. They also try each control and key, and use the page at random to look for panics.

## The rules

### People

- The house has a lobby, eight floors with one apartment each, and up to 24 residents.
- A minute is one beat. At midnight the evening starts over, wherever people have got to.
- Everyone finishes a trip before they act on their next plan, even to a visit that's over. Someone
  who gets home after their bedtime is home and awake for one minute, and lights the window for it.
- Only an apartment's own residents light its window. A guest waits at a dark door.
- If someone moves to a floor that they visit, they visit their old floor instead. Changes of floor
  in a row, in one open form, alter the visits as a single move would.

### Cars

Each movement has one to three cars, counted from car 1. They hold one to six people, and all begin
the evening in the lobby. In a minute, a car moves one floor, or stops, or rests if it has no calls.

**Choosing a car.** People choose among the cars of the minute in which they call, in the
timetable's order, and never change cars. They join a queue on their floor if that wouldn't overfill
its car. Of several such cars, or of all if there's none, they take the one with the fewest people
waiting or riding, and then the lowest number. Someone who steps out in that minute still counts as
a rider for callers above them in the timetable, and not for those below.

**Answering calls.** Each car is a voice of its own. It applies the policy to its own calls alone,
even if it rests while someone waits for another, and a full car hears only its riders. A call's age
counts from when the car was sent for, even once the caller is aboard. Of two calls that a policy
likes as well, the older goes first, and then whoever is higher in the timetable.

**Getting on.** People get on oldest call first, with ties in the timetable's order, whichever way
the car is going, until it's full. But in a minute under Oldest call, nobody takes the last seat if
that would leave someone waiting who called in an earlier minute than everyone aboard, the newcomer
included. Whoever is turned away goes on waiting for the same car, and their call keeps its age. A
car that's already full when Oldest call takes over hears only its riders up to and including its
next stop, and that's the only exception to serving the earliest caller first.

**Parking.** A car that a movement leaves out takes no new calls, but first finishes those that it
has, so that nobody is stranded. It serves its riders and fetches its callers under each minute's
policy, and chimes as usual, which may go on for hours into a solo. Once nobody was waiting for it
or riding in it a minute earlier, it's parked. It then never moves or sounds, nobody sends for it,
and it keeps its floor and heading until a movement uses it.

### Movements

An evening has one to eight movements, end to end from six to midnight, each at least 15 minutes
long. Each has its own policy, pitches, number of cars and choice of ringing in passing. Residents
and people per car belong to the whole evening.

- A movement rules from its first minute. Cars keep their floor, heading and riders, and calls keep
  their age.
- The **strip** above the score always shows every movement's start, policy, tuning and cars.
  Pressing one moves the clock to its start.
- The controls show and change the movement that the clock is in, and the policies' sketches preview
  it. A pitch list that's open stays with the movement where it was opened.
- **Split here** starts a movement at the clock's minute, with the settings of the one that it
  splits, or says which limit that would break. **Join to previous** gives the clock's movement's
  time to the one before, which keeps its own settings.
- Dragging a later movement's number along the strip's ruler moves its start, which stops 15 minutes
  from its neighbors. The arrow keys move it by a minute, Page Up and Page Down by 15, and Home and
  End as far as it goes.
- While **Loop this movement** is on, Play repeats whichever movement the clock is in, so pressing
  another, or moving a start past the clock, loops that one. The score, the timetable and the time
  slider stretch it to their full width, and the timetable shows only the plans within it, though a
  drag can carry one out. Save audio, the list of notes and the warnings still cover the whole
  evening. Looping isn't saved, shared or undone, and opening another evening in this tab ends it.

### What you hear and see

- **Play** starts the music, as does Space while no control has the focus. Dragging along the score
  moves the clock.
- Chimes and passing notes take the settings of the minute in which they sound, and die away
  unchanged. Their cause is whoever's call the car was answering.
- A window that stays lit at one pitch is one held note, even across movements, and a new pitch
  begins another. Its cause is the highest in the timetable of those home and awake there when it
  begins. Lit windows with the same pitch make one louder note.
- In the **score**, a dot is a chime, with its cause's initial. A band is a lit window, with a
  thread for each person who's keeping it lit, and it breaks where its pitch changes. The thin lines
  are the cars' routes. Rest the pointer on a note for its story, or open the list of every note.
- The house always shows as many shafts as the evening's largest number of cars, even while looping.
  A parked car has a dashed outline and a P, and draws no route.
- Picking a name in the timetable opens that resident's form, which says where they are and when
  they're home, and makes their notes stand out.
- **Warnings** below the timetable name each missed visit, each long wait at a door, and whoever
  isn't home at midnight. The first five show, and a button shows any more. While a resident is
  picked, only theirs are listed, all of them. A visit that has a warning is striped and has a
  warning sign, whether or not that warning is listed.
- **Save audio** makes a WAV file, which takes several seconds, or half a minute for the busiest
  house.

### Undo and dragging

- **Undo** goes back 200 steps, and lasts until a reload, or until this tab shows another's change.
  A change of setting, a split, a join, a drag, a tap on a slider, the typing of a name, and a run
  of keys on one slider or start are each one step.
- A drag that's interrupted, as by a phone call, is put back. Escape does the same on the ruler and
  in the timetable's rows.
- A touch that becomes a scroll leaves the plans, the clock, Undo and Redo as it found them. A tap
  or a sideways drag sets a slider.
- A drag follows only the finger that began it, until that lifts. Meanwhile other fingers do nothing
  on the ruler, the timetable's rows or the sliders.

### Saving and sharing

**The open evening** is saved in the browser at each change. Each edit that can't be saved brings up
a notice, even if the last was dismissed, and there's never more than one. Deleting a kept evening
in that tab saves the open one at once if it now fits, and takes the notice away. Room that's made
elsewhere is used at the next edit, or by the notice's "Try again". Tabs show each other's changes,
except that one with an unsaved edit stays with its own evening.

**Your work is kept before it's replaced.** Unless it's an unchanged example, it goes into the
**Evenings** menu in these two cases.

- You open another evening after working on this one. If there's no room to keep yours, the page
  asks first. "Keep mine" or Escape leaves it open, and after "Open anyway" only Undo brings it back.
- An edit would wipe out an evening that another tab has saved and this one hasn't shown. If there's
  no room to keep that, it stays the saved one, even after "Open anyway", and the edit isn't saved.

**Kept evenings** renames and deletes them, and neither changes the open evening or another entry.

- A name is trimmed and cut to 40 characters, where an accented letter or a flag counts as one. A
  blank one changes nothing.
- An evening with no name goes by its number, which is one more than that of the last in the menu
  when it's kept, and never changes. An edit of a kept evening is kept as a new one.
- Deleting asks first. If that evening is open, it stays open, and is kept again when you open
  another. To be rid of it, open another first.

**Copy link** shares the evening, without its name. Movements are saved, kept and shared with their
evening. A save or a link from before there were movements opens as one, and one with a single
number of cars gives that to every movement. One whose movements break the limits is damaged.

If the saved evening or the kept ones can't be read, a notice says so until it's dismissed. The page
then has Supper in C, or no kept evenings. When it next saves them, it copies the damaged text to
`house.unread` or `shelf.unread` in the browser's storage.

## Limits

- Nearest call can delay someone for hours with no warning.
- Save audio ignores presses while it's working.
- Editing a large house can make the beat stumble.
- A window's sound may trail its picture by up to a quarter of a second.
- If the browser suspends the sound, as for a phone call, the evening goes on. Of the beats that are
  missed, only the first still rings when the sound comes back.
- A very long unbroken name, which only a hand-made link or save can give, makes the page wider than
  a phone.
- A browser that can't say whether a pitch list is open (it lacks CSS's `:open`) keeps a focused one
  with its movement until it's left, changed or pressed again.
- A reload loses an edit that couldn't be saved, and a browser that's killed may lose its last
  minute of changes.
- One damaged kept evening hides them all.
- With storage quite full, deleting a very small evening from an old list can fail.
- With two tabs, a deleted open surprise may not be kept again.
- While there's no room to keep another tab's evening, each edit tries again. With storage full of
  kept evenings that takes about a third of a second, so a drag is jerky.
- A tab with an older page strips every kept evening, and the one that it saves. A page from before
  movements drops all but the first, and one from before each had its own cars gives them all the
  first one's number. Of two kept evenings that become alike, Rename and Delete take the first.

## The code

It's all in site/src. To see what happens in a minute, read `Scene.next` in scene.stet. To follow an
edit, read `change` in composer.stet.

| Part | Files |
|-|-|
| What a person composes | house, movement, resident, schedule, pitch, floors, clock, examples, surprise |
| What follows from it | dispatch, place, scene, evening, music, score, mishaps |
| What's only for the proofs | scene_rules, scene_proofs, sameness |
| Sound | synth, speaker, recording, wav |
| The open evening | composer (edits), history (Undo), saving (storage and other tabs), opening |
| The kept evenings | shelf (the list's rules), keeper (its storage) |
| The clock, and who's picked | player, selection |
| Pointers | hand (which one holds something), grip (what it holds), dragging (moving that) |
| Geometry | layout |
| Views | app, toolbar, organizer, sharing, transport, slider, stage, strip, ruler, building, staff, tuner, dispatcher, timetable, planner, whereabouts, note_list |

The claims about a whole evening are in evening.stet, and the others are on the functions that
they're about. The tests of x.stet are in x.tests, and those of several tabs are in tabs.tests.
Their helpers are in samples.tests (houses), pages.tests (the page), lanes.tests (drags) and
edits.tests. The scripts in test/ try the built page.

The page uses Stet's look, icons, data table, undo, menus, dialog, toasts, tooltips and shortcuts.
It leaves out these parts, which might seem to fit:

- extra/data_table for the timetable, whose rows are drawings that must line up with the score, and
  for the kept evenings, which are a plain list in the menu's order.
- widgets/range_slider, which has two thumbs, where a schedule has many that limit each other.
- extra/sortable, since a drag here changes a time and not an order.
- extra/zoomable and extra/panes, since the score's lines have to stay level with the floors.
- extra/panes' divider for a movement's start. It moves by whole pixels, and on a phone a minute is
  less than one. Starts can also be closer than a finger is wide, so the ruler picks the nearest.
- widgets/tabs for the strip, whose movements have no panels, and follow the clock.
- widgets/combobox, since a pitch is picked from a short, ordered list.
- The storage slot's own notice of a failed save, which doesn't come back once it's dismissed.
