# Reviews

## 2027-01-08, at 27b0ec6

Tried on the built site in Chromium, with real tabs and storage:

- **The finder:** the ticket's cases, names in several scripts, and removing a world in another tab while a row was chosen.
- **The logbook:** unsaved words against another tab's naming, removing and Undo; a frozen tab, and one brought back by
  Back; odd seeds and names through links and copies; damaged files; 10,000 worlds; a full browser; a refused read.
- **The proved rules:** counts down five paths to a sector, 30 rumors chased to their cards, and wishes and courses at the
  core, the rim and where the stars are thin. None broke, and no search took as long as two seconds.
- Wish links, reloading in mid-flight, scrolling long lists at a phone's width, and 900 random steps.

### Bugs

**1. If the browser refuses to read the logbook, the page shows it as empty, and naming a world destroys its entry.**

- *Input:* at `?galaxy=quiet&at=nede-lexe-73-f`, save the name Haven with the note "precious", and save a wish as Home.
  Open that link again while storage fails for a moment. I caused the failure, and didn't see Chromium fail by itself,
  by running this before the page's scripts:

  ```js
  const real = IDBDatabase.prototype.transaction;
  IDBDatabase.prototype.transaction = function (...args) {
    if (performance.now() < 1000) throw new DOMException("failed", "UnknownError");
    return real.apply(this, args);
  };
  ```

  Wait 30 seconds and look at the logbook. Then name the world Second, and save a different wish as Home.
- *Right:* the page says that it couldn't read the logbook, as the finder does in that state, and replaces nothing
  without asking. README.md says that the form asks before it saves over another tab's words, and that a taken title
  asks first.
- *Seen:* the logbook says "0 worlds named", with no warning, and the card offers an empty form. Both saves go through
  unasked. A fresh tab's copy of the logbook has only Second, with no note and a new date, and the first Home is gone too.

**2. The Name field cuts short a name of under 40 characters if it has emoji.** This one is minor.

- *Input:* on that card, type `🌊 The Great Blue Harbor of Tomorrow 🌊🌊🌊`, which is 39 characters, and save.
- *Right:* the whole name is saved, since README.md allows 1 to 40 characters. A wish's title and a restore both accept it.
- *Seen:* the last two waves are dropped, and 37 characters are saved. A name that's all waves stops at 20. If the
  39-character name is restored from a file, and Edit deletes one wave, Save is refused with "you are currently using
  41 characters".

### For the owner to decide

- **An address outranks a name.** Name Nede Lexe 73 b "Nova Roma 2", and type that in the finder. It lists just that
  world, but Look there opens a far white star, whose card is also headed Nova Roma 2, and doesn't say why. README.md
  gives this rule, but the ticket says that a name leads only to a world that bears it.
- **With ten worlds all named Rock,** the finder asks you to choose and lists eight. No typing of the name reaches the other two.
- **The finder denies some names that look just like what's typed:** "New Eden" for a name with two spaces in the middle,
  and Korean typed in decomposed form.
- **Unsaved words don't last for ever.** Stet erases those that nobody has opened for six months, which README.md doesn't
  say. With the clock moved on 40 days they were there, and at 400 they were gone.
- **In a full browser,** Save says "In your logbook" and erases the unsaved words, so after a reload the name is nowhere.
  A notice does say that it couldn't be saved, and the browser asks before reloading.
- **If two tabs save in the same instant,** one's words are lost without asking. README.md says so of a wish's title, and
  it's true of a world's name too. It took a script to press both in time.

## 2027-01-08, a second review, at d41f766

The code hasn't changed since the first, so its findings stand. Tried on the release build in Chromium, where it didn't look:

- **The ship:** two windows flying in different galaxies, and Back to another galaxy while a new voyage is being confirmed.
- **The map:** pinching and the keyboard from the galaxy to a planet, zooming into empty space, windows from 2 to 5,120
  pixels wide, phones on their sides, and a close-up reached by different ways.
- **Saved work:** a ship and an entry saved by 28bc907, the first version that saved any; a restore over unsaved words;
  renaming, removing and Undo of a restored entry; odd moments and a note of two lines in a file; double clicks on Save
  and Remove; 15 awkward wish titles and 21 awkward bounds.
- **The browser:** site data blocked or cleared, no workers, a site in a subfolder, and Arabic and Turkish settings on
  both sides of the date line.
- Outside the browser, the light, heat and size of 396,543 planets against what their cards say of each kind, and the
  first star and rumors of 300 seeds.

### Bugs

**1. Flying in one galaxy can call off a flight in another, and strand that ship part of the way.**

- *Input:* in a fresh browser, open `?galaxy=quiet&at=nede-leqe-5` and `?galaxy=amber&at=remo-dimi-5` in two windows that
  are both in view, without reduced motion. Press Fly here in the first, and a second or two later in the second.
- *Right:* both ships arrive, after 19 and 22 jumps. README.md says that each seed has its own ship, and calls it proved
  that "neither a jump nor a new voyage touches another seed's ship".
- *Seen:* in 3 of 12 tries, quiet's window said "The flight is off, because another tab has moved the ship", though no
  other tab was in quiet. Its ship was left at Nede Leve 202 after 4 jumps, or at Nede Lese 130 after 12. With the
  presses under a second apart, flying there and back, one ship or the other was stopped in 6 of 14 tries. No fault was
  injected, and the presses weren't timed to meet. Flown one after the other, both arrived in 4 of 4. The logbook isn't
  involved, and Fly here takes the ship on.

**2. A planet that's opened by its link, or reloaded, stays blurred.** This one is minor, but it's what everyone who
opens a shared link sees.

- *Input:* open `?galaxy=quiet&at=nede-lexe-73-f` in a window of 1440 by 900, and wait 30 seconds. Then press System,
  and choose Nede Lexe 73 f. Then reload.
- *Right:* the same sharp close-up all three times, since it's the same world in the same window.
- *Seen:* from the link and after the reload, the globe is painted 128 pixels high and stretched to over 500, so its
  coasts and clouds are smeared. Chosen from its system, it's painted 630 pixels high.

### For the owner to decide

- **Zooming out from a planet closes the desk's page.** At a planet, open Rumors, and zoom out to see their circles. At
  the fourth press of Zoom out the desk turns to Telescope, so there are none. The wheel does the same to Wishes, and a
  half-typed title is lost.
- **Back can replace a wish that you've edited.** Open `?galaxy=quiet&wish=rings:yes`, chase an offer, add conditions on
  the Wishes page, and press Back. The form has the link's wish again, and yours is gone.
- **With site data blocked, worlds can be named but not taken away.** A notice says that changes couldn't be saved. The
  logbook lists the world and advises saving a copy, but Save a copy is disabled, with no reason given.
- **A right click on the galaxy zooms in,** as a left click does.
- **On a small phone on its side** (568 by 320), the Logbook tab is out of sight until the row of tabs is scrolled.
