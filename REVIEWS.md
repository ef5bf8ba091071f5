# Reviews

## 2027-01-09, at 1795f65

Two small bugs, both in the words. I found no lost data, no panic and no broken proved rule.

A save below is the text under the key "family" in the browser's storage.

### Bugs, worst first

1. **A caption says that everyone looked, and then that nobody did.**
   - Input: the Marlowes in 1964. Have Walt wash up, serve dinner, and follow Alfie in the album.
   - Right answer: a caption that can be true. No grown-up noticed Alfie's turn, so it can't say that
     he got everyone to look. README.md has every passage of a caption be true.
   - What it did: "Alfie, the family's dreamer, got everyone to look at the snow. Nobody looked up."
     The narration says the same. Other families have "brought potatoes that silenced the room. Nobody
     looked up." and "made two grown-ups shake hands. Nobody looked up." (With the plans left alone,
     those are Lena's in 1969 at seed 20, and Kofi's in 1964 at seed 4.)

2. **The ending says that a child still has time, after their last chance has gone.**
   - Input: the save `{"seed": 47, "plans": [{}, …]}`, with 35 empty plans. Cal's card for 1999 says
     "Age 17, with one last chance". Serve dinner, where he wins no role, and go on to the ending.
   - Right answer: "Of the 9 children who were raised at this table, 7 grew into a role.", and no more.
     Only a child of up to 17 can win a role, and Cal would be 18 at any next dinner.
   - What it did: it adds "Another still has time.", and lists "Cal, who's still finding a place". Of
     600 families whose plans were left alone, 23 end with such a 17-year-old.

### For the owner to decide

- **Should the child with more tokens win, when two earn a role in the same course?** Today it's the
  one who sits further left, and nothing tells the player why. With seed 111 and 27 empty plans, Cleo
  and Edie both have 15 of 18 as the artist in 1991. Edie reaches 20 and Cleo 19, and Cleo is crowned.
  A test has the first to earn it keep it, so this looks deliberate.
- **Should a child who took no turn steal a sibling's story?** With seed 27, in the second dinner of
  sample.tests' `played_busily`, June stirs the custard and so misses her only turn, as the rebel. Kofi's
  story as the rebel still wins nothing, and the ledger says "Upstaged by June". His card does warn of it.
- **Should a parent who was in the kitchen hear of a crowning?** Give Gus the piano for four dinners,
  and have Mabel wash up in 1967. Her caption for that year doesn't mention him. The ticket gives every
  parent the sentences, and README.md puts the brief's rule about being present first.
- **Should a card promise lessons that can't all be had?** Leave the Marlowes alone until 1969, make Walt
  Hugo's mentor, and give Hugo the quiz. His card says "Lesson 1 of 5", but he's 15, with three dinners
  left.
- **Should the family tree give away next year's news?** Leave the Marlowes alone, serve the dinner of
  1967, and open Family while it plays. Alfie, who's at the table, is already "1892–1968".

### What I tried

- **The ticket:** the main caption of each of its six cases, and the pupil's bar, in Chromium.
- **Whole games:** the captions of 70, searched for odd ones, and over 2,000 more, searched for a role
  that was earned and not won, and for a turn that was stolen by someone who took none.
- **The proved rules, in the page itself:** the ledger and the crowns of 72 dinners with mentors, for
  three tokens an adult and one holder a role. Every caption of four games was the same in Chromium as
  in a test.
- **Doing things twice, and changing them:** double clicks, a held Enter, taking a dinner back, and the
  arrow keys over jobs and mentors that are taken.
- **Saving:** two tabs, a new family in the other tab, a reload at the photograph, a full storage (which
  the page reports), 40 plans, and plans that name people who don't exist.
- **The look:** a surname with markup in it, windows 320 and 390 pixels wide, dark mode, and printing a
  full album. That album opens in under 0.2 seconds.

I tried no browser but Chromium, and no dragging or screen reader.

## 2027-01-09, at 09291c5

A second look at the same code, where the review above didn't go. Two more bugs, both seen in the
released page in Chromium. The two above are still open.

### Bugs, worst first

1. **A printed album has no photographs in it.**
   - Input: serve one dinner, open Album, and print it with the browser's default settings, which leave
     "Background graphics" off. I printed to PDF with DevTools' `Page.printToPDF`, and read the PDF.
   - Right answer: the portrait and its year, above the captions. Printing is the only way to keep an
     album, and "New family" says that it "will be gone for good. Print it first if you'd like to keep it."
   - What it did: each photograph is an empty white frame, with no picture and no year. Only the captions
     print. It's the same for a full album of 36, when following one person, and in dark mode. Nothing on
     the page warns of it.
   - With "Background graphics" on, the pictures print. They also show when print styles are only
     emulated on the screen, so a check has to look at a real PDF.

2. **In a short window, a playing dinner keeps scrolling its narration and buttons out of sight.**
   - Input: a phone held sideways (844 by 340), or a window of 640 by 400, which is a laptop zoomed to
     200%. Serve dinner, and scroll down to read the narration or to reach Pause.
   - Right answer: the page stays where the player put it, so that they can read each turn and pause it.
   - What it did: at the next turn, within three seconds, the page jumps back up, by 172 pixels on the
     phone. The narration is cut off after its first line, and Pause and Next are below the screen.
     Pausing doesn't help, since a tap on Next scrolls Next itself away. An upright phone is fine.

### For the owner to decide

- **Should a role that a child has won be said to have "barely caught on"?** With seed 11 and 32 empty
  plans, Cleo's caption for 1994 ends "Now Cleo was the family's helper." Her next begins "Being helpful
  had barely caught on", while she still holds the role. That follows README.md's rule, which looks at
  one evening. It happens in 3 of 60 families whose plans were left alone.
- **Should a paused dinner keep its place?** Pause it, step through a few turns, open Album and come
  back. It starts again from "Everybody sits down", and is playing.
- **Should a screen reader be told who's who in the family tree?** Each person's button is named only
  "Follow Gus through the album", with no age or role, and the lines between relatives are hidden.
- **Should the ledger's "Playing" column sort by the alphabet?** It gives Joker, Scholar, Helper,
  Peacemaker, which is the order of the courses. "Who" sorts by the alphabet.

### What I tried

- **Seating:** 30 mouse drags at a table of 14, drops off the table, Escape, the keys, a finger's drag and
  taps on a phone, and serving dinner in the middle of a move, from this tab and from another.
- **Stale screens:** 118 random plans, made with the page's own controls, each compared with a freshly
  loaded tab. Some were served and taken back, and compared again. None differed.
- **The cards' forecasts:** 456 of them, checked against the ledger of the dinner that followed. All held.
- **Unreadable saves:** six kinds, with the notice through reloads, a second loss, and a tab that's open
  at the time. All went as README.md says.
- **Captions:** everyone's in 120 games, half of them with random plans, searched for a year that
  contradicts the one before.
- **The rest:** the tree of a family of 19, the ledger on a phone, forced colors, the names and focus that
  a screen reader would get, and a dialog left open while a dinner ends.

I tried no browser but Chromium. The phones were emulated, and I used no real printer or screen reader.
