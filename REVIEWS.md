# Reviews

## 2027-01-09, after "Call guests out of the road"
**No bug found in the program.** One sentence that README.md called proved was too strong (below).

### What was tried
All of it went through the Rust crate, with callers that aren't committed.
- 30,000 invented towns with stretches from 1 cm, crossings back to back or at either end of the route, windows at curbs, shoppers, deaf guests and many ties. Each of 395,000 steps by a guest who was called out of the road was checked against the ticket and the two limits in NOTES.md. In 5,000 of the towns the guide then waited at the end, and nobody on the route stayed stuck behind.
- 10,000 tours in which nobody hears a call between the curbs, on this version and the one before the ticket. Every scene, outcome, wrong turn and tally was the same.
- The careful and the third trainee in 3,000 invented towns. Both always reached each stop. With up to four guests, good hearing and a view of at least 20 m, the third left nobody lost.
- Numbers at and beyond their ranges, a story with no passages, and wares that are empty, accented or hold a NUL. What was refused left the tour usable.
- An hour's tour, read after every second: 3 s for 200 guests and 500 stretches, 29 s with 5,000 stretches, and 7 s for 1,000 guests and 50 stretches. That's in line with README.md.

### A sentence that was too strong
README.md said that a guest "who's waiting to enter a lane goes in before anyone who comes up later". That's only so right at the lane's entrance. Take a street of 1000 with a window at 100, and then a single-file lane. Guest 0 has pace 60, and guest 1 stays 30 s at the window. The guide walks to 1000, waits until time 50 and walks on at 130. Guest 0 has long been waiting at 920 when guest 1 comes level, yet guest 1 goes in first: at time 53 they're at 1000 and 1130. Passing where the street is wide is fair, so it's README.md that gets corrected.

### For the owner to decide
NOTES.md or README.md names each of these, and each could mislead a trainee. "The road" is the ticket's, and lengths are in centimeters.
1. **A call from the road gets nobody behind the guide out of it** (the first open question in NOTES.md). On the road with ten guests, the guide stops at 1900 and calls at 90 dB ten times from time 30. At time 40 all ten stand at 1900, on red. The ticket sends everyone who hears to the far curb.
2. **In single file, one guest who doesn't hear keeps the rest in the road** (the second open question). The road's crossing is single file, and the second of six guests has a hearing loss of 30 dB. The guide stops at 2100 and calls at 80 dB ten times from time 30. At time 40 five stand at 1940, on red, and four of them heard the call.
3. **The road fills again at the next green.** On the road with 60 guests and the guide at 2100, a call at 90 dB in second 30 clears it. Those who were still on the near side then walk in and stop, so 27 are in the road at time 100, and need another call.
4. **One shopper can get everyone behind them lost, even in a wide street.** A street of 2000 has a window at 1500 and ends in a junction, and another of 4000 follows, both with a `sight` of 1000. The guide walks at 130. Four guests with pace 70 all arrive if a fifth, with pace 100, ignores the window. If that one stays there for 60 s, all five are lost.
5. **Some routes lose guests however patient the guide is, and aren't refused.** With a `sight` of 80 beyond a junction, a lone guest is lost behind a guide who walks 1 cm at a time. The last test in tests/random_tours.tests loses four of seven at a junction that's 165 before a corner. The debrief would show these like any trainee's mistake.

## 2027-01-09, a second look
**No bug found.** There are four more things for the owner to decide. The first is the nearest to a bug.

### What was tried
This review looked where the one above didn't: at hearing, the reports, the crate's handles and whether the sample's trainees keep their guests safe. It used a release of the Rust crate, with callers that aren't committed.
- 20,000 invented tours of 250 choices, with passages repeated, switched, broken off and refused. Head counts, stragglers, who turned wrong, `wrong_turns()` and `heard()` all matched answers worked out in Rust from the scenes. That covers 3.4 million seconds heard or missed, and 53,000 wrong turns.
- Each of those tours again with its stretches cut, often at a window, and again with the windows reordered and doubled, 7 dB added to every voice and noise, and the lights' offsets raised by whole cycles to near their limit. Nothing changed. Speaking louder never moved anyone, or made anyone hear less.
- Eight threads playing at once, a tour handed from thread to thread, and four threads reading one. The answers were those of one thread. Making and dropping 80,000 tours, with refusals among the calls, didn't grow the memory.
- An hour with 200 guests and 10,000 windows on one stretch took 3 s. README.md's example prints what it says.
- All three trainees in the old town, with each of the light's 60 offsets and five sizes of group from 8 to 40. The careful and the third trainee never ended with anyone lost.

### For the owner to decide
Lengths are in centimeters.
1. **The careful trainee stops in the road to wait for stragglers, and keeps the group there on red.** In the old town, change the ring road's `offset` from 20 to 0. The careful trainee stands at 8100, 4 m short of the far curb, with guests in the road from 1:18 to 1:59. The debrief names seven of the eight, and names none for the hasty trainee. It happens with 13 of the 60 offsets, and with all 60 if the guest list is doubled. The hasty trainee never did it. A ticket asked that this trainee "wait for stragglers as now", so it isn't listed as a bug. But that ticket also calls this a serious mistake, and says that people will copy the sample. Neither README.md nor NOTES.md warns of it.
2. **A guest who's lost beside traffic can't be fetched with a shout.** The guide can't enter a side street, so the nearest call is from 10 m. Take a street of 1000 with `noise` 70 that ends in a junction, one of 500 that ends in a corner, one of 2000, and a guest with pace 100. The guide walks four times at 500, waits until time 30 and walks back to the junction. Twenty calls at 89 dB leave the guest lost, and it takes 90. The crate's docs give 70 as traffic, and 80 as a shout. With `noise` 71 the third trainee gives up on this guest, who has no hearing loss.
3. **A guide who creeps along gets no warning about the road.** On the road with three guests, the guide walks at 130 to 1130, and then at 1 until time 100. All three are on the crossing for the whole red light, at 1070 at time 30 and 1099 at time 59. `in_the_road()` is always empty, since they count as walking.
4. **Reading `heard()` after every second is slow on a large tour.** Take 200 guests, 500 stretches and three hours, with 30 stories of 180 s. That takes 3.4 s if `heard()` is read at the end, and 152 s if it's read after each step, as for a live meter. One call takes about 28 ms by the end, which is more than a frame. With 20 guests and 20 stories it's under 1 ms. README.md gives the cost of a step, but not of this call.
