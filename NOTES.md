# Notes

## Rules that must always hold
1. A guest hears a passage only while within earshot, given the street noise, whether they're behind the guide or ahead.
2. Nobody hears more of a story than there is, however often it's repeated.
3. Guests become lost only at a junction where they can see nobody to follow.
4. A head count includes exactly those whom the guide can see, behind or ahead. Nobody in a side street can be seen.
5. Nobody steps onto a crossing against a red light, from either curb.
6. No guest goes backward along the route, outruns their own pace for the ground they're on or walks past where the guide was as the second began, and no guest overtakes another in single file.
7. The same choices always give the same tour, and a choice that's refused changes nothing.
8. `in_the_road()` has exactly the guests who are stopped or too slow between the curbs on red.
9. Cutting a level stretch or stairs into pieces, with the windows, corner and junction left where they were, changes nothing in a tour but the stretches' numbers.
10. The sample's careful trainee gets to the end, however large the group, and its waiting keeps nobody in the road unless the route leaves no choice.
11. A lost guest gets back only by hearing a call and walking to the junction that they left by.
12. Every wrong turn is listed once and for good, and a guest is lost exactly while their latest has no time of return.
13. Only a guest who hears a call between the curbs sets off out of the road, and it takes them no further than that crossing's far curb.

## Other rules
- Everyone begins together at the start of the route. Of guests who are level in a queue, the one who has waited there longest goes first, and of those who came in the same second, the one who's first in the list. But guests who are called out of the road in single file keep the order that they had.
- Guests act on where everyone was when the second began, so a queue sets off one person at a time. Those who are called out of the road set off together, even in single file.
- The guide takes stairs at half the chosen pace, rounded up, and is never held up by guests, even when walking back in single file.
- A guest who's further along than the guide as a second begins waits for that second, unless they've been called out of the road. One who waits keeps their turn in the queue, isn't a straggler, and is `standing` or `at_red_light` like anyone who doesn't move, so they can be left in the road. A shopper finishes browsing. One who's exactly level with the guide follows the guide.
- A guide who's between the curbs may walk either way on red.
- A lost guest is nobody to follow. Somebody to follow is the guide, or a guest who is further along the route and isn't lost.
- A guest who sees nobody to follow at a junction always turns wrong, unless they're ahead of the guide, so luck never hides a trainee's mistake. That goes for one who has just got back too.
- A lost guest walks down the side street, and back up it, wherever the guide is. A guest who's called back to a junction ahead of the guide waits there.
- A call only affects those who are browsing, lost or strictly between the curbs as its second begins. It doesn't keep a guest elsewhere from stopping at a window in that second, or anyone from turning wrong, and one who turns wrong in that second needs another call.
- A guest who's called out of the road doesn't walk past the guide. If the guide is in the road too, those behind come level, and stay there until the guide moves.
- A guest who's called out of the road doesn't overtake in single file. They come level with a slower guest, or one who didn't hear, and so may stay in the road with them.
- A guest who's called out of the road and is held up by the guide, or by someone in single file, is `standing`. They go on to the curb as soon as they can, with no second call.
- A guest who gets back is `standing` at the end of that second, even at a red light. They join the queue behind anyone who's waiting in that place, and a window there doesn't stop them again.
- A guest waits behind a shopper who's the only person in sight, even in a wide street. So one shopper can get everyone behind them lost.
- Even a patient guide can lose guests where a junction's view is shorter than the group. With a `sight` of 80 cm or less beyond one, no guide gets anyone through.
- Guests step onto a green crossing even if there's no room on the far side, so a guide who stops just past one leaves them in the road until they're called out of it.
- A guest who's exactly at either curb is never in the road. One who's still on a crossing from an earlier red is only measured against the present one.
- The sample's debrief names each guest who was ever in the road, in list order, with the first such time. It gives each wrong turn, and the second in which the guest got back, if they did.
- A guest at a curb is `at_red_light` whenever it's red, even if they've no room to go on. So a group that has closed up may never all be `standing` at once.
- A guest stops at every window of wares that tempt them, even with nobody in sight, unless they're being called out of the road. Of several windows in one place, only the most tempting counts.
- A guest at a window steps out of the queue, but can still be followed, and still listens. They rejoin it behind anyone who's waiting in that place.
- Corners block sight but not sound. Someone at the border of two stretches hears the noise of both.
- A voice that's quieter than the noise plus a guest's hearing loss doesn't reach that guest at any distance.
- The guide speaks standing still. Any other choice breaks a passage off, and it then starts again from its beginning. Passages may be told in any order.
- A head count takes no time, and a lost guest isn't a straggler.
- Only distance makes a straggler, so the tail of a closed-up group can be one: in single file the 13th guest is always over 10 m behind.
- The sample's careful trainee waits while anyone is over 10 m behind, and walks on once waiting can bring nobody closer. If a guest is at a red light, it waits for green to find that out.
- On their way, the careful and the third trainee only wait where everyone who isn't lost could close up behind them clear of the last crossing. If a `sight` from that crossing on is under 160 cm, they allow room for single file. They gather the group at a stop wherever it is.
- A trainee doesn't wait in the road, even when walking on loses a guest.
- The sample's third trainee walks like the hasty one. If a head count before a story is short, it walks back to each missing guest, calls those who are lost or browsing, and leads the group to the stop again, waiting for stragglers. If the count is still short it tries once more, closing the group up after every step where there's room, and then begins without whoever is missing.
- Stragglers who are equally far behind, and guests who got lost in the same second, are reported in the order of the guest list.
- A route is refused if it's empty, is longer than 40,000 km or has a window past the end of its stretch. A passage, a light's phase and a stay at a window each last from a second to a day.
