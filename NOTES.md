# Notes

## Rules that must always hold
1. A guest hears a passage only while within earshot, given the street noise, whether they're behind the guide or ahead.
2. Nobody hears more of a story than there is, however often it's repeated.
3. Guests become lost only at a junction where they can see nobody to follow.
4. A head count includes exactly those whom the guide can see, behind or ahead. Nobody in a side street can be seen.
5. Nobody steps onto a crossing against a red light, from either curb.
6. No guest goes backward along the route, outruns their own pace for the ground they're on or walks past where the guide was as the second began, and no guest overtakes another in single file.
7. The same choices always give the same tour, and a choice that's refused changes nothing.
8. `in_the_road()` has exactly the guests who are stopped or too slow between the curbs on red.
9. Cutting a level stretch or stairs into pieces, with the windows, corner and junction left where they were, changes nothing in a tour but the stretches' numbers.
10. The sample's careful trainee gets to the end, however large the group, and its waiting keeps nobody in the road unless the route leaves no choice.
11. A lost guest gets back only by hearing a call and walking to the junction that they left by.
12. Every wrong turn is listed once and for good, and a guest is lost exactly while their latest has no time of return.
13. Only a guest who hears a call between the curbs sets off out of the road, and it takes them no further than that crossing's far curb.

## Other rules
README.md gives the main rules, and these are the rest.

### Walking
- Everyone begins together at the start of the route. Guests act on where everyone was when the second began, so a queue sets off one person at a time.
- A second's walk goes on over any number of plain borders between stretches. A border is plain when it's no junction, both sides are level or both are stairs, and both fit the same number abreast. A corner, or a change of noise or sight, leaves it plain.
- The guide's pace on stairs is rounded up. The guide stands still except to walk, and is never held up by guests, even when walking back in single file.
- A guest who's further along than the guide as a second begins keeps their position in the queue while they wait, and isn't a straggler. They're `standing` or `at_red_light` like anyone who doesn't move, so they can be left in the road. A shopper finishes browsing. One who's exactly level with the guide follows the guide.

### The queue and windows
- A stretch fits `abreast` people side by side, so where that's three, a guest keeps 80 cm behind the third person ahead. One who waits short of a lane, where the street is wider, can be passed.
- Of guests who are level, the one who has waited there longest goes first, and of those who came in the same second, the one who's first in the list. A guest who leaves a window or gets back from a side street goes behind anyone who's waiting in that place.
- A guest stops at a tempting window even with nobody in sight, and that ends their second's walk. Of several windows in one place, only the most tempting counts.
- A guest at a window steps out of the queue, but can still be followed, and still listens. Someone who can only see that shopper waits behind them, even in a wide street, so one shopper can get everyone behind them lost.

### Wrong turns
- A lost guest is nobody to follow. Their `place` is still the junction, and `off_route` says how far down the side street they are. They walk it at their pace for level ground, wherever the guide is.
- A guest who gets back is `standing` at the end of that second, even at a red light, and a window there doesn't stop them again. They turn wrong again if they see nobody to follow, unless they're ahead of the guide.
- Even a patient guide can lose guests where a junction's view is shorter than the group. With a `sight` of 80 cm or less beyond one, no guide gets anyone through.

### Speaking and calling
- A voice is measured at a meter, and fades by 6 dB each time the distance doubles. It has to match the loudest stretch between speaker and listener, plus the listener's `hearing_loss`. One that starts out quieter than that reaches nobody at any distance.
- Corners don't block sound. Someone at the border of two stretches hears the noise of both. For a call, a lost guest is as far away as their junction plus how far down they are, with the noise as if they stood at the junction.
- Passages may be told in any order, and a story may have none.
- A call only affects those who are browsing, lost or strictly between the curbs, and within earshot, as its second begins. It doesn't keep a guest elsewhere from stopping at a window in that second, or anyone from turning wrong, and one who turns wrong in that second needs another call.

### Crossings
- A guest at the near curb is `at_red_light` whenever it's red, even if they've no room to go on. So a group that has closed up may never all be `standing` at once. A guide who's between the curbs may walk either way on red.
- Guests step onto a green crossing even if there's no room on the far side, so a guide who stops just past one leaves them in the road until they're called out of it.
- A guest who's exactly at either curb is never in the road. The near curb is the one nearer the route's start, and a light has been red for 0 seconds when it's first shown red. Being too slow goes by the present red alone and the guest's pace for level ground, and not by how fast they're walking now or whether they've been called.
- Guests who are called out of the road set off together in that second, at their pace for level ground, and any number may bunch up at the far curb, where the usual rules apply again. They come level with the guide, or in single file with a guest who's slower or didn't hear, and so may stay in the road. While held up they're `standing`, and they go on as soon as they can, with no second call. In single file they keep the order that they had.

### Reports and limits
- A head count takes no time.
- Only distance makes a straggler, so in single file the 13th guest is always one at 10 m. A lost guest isn't a straggler.
- Guests who are in the road, are equally far behind or got lost in the same second are reported in the order of the guest list.
- A passage, a light's phase and a stay at a window each last from a second to a day.

### The sample
- A trainee doesn't wait in the road, even when walking on loses a guest. On their way, the careful and the fetching trainee only wait where everyone who isn't lost could close up behind them clear of the last crossing. If a `sight` from that crossing on is under 160 cm, they allow room for single file. They gather the group at a stop wherever it is.
- The careful trainee waits while anyone is over 10 m behind, and walks on once waiting can bring nobody closer. If a guest is at a red light, it waits for green to find that out.
- If a head count before a story is short, the fetching trainee walks back to each missing guest, calls those who are lost or browsing, and leads the group to the stop again, waiting for stragglers. If the count is still short it tries once more, closing the group up after every step where there's room. It then begins without whoever is missing, such as a guest who can't hear its call, or the tail of a queue that's longer than the view.
- The debrief names each guest who was ever in the road, in list order, with the first such time. It gives each wrong turn, and the second in which the guest got back, if they did.
