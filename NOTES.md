# Notes

## Open questions
- **Can a lost guest come back?** The spec's choices are to walk, wait or speak, so the guide only goes forward, and a lost guest stays lost. From then on they aren't counted and hear nothing.
- **Is a lost guest somebody to follow?** Here they aren't. Somebody to follow is the guide, or a guest who is further along the route and isn't lost.
- **May a guest guess the right way?** The spec says only when guests can get lost. Here a guest at a junction who sees nobody to follow always takes a wrong turn, so that luck never hides a trainee's mistake.

## Rules that must always hold
1. A guest hears a passage only while within earshot, given the street noise.
2. Nobody hears more of a story than there is, however often it's repeated.
3. Guests become lost only at a junction where they can see nobody to follow.
4. A head count includes exactly those whom the guide can see.
5. Nobody steps onto a crossing against a red light.
6. No guest goes backward, outruns their own pace or passes the guide, and nobody overtakes in single file.
7. The same choices always give the same tour, and a choice that's refused changes nothing.
