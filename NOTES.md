# Notes

## Open questions
- **What is a lit pixel?** Here it's one with any red, green or blue above zero, however faint.
- **Must a face have hour and minute hands?** Here it needn't. If it has several, all are kept.

## Rules that must always hold
1. My always-on face never lights more pixels than my budget, at any minute of the day.
2. I can always read the time: the hour and minute hands are never dropped, and point the right way.
3. If my budget is impossible I'm told so, with a budget that would work. A budget that has room
   for the bare hands is never refused.
4. No color of any pixel is more than one level from what the plain renderer draws.
5. Lesser shapes give way first, and nothing is simplified further than the budget calls for.
6. The list of what was simplified is true: it has every change to a shape, and no others.
