# Notes

## Open questions about the spec
- **Does a learner see which calls fit before answering?** The spec has the fitting calls "labeled in each learner's own language", and has learners "answer in the club's language". So the board shows the meanings, and the exercise is to shout the club's words for one.
- **What if the tutor changes a call while a learner is answering?** The spec fixes the position that's judged, but not the definition. The answer is refused, so that nobody is marked wrong by a rule that wasn't in force on their screen.
- **What are pressure and an open lane?** The spec gives no distances. README.md has the ones chosen. The tutor can set the range of pressure for each call, but not the width of a lane.
- **Who may join?** Anyone who can reach the port, under any name. Only the tutor has a secret.

## What must always hold
1. My call is judged against the position that I had on screen, whatever has been dragged since.
2. Mirroring the pitch changes no verdict, except by swapping left and right.
3. I see exactly the same positions as everyone else, whatever my language.
4. A call that my board says fits is judged right, and any other is judged wrong.
5. Everyone sees each verdict, and the players that made the call right or wrong.
6. Only the tutor can change the calls, and a change that was confirmed is never lost.
