# Notes

## Open questions
- What does an earlier self do after the moment at which you looped back? The brief doesn't say.
  Here every self lives until midnight: looping back early means standing still until then.
- Is it a paradox if a crate now stands where an earlier self walked, and could be shoved aside?
  Here it is, since that self never pushed it.

## Rules that must always hold
1. The same moves always play out the same way.
2. My earlier selves do exactly what they did before, or the attempt ends in a paradox.
3. A paradox is called only when an earlier self really can't do what it did, and I'm told who,
   when and why.
4. Every gallery can be beaten within its loops, and the solution that I can watch does beat it.
5. Rewinding puts everything back exactly as it was. Scrubbing, or watching the solution, changes
   nothing in my attempt.
6. I never lose a gallery that I've cleared.
