# Notes

## Rules that must always hold
1. Moving, rotating, splitting, merging and tidying never change how many of anything I own.
2. My items never overlap, and never stick out of their bag.
3. No bag ends up inside itself, however deeply my bags are nested.
4. If an action is refused, nothing has changed. In particular, if a crafted item can't be placed,
   every ingredient stays where it was.
5. A pickup gives me exactly what I picked up, and a craft trades exactly the recipe's ingredients
   for its product.
6. No bag is over its weight limit, counting the bags inside it, or holds what it isn't made for.
7. The moves that the game is told about are exactly what happened, so the screen never lies.
