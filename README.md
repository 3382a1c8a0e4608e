# backpack

A grid inventory for a game written in C, with shaped items, stacks, bags within bags, automatic
placement and crafting.
