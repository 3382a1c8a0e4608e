Find a sack.
  #1 is 1 sack, in the backpack at 0,0
Put a herb pouch in it.
  #2 is 1 pouch, in bag #1 at 0,0
Pick 7 herbs.
  #3 is 5 herb, in bag #2 at 0,0
  #4 is 2 herb, in bag #2 at 1,0
Pick 3 more, which is too much for the pouch.
  #4 goes from 2 to 3
  #5 is 2 herb, in the backpack at 2,0
Drag the sack into the pouch.
  A bag can't go inside itself.
Drag a sword in.
  #6 is 1 sword, in the backpack at 2,1
Mine 3 ore.
  #7 is 3 ore, in the backpack at 3,0
Split the ore.
  #7 goes from 3 to 2
  #8 is 1 ore, in the backpack at 4,1
Rotate the sword.
  #8 is in the way.

    backpack, holding 33 of 60
    | sack     | sack     | herb   2 | ore    2 |          |
    |          |          | sword    |          | ore      |
    |          |          | sword    |          |          |
    |          |          | sword    |          |          |

    sack, holding 9 of 15
    | pouch    |          |
    |          |          |

    pouch, holding 8 of 8
    | herb   5 | herb   3 |

Forge a shield.
  There's no room.
Tidy the backpack.
  #8 is gone
  #7 goes from 2 to 3
  #6 moves to the backpack at 0,0
  #1 moves to the backpack at 1,0
  #5 moves to the backpack at 3,0
  #7 moves to the backpack at 4,0
Forge a shield again.
  #7 goes from 3 to 1
  #9 is 1 shield, in the backpack at 1,1
Forge another.
  You need 1 more ore.
Brew 2 potions.
  #5 is gone
  #4 goes from 3 to 1
  #10 is 2 potion, in the backpack at 4,1

    backpack, holding 37 of 60
    | sword    | sack     | sack     |          | ore      |
    | sword    | shield   | shield   | shield   | potion 2 |
    | sword    | shield   | shield   | shield   | potion 2 |
    |          |          | shield   |          |          |

    sack, holding 7 of 15
    | pouch    |          |
    |          |          |

    pouch, holding 6 of 8
    | herb   5 | herb     |

