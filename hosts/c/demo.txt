Find a sack.
  #1 is 1 sack, in the backpack at 0,0
Put a herb pouch in it.
  #2 is 1 pouch, in bag #1 at 0,0
Pick 7 herbs.
  #3 is 5 herb, in bag #2 at 0,0
  #4 is 2 herb, in bag #2 at 1,0
Pick 3 more, which is too much for the pouch.
  #4 goes from 2 to 3
  #5 is 2 herb, in the backpack at 2,0
Drag the sack into the pouch.
  A bag can't go inside itself.
Drag a sword in.
  #6 is 1 sword, in the backpack at 2,1
Mine 3 ore.
  #7 is 3 ore, in the backpack at 3,0
Split the ore.
  #7 goes from 3 to 2
  #8 is 1 ore, in the backpack at 4,1
Rotate the sword.
  #8 is in the way.

    backpack, holding 33 of 60
    | sack     | sack     | herb   2 | ore    2 |          |
    |          |          | sword    |          | ore      |
    |          |          | sword    |          |          |
    |          |          | sword    |          |          |

    sack, holding 9 of 15
    | pouch    |          |
    |          |          |

    pouch, holding 8 of 8
    | herb   5 | herb   3 |

Forge a shield.
  There's no room.
Tidy the backpack.
  #8 is gone
  #7 goes from 2 to 3
  #6 moves to the backpack at 0,0
  #1 moves to the backpack at 1,0
  #5 moves to the backpack at 3,0
  #7 moves to the backpack at 4,0
Forge a shield again.
  #7 goes from 3 to 1
  #9 is 1 shield, in the backpack at 1,1
Forge another.
  You need 1 more ore.
Brew 2 potions.
  #5 is gone
  #4 goes from 3 to 1
  #10 is 2 potion, in the backpack at 4,1

    backpack, holding 37 of 60
    | sword    | sack     | sack     |          | ore      |
    | sword    | shield   | shield   | shield   | potion 2 |
    | sword    | shield   | shield   | shield   | potion 2 |
    |          |          | shield   |          |          |

    sack, holding 7 of 15
    | pouch    |          |
    |          |          |

    pouch, holding 6 of 8
    | herb   5 | herb     |

Open a chest, and drag its ore onto yours.
  #7 is in the way.
Pour it in instead.
 The chest's items:
  #1 goes from 3 to 1
 Your items:
  #7 goes from 1 to 3
 Handed over:
  2 from its #1 to your #7
Take its pouch of herbs.
 The chest's items:
  #3 is gone
  #2 is gone
 Your items:
  #11 is 1 pouch, in the backpack at 3,0
  #12 is 4 herb, in bag #11 at 1,0
 Handed over:
  1 from its #2 to your #11
  4 from its #3 to your #12
Take all that fits.
 The chest's items:
  #1 is gone
  #5 is gone
 Your items:
  #13 is 1 ore, in the backpack at 0,3
  #4 goes from 1 to 3
  #12 goes from 4 to 5
 Handed over:
  1 from its #1 to your #13
  2 from its #5 to your #4
  1 from its #5 to your #12
Try again for the shield that's left.
  There's no room.

    backpack, holding 57 of 60
    | sword    | sack     | sack     | pouch    | ore    3 |
    | sword    | shield   | shield   | shield   | potion 2 |
    | sword    | shield   | shield   | shield   | potion 2 |
    | ore      |          | shield   |          |          |

    sack, holding 9 of 15
    | pouch    |          |
    |          |          |

    pouch, holding 8 of 8
    | herb   5 | herb   3 |

    pouch, holding 5 of 8
    |          | herb   5 |

Find a shield by the road.
  There's no room.
Buy a larger backpack.
Go back for the shield.
  #14 is 1 shield, in the backpack at 5,0
Try the old backpack on again.
  Something would stick out.

    backpack, holding 69 of 90
    | sword    | sack     | sack     | pouch    | ore    3 | shield   | shield   | shield   |
    | sword    | shield   | shield   | shield   | potion 2 | shield   | shield   | shield   |
    | sword    | shield   | shield   | shield   | potion 2 |          | shield   |          |
    | ore      |          | shield   |          |          |          |          |          |

    sack, holding 9 of 15
    | pouch    |          |
    |          |          |

    pouch, holding 8 of 8
    | herb   5 | herb   3 |

    pouch, holding 5 of 8
    |          | herb   5 |

