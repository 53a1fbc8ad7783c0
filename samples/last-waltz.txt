# A waltz for two hands, on the last evening in the ballroom.
Lots: wardrobe, bed, sofa, table, piano, trunk, harp, mirror, clock, vase, kettle, lamp.

piano - mirror  vase - clock  mirror - piano  mirror - ,
Meanwhile, wardrobe  sofa and piano  sofa and piano

trunk - clock  kettle - vase  clock - harp  piano - ,
Meanwhile, bed  table and trunk  table and trunk

# The refrain is in thirds, and he sells the room from under it.
vase and lamp - kettle  clock and kettle - harp  mirror and vase - clock  harp and clock and lamp - -
Meanwhile, wardrobe  sofa and piano  sofa and piano  bed  table and trunk  table and piano
Sold, the lamp, to the lady with the fan!
Going, sold, the sofa! Sold, the kettle! Sold, the trunk!
Going, sold, the vase! Sold, the table! Sold, the harp! Sold, the clock!

# The first strain again, on what's left.
piano - mirror  vase - clock  mirror - piano  mirror - ,
Meanwhile, wardrobe  sofa and piano  sofa and piano
Sold, the mirror! Sold, the bed!
"Do go on playing. They won't want the piano."
Sold, the piano!

# That leaves the oom, with no pah.
Going, sold, the wardrobe.
Gone.
Key.
