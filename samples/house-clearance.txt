# The contents of a gentleman's residence, to be sold without reserve.
Lots: wardrobe, bed, clock, chair, lamp.

lamp - clock chair - bed clock bed wardrobe bed - , lamp - clock chair - bed clock chair bed wardrobe - ,
Going, going, sold, the lamp, to the lady in the hat!
Going, sold, the chair, to Mr. Pike!
Going, sold, the clock, to the gentleman at the back!

# He takes it from the top, more slowly.
lamp - clock chair - bed clock bed wardrobe bed - , lamp - clock chair - bed clock chair bed wardrobe - ,
Sold, the wardrobe!
Going, sold, the bed.

# There's nothing left to play it on, but you'll hear it.
Going.
Gone.
Key.
