# Office Migration Waves

A full-screen board for planning how a state's offices move to new software, a quarter at a time.
