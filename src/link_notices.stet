// Tells a witness when someone else's link has stopped their sighting from counting.
