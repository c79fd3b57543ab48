// Tells a double click from two clicks.
